// Sorts the sherds into clusters, and adds up each cluster's rim.
import ../share/fit { Fit }
import ../share/sherd { Percent, Piece, SherdNumber, whole_rim }
import ./chains { Chains }

pub type Cluster { pub readonly pieces: List<Piece> = [], pub readonly rim: Percent = 0 }
  claim @rim == @pieces.sum(piece => piece.rim)

pub fn Cluster.is_flagged(self) -> Bool {
  claim result == (@pieces.sum(piece => piece.rim) > 100)

  @rim > whole_rim
}

fn Cluster.add(edit self, piece: Piece) {
  @pieces.push(copy piece)
  @rim += piece.rim
}

// A cluster goes by the lowest number among its sherds.
pub type Assembly { chains: Chains, pub readonly clusters: Map<SherdNumber, Cluster> }

// The number of the cluster that this sherd is in.
pub fn Assembly.home(self, number: SherdNumber) -> SherdNumber { @chains.lowest(number) }

pub fn Assembly.cluster_of(self, number: SherdNumber) -> read Cluster {
  @clusters.get(@home(number)) else panic("only a registered sherd is asked about")
}

pub fn assemble(pieces: [Piece], fits: [Fit]) -> Assembly {
  // Each sherd is in exactly one cluster, and a cluster holds nothing else.
  claim every piece in pieces { result.clusters.has(result.home(piece.number)) }
  claim every number, cluster in result.clusters {
    cluster.pieces == pieces.filter(piece => result.home(piece.number) == number)
  }

  // Joined sherds are together.
  claim every fit in fits {
    if fit.status is :joined { result.home(fit.pair.low) == result.home(fit.pair.high) }
  }

  // Nothing else links two sherds. If the collection can be put on two sides with no join across,
  // then no cluster is on both sides, whatever disputed, doubtful or failed pairs there are.
  claim every side: Set<SherdNumber>, a: SherdNumber, b: SherdNumber {
    if no_join_crosses(side, fits) and result.home(a) == result.home(b) {
      side.has(a) == side.has(b)
    }
  }

  chains = Chains(fits.filter(fit => fit.status is :joined).map(fit => fit.pair))
  var clusters = Map<SherdNumber, Cluster>()
  for done, piece in pieces {
    invariant every earlier in pieces[..done] { clusters.has(chains.lowest(earlier.number)) }
    invariant every number, cluster in clusters {
      cluster.pieces == pieces[..done].filter(it => chains.lowest(it.number) == number)
    }

    clusters.get_or_insert(chains.lowest(piece.number), Cluster {}).add(piece)
  }

  Assembly { chains, clusters }
}

spec fn no_join_crosses(side: Set<SherdNumber>, fits: [Fit]) -> Bool {
  every fit in fits {
    fit.status is not :joined or side.has(fit.pair.low) == side.has(fit.pair.high)
  }
}
