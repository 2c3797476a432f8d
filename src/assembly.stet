// Sorts the sherds into clusters, and adds up each cluster's rim.
import ../share/fit { Fit }
import ../share/sherd { Percent, Piece, SherdNumber, whole_rim }
import ../share/vessel { VesselId }
import ./chains { Chains }

pub type Cluster {
  pub readonly pieces: List<Piece> = [],
  pub readonly rim: Percent = 0,
  pub readonly vessels: Set<VesselId> = Set(),
}
  claim @rim == @pieces.sum(piece => piece.rim)
  claim every id: VesselId { @vessels.has(id) == @pieces.any(piece => piece.vessel == id) }
  claim @vessels.is_empty() == @pieces.all(piece => piece.vessel is none)
  claim (@vessels.size > 1) == has_two_vessels(@pieces)

pub spec fn has_two_vessels(pieces: [Piece]) -> Bool {
  any a in pieces, b in pieces {
    a.vessel is not none and b.vessel is not none and a.vessel != b.vessel
  }
}

pub fn Cluster.is_flagged(self) -> Bool {
  claim result == (@pieces.sum(piece => piece.rim) > 100 or has_two_vessels(@pieces))

  @rim > whole_rim or @vessels.size > 1
}

// The sherds that have joined a vessel's cluster, and that no lead has accepted yet.
pub fn Cluster.awaiting(self) -> List<SherdNumber> {
  claim every number: SherdNumber {
    result.has(number)
      == (@pieces.any(it => it.vessel is not none)
        and @pieces.any(it => it.number == number and it.vessel is none))
  }

  if @vessels.is_empty() { return [] }
  @pieces.filter(piece => piece.vessel is none).map(piece => piece.number)
}

fn Cluster.add(edit self, piece: Piece) {
  @pieces.push(copy piece)
  @rim += piece.rim
  if piece.vessel is some(id) { @vessels.add(id) }
}

// A cluster goes by the lowest number among its sherds.
pub type Assembly { chains: Chains, pub readonly clusters: Map<SherdNumber, Cluster> }

// The number of the cluster that this sherd is in.
pub fn Assembly.home(self, number: SherdNumber) -> SherdNumber { @chains.lowest(number) }

pub fn Assembly.cluster_of(self, number: SherdNumber) -> read Cluster {
  @clusters.get(@home(number)) else panic("only a registered sherd is asked about")
}

pub spec fn Assembly.is_made_from(self, pieces: [Piece], fits: [Fit]) -> Bool {
  // Each sherd is in exactly one cluster, and a cluster holds nothing else.
  has_every_sherd = every piece in pieces { @clusters.has(@home(piece.number)) }
  holds_its_own = every number, cluster in @clusters {
    cluster.pieces == pieces.filter(piece => @home(piece.number) == number)
  }

  // Joined sherds are together.
  joins_link = every fit in fits {
    if fit.status is :joined { @home(fit.pair.low) == @home(fit.pair.high) }
  }

  // Nothing else links two sherds. If the collection can be put on two sides with no join across,
  // then no cluster is on both sides, whatever disputed, doubtful or failed pairs there are.
  only_joins_link = every side: Set<SherdNumber>, a: SherdNumber, b: SherdNumber {
    if no_join_crosses(side, fits) and @home(a) == @home(b) { side.has(a) == side.has(b) }
  }

  has_every_sherd and holds_its_own and joins_link and only_joins_link
}

pub fn assemble(pieces: [Piece], fits: [Fit]) -> Assembly {
  claim result.is_made_from(pieces, fits)

  chains = Chains(fits.filter(fit => fit.status is :joined).map(fit => fit.pair))
  var clusters = Map<SherdNumber, Cluster>()
  for done, piece in pieces {
    invariant every earlier in pieces[..done] { clusters.has(chains.lowest(earlier.number)) }
    invariant every number, cluster in clusters {
      cluster.pieces == pieces[..done].filter(it => chains.lowest(it.number) == number)
    }

    clusters.get_or_insert(chains.lowest(piece.number), Cluster {}).add(piece)
  }

  Assembly { chains, clusters }
}

spec fn no_join_crosses(side: Set<SherdNumber>, fits: [Fit]) -> Bool {
  every fit in fits {
    fit.status is not :joined or side.has(fit.pair.low) == side.has(fit.pair.high)
  }
}

// A cluster's own joins are enough to connect any two of its sherds. What they reach from one is a
// side that no join crosses, so it has the other too.
pub proof fn own_joins_connect(
  whole: Assembly,
  pieces: [Piece],
  fits: [Fit],
  own: Chains,
  a: SherdNumber,
  b: SherdNumber,
) {
  require whole.is_made_from(pieces, fits) and whole.home(a) == whole.home(b)
  require every fit in fits {
    if fit.status is :joined and whole.home(fit.pair.low) == whole.home(a) {
      own.lowest(fit.pair.low) == own.lowest(fit.pair.high)
    }
  }

  claim own.lowest(a) == own.lowest(b)

  spec side = reached_from(whole, own, a, 999_999)
  prove no_join_crosses(side, fits)
  prove side.has(a) == side.has(b)
}

spec fn reached_from(
  whole: Assembly,
  own: Chains,
  start: SherdNumber,
  highest: Int,
) -> Set<SherdNumber> {
  require 0 <= highest <= 999_999
  decreases highest
  claim result.size <= highest
  claim every it: SherdNumber {
    result.has(it)
      == (it <= highest
        and whole.home(it) == whole.home(start)
        and own.lowest(it) == own.lowest(start))
  }

  last = SherdNumber.of(highest) else return Set()
  var side = reached_from(whole, own, start, highest - 1)
  if whole.home(last) == whole.home(start) and own.lowest(last) == own.lowest(start) {
    side.add(last)
  }

  side
}
