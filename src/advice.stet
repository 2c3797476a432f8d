// Which doubtful join to try next, and which join to distrust in a cluster that can't be right.
import fields
import ../share/fit { Fit, Hold, Pair }
import ../share/sherd { Percent, whole_rim }
import ./assembly { Assembly, Cluster }

// The size and rim of the cluster that a pair would be in if they joined.
pub data Prospect { pair: Pair, pieces: Int, rim: Percent, hold: Hold? }

pub Prospect is fields.Fields

pub fn weigh(assembly: Assembly, pair: Pair) -> Prospect {
  spec low = assembly.cluster_of(pair.low)
  spec high = assembly.cluster_of(pair.high)
  spec are_apart = assembly.home(pair.low) != assembly.home(pair.high)
  claim result.pair == pair and (result.hold is none) == could_unite(assembly, pair)
  claim if are_apart {
    result.rim == low.rim + high.rim and result.pieces == low.pieces.size + high.pieces.size
  }

  // The reason that's given for holding it back is the true one.
  claim (result.hold is some(:already_together)) == not are_apart
  claim (result.hold is some(:flagged_cluster))
    == (are_apart and (low.is_flagged() or high.is_flagged()))
  claim if result.hold is some(:too_much_rim) { low.rim + high.rim > 100 }
  claim if result.hold is some(:two_vessels) { low.rim + high.rim <= 100 }

  (first, second) = (assembly.cluster_of(pair.low), assembly.cluster_of(pair.high))
  if assembly.home(pair.low) == assembly.home(pair.high) {
    return Prospect { pair, pieces: first.pieces.size, rim: first.rim, hold: :already_together }
  }

  rim = first.rim + second.rim
  hold: Hold? = if first.is_flagged() or second.is_flagged() {
    :flagged_cluster
  } else if rim > whole_rim {
    :too_much_rim
  } else if first.vessels.size > 0 and second.vessels.size > 0 {
    :two_vessels
  } else {
    none
  }

  Prospect { pair, pieces: first.pieces.size + second.pieces.size, rim, hold }
}

// Every doubtful pair's prospect, with those that would unite the most pieces first. Between
// equals, the one that gives more rim comes first, and then the one with the lower numbers.
pub fn prospects(assembly: Assembly, fits: [Fit]) -> List<Prospect> {
  claim every fit in fits {
    if fit.status is :doubtful { result.has(weigh(assembly, fit.pair)) }
  }

  var found = fits.filter(fit => fit.status is :doubtful).map(fit => weigh(assembly, fit.pair))
  found.sort_by(it => (-it.pieces, -it.rim.units, it.pair.low, it.pair.high))
  found
}

// The doubtful pairs that are worth trying, best first.
pub fn worth_trying(assembly: Assembly, fits: [Fit]) -> List<Prospect> {
  // Nothing is suggested for a flagged cluster.
  claim every it in result {
    not assembly.cluster_of(it.pair.low).is_flagged()
      and not assembly.cluster_of(it.pair.high).is_flagged()
  }

  // Nobody is sent to try edges that have failed, are in dispute, or can't belong to one vessel.
  claim every it in result {
    fits.has(Fit { pair: it.pair, status: :doubtful }) and could_unite(assembly, it.pair)
  }

  // No suggestion would bring two vessels together.
  claim every it in result {
    assembly.cluster_of(it.pair.low).pieces.all(piece => piece.vessel is none)
      or assembly.cluster_of(it.pair.high).pieces.all(piece => piece.vessel is none)
  }

  // No other doubtful pair is left out.
  claim every fit in fits {
    if fit.status is :doubtful and could_unite(assembly, fit.pair) {
      any it in result { it.pair == fit.pair }
    }
  }

  // They're counted rightly, and are in order of how many pieces they'd unite.
  claim every it in result {
    it.pieces
      == assembly.cluster_of(it.pair.low).pieces.size
        + assembly.cluster_of(it.pair.high).pieces.size
  }

  claim every it in result {
    it.rim == assembly.cluster_of(it.pair.low).rim + assembly.cluster_of(it.pair.high).rim
  }

  claim every i in 0..result.size, j in i..result.size { result[i].pieces >= result[j].pieces }

  prospects(assembly, fits).filter(it => it.hold is none)
}

spec fn could_unite(assembly: Assembly, pair: Pair) -> Bool {
  (low, high) = (assembly.cluster_of(pair.low), assembly.cluster_of(pair.high))
  assembly.home(pair.low) != assembly.home(pair.high)
    and low.rim + high.rim <= 100
    and low.vessels.size + high.vessels.size <= 1
}

// Without this join, a flagged cluster would fall into two parts that have these rims.
pub data Suspect { pair: Pair, low_side_rim: Percent, high_side_rim: Percent }

// The search takes time in the square of the joins, so it stops at far more than a vessel has.
const most_joins_to_search = 500

// The joins whose undoing alone would leave neither part flagged. `fits` are the cluster's own.
pub fn suspects(cluster: Cluster, fits: [Fit]) -> List<Suspect> {
  joins = fits.filter(fit => fit.status is :joined)
  if not cluster.is_flagged() or joins.size > most_joins_to_search { return [] }
  holders = Map.of(cluster.pieces, piece => (piece.number, piece.vessel))
  joins.filter_map(join => {
    // Either this is one of a vessel's joins, or those would hold the two together without it.
    if holders[join.pair.low] is some(id) and holders[join.pair.high] == id { return none }
    parts = assembly.assemble(cluster.pieces, joins.filter(other => other != join))
    (low_side, high_side) = (parts.cluster_of(join.pair.low), parts.cluster_of(join.pair.high))
    if low_side.is_flagged() or high_side.is_flagged() { return none }
    Suspect { pair: join.pair, low_side_rim: low_side.rim, high_side_rim: high_side.rim }
  })
}
