// The whole collection as it stands, which each query works out afresh.
import ../share/fit { Fit, Pair }
import ../share/sherd { Percent, Piece, SherdNumber }
import ./assembly { Assembly }
import ./state { State, Viewer }

// What the page needs to draw a cluster. `number` is the lowest among its sherds.
pub data Sketch {
  key number: SherdNumber,
  pieces: List<Piece>,
  joins: List<Pair>,
  rim: Percent,
  is_flagged: Bool,
}

pub type Survey {
  pub readonly pieces: List<Piece>,
  pub readonly fits: List<Fit>,
  pub readonly assembly: Assembly,
  joins_by_cluster: Map<SherdNumber, List<Pair>>,
}

pub fn Survey.new(db: State, viewer: Viewer) -> Survey {
  pieces = db.all_sherds(viewer).map(((number, sherd)) => Piece { number, rim: sherd.details.rim })
  fits = db.all_pairs(viewer).map(((pair, evidence)) => Fit { pair, status: evidence.status() })
  assembled = assembly.assemble(pieces, fits)
  var joins_by_cluster = Map<SherdNumber, List<Pair>>()
  for fit in fits {
    if fit.status is not :joined { continue }
    joins_by_cluster.get_or_insert(assembled.home(fit.pair.low), []).push(copy fit.pair)
  }

  Survey { pieces, fits, assembly: assembled, joins_by_cluster }
}

// The cluster that this sherd is in.
pub fn Survey.sketch(self, sherd: SherdNumber) -> Sketch {
  (number, cluster) = (@assembly.home(sherd), @assembly.cluster_of(sherd))
  Sketch {
    number,
    pieces: cluster.pieces,
    joins: @joins_by_cluster.get(number) else [],
    rim: cluster.rim,
    is_flagged: cluster.is_flagged(),
  }
}
