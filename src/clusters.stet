// The clusters that the joins make.
import server/backend { User }
import ../share/fit { Fit, Pair }
import ../share/sherd { Piece, SherdNumber }
import ./advice { Suspect }
import ./saved_vessel { Proposal }
import ./sherds { SherdRow }
import ./state { State, Viewer }
import ./suggestions { Best, ShownProspect }
import ./survey { Sketch, Survey }
import ./trials { Trial }

const clusters_per_page = 12
const most_loose_shown = 60

// A sherd that's joined to nothing is a cluster of one, and is called loose. `clusters` has one
// page of the others, and `loose` has the first few of those.
pub data Bench {
  sherd_count: Size,
  cluster_count: Size,
  loose_count: Size,
  flagged_count: Size,
  disputed_count: Size,
  best: Best?,
  page: Size,
  page_count: Size,
  clusters: List<Sketch>,
  loose: List<SherdNumber>,
}

// Flagged clusters come first, and then the largest.
export query bench(user: User, db: State, page: Int) -> Bench {
  claim if succeeds and result.best is some(best) { best.prospect.warns_truly(db) }

  viewer = state.viewer(user)
  found = Survey(db, viewer)
  all = found.assembly.clusters.keys().map(number => found.sketch(number))
  loose = all.filter(it => it.pieces.size == 1).map(it => it.number)
  joined =
    all.filter(it => it.pieces.size > 1).sorted_by(it => (not it.is_flagged, -it.pieces.size))
  page_count = max(1, joined.size.ceil_div(clusters_per_page))
  shown_page = page.clamp(1, page_count)
  start = (shown_page - 1) * clusters_per_page
  Bench {
    sherd_count: all.sum(it => it.pieces.size),
    cluster_count: joined.size,
    loose_count: loose.size,
    flagged_count: joined.count(it => it.is_flagged),
    disputed_count: found.fits.count(fit => fit.status is :disputed),
    best: suggestions.best_among(
      db,
      viewer,
      found,
      advice.worth_trying(found.assembly, found.fits),
    ),
    page: shown_page,
    page_count,
    clusters: joined[start..min(start + clusters_per_page, joined.size)],
    loose: loose[..min(most_loose_shown, loose.size)],
  }
}

// A cluster, with every trial that involves one of its sherds. `outsiders` are the other sherds in
// those trials.
pub data ClusterRecord {
  sketch: Sketch,
  sherds: List<SherdRow>,
  trials: List<Trial>,
  outsiders: List<Piece>,
  suggested: List<ShownProspect>,
  suspects: List<Suspect>,
  awaiting: List<SherdNumber>,
  proposal: Proposal,
}

// Despite its name, which open tabs call it by, this is for any cluster. A vessel's own screen uses
// `vessels.one`.
export query vessel(user: User, db: State, sherd: SherdNumber) -> ClusterRecord {
  claim if succeeds {
    any piece in result.sketch.pieces { piece.number == sherd }
  }

  // A flagged cluster is offered nothing, and no cluster is offered a failed or disputed pair.
  claim if succeeds and result.sketch.is_flagged { result.suggested.is_empty() }
  claim if succeeds {
    every it in result.suggested { db.saved_status(it.pair) == :doubtful and it.warns_truly(db) }
  }

  // Every trial of one of its sherds is shown with it, so a failed one can't be missed.
  claim if succeeds {
    every piece in result.sketch.pieces, pair: Pair {
      if pair.has(piece.number) and db.saved_status(pair) is some(status) {
        any trial in result.trials { trial.pair == pair and trial.status == status }
      }
    }
  }

  claim if succeeds {
    every it in result.trials { it.warns_truly(db) }
  }

  viewer = state.viewer(user)
  saved = db.sherd(viewer, sherd)  // This refuses a number that isn't registered.
  found = Survey(db, viewer)
  prove found.pieces.has(Piece {
    number: sherd,
    rim: saved.details.rim,
    vessel: db.holder_of(viewer, sherd),
  })

  sketch = found.sketch(sherd)
  inside = Set.of(sketch.pieces.map(piece => piece.number))
  fits = found.fits_around(sherd)
  involved = Set.of(fits.flat_map(fit => [fit.pair.low, fit.pair.high]))
  prove every piece in sketch.pieces, pair: Pair {
    if pair.has(piece.number) and db.saved_status(pair) is some(status) {
      fits.has(Fit { pair, status })
    }
  }

  ClusterRecord {
    sketch,
    sherds: sketch.pieces.map(piece => SherdRow(piece.number, db.sherd(viewer, piece.number))),
    trials: trials_for(db, viewer, fits),
    outsiders: found.pieces.filter(it => involved.has(it.number) and not inside.has(it.number)),
    suggested: found.additions_to(sherd).map(it => ShownProspect(db, viewer, it)),
    suspects: advice.suspects(found.assembly.cluster_of(sherd), fits),
    awaiting: found.assembly.cluster_of(sherd).awaiting(),
    proposal: sketch.proposal(),
  }
}

fn trials_for(db: State, viewer: Viewer, fits: [Fit]) -> List<Trial> {
  claim every fit in fits {
    if db.saved_status(fit.pair) == fit.status {
      any trial in result { trial.pair == fit.pair and trial.status == fit.status }
    }
  }

  claim every it in result { it.warns_truly(db) }

  fits.map(fit => Trial(db, fit.pair, db.evidence_on(viewer, fit.pair)))
}
