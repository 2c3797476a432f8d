// Which doubtful join to try next.
import server/backend { User }
import ../share/fit { Fit, Pair }
import ./advice { Prospect }
import ./sherds { SherdRow }
import ./state { State, Viewer }
import ./survey { Sketch, Survey }

// One of the two sherds to fetch, and the cluster that it would bring along.
pub data Side { sherd: SherdRow, cluster: Sketch }

pub data Best { prospect: Prospect, low: Side, high: Side }

// Both lists have those that would unite the most pieces first.
pub data Advice { best: Best?, suggested: List<Prospect>, held_back: List<Prospect> }

export query next(user: User, db: State) -> Advice {
  // Nobody is sent to try a pair that's saved as failed or disputed, or to overfill a rim.
  claim if succeeds {
    every it in result.suggested { db.saved_status(it.pair) == :doubtful and it.rim <= 100 }
  }

  // No doubt is lost.
  claim if succeeds {
    every pair: Pair {
      if db.saved_status(pair) == :doubtful {
        result.suggested.any(it => it.pair == pair) or result.held_back.any(it => it.pair == pair)
      }
    }
  }

  // The join that's drawn unites the most pieces, and adds to no flagged cluster.
  claim if succeeds { result.best?.prospect == result.suggested.first() }
  claim if succeeds and result.best is some(best) {
    best.prospect.pieces == best.low.cluster.pieces.size + best.high.cluster.pieces.size
      and result.suggested.all(it => it.pieces <= best.prospect.pieces)
      and not best.low.cluster.is_flagged
      and not best.high.cluster.is_flagged
  }

  viewer = state.viewer(user)
  found = Survey(db, viewer)
  suggested = advice.suggestions(found.assembly, found.fits)
  held_back = advice.doubts(found.assembly, found.fits).filter(doubt => doubt.hold is not none)
  prove every fit in found.fits {
    if fit.status is :doubtful {
      suggested.any(it => it.pair == fit.pair)
        or held_back.has(advice.weigh(found.assembly, fit.pair))
    }
  }

  prove every pair: Pair {
    if db.saved_status(pair) == :doubtful { found.fits.has(Fit { pair, status: :doubtful }) }
  }

  Advice { best: best_among(db, viewer, found, suggested), suggested, held_back }
}

pub fn best_among(db: State, viewer: Viewer, found: Survey, suggested: [Prospect]) -> Best? {
  prospect = try suggested.first()
  (low, high) = (prospect.pair.low, prospect.pair.high)
  Best {
    prospect,
    low: Side { sherd: SherdRow(low, db.sherd(viewer, low)), cluster: found.sketch(low) },
    high: Side { sherd: SherdRow(high, db.sherd(viewer, high)), cluster: found.sketch(high) },
  }
}
