// The Try next screen. advice.stet ranks the doubtful pairs, and this sends them to the page.
import fields
import server/backend { User }
import ../share/fit { Fit, Hold, Pair }
import ../share/sherd { Percent }
import ./account
import ./advice { Prospect }
import ./sherds { SherdRow }
import ./state { State, Viewer }
import ./survey { Sketch, Survey }

// A doubtful pair's prospect as the page is sent it, with who withdrew a failed trial of it. It
// repeats a Prospect's fields, and doesn't hold one, since open tabs read them by these names.
pub data ShownProspect {
  pair: Pair,
  pieces: Int,
  rim: Percent,
  hold: Hold?,
  withdrawn_failure_by: Text?,
}

pub ShownProspect is fields.Fields

pub fn ShownProspect.new(db: State, viewer: Viewer, prospect: Prospect) -> ShownProspect {
  Prospect { pair, pieces, rim, hold } = prospect
  failure = db.evidence_on(viewer, pair).withdrawn_failure()
  ShownProspect {
    pair,
    pieces,
    rim,
    hold,
    withdrawn_failure_by: failure.map(it => account.name_of(db, it.author_id)),
  }
}

pub spec fn ShownProspect.warns_truly(self, db: State) -> Bool {
  if db.saved_evidence(@pair).withdrawn_failure() is some(report) {
    @withdrawn_failure_by == account.name_of(db, report.author_id)
  } else {
    @withdrawn_failure_by is none
  }
}

// One of the two sherds to fetch, and the cluster that it would bring along.
pub data Side { sherd: SherdRow, cluster: Sketch }

pub data Best { prospect: ShownProspect, low: Side, high: Side }

// Both lists have those that would unite the most pieces first.
pub data Suggestions { best: Best?, suggested: List<ShownProspect>, held_back: List<ShownProspect> }

export query next(user: User, db: State) -> Suggestions {
  // Nobody is sent to try a pair that's saved as failed or disputed, or to overfill a rim.
  claim if succeeds {
    every it in result.suggested { db.saved_status(it.pair) == :doubtful and it.rim <= 100 }
  }

  // Edges that may have been tried aren't offered as fresh.
  claim if succeeds {
    every it in result.suggested { it.warns_truly(db) }
  }

  // No doubtful pair is lost.
  claim if succeeds {
    every pair: Pair {
      if db.saved_status(pair) == :doubtful {
        result.suggested.any(it => it.pair == pair) or result.held_back.any(it => it.pair == pair)
      }
    }
  }

  // The join that's drawn unites the most pieces, and adds to no flagged cluster.
  claim if succeeds { result.best?.prospect == result.suggested.first() }
  claim if succeeds and result.best is some(best) {
    best.prospect.pieces == best.low.cluster.pieces.size + best.high.cluster.pieces.size
      and result.suggested.all(it => it.pieces <= best.prospect.pieces)
      and not best.low.cluster.is_flagged
      and not best.high.cluster.is_flagged
  }

  // Nor would it bring two vessels together.
  claim if succeeds and result.best is some(best) {
    best.low.cluster.pieces.all(it => it.vessel is none)
      or best.high.cluster.pieces.all(it => it.vessel is none)
  }

  viewer = state.viewer(user)
  found = Survey(db, viewer)
  worthwhile = advice.worth_trying(found.assembly, found.fits)
  held = advice.prospects(found.assembly, found.fits).filter(it => it.hold is not none)
  suggested = worthwhile.map(it => ShownProspect(db, viewer, it))
  held_back = held.map(it => ShownProspect(db, viewer, it))
  prove every fit in found.fits {
    if fit.status is :doubtful {
      worthwhile.any(it => it.pair == fit.pair) or held.has(advice.weigh(found.assembly, fit.pair))
    }
  }

  prove every it in worthwhile {
    any shown in suggested { shown.pair == it.pair }
  }

  prove every it in held {
    any shown in held_back { shown.pair == it.pair }
  }

  prove every pair: Pair {
    if db.saved_status(pair) == :doubtful { found.fits.has(Fit { pair, status: :doubtful }) }
  }

  Suggestions { best: best_among(db, viewer, found, worthwhile), suggested, held_back }
}

pub fn best_among(db: State, viewer: Viewer, found: Survey, suggested: [Prospect]) -> Best? {
  prospect = try suggested.first()
  (low, high) = (prospect.pair.low, prospect.pair.high)
  Best {
    prospect: ShownProspect(db, viewer, prospect),
    low: Side { sherd: SherdRow(low, db.sherd(viewer, low)), cluster: found.sketch(low) },
    high: Side { sherd: SherdRow(high, db.sherd(viewer, high)), cluster: found.sketch(high) },
  }
}
