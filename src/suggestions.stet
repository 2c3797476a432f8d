// Which doubtful join to try next.
import server/backend { User }
import ./advice { Prospect }
import ./sherds { SherdRow }
import ./state { State, Viewer }
import ./survey { Sketch, Survey }

// One of the two sherds to fetch, and the cluster that it would bring along.
pub data Side { sherd: SherdRow, cluster: Sketch }

pub data Best { prospect: Prospect, low: Side, high: Side }

// Both lists have those that would unite the most pieces first.
pub data Advice { best: Best?, suggested: List<Prospect>, held_back: List<Prospect> }

export query next(user: User, db: State) -> Advice {
  viewer = state.viewer(user)
  found = Survey(db, viewer)
  suggested = advice.suggestions(found.assembly, found.fits)
  held_back = advice.doubts(found.assembly, found.fits).filter(doubt => doubt.hold is not none)
  Advice { best: best_among(db, viewer, found, suggested), suggested, held_back }
}

pub fn best_among(db: State, viewer: Viewer, found: Survey, suggested: [Prospect]) -> Best? {
  prospect = try suggested.first()
  (low, high) = (prospect.pair.low, prospect.pair.high)
  Best {
    prospect,
    low: Side { sherd: SherdRow(low, db.sherd(viewer, low)), cluster: found.sketch(low) },
    high: Side { sherd: SherdRow(high, db.sherd(viewer, high)), cluster: found.sketch(high) },
  }
}
