// The catalog of vessels, and what a lead does to it.
import calls { Seen }
import unicode
import extra/text_order
import server/backend { Tx, User }
import ../share/sherd { Percent, SherdNumber }
import ../share/vessel { VesselId, VesselTag }
import ./catalog { Proposal, Vessel }
import ./state { State, Viewer }
import ./survey { Survey }

// `places` are the different places where its sherds were found.
pub data VesselRow {
  id: VesselId,
  name: Text,
  sherds: List<SherdNumber>,
  rim: Percent,
  places: List<Text>,
  awaiting_count: Size,
}

fn VesselRow.new(
  db: State,
  viewer: Viewer,
  id: VesselId,
  saved: Vessel,
  awaiting_count: Size,
) -> VesselRow {
  details = saved.sherds.map(number => db.sherd(viewer, number).details)
  VesselRow {
    id,
    name: saved.name,
    sherds: saved.sherds,
    rim: details.sum(it => it.rim),
    places: different_places(details.map(it => Text(unicode.trim(it.context)))),
    awaiting_count,
  }
}

// Each is spelled as it first comes.
fn different_places(contexts: [Text]) -> List<Text> {
  var seen = Set<Text>(), places = List<Text>()
  for place in contexts {
    if not place.is_empty() and seen.add(unicode.name_key(place)) { places.push(copy place) }
  }

  text_order.sort_by(edit places, place => copy place)
  places
}

// In order of name.
pub data Catalog { standing: List<VesselRow> }

export query list(user: User, db: State) -> Catalog {
  viewer = state.viewer(user)
  var awaiting = Map<VesselId, Size>()
  for _, cluster in Survey(db, viewer).assembly.clusters {
    count = cluster.awaiting().size
    for id in cluster.vessels { awaiting[id] = count }
  }

  all = db.all_vessels(viewer).sorted_by(((_, saved)) => text_order.sort_key(saved.name))
  Catalog { standing: all.map(((id, saved)) => VesselRow(db, viewer, id, saved, awaiting[id])) }
}

// allow(mass-assignment): the proposal is only compared with the cluster as it's saved.
export mutation accept(edit db: State, edit tx: Tx, seen: Seen<Proposal>, name: Text) -> VesselTag {
  db.accept(tx, seen, name)
}
