// The catalog of vessels, and what a lead does to it.
import calls { Seen }
import unicode
import extra/text_order
import server/backend { Tx, User }
import ../share/fit { Pair }
import ../share/sherd { Note, Percent, Piece, SherdNumber }
import ../share/vessel { VesselId, VesselTag }
import ./account
import ./saved_vessel { Act, Edition, Proposal, Vessel }
import ./state { State, Viewer }
import ./survey { Survey }

// `places` are the different places where its sherds were found.
pub data VesselRow {
  id: VesselId,
  name: Text,
  sherds: List<SherdNumber>,
  rim: Percent,
  places: List<Text>,
  awaiting_count: Size,
}

fn VesselRow.new(
  db: State,
  viewer: Viewer,
  id: VesselId,
  saved: Vessel,
  awaiting_count: Size,
) -> VesselRow {
  details = saved.sherds.map(number => db.sherd(viewer, number).details)
  VesselRow {
    id,
    name: saved.name,
    sherds: saved.sherds,
    rim: details.sum(it => it.rim),
    places: different_places(details.map(it => Text(unicode.trim(it.context)))),
    awaiting_count,
  }
}

// Each is spelled as it first comes.
fn different_places(contexts: [Text]) -> List<Text> {
  var seen = Set<Text>(), places = List<Text>()
  for place in contexts {
    if not place.is_empty() and seen.add(unicode.name_key(place)) { places.push(copy place) }
  }

  text_order.sort_by(edit places, place => copy place)
  places
}

// Both are in order of name.
pub data Catalog { standing: List<VesselRow>, reopened: List<VesselTag> }

export query list(user: User, db: State) -> Catalog {
  viewer = state.viewer(user)
  var awaiting = Map<VesselId, Size>()
  for _, cluster in Survey(db, viewer).assembly.clusters {
    count = cluster.awaiting().size
    for id in cluster.vessels { awaiting[id] = count }
  }

  all = db.all_vessels(viewer).sorted_by(((_, saved)) => text_order.sort_key(saved.name))
  Catalog {
    standing: all
      .filter(it => it.1.is_standing())
      .map(((id, saved)) => VesselRow(db, viewer, id, saved, awaiting[id])),
    reopened: all
      .filter(it => not it.1.is_standing())
      .map(((id, saved)) => VesselTag { id, name: saved.name }),
  }
}

pub data ShownEntry { lead: Text, at: Moment, act: Act }

// `pieces` and `joins` are the vessel's own, and not its cluster's. The history is oldest first.
pub data VesselRecord {
  edition: Edition,
  row: VesselRow,
  pieces: List<Piece>,
  joins: List<Pair>,
  history: List<ShownEntry>,
}

export query one(user: User, db: State, id: VesselId) -> VesselRecord {
  viewer = state.viewer(user)
  saved = db.vessel(viewer, id)
  awaiting_count = if saved.is_standing() {
    Survey(db, viewer).assembly.cluster_of(saved.sherds[0]).awaiting().size
  } else {
    0
  }

  VesselRecord {
    edition: Edition { id, revision: saved.revision },
    row: VesselRow(db, viewer, id, saved, awaiting_count),
    pieces: saved.sherds.map(number => Piece {
      number,
      rim: db.sherd(viewer, number).details.rim,
      vessel: id,
    }),
    joins: saved.joins,
    history: db.history_of(viewer, id)
      .map(it => ShownEntry { lead: account.name_of(db, it.lead_id), at: it.at, act: it.act }),
  }
}

// allow(mass-assignment): the proposal is only compared with the cluster as it's saved.
export mutation accept(edit db: State, edit tx: Tx, seen: Seen<Proposal>, name: Text) -> VesselTag {
  db.accept(tx, seen, name)
}

export mutation reopen(edit db: State, edit tx: Tx, seen: Seen<Edition>, reason: Note) {
  db.reopen(tx, seen, reason)
}
