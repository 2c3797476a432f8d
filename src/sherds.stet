// The register of sherds.
import calls { Edit, Seen }
import fields
import text_search
import server/backend { Tx, User }
import ../share/sherd { Details, Label, Note, Rim, SherdNumber }
import ../share/spelling { number_in }
import ../share/vessel { VesselTag }
import ./state { Sherd, State }
import ./survey { Sketch, Survey }
import ./trials { Trial }

pub data SherdRow { number: SherdNumber, rim: Rim, context: Label, tray: Label, description: Note }

pub SherdRow is fields.Fields

pub fn SherdRow.new(number: SherdNumber, sherd: Sherd) -> SherdRow {
  Details { rim, context, tray, description } = sherd.details
  SherdRow { number, rim, context, tray, description }
}

// `cluster` is none for a sherd that's joined to nothing.
pub data Listed { sherd: SherdRow, cluster: SherdNumber?, is_flagged: Bool, vessel: VesselTag? }

export query list(user: User, db: State) -> List<Listed> {
  viewer = state.viewer(user)
  found = Survey(db, viewer)
  db.all_sherds(viewer).map(((number, sherd)) => {
    cluster = found.assembly.cluster_of(number)
    Listed {
      sherd: SherdRow(number, sherd),
      cluster: if cluster.pieces.size > 1 { found.assembly.home(number) } else { none },
      is_flagged: cluster.is_flagged(),
      vessel: db.holder_of(viewer, number).map(id => found.tag_of(id)),
    }
  })
}

pub data SherdRecord {
  sherd: SherdRow,
  registered_at: Moment,
  cluster: Sketch,
  vessel: VesselTag?,
  trials: List<Trial>,
}

export query one(user: User, db: State, number: SherdNumber) -> SherdRecord {
  claim if succeeds {
    every it in result.trials { it.warns_truly(db) }
  }

  viewer = state.viewer(user)
  sherd = db.sherd(viewer, number)
  found = Survey(db, viewer)
  SherdRecord {
    sherd: SherdRow(number, sherd),
    registered_at: sherd.registered_at,
    cluster: found.sketch(number),
    vessel: db.holder_of(viewer, number).map(id => found.tag_of(id)),
    trials: db.pairs_with(viewer, number)
      .map(pair => Trial(db, pair, db.evidence_on(viewer, pair))),
  }
}

const most_matches = 8

// Sherds whose number starts with what's typed come first, and then those whose words contain it.
export query search(user: User, db: State, typed: Text) -> List<SherdRow> {
  rows = db.all_sherds(state.viewer(user)).map(((number, sherd)) => SherdRow(number, sherd))
  wanted = typed.trim()
  if wanted.is_empty() { return [] }

  // A sherd that's marked 007 is number 7.
  digits: Text = if number_in(wanted) is some(number) { "{number}" } else { Text(wanted) }
  var found = rows.filter(row => "{row.number}".starts_with(digits))
  folded = text_search.fold(wanted)  // once and not for each row, since it may be very long
  for row in rows {
    if found.size >= most_matches { break }
    words = text_search.fold("{row.description} {row.context} {row.tray}")
    if words.contains(folded) and not found.has(row) { found.push(copy row) }
  }

  found.truncate(most_matches)
  found
}

// The number after the highest, if there's room for one.
export query next_number(user: User, db: State) -> SherdNumber? {
  SherdNumber.of((db.highest_number(user) else 0) + 1)
}

export mutation register(
  edit db: State,
  edit tx: Tx,
  number: SherdNumber,
  details: Details,
) -> SherdNumber {
  db.register(tx, number, details)
  number
}

export mutation register_list(edit db: State, edit tx: Tx, list: Text) -> Size {
  db.register_list(tx, list)
}

export mutation correct(
  user: User,
  edit db: State,
  edit tx: Tx,
  number: SherdNumber,
  change: Edit<Details>,
) -> Details {
  details = change.over(db.sherd(state.viewer(user), number).details)
  db.correct(tx, number, details)
  details
}

export mutation remove(user: User, edit db: State, edit tx: Tx, seen: Seen<SherdRow>) {
  number = seen.value.number
  seen.check_unchanged(SherdRow(number, db.sherd(state.viewer(user), number)))
  db.remove_sherd(tx, number)
}
