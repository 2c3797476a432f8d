// The register of sherds.
import fields
import text_search
import server/backend { Tx, User }
import ../share/sherd { Details, Label, Note, Rim, SherdNumber }
import ./state { Sherd, State }

pub data SherdRow { number: SherdNumber, rim: Rim, context: Label, tray: Label, description: Note }

pub SherdRow is fields.Fields

pub fn SherdRow.new(number: SherdNumber, sherd: Sherd) -> SherdRow {
  Details { rim, context, tray, description } = sherd.details
  SherdRow { number, rim, context, tray, description }
}

export query list(user: User, db: State) -> List<SherdRow> {
  db.all_sherds(state.viewer(user)).map(((number, sherd)) => SherdRow(number, sherd))
}

const most_matches = 8

// Sherds whose number starts with what's typed come first, and then those whose words contain it.
export query search(user: User, db: State, typed: Text) -> List<SherdRow> {
  rows = db.all_sherds(state.viewer(user)).map(((number, sherd)) => SherdRow(number, sherd))
  wanted = typed.trim()
  if wanted.is_empty() { return [] }

  // A sherd that's marked 007 is number 7.
  digits: Text = if wanted.to_int() is some(number) { "{number}" } else { Text(wanted) }
  var found = rows.filter(row => "{row.number}".starts_with(digits))
  for row in rows {
    if found.size >= most_matches { break }
    words: Text = "{row.description} {row.context} {row.tray}"
    if text_search.contains(words, wanted) and not found.has(row) { found.push(copy row) }
  }

  found.truncate(most_matches)
  found
}

export mutation register(edit db: State, edit tx: Tx, number: SherdNumber, details: Details) {
  db.register(tx, number, details)
}
