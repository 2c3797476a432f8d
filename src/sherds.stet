// The register of sherds.
import server/backend { Tx, User }
import ../share/sherd { Details, Label, Note, Rim, SherdNumber }
import ./state { State }

pub data SherdRow { number: SherdNumber, rim: Rim, context: Label, tray: Label, description: Note }

export query list(user: User, db: State) -> List<SherdRow> {
  db.all_sherds(state.viewer(user)).map(((number, sherd)) => {
    Details { rim, context, tray, description } = sherd.details
    SherdRow { number, rim, context, tray, description }
  })
}

export mutation register(edit db: State, edit tx: Tx, number: SherdNumber, details: Details) {
  db.register(tx, number, details)
}
