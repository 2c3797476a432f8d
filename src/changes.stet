// Every change to the collection. Each one refuses in words that a person would understand, before
// `State.rules` has to.
part of state

pub fn State.register(edit self, tx: Tx, number: SherdNumber, details: Details) {
  permit(tx.role, :register)
  if @sherds.has(number) {
    fail calls.invalid("Sherd {number} is already registered.", field: "number")
  }

  @sherds.insert(number, Sherd { details, registered_at: tx.now })
}
