// Changes to the register of sherds.
part of state

pub fn State.register(edit self, tx: Tx, number: SherdNumber, details: Details) {
  claim succeeds == (tx.role >= Role.lead.rank() and old @sherds.row(number) is none)
  claim if succeeds {
    @sherds.row(number) == Sherd { details, registered_at: tx.now }
  }

  claim @sherds.differs_only_at(old @sherds, number)

  permit(tx.role, :register)
  if @sherds.has(number) {
    fail calls.invalid("Sherd {number} is already registered.", field: "number")
  }

  @sherds.insert(number, Sherd { details, registered_at: tx.now })
}

// Returns how many there were. A failure saves nothing, so they're all registered or none is.
pub fn State.register_list(edit self, tx: Tx, list: Str) -> Size {
  permit(tx.role, :register)
  listed = pasted_list.read(list)
  spec earlier = @sherds
  for sherd in listed {
    invariant every number: SherdNumber {
      if earlier.row(number) is not none { @sherds.row(number) == earlier.row(number) }
    }

    if @sherds.has(sherd.number) {
      fail calls.invalid(
        "Sherd {sherd.number} is already registered. Nothing was registered.",
        field: "list",
      )
    }

    @sherds.insert(sherd.number, Sherd { details: sherd.details, registered_at: tx.now })
  }

  listed.size
}

pub fn State.correct(edit self, tx: Tx, number: SherdNumber, details: Details) {
  spec overfills = old @vessel_with(number) is some(holder)
    and holder.sherds.sum(it => if it == number {
      details.rim
    } else {
      (old self).saved_rim(it) else 0
    }) > 100

  claim succeeds
    == (tx.role >= Role.lead.rank() and old @sherds.row(number) is not none and not overfills)
  claim if succeeds and old @sherds.row(number) is some(was) {
    @sherds.row(number) == Sherd { ..was, details }
  }

  claim @sherds.differs_only_at(old @sherds, number)

  permit(tx.role, :register)
  is_found = @sherds.update(number, sherd => { sherd.details = copy details })
  if not is_found { fail calls.not_found(not_registered(number)) }

  // A failure saves nothing, so this can look at the rim as it would be.
  holder = @vessel_with(number) else return
  rim = @rim_of(holder.sherds)
  if rim > whole_rim {
    fail calls.invalid(
      "That would give {holder.name} {percent(rim)} of a rim. Reopen the vessel first."
    )
  }
}

pub fn State.remove_sherd(edit self, tx: Tx, number: SherdNumber) {
  spec was_tried = any pair: Pair { pair.has(number) and old @pairs.row(pair) is not none }
  claim succeeds == (tx.role >= Role.lead.rank() and not was_tried)
  claim if succeeds { @sherds.row(number) is none }
  claim @sherds.differs_only_at(old @sherds, number)

  permit(tx.role, :register)
  if @pairs.count_by(it => it.sherd, number) > 0 {
    fail calls.invalid("Sherd {number} has been in a trial, so it has to stay in the register.")
  }

  @sherds.remove(number)
}
