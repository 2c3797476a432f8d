// Every change to the collection. Each one refuses in words that a person would understand, before
// `State.rules` has to. A server that refused everything would keep those rules too, so the claims
// here say when a change is accepted, and what it saves.
part of state

pub fn State.set_name(edit self, user_id: Str, name: UserName) {
  claim if succeeds { @names.row(user_id) == name }

  if has_hidden_characters(name) {
    fail bad_name("Type the name again, without hidden characters.")
  }

  is_already_theirs = @names.get(user_id) is some(own) and likeness_of(own) == likeness_of(name)
  if not is_already_theirs and @has_name_like(name) {
    fail bad_name("Someone else has that name, or one just like it. Add a surname or an initial.")
  }

  @names.put(user_id, name)
}

// A sign-up's change can't fail with a CallError.
fn bad_name(take reason: error.Sentence) -> error.Error {
  error.with_field(error.bad_request(reason), "name")
}

// This can't be refused, since it's how a server is recovered when no lead can sign in.
pub fn State.name_new_lead(edit self, user_id: Str) {
  var name: UserName = "Lead conservator", count = 1
  while @has_name_like(name) {
    count += 1
    name = "Lead conservator {count}"
  }

  @names.put(user_id, name)
}

fn State.has_name_like(self, name: Str) -> Bool {
  @names.count_by(it => it.likeness, likeness_of(name)) > 0
}

pub fn State.forget_name(edit self, user_id: Str) { @names.remove(user_id) }

pub fn State.register(edit self, tx: Tx, number: SherdNumber, details: Details) {
  claim succeeds == (tx.role >= Role.lead.rank() and old @sherds.row(number) is none)
  claim if succeeds {
    @sherds.row(number) == Sherd { details, registered_at: tx.now }
  }

  claim @sherds.differs_only_at(old @sherds, number)

  permit(tx.role, :register)
  if @sherds.has(number) {
    fail calls.invalid("Sherd {number} is already registered.", field: "number")
  }

  @sherds.insert(number, Sherd { details, registered_at: tx.now })
}

// Returns how many there were. A failure saves nothing, so they're all registered or none is.
pub fn State.register_list(edit self, tx: Tx, list: Str) -> Size {
  permit(tx.role, :register)
  listed = pasted_list.read(list)
  spec earlier = @sherds
  for sherd in listed {
    invariant every number: SherdNumber {
      if earlier.row(number) is not none { @sherds.row(number) == earlier.row(number) }
    }

    if @sherds.has(sherd.number) {
      fail calls.invalid(
        "Sherd {sherd.number} is already registered. Nothing was registered.",
        field: "list",
      )
    }

    @sherds.insert(sherd.number, Sherd { details: sherd.details, registered_at: tx.now })
  }

  listed.size
}

pub fn State.correct(edit self, tx: Tx, number: SherdNumber, details: Details) {
  spec overfills = old @vessel_with(number) is some(holder)
    and holder.sherds.sum(it => if it == number {
      details.rim
    } else {
      (old self).saved_rim(it) else 0
    }) > 100

  claim succeeds
    == (tx.role >= Role.lead.rank() and old @sherds.row(number) is not none and not overfills)
  claim if succeeds and old @sherds.row(number) is some(was) {
    @sherds.row(number) == Sherd { ..was, details }
  }

  claim @sherds.differs_only_at(old @sherds, number)

  permit(tx.role, :register)
  is_found = @sherds.update(number, sherd => { sherd.details = copy details })
  if not is_found { fail calls.not_found(not_registered(number)) }

  // A failure saves nothing, so this can look at the rim as it would be.
  holder = @vessel_with(number) else return
  rim = @rim_of(holder.sherds)
  if rim > whole_rim {
    fail calls.invalid(
      "That would give {holder.name} {percent(rim)} of a rim. Reopen the vessel first."
    )
  }
}

pub fn State.remove_sherd(edit self, tx: Tx, number: SherdNumber) {
  spec was_tried = any pair: Pair { pair.has(number) and old @pairs.row(pair) is not none }
  claim succeeds == (tx.role >= Role.lead.rank() and not was_tried)
  claim if succeeds { @sherds.row(number) is none }
  claim @sherds.differs_only_at(old @sherds, number)

  permit(tx.role, :register)
  if @pairs.count_by(it => it.sherd, number) > 0 {
    fail calls.invalid("Sherd {number} has been in a trial, so it has to stay in the register.")
  }

  @sherds.remove(number)
}

pub fn State.add_report(edit self, tx: Tx, pair: Pair, finding: Finding, note: Note) {
  spec was = old @pairs.row(pair) else Evidence {}
  spec is_repeat = any it in was.reports {
    it.author_id == tx.user_id and it.finding == finding and not it.is_withdrawn
  }

  claim succeeds == (tx.role >= Role.student.rank() and not is_repeat)
  claim if succeeds {
    @pairs.row(pair) is some(now)
      and now.reports.size == was.reports.size + 1
      and now.reports[..was.reports.size] == was.reports
      and now.reports.last() is some(it)
      and it.finding == finding
      and it.note == note
      and not it.is_withdrawn
      and now.rulings == was.rulings
  }

  claim @pairs.differs_only_at(old @pairs, pair)

  permit(tx.role, :report)
  var evidence = @pairs.get(pair) else Evidence {}
  if evidence.reports.any(report => report.author_id == tx.user_id and report.says(finding)) {
    fail calls.invalid("You've already reported that for {pair.title()}.")
  }

  author_role = roles.with_rank(tx.role)
  evidence.reports.push(Report { author_id: tx.user_id, author_role, at: tx.now, finding, note })
  @pairs.put(pair, evidence)
}

pub fn State.withdraw_report(edit self, tx: Tx, pair: Pair, position: Size) {
  spec was = old @pairs.row(pair) else Evidence {}
  spec is_own = was.reports.get(position) is some(it) and it.author_id == tx.user_id
  claim succeeds
    == (tx.role >= Role.student.rank()
      and is_own
      and was.status() is not :disputed
      and withdrawn_by(was.reports, tx.user_id) < 10)
  claim if succeeds {
    @pairs.row(pair) is some(now)
      and now.reports == was.reports.with_item_at(position, Report {
        ..was.reports[position],
        is_withdrawn: true,
      })
      and now.rulings == was.rulings
  }

  claim @pairs.differs_only_at(old @pairs, pair)

  permit(tx.role, :report)
  var evidence = @pairs.get(pair) else Evidence {}
  report = evidence.reports.get(position) else fail calls.not_found("There's no such report.")
  if withdrawal_refusal(tx.user_id, evidence, report) is some(reason) {
    fail calls.forbidden(reason)
  }

  evidence.reports[position].is_withdrawn = true
  @pairs.put(pair, evidence)
}

pub fn State.add_ruling(edit self, tx: Tx, pair: Pair, verdict: Verdict, reason: Note) {
  spec was = old @pairs.row(pair) else Evidence {}
  spec is_protected = verdict is :no_join and old @vessel_with(pair.low)?.joins.has(pair) == true
  claim succeeds
    == (tx.role >= Role.lead.rank() and old @pairs.row(pair) is not none and not is_protected)
  claim if succeeds {
    @pairs.row(pair) is some(now)
      and now.rulings.size == was.rulings.size + 1
      and now.rulings.last() is some(it)
      and it.withdrawal is none
      and it.verdict == verdict
      and it.reason == reason
      and now.reports == was.reports
  }

  // A ruling settles the pair, and takes it off the lead's list.
  claim if succeeds and @pairs.row(pair) is some(now) {
    now.status() is not :disputed and not now.is_questioned()
  }

  claim @pairs.differs_only_at(old @pairs, pair)

  permit(tx.role, :rule)
  var evidence = @pairs.get(pair)
    else fail calls.invalid("Nobody has reported on {pair.title()}, so there's nothing to rule on.")

  if verdict is :no_join { @check_unprotected(pair) }
  reports_seen = evidence.reports.size
  evidence.rulings.push(Ruling { lead_id: tx.user_id, at: tx.now, verdict, reason, reports_seen })
  @pairs.put(pair, evidence)
}

pub fn State.withdraw_ruling(edit self, tx: Tx, pair: Pair, reason: Note) {
  spec was = old @pairs.row(pair) else Evidence {}
  spec latest = was.position_in_force() else 0
  spec earlier = was.rulings[..latest].last_where(it => it.withdrawal is none)
  spec is_protected =
    earlier?.verdict != :joins and old @vessel_with(pair.low)?.joins.has(pair) == true
  claim succeeds
    == (tx.role >= Role.lead.rank()
      and was.rulings.any(it => it.withdrawal is none)
      and not is_protected
      and not looks_blank(reason))
  claim if succeeds {
    @pairs.row(pair) is some(now)
      and now.rulings == was.rulings.with_item_at(latest, Ruling {
        ..was.rulings[latest],
        withdrawal: Withdrawal { lead_id: tx.user_id, at: tx.now, reason },
      })
      and now.reports == was.reports
  }

  claim @pairs.differs_only_at(old @pairs, pair)
  claim if fails { identical(self, old self) }

  permit(tx.role, :withdraw_ruling)
  var evidence = @pairs.get(pair) else Evidence {}
  position = evidence.position_in_force()
    else fail calls.invalid("No ruling on {pair.title()} is in force, so there's none to withdraw.")

  evidence.rulings[position].withdrawal = Withdrawal { lead_id: tx.user_id, at: tx.now, reason }

  // Even a join that's left with good reports isn't safe, since one more could split the vessel.
  if evidence.ruling_in_force()?.verdict != :joins { @check_unprotected(pair) }
  if looks_blank(reason) {
    fail calls.invalid("Say why you're withdrawing it.", field: "reason")
  }

  @pairs.put(pair, evidence)
}

fn State.check_unprotected(self, pair: Pair) {
  if @vessel_with(pair.low) is some(holder) and holder.joins.has(pair) {
    fail calls.invalid(
      "{pair.title()} is one of the joins of {holder.name}. Reopen the vessel first."
    )
  }
}

pub fn State.accept(edit self, tx: Tx, seen: Seen<Proposal>, name: Str) -> VesselTag {
  // The vessel has just what the lead read, and no other vessel changes.
  claim if succeeds {
    @vessels.row(result.id) is some(it)
      and it.sherds == seen.value.sherds
      and it.joins == seen.value.joins
      and @vessels.differs_only_at(old @vessels, result.id)
  }

  claim if succeeds { (old self).is_settled(seen.value.sherds) }

  // Its rulings link nothing new, and decide no dispute.
  claim every pair: Pair { @saved_status(pair) == (old self).saved_status(pair) }
  claim if fails { identical(self, old self) }

  permit(tx.role, :accept)
  cluster = @acceptable_cluster(Viewer { id: tx.user_id }, seen)
  (id, was) = @vessel_for(cluster, vessel_name(name))
  if cluster.sherds == was.sherds and cluster.joins == was.joins {
    fail calls.invalid("Nothing is new since {was.name} was last accepted.")
  }

  @rule_on_unruled(tx, cluster.joins, "Accepted as part of {was.name}")
  revision = was.revision + 1
  @vessels.put(id, Vessel {
    name: was.name,
    sherds: cluster.sherds,
    joins: cluster.joins,
    revision,
  })

  @history.insert((id, revision), Entry {
    lead_id: tx.user_id,
    at: tx.now,
    act: :accepted(cluster.sherds),
  })

  VesselTag { id, name: was.name }
}

fn State.rule_on_unruled(edit self, tx: Tx, joins: [Pair], reason: Note) {
  proved require tx.role >= Role.lead.rank()
  claim succeeds and identical(self, State { ..old self, pairs: @pairs })
  claim every pair: Pair {
    if joins.has(pair) {
      is_confirmed(old @pairs.row(pair), @pairs.row(pair), tx)
    } else {
      @pairs.row(pair) == old @pairs.row(pair)
    }
  }

  spec before = self
  for done, join in joins {
    invariant identical(self, State { ..before, pairs: @pairs })
    invariant every pair: Pair {
      if joins[..done].has(pair) {
        is_confirmed(before.pairs.row(pair), @pairs.row(pair), tx)
      } else {
        @pairs.row(pair) == before.pairs.row(pair)
      }
    }

    if @pairs.get(join) is some(it) and it.ruling_in_force() is none {
      @add_ruling(tx, join, :joins, reason)
    }
  }
}

// A pair that had no ruling in force now has this lead's, that it joins. Any other is as it was.
spec fn is_confirmed(before: Evidence?, after: Evidence?, tx: Tx) -> Bool {
  if before is some(was) and was.ruling_in_force() is none {
    after is some(now)
      and now.reports == was.reports
      and now.rulings.size == was.rulings.size + 1
      and now.rulings[..was.rulings.size] == was.rulings
      and now.rulings.last() is some(ruling)
      and ruling.withdrawal is none
      and ruling.verdict is :joins
      and ruling.lead_id == tx.user_id
      and ruling.at == tx.now
      and ruling.reports_seen == was.reports.size
  } else {
    after == before
  }
}

// The vessel that the cluster holds, or else the reopened one with this name, or else a new one.
fn State.vessel_for(self, cluster: Proposal, name: VesselName) -> (VesselId, Vessel) {
  claim if succeeds {
    (@vessels.row(result.0) else Vessel { name, sherds: [], joins: [], revision: 0 }) == result.1
  }

  claim if succeeds { unicode.name_key(result.1.name) == unicode.name_key(name) }
  claim if succeeds {
    if cluster.vessels.first() is some(own) {
      result.0 == own.id
    } else {
      result.1.sherds.is_empty()
    }
  }

  (held, named) = (cluster.vessels.first(), @vessels.find(it => it.name, unicode.name_key(name)))
  if named is some((id, other)) and other.is_standing() and held?.id != id {
    fail calls.invalid("Another vessel is called {other.name}.", field: "name")
  }

  if held is some(own) and named?.0 != own.id {
    fail calls.invalid("This cluster holds {own.name}, which keeps its name.", field: "name")
  }

  if named is some(found) { return found }
  new_id = @vessels.size() + 1
  if @vessels.has(new_id) { panic("vessels are numbered from 1, and never removed") }
  (new_id, Vessel { name, sherds: [], joins: [], revision: 0 })
}

// Refuses a cluster that isn't as the lead saw it, or that can't be a vessel as it stands.
fn State.acceptable_cluster(self, lead: Viewer, seen: Seen<Proposal>) -> Proposal {
  claim if succeeds { result == seen.value and result.sherds.size >= 2 }
  claim if succeeds { @rim_of(result.sherds) <= 100 }
  claim if succeeds { @is_settled(result.sherds) }
  claim if succeeds { catalog.are_connected(result.sherds, result.joins) }
  claim if succeeds {
    every join in result.joins { @saved_status(join) == :joined }
  }

  number = seen.value.cluster
  _ = @sherd(lead, number)  // This refuses a number that isn't registered.
  found = Survey(self, lead)
  sketch = found.sketch(number)
  cluster = sketch.proposal()
  proof saved_rims_add_up(self, sketch.pieces, cluster.sherds)
  message = "This cluster has changed since you read it. Look again before you accept it."
  seen.check_unchanged(cluster, message: message)
  if sketch.pieces.size < 2 { fail calls.invalid("A loose sherd can't be a vessel.") }
  if sketch.is_flagged { fail calls.invalid("A flagged cluster can't be accepted.") }
  @check_settled(lead, cluster.sherds)
  proof survey.cluster_is_connected(found, sketch.number, cluster.sherds, cluster.joins)
  cluster
}

fn State.check_settled(self, lead: Viewer, numbers: [SherdNumber]) {
  claim succeeds == @is_settled(numbers)

  inside = Set.of(numbers)
  (pair, evidence) = @all_pairs(lead).first_where(((ends, it)) => {
    inside.has(ends.low)
      and inside.has(ends.high)
      and (it.status() is :disputed or it.is_questioned())
  }) else return

  trouble: Str = if evidence.status() is :disputed { "disputed" } else { "in question" }
  fail calls.invalid("{pair.title()} is {trouble}. Rule on it first.")
}

// No pair between two of these sherds is disputed or in question.
spec fn State.is_settled(self, numbers: [SherdNumber]) -> Bool {
  every pair: Pair {
    if numbers.has(pair.low) and numbers.has(pair.high) and @pairs.row(pair) is some(it) {
      it.status() is not :disputed and not it.is_questioned()
    }
  }
}

proof fn saved_rims_add_up(db: State, pieces: [Piece], numbers: [SherdNumber]) {
  require numbers == pieces.map(piece => piece.number)
  require every piece in pieces { db.saved_rim(piece.number) == piece.rim }
  claim db.rim_of(numbers) == pieces.sum(piece => piece.rim)

  if pieces.size > 0 { saved_rims_add_up(db, pieces[1..], numbers[1..]) }
}

pub fn State.reopen(edit self, tx: Tx, seen: Seen<Edition>, reason: Note) {
  spec earlier = old @vessels.row(seen.value.id)
  claim succeeds
    == (tx.role >= Role.lead.rank()
      and earlier?.sherds.is_empty() == false
      and earlier?.revision == seen.value.revision
      and not looks_blank(reason))
  claim if succeeds {
    @vessels.row(seen.value.id) is some(it)
      and it.sherds.is_empty()
      and it.joins.is_empty()
      and @history.row((seen.value.id, it.revision))?.act == Act.reopened(reason)
  }

  // Its rulings stay.
  claim identical(@pairs, old @pairs) and @vessels.differs_only_at(old @vessels, seen.value.id)

  permit(tx.role, :accept)
  id = seen.value.id
  was = @vessel(Viewer { id: tx.user_id }, id)
  message = "This vessel has changed since you read it. Look again before you reopen it."
  seen.check_unchanged(Edition { id, revision: was.revision }, message: message)
  if not was.is_standing() { fail calls.invalid("{was.name} has already been reopened.") }
  if looks_blank(reason) {
    fail calls.invalid("Say why you're reopening it.", field: "reason")
  }

  revision = was.revision + 1
  @vessels.put(id, Vessel { name: was.name, sherds: [], joins: [], revision })
  @history.insert((id, revision), Entry { lead_id: tx.user_id, at: tx.now, act: :reopened(reason) })
}

fn vessel_name(typed: Str) -> VesselName {
  if not looks_blank(typed) and VesselName.of(unicode.trim(typed)) is some(name) { return name }
  fail calls.invalid("Enter a name of up to 60 characters.", field: "name")
}

// Text that has only invisible characters is blank too.
fn looks_blank(text: Str) -> Bool {
  unicode.trim_where(text, it => it.is_space() or unicode.is_default_ignorable(it)).is_empty()
}
