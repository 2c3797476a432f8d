// Who may see and do what. State's tables are private, so a query gets its rows from the functions
// here, and every change to the collection begins by asking `permit`.
part of state

pub type Action = look | report | register | rule | withdraw_ruling | accept

// The first row that matches wins.
table refusal(role: Role, action: Action) -> Str? {
  :waiting | _                => "You've signed up. Now ask the lead conservator to let you in."
  :lead    | _                => none
  _        | :look or :report => none
  _        | :register        => "Only a lead conservator can register, correct or remove a sherd."
  _        | :rule            => "Only a lead conservator can rule on a pair."
  _        | :withdraw_ruling => "Only a lead conservator can withdraw a ruling."
  _        | :accept          => "Only a lead conservator can accept or reopen a vessel."
}

fn permit(rank: Int, action: Action) {
  claim succeeds
    == (rank >= Role.lead.rank() or (rank >= Role.student.rank() and action is :look | :report))

  if refusal(roles.with_rank(rank), action) is some(reason) { fail calls.forbidden(reason) }
}

// The page offers only these, so that it needn't test roles itself.
pub fn allowed_actions(user: User) -> List<Action> {
  Action.all.filter(action => refusal(roles.with_rank(user.role), action) is none)
}

// A caller who has been let in. Only this module can make one, so a query can't skip the check.
pub check Viewer { pub readonly id: Text }

pub fn viewer(user: User) -> Viewer {
  claim succeeds == (user.role >= Role.student.rank())

  permit(user.role, :look)
  Viewer { id: user.id }
}

// What's really saved, for other modules' claims to compare their answers with.
pub spec fn State.saved_rim(self, number: SherdNumber) -> Rim? { @sherds.row(number)?.details.rim }

pub spec fn State.saved_vessel(self, id: VesselId) -> Vessel? { @vessels.row(id) }

pub spec fn State.is_in_no_vessel(self, number: SherdNumber) -> Bool {
  every id: VesselId { @vessels.row(id)?.sherds.has(number) != true }
}

pub spec fn State.saved_status(self, pair: Pair) -> Status? { @pairs.row(pair)?.status() }

pub spec fn State.saved_evidence(self, pair: Pair) -> Evidence { @pairs.row(pair) else Evidence {} }

// In the order of their numbers.
pub fn State.all_sherds(self, _viewer: Viewer) -> List<(SherdNumber, Sherd)> {
  @sherds.all().to_list()
}

pub fn State.sherd(self, _viewer: Viewer, number: SherdNumber) -> Sherd {
  @sherds.get(number) else fail calls.not_found(not_registered(number))
}

// Only the screen for registering asks for this, so it's refused to anyone who can't use that.
pub fn State.highest_number(self, user: User) -> SherdNumber? {
  permit(user.role, :register)
  @sherds.all().reversed().limit(1).keys().first()
}

// Each pair that anyone has reported on, in order.
pub fn State.all_pairs(self, _viewer: Viewer) -> List<(Pair, Evidence)> { @pairs.all().to_list() }

pub fn State.pairs_with(self, _viewer: Viewer, number: SherdNumber) -> List<Pair> {
  @pairs.all_with_key(it => it.sherd, number).keys()
}

// A refusal names the field of the report form that's at fault.
pub fn State.registered_pair(
  self,
  _viewer: Viewer,
  first: SherdNumber,
  second: SherdNumber,
) -> Pair {
  if not @sherds.has(first) { fail calls.invalid(not_registered(first), field: "first") }
  if not @sherds.has(second) { fail calls.invalid(not_registered(second), field: "second") }
  Pair.between(first, second)
    else fail calls.invalid("Choose two different sherds.", field: "second")
}

fn not_registered(number: SherdNumber) -> Text { "Sherd {number} isn't registered." }

// It's empty for a pair that nobody has reported.
pub fn State.evidence_on(self, _viewer: Viewer, pair: Pair) -> Evidence {
  @pairs.get(pair) else Evidence {}
}

pub fn State.all_vessels(self, _viewer: Viewer) -> List<(VesselId, Vessel)> {
  @vessels.all().to_list()
}

pub fn State.vessel(self, _viewer: Viewer, id: VesselId) -> Vessel {
  @vessels.get(id) else fail calls.not_found("There's no such vessel.")
}

// Oldest first.
pub fn State.history_of(self, _viewer: Viewer, id: VesselId) -> List<Entry> {
  @history.all().under(id).values()
}

// The standing vessel that this sherd is in.
pub fn State.holder_of(self, _viewer: Viewer, number: SherdNumber) -> VesselId? {
  claim if result is some(id) {
    @saved_vessel(id)?.sherds.has(number) == true
  } else {
    @is_in_no_vessel(number)
  }

  @vessels.all_with_key(it => it.sherd, number).keys().first()
}

// This bounds a pair's record. A limit on reports would too, but could keep a failed trial off it.
const most_withdrawals = 10

// Returns why this user may not withdraw the report, or none if they may.
pub fn withdrawal_refusal(user_id: Str, evidence: Evidence, report: Report) -> Str? {
  if report.author_id != user_id { return "Only its author can withdraw a report." }
  if evidence.status() is :disputed {
    return "This pair is disputed, so its reports stand until the lead conservator has ruled."
  }

  withdrawals = evidence.reports.count(it => it.author_id == user_id and it.is_withdrawn)
  if withdrawals >= most_withdrawals {
    return "You've withdrawn 10 reports on this pair. Ask the lead conservator to rule on it."
  }

  none
}
