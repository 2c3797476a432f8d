// Runs generated steps on the server and on a plain list of entries, and compares what they show.
// The model is written from SPEC.md and NOTES.md, and calls none of the server's code.
import calls { Edit, Seen }
import server/scenarios { TestClient, kill, start }
import ../share/fit { Finding, Fit, Pair, Status, Verdict }
import ../share/sherd { Details, Rim, SherdNumber }
import ./assembly { found_from }
import ./clusters
import ./lab { Lab, accepts, lab_with, reopens, rules, withdraws_ruling }
import ./main { play }
import ./pairs
import ./sherds
import ./suggestions
import ./trials
import ./vessels

table Member | shown_name: Str {
  lead       | "Lead conservator"
  cora       | "cora"
  sam        | "sam"
}

// With so few pairs, steps often meet. The first three make a ring.
table Edge | low: Int | high: Int {
  a        | 1        | 2
  b        | 1        | 3
  c        | 2        | 3
  d        | 3        | 4
  e        | 4        | 5
}

fn Edge.pair(self) -> Pair { Pair { low: @low, high: @high } }

type Position = Int where 0 <= it <= 1

type Number = Int where 1 <= it <= 5

// The first two are one name.
table Name | typed: Str | meant: Str {
  jar      | "Jar A"    | "jar"
  loud_jar | " JAR a "  | "jar"
  bowl     | "Bowl B"   | "bowl"
}

type Step =
  | report(Member, Edge, Finding)
  | withdraw(Member, Edge, Position)
  | rule(Member, Edge, Verdict)
  | withdraw_ruling(Member, Edge)
  | correct_first_rim(Rim)
  | accept(Number, Name)
  | reopen(Position)
  | crash

type Steps = List<Step> where it.size <= 12

data Entry { by: Member, edge: Edge, finding: Finding, is_withdrawn: Bool = false }
data Decision { edge: Edge, verdict: Verdict, entries_before: Size }

// `history` has its sherds after each acceptance and reopening.
data Pot {
  name: Name,
  sherds: List<Int> = [],
  joins: List<Edge> = [],
  history: List<List<Int>> = [],
}

data Model {
  rims: List<Rim>,
  entries: List<Entry> = [],
  decisions: List<Decision> = [],
  pots: List<Pot> = [],
}

fn Model.says(self, edge: Edge, finding: Finding) -> Bool {
  @entries.any(it => it.edge == edge and it.finding == finding and not it.is_withdrawn)
}

fn Model.status(self, edge: Edge) -> Status {
  if @decisions.last_where(it => it.edge == edge) is some(latest) {
    return if latest.verdict is :joins { :joined } else { :failed }
  }

  if @says(edge, :joins) and @says(edge, :no_join) { return :disputed }
  if @says(edge, :joins) { return :joined }
  if @says(edge, :no_join) { return :failed }
  if @says(edge, :might_join) { :doubtful } else { :untried }
}

fn Model.needs_the_lead(self, edge: Edge) -> Bool {
  @status(edge) is :disputed or @objector(edge) is not none
}

// Who last contradicted the latest ruling, and hasn't withdrawn that.
fn Model.objector(self, edge: Edge) -> Member? {
  latest = try @decisions.last_where(it => it.edge == edge)
  contrary: Finding = if latest.verdict is :joins { :no_join } else { :joins }
  @entries[latest.entries_before..].last_where(
    it => it.edge == edge and it.finding == contrary and not it.is_withdrawn
  )?.by
}

// Whose ruling or report explains the status.
fn Model.witness(self, edge: Edge) -> Member? {
  if @decisions.any(it => it.edge == edge) { return :lead }
  status = @status(edge)
  @entries.last_where(it => {
    is_firm = it.finding is not :might_join
    it.edge == edge
      and (status is :untried or (not it.is_withdrawn and is_firm == (status is not :doubtful)))
  })?.by
}

fn Model.fits(self) -> List<Fit> {
  Edge.all
    .filter(edge => @entries.any(it => it.edge == edge))
    .map(edge => Fit { pair: edge.pair(), status: @status(edge) })
}

fn Model.rim_of(self, numbers: [Int]) -> Int { numbers.sum(number => @rims[number - 1].units) }

fn Model.pots_among(self, numbers: [Int]) -> List<Pot> {
  @pots.filter(pot => pot.sherds.any(it => numbers.has(it)))
}

fn Model.is_flagged(self, numbers: [Int]) -> Bool {
  @rim_of(numbers) > 1000 or @pots_among(numbers).size > 1
}

fn Model.awaiting(self, number: Int) -> List<Int> {
  inside = found_from(number, @fits())
  if @pots_among(inside).is_empty() {
    []
  } else {
    inside.filter(it => @pots_among([it]).is_empty())
  }
}

fn Model.joins_among(self, numbers: [Int]) -> List<Edge> {
  Edge.all.filter(edge => @status(edge) is :joined and numbers.has(edge.low))
}

fn Model.suspects(self, numbers: [Int]) -> List<Edge> {
  @joins_among(numbers).filter(edge => {
    rest = @fits().filter(it => it.pair != edge.pair())
    @is_flagged(numbers)
      and not @pots.any(pot => pot.joins.has(edge))
      and not @is_flagged(found_from(edge.low, rest))
      and not @is_flagged(found_from(edge.high, rest))
  })
}

fn Model.accept(edit self, number: Int, name: Name) -> Bool {
  sherds = found_from(number, @fits())
  (joins, held) = (@joins_among(sherds), @pots_among(sherds))
  if sherds.size == 1 or @is_flagged(sherds) { return false }
  if Edge.all.any(it => sherds.has(it.low) and sherds.has(it.high) and @needs_the_lead(it)) {
    return false
  }

  if held != @pots.filter(it => it.name.meant == name.meant and not it.sherds.is_empty()) {
    return false
  }

  if held.any(it => it.joins == joins) { return false }

  for edge in joins {
    if @decisions.any(it => it.edge == edge) { continue }
    @decisions.push(Decision { edge, verdict: :joins, entries_before: @entries.size })
  }

  if not @pots.any(it => it.name.meant == name.meant) { @pots.push(Pot { name }) }
  for edit pot in @pots {
    if pot.name.meant != name.meant { continue }
    pot = Pot { name: pot.name, sherds, joins, history: pot.history + [copy sherds] }
  }

  true
}

// Returns whether the step is allowed.
fn Model.apply(edit self, step: Step) -> Bool {
  match step {
    :report(by, edge, finding) => {
      if @entries.has(Entry { by, edge, finding }) { return false }
      @entries.push(Entry { by, edge, finding })
    }
    :withdraw(by, edge, position) => {
      places = List.filled_by(@entries.size, i => i).filter(i => @entries[i].edge == edge)
      place = places.get(position) else return false
      if @entries[place].by != by or @status(edge) is :disputed { return false }
      @entries[place].is_withdrawn = true
    }
    :rule(by, edge, verdict) => {
      if by is not :lead or not @entries.any(it => it.edge == edge) { return false }
      if verdict is :no_join and @pots.any(pot => pot.joins.has(edge)) { return false }
      @decisions.push(Decision { edge, verdict, entries_before: @entries.size })
    }
    // The pair stands as if the ruling had never been made, so the model just forgets it.
    :withdraw_ruling(by, edge) => {
      if by is not :lead { return false }
      place = @decisions.find_last_where(it => it.edge == edge) else return false
      earlier = @decisions[..place].last_where(it => it.edge == edge)?.verdict
      if earlier != :joins and @pots.any(pot => pot.joins.has(edge)) { return false }
      _ = @decisions.remove(place)
    }
    :correct_first_rim(rim) => {
      if @pots_among([1]).any(pot => rim.units + @rim_of(pot.sherds[1..]) > 1000) { return false }
      @rims[0] = rim
    }
    :accept(number, name) => return @accept(number, name)
    :reopen(position) => {
      if @pots.get(position)?.sherds.is_empty() != false { return false }
      edit pot = @pots[position]
      pot = Pot { name: pot.name, history: pot.history + [List<Int>()] }
    }
    :crash => {}
  }

  true
}

fn take_step(team: [TestClient], step: Step) {
  match step {
    :report(by, edge, finding) =>
      _ = team[Int(by)].send(Server.pairs.report(edge.high, edge.low, finding))
    :withdraw(by, edge, position) =>
      team[Int(by)].send(Server.pairs.withdraw(edge.pair(), position))
    :rule(by, edge, verdict) => rules(team[Int(by)], edge.low, edge.high, verdict)
    :withdraw_ruling(by, edge) => withdraws_ruling(team[Int(by)], edge.low, edge.high)
    :correct_first_rim(rim) => {
      was = Details { rim: team[0].send(Server.sherds.one(1)).sherd.rim }
      _ = team[0].send(Server.sherds.correct(1, Edit.of(was, Details { rim })))
    }
    :accept(number, name) => accepts(team[0], number, name.typed)
    :reopen(position) => reopens(team[0], position + 1, "A second look")
    :crash => {
      kill()
      start([])
    }
  }
}

// Each pair that's worth trying, with the pieces and rim that it would unite, best first.
fn Model.suggested(self) -> List<(Pair, Int, Int)> {
  var found = List<(Pair, Int, Int)>()
  for Fit { pair, status } in @fits() {
    (low, high) = (found_from(pair.low, @fits()), found_from(pair.high, @fits()))
    if status is :doubtful and low != high and not @is_flagged(low + high) {
      found.push((pair, low.size + high.size, @rim_of(low + high)))
    }
  }

  found.sorted_by(((_, pieces, rim)) => (-pieces, -rim))
}

fn plain(numbers: [SherdNumber]) -> List<Int> { numbers.map(it => Int(it)) }

fn Pot.title(self) -> Text { @name.typed.trim() }

fn compare_catalog(reader: TestClient, model: Model) {
  (shown, by_name) = (reader.send(Server.vessels.list()), model.pots.sorted_by(it => it.name.meant))
  expect shown.reopened.map(it => it.name)
    == by_name.filter(it => it.sherds.is_empty()).map(it => it.title())
  expect shown.standing.map(it => it.name)
    == by_name.filter(it => not it.sherds.is_empty()).map(it => it.title())
  for i, pot in model.pots {
    record = reader.send(Server.vessels.one(i + 1))
    expect record.row.name == pot.title() and plain(record.row.sherds) == pot.sherds
    expect record.joins == pot.joins.map(edge => edge.pair())
    expect record.history.map(it => plain(it.act.sherds_after())) == pot.history
    first = pot.sherds.first() else continue
    expect shown.standing.has(record.row)
    expect record.row.rim.units == model.rim_of(pot.sherds)
    expect record.row.awaiting_count == model.awaiting(first).size

    // These have to hold whatever the model's rules say.
    expect record.row.rim <= 100
    expect pot.sherds.all(
      it => found_from(first, model.fits()).has(it) and model.pots_among([it]).size == 1
    )
  }
}

fn compare(reader: TestClient, model: Model) {
  compare_catalog(reader, model)
  (fits, suggested) = (model.fits(), model.suggested())
  log = reader.send(Server.trials.list())
  expect log.map(it => Fit { pair: it.pair, status: it.status }) == fits

  failed = Edge.all.filter(edge => model.status(edge) is :failed or model.says(edge, :no_join))
  expect log.filter(it => it.has_failed).map(it => it.pair) == failed.map(edge => edge.pair())
  for edge in Edge.all {
    expect log.first_where(it => it.pair == edge.pair())?.question?.who
      == model.objector(edge)?.shown_name
    expect log.first_where(it => it.pair == edge.pair())?.who == model.witness(edge)?.shown_name
  }

  waiting = Edge.all.filter(edge => model.needs_the_lead(edge)).map(edge => edge.pair())
  expect reader.send(Server.pairs.disputes()).map(it => it.docket.pair) == waiting
  expect reader.send(Server.pairs.dispute_count()) == waiting.size

  advice = reader.send(Server.suggestions.next())
  expect advice.suggested.map(it => (it.pair, it.pieces, it.rim.units)) == suggested
  for doubt in advice.suggested {
    last = model.entries.last_where(it => it.edge.pair() == doubt.pair and it.finding is :no_join)
    expect doubt.withdrawn_failure_by == last?.by.shown_name
  }

  expect advice.held_back.size == fits.count(it => it.status is :doubtful) - suggested.size

  (bench, listed) = (reader.send(Server.clusters.bench(1)), reader.send(Server.sherds.list()))
  expect bench.best?.prospect.pair == suggested.first()?.0
  expect bench.disputed_count == fits.count(it => it.status is :disputed)
  expect bench.loose.size + bench.clusters.sum(it => it.pieces.size) == model.rims.size
  for number in 1..=model.rims.size {
    inside = found_from(number, fits)
    record = reader.send(Server.clusters.vessel(number))
    sketch = record.sketch
    expect sketch.number == inside[0] and sketch.pieces.map(it => Int(it.number)) == inside
    expect sketch.rim.units == model.rim_of(inside)
    expect sketch.is_flagged == model.is_flagged(inside)
    expect sketch.joins
      == fits.filter(it => it.status is :joined and inside.has(it.pair.low)).map(it => it.pair)
    expect record.suspects.map(it => it.pair) == model.suspects(inside).map(edge => edge.pair())
    expect plain(record.awaiting) == model.awaiting(number)
    expect sketch.vessels.map(it => it.name).sorted()
      == model.pots_among(inside).map(it => it.title()).sorted()
    expect listed[number - 1].vessel?.name == model.pots_among([number]).first()?.title()
    expect record.suggested.map(it => it.pair)
      == suggested.map(it => it.0).filter(pair => inside.has(pair.low) or inside.has(pair.high))
    expect if inside.size == 1 { bench.loose.has(number) } else { bench.clusters.has(sketch) }
    expect listed[number - 1].is_flagged == sketch.is_flagged
    expect listed[number - 1].cluster == if inside.size == 1 { none } else { some(sketch.number) }
  }
}

// Random steps seldom get as far as a dispute or a contradicted ruling, so each pair begins with
// some of these.
data Past {
  by_sam: Finding,
  is_withdrawn: Bool,
  by_cora: Finding?,
  verdict: Verdict?,
  later: Finding?,
  mistake: Verdict?,
}

fn Past.steps(self, edge: Edge) -> List<Step> {
  var steps: List<Step> = [:report(:sam, edge, @by_sam)]
  if @is_withdrawn { steps.push(:withdraw(:sam, edge, 0)) }
  if @by_cora is some(finding) { steps.push(:report(:cora, edge, finding)) }
  if @verdict is some(verdict) { steps.push(:rule(:lead, edge, verdict)) }
  if @later is some(finding) { steps.push(:report(:lead, edge, finding)) }
  if @mistake is some(verdict) {
    steps.extend([Step.rule(:lead, edge, verdict), :withdraw_ruling(:lead, edge)])
  }

  steps
}

fn play_on_both(rims: [Rim], steps: [Step]) {
  play(() => {
    var model = Model { rims }
    Lab { lead, cora, sam } = lab_with(model.rims)
    team = [copy lead, copy cora, copy sam]
    for step in steps {
      if model.apply(step) {
        take_step(team, step)
      } else {
        expect take_step(team, step) fails e and e.kind is :invalid | :forbidden | :not_found
      }

      compare(sam, model)
    }
  })
}

test "the server agrees with a plain list" (pasts: [Past; 5], steps: Steps) with scenarios {
  set_time_limit(5m)
  play_on_both(
    [20, 40, 40, 0.1, 0],
    Edge.all.flat_map(edge => pasts[Int(edge)].steps(edge)) + steps,
  )
}

// Random steps seldom make a vessel either, so this begins with one on each side of sherd 3.
test "the server agrees with a plain list, once there are vessels" (
  links: [Finding; 3],
  reopened: Position?,
  name: Name,
  steps: Steps,
) with scenarios {
  set_time_limit(5m)
  var opening: List<Step> = [
    :report(:cora, :a, :joins),
    :report(:cora, :e, :joins),
    :accept(1, :jar),
    :accept(4, :bowl),
  ]
  for i, edge in [Edge.b, :c, :d] { opening.push(:report(:sam, edge, links[i])) }
  if reopened is some(position) { opening.push(:reopen(position)) }
  play_on_both([20, 30, 40, 0.1, 0], opening + [Step.accept(3, name)] + steps)
}
