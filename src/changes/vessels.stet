// Accepting and reopening a vessel.
part of state

pub fn State.accept(edit self, tx: Tx, seen: Seen<Proposal>, name: Str) -> VesselTag {
  // The vessel has just what the lead read, and no other vessel changes.
  claim if succeeds {
    @vessels.row(result.id) is some(it)
      and it.sherds == seen.value.sherds
      and it.joins == seen.value.joins
      and @vessels.differs_only_at(old @vessels, result.id)
  }

  claim if succeeds { (old self).is_settled(seen.value.sherds) }

  // Its rulings link nothing new, and decide no dispute.
  claim every pair: Pair { @saved_status(pair) == (old self).saved_status(pair) }
  claim if fails { identical(self, old self) }

  permit(tx.role, :accept)
  cluster = @acceptable_cluster(Viewer { id: tx.user_id }, seen)
  (id, was) = @vessel_for(cluster, vessel_name(name))
  if cluster.sherds == was.sherds and cluster.joins == was.joins {
    fail calls.invalid("Nothing is new since {was.name} was last accepted.")
  }

  @rule_on_unruled(tx, cluster.joins, "Accepted as part of {was.name}")
  revision = was.revision + 1
  @vessels.put(id, Vessel {
    name: was.name,
    sherds: cluster.sherds,
    joins: cluster.joins,
    revision,
  })

  @history.insert((id, revision), Entry {
    lead_id: tx.user_id,
    at: tx.now,
    act: :accepted(cluster.sherds),
  })

  VesselTag { id, name: was.name }
}

fn State.rule_on_unruled(edit self, tx: Tx, joins: [Pair], reason: Note) {
  proved require tx.role >= Role.lead.rank()
  claim succeeds and identical(self, State { ..old self, pairs: @pairs })
  claim every pair: Pair {
    if joins.has(pair) {
      is_confirmed(old @pairs.row(pair), @pairs.row(pair), tx)
    } else {
      @pairs.row(pair) == old @pairs.row(pair)
    }
  }

  spec before = self
  for done, join in joins {
    invariant identical(self, State { ..before, pairs: @pairs })
    invariant every pair: Pair {
      if joins[..done].has(pair) {
        is_confirmed(before.pairs.row(pair), @pairs.row(pair), tx)
      } else {
        @pairs.row(pair) == before.pairs.row(pair)
      }
    }

    if @pairs.get(join) is some(it) and it.ruling_in_force() is none {
      @add_ruling(tx, join, :joins, reason)
    }
  }
}

// A pair that had no ruling in force now has this lead's, that it joins. Any other is as it was.
spec fn is_confirmed(before: Evidence?, after: Evidence?, tx: Tx) -> Bool {
  if before is some(was) and was.ruling_in_force() is none {
    after is some(now)
      and now.reports == was.reports
      and now.rulings.size == was.rulings.size + 1
      and now.rulings[..was.rulings.size] == was.rulings
      and now.rulings.last() is some(ruling)
      and ruling.withdrawal is none
      and ruling.verdict is :joins
      and ruling.lead_id == tx.user_id
      and ruling.at == tx.now
      and ruling.reports_seen == was.reports.size
  } else {
    after == before
  }
}

// The vessel that the cluster holds, or else the reopened one with this name, or else a new one.
fn State.vessel_for(self, cluster: Proposal, name: VesselName) -> (VesselId, Vessel) {
  claim if succeeds {
    (@vessels.row(result.0) else Vessel { name, sherds: [], joins: [], revision: 0 }) == result.1
  }

  claim if succeeds { unicode.name_key(result.1.name) == unicode.name_key(name) }
  claim if succeeds {
    if cluster.vessels.first() is some(own) {
      result.0 == own.id
    } else {
      result.1.sherds.is_empty()
    }
  }

  (held, named) = (cluster.vessels.first(), @vessels.find(it => it.name, unicode.name_key(name)))
  if named is some((id, other)) and other.is_standing() and held?.id != id {
    fail calls.invalid("Another vessel is called {other.name}.", field: "name")
  }

  if held is some(own) and named?.0 != own.id {
    fail calls.invalid("This cluster holds {own.name}, which keeps its name.", field: "name")
  }

  if named is some(found) { return found }
  new_id = @vessels.size() + 1
  if @vessels.has(new_id) { panic("vessels are numbered from 1, and never removed") }
  (new_id, Vessel { name, sherds: [], joins: [], revision: 0 })
}

// Refuses a cluster that isn't as the lead saw it, or that can't be a vessel as it stands.
fn State.acceptable_cluster(self, lead: Viewer, seen: Seen<Proposal>) -> Proposal {
  claim if succeeds { result == seen.value and result.sherds.size >= 2 }
  claim if succeeds { @rim_of(result.sherds) <= 100 }
  claim if succeeds { @is_settled(result.sherds) }
  claim if succeeds { saved_vessel.are_connected(result.sherds, result.joins) }
  claim if succeeds {
    every join in result.joins { @saved_status(join) == :joined }
  }

  number = seen.value.cluster
  _ = @sherd(lead, number)  // This refuses a number that isn't registered.
  found = Survey(self, lead)
  sketch = found.sketch(number)
  cluster = sketch.proposal()
  proof saved_rims_add_up(self, sketch.pieces, cluster.sherds)
  message = "This cluster has changed since you read it. Look again before you accept it."
  seen.check_unchanged(cluster, message: message)
  if sketch.pieces.size < 2 { fail calls.invalid("A loose sherd can't be a vessel.") }
  if sketch.is_flagged { fail calls.invalid("A flagged cluster can't be accepted.") }
  @check_settled(lead, cluster.sherds)
  proof survey.cluster_is_connected(found, sketch.number, cluster.sherds, cluster.joins)
  cluster
}

fn State.check_settled(self, lead: Viewer, numbers: [SherdNumber]) {
  claim succeeds == @is_settled(numbers)

  inside = Set.of(numbers)
  (pair, evidence) = @all_pairs(lead).first_where(((ends, it)) => {
    inside.has(ends.low)
      and inside.has(ends.high)
      and (it.status() is :disputed or it.is_questioned())
  }) else return

  trouble: Str = if evidence.status() is :disputed { "disputed" } else { "in question" }
  fail calls.invalid("{pair.title()} is {trouble}. Rule on it first.")
}

// No pair between two of these sherds is disputed or in question.
spec fn State.is_settled(self, numbers: [SherdNumber]) -> Bool {
  every pair: Pair {
    if numbers.has(pair.low) and numbers.has(pair.high) and @pairs.row(pair) is some(it) {
      it.status() is not :disputed and not it.is_questioned()
    }
  }
}

proof fn saved_rims_add_up(db: State, pieces: [Piece], numbers: [SherdNumber]) {
  require numbers == pieces.map(piece => piece.number)
  require every piece in pieces { db.saved_rim(piece.number) == piece.rim }
  claim db.rim_of(numbers) == pieces.sum(piece => piece.rim)

  if pieces.size > 0 { saved_rims_add_up(db, pieces[1..], numbers[1..]) }
}

pub fn State.reopen(edit self, tx: Tx, seen: Seen<Edition>, reason: Note) {
  spec earlier = old @vessels.row(seen.value.id)
  claim succeeds
    == (tx.role >= Role.lead.rank()
      and earlier?.sherds.is_empty() == false
      and earlier?.revision == seen.value.revision
      and not looks_blank(reason))
  claim if succeeds {
    @vessels.row(seen.value.id) is some(it)
      and it.sherds.is_empty()
      and it.joins.is_empty()
      and @history.row((seen.value.id, it.revision))?.act == Act.reopened(reason)
  }

  // Its rulings stay.
  claim identical(@pairs, old @pairs) and @vessels.differs_only_at(old @vessels, seen.value.id)

  permit(tx.role, :accept)
  id = seen.value.id
  was = @vessel(Viewer { id: tx.user_id }, id)
  message = "This vessel has changed since you read it. Look again before you reopen it."
  seen.check_unchanged(Edition { id, revision: was.revision }, message: message)
  if not was.is_standing() { fail calls.invalid("{was.name} has already been reopened.") }
  if looks_blank(reason) {
    fail calls.invalid("Say why you're reopening it.", field: "reason")
  }

  revision = was.revision + 1
  @vessels.put(id, Vessel { name: was.name, sherds: [], joins: [], revision })
  @history.insert((id, revision), Entry { lead_id: tx.user_id, at: tx.now, act: :reopened(reason) })
}

fn vessel_name(typed: Str) -> VesselName {
  if not looks_blank(typed) and VesselName.of(unicode.trim(typed)) is some(name) { return name }
  fail calls.invalid("Enter a name of up to 60 characters.", field: "name")
}
