// Proves that someone who's waiting to be let in learns nothing of the collection. Nothing calls
// this code, and main.stet imports it so that it's proved.
import calls { CallError, Edit, Seen }
import server/backend { Tx, User }
import ../share/fit { Finding, Pair, Verdict }
import ../share/sherd { Details, Note, SherdNumber }
import ../share/vessel { VesselId }
import ./clusters
import ./pairs { Docket }
import ./saved_vessel { Edition, Proposal }
import ./sherds { SherdRow }
import ./state { State }
import ./suggestions
import ./trials
import ./vessels

// Every export that touches the collection, with what the page passes. Add a case for a new one.
pub type Request =
  | bench(page: Int)
  | cluster(SherdNumber)
  | next
  | trials
  | history(SherdNumber, SherdNumber)
  | look_up(SherdNumber?, SherdNumber?)
  | disputes
  | dispute_count
  | report(SherdNumber, SherdNumber, Finding, Note)
  | withdraw(Pair, position: Size)
  | rule(Seen<Docket>, Verdict, Note)
  | withdraw_ruling(Seen<Docket>, Note)
  | sherds
  | sherd(SherdNumber)
  | search(Text)
  | next_number
  | register(SherdNumber, Details)
  | register_list(Text)
  | correct(SherdNumber, Edit<Details>)
  | remove(Seen<SherdRow>)
  | vessels
  | vessel(VesselId)
  | accept(Seen<Proposal>, name: Text)
  | reopen(Seen<Edition>, reason: Note)

fn carry_out(user: User, edit db: State, edit tx: Tx, request: Request) {
  match request {
    :bench(page) => _ = clusters.bench(user, db, page)
    :cluster(number) => _ = clusters.vessel(user, db, number)
    :next => _ = suggestions.next(user, db)
    :trials => _ = trials.list(user, db)
    :history(a, b) => _ = pairs.history(user, db, a, b)
    :look_up(a, b) => _ = pairs.look_up(user, db, a, b)
    :disputes => _ = pairs.disputes(user, db)
    :dispute_count => _ = pairs.dispute_count(user, db)
    :report(a, b, finding, note) =>
      _ = pairs.report(user, edit db, edit tx, a, b, finding, note: note)
    :withdraw(pair, position) => pairs.withdraw(edit db, edit tx, pair, position)
    :rule(seen, verdict, reason) =>
      pairs.rule(user, edit db, edit tx, seen, verdict, reason: reason)
    :withdraw_ruling(seen, reason) => pairs.withdraw_ruling(user, edit db, edit tx, seen, reason)
    :sherds => _ = sherds.list(user, db)
    :sherd(number) => _ = sherds.one(user, db, number)
    :search(typed) => _ = sherds.search(user, db, typed)
    :next_number => _ = sherds.next_number(user, db)
    :register(number, details) => _ = sherds.register(edit db, edit tx, number, details)
    :register_list(list) => _ = sherds.register_list(edit db, edit tx, list)
    :correct(number, change) => _ = sherds.correct(user, edit db, edit tx, number, change)
    :remove(seen) => sherds.remove(user, edit db, edit tx, seen)
    :vessels => _ = vessels.list(user, db)
    :vessel(id) => _ = vessels.one(user, db, id)
    :accept(seen, name) => _ = vessels.accept(edit db, edit tx, seen, name)
    :reopen(seen, reason) => vessels.reopen(edit db, edit tx, seen, reason)
  }
}

// Whatever is saved and whatever they ask, they get the one refusal, word for word.
pub fn newcomer_learns_nothing(user: User, edit db: State, edit tx: Tx, request: Request) -> Bool
    fails nothing {
  claim result

  if user.role != 0 or tx.role != 0 { return true }
  carry_out(user, edit db, edit tx, request) catch failure {
    return failure is CallError(refusal)
      and refusal
        == calls.forbidden("You've signed up. Now ask the lead conservator to let you in.")
  }

  false
}
