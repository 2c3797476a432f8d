// What the server saves, and the rules that every change has to follow. access.stet says who may
// see and do what, and changes.stet makes the changes.
part access
part changes

import calls
import server/backend { User }
import server/members
import server/saved_state { Tx }
import server/store
import ../share/sherd { Details, SherdNumber }
import ./roles
import ./roles { Role }

pub type UserName = Text
  where not it.is_blank() and it.char_count() <= 100, "Enter a name of up to 100 characters."

pub data Sherd { details: Details, registered_at: Moment }

pub type State {
  // By user id. Show these to others, and not email addresses.
  pub names: store.Table<Text, UserName> = store.Table(),
  sherds: store.Table<SherdNumber, Sherd> = store.Table(),
}

pub State is store.Tables

pub const database = saved_state.Database<State>.new()

// Users sign in with an email address that they've shown is theirs. Their session is in a cookie.
pub const store_options: saved_state.Options = saved_state.Options {
  members: members.Options {
    token_transport: :cookie,
    names: :confirmed_emails,
    top_role: Role.lead.rank(),  // so that a lead who leaves can be disabled by another
  },
}

pub State is saved_state.Stored {
  keeps_members = true
  keeps_jobs = true
  staff_role = Role.lead.rank()

  // This runs after every change, and nothing is saved if a rule is broken. Each `proved require`
  // shows that no mutation can break its rule.
  fn rules(before: State, after: State, edit tx: Tx) {
    State { names, sherds } = after
    is_lead = tx.role >= Role.lead.rank()

    only_own_name = names.all_changes(before.names, (member_id, _, _) => member_id == tx.user_id)
    tx.guard_rule("only a lead can set someone else's name", only_own_name or is_lead)

    lead_keeps_register = sherds.all_changes(before.sherds, (_, _, _) => is_lead)
    kept_register = tx.keeps_rule("only a lead can change the register", lead_keeps_register)
    proved require kept_register
  }
}
