// What the server saves. access.stet says who may see and do what, the files in changes/ make the
// changes, and rules.stet has the rules that those have to follow.
//
// Each change refuses in words that a person would understand, before `State.rules` has to. A
// server that refused everything would keep those rules too, so a change's claims say when it's
// accepted, and what it saves.
part access
part changes/names, changes/register, changes/pairs, changes/vessels
part rules, rules/names, rules/register, rules/pairs, rules/pair_lemmas, rules/vessels

import calls { Seen }
import error
import unicode
import server/backend { User }
import server/members
import server/saved_state { Tx }
import server/store
import ../share/fit { Finding, Pair, Status, Verdict }
import ../share/sherd { Details, Note, Percent, Piece, Rim, SherdNumber, percent, whole_rim }
import ../share/vessel { VesselId, VesselName, VesselTag }
import ./evidence { Evidence, Report, Ruling, Withdrawal }
import ./likeness { has_hidden_characters, likeness_of }
import ./pasted_list
import ./roles
import ./roles { Role }
import ./saved_vessel { Act, Edition, Entry, Proposal, Vessel }
import ./survey { Survey }

pub type UserName = Text
  where not it.is_blank() and it.char_count() <= 100, "Enter a name of up to 100 characters."

pub data Sherd { details: Details, registered_at: Moment }

data NameIndexes { likeness: store.Index<Text> }

// This isn't a unique index, which would stop a server from starting if it had two alike already.
NameIndexes is store.Indexes<Text, UserName> {
  fn add_keys(edit self, _user_id: Text, name: UserName) { @likeness.add(likeness_of(name)) }
}

data PairIndexes { sherd: store.Index<SherdNumber> }

PairIndexes is store.Indexes<Pair, Evidence> {
  fn add_keys(edit self, pair: Pair, _evidence: Evidence) {
    @sherd.add(pair.low)
    @sherd.add(pair.high)
  }
}

data VesselIndexes { name: store.Index<Text>, sherd: store.Index<SherdNumber> }

// Both are unique, so the store refuses to give a name or a sherd to a second vessel.
VesselIndexes is store.Indexes<VesselId, Vessel> {
  fn add_keys(edit self, _id: VesselId, saved: Vessel) {
    claim every name: Text {
      @name.has(name) == ((old self).name.has(name) or name == unicode.name_key(saved.name))
    }

    claim every number: SherdNumber {
      @sherd.has(number) == ((old self).sherd.has(number) or saved.sherds.has(number))
    }

    @name.add_unique(unicode.name_key(saved.name))
    for number in saved.sherds { @sherd.add_unique(number) }
  }
}

// Clusters aren't saved. They're worked out from these rows, so they can't fall out of step.
pub type State {
  // By user id. Show these to others, and not email addresses.
  pub readonly names: store.Table<Text, UserName, store.InMemory, NameIndexes> = store.Table(),
  sherds: store.Table<SherdNumber, Sherd> = store.Table(),
  pairs: store.Table<Pair, Evidence, store.InMemory, PairIndexes> = store.Table(),
  vessels: store.Table<VesselId, Vessel, store.InMemory, VesselIndexes> = store.Table(),
  history: store.Table<(VesselId, Int), Entry> = store.Table(),  // by vessel and revision
}

pub State is store.Tables

pub const database = saved_state.Database<State>.new()

// Users sign in with an email address that they've shown is theirs. Their session is in a cookie.
pub const store_options: saved_state.Options = saved_state.Options {
  members: members.Options {
    token_transport: :cookie,
    names: :confirmed_emails,
    top_role: Role.lead.rank(),  // so that a lead who leaves can be disabled by another
  },
}

fn State.vessel_with(self, number: SherdNumber) -> Vessel? {
  claim if result is some(it) { it.sherds.has(number) } else { @is_in_no_vessel(number) }

  @vessels.find(it => it.sherd, number)?.1
}

// A vessel's sherds have been in trials, so by the rules they're all registered.
fn State.rim_of(self, numbers: [SherdNumber]) -> Percent {
  numbers.sum(number => @sherds.get(number)?.details.rim else 0)
}

// Text that has only invisible characters is blank too.
fn looks_blank(text: Str) -> Bool {
  unicode.trim_where(text, it => it.is_space() or unicode.is_default_ignorable(it)).is_empty()
}
