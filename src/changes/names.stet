// Changes to people's names.
part of state

pub fn State.set_name(edit self, user_id: Str, name: UserName) {
  claim if succeeds { @names.row(user_id) == name }

  if has_hidden_characters(name) {
    fail bad_name("Type the name again, without hidden characters.")
  }

  is_already_theirs = @names.get(user_id) is some(own) and likeness_of(own) == likeness_of(name)
  if not is_already_theirs and @has_name_like(name) {
    fail bad_name("Someone else has that name, or one just like it. Add a surname or an initial.")
  }

  @names.put(user_id, name)
}

// A sign-up's change can't fail with a CallError.
fn bad_name(take reason: error.Sentence) -> error.Error {
  error.with_field(error.bad_request(reason), "name")
}

// This can't be refused, since it's how a server is recovered when no lead can sign in.
pub fn State.name_new_lead(edit self, user_id: Str) {
  var name: UserName = "Lead conservator", count = 1
  while @has_name_like(name) {
    count += 1
    name = "Lead conservator {count}"
  }

  @names.put(user_id, name)
}

fn State.has_name_like(self, name: Str) -> Bool {
  @names.count_by(it => it.likeness, likeness_of(name)) > 0
}

pub fn State.forget_name(edit self, user_id: Str) { @names.remove(user_id) }
