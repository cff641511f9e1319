// These tests break each rule in `State.rules` on purpose. The mutations never do, so nothing else
// would notice if a rule were weakened or removed.

const morag = Contact { name: "Morag", organization: "Oban Harbour" }

fn sample_book() -> State {
  var book = State {}
  book.contacts.insert("morag", morag)
  book
}

// Returns the name of the rule that this edit of the sample breaks, or "" if it's allowed.
fn broken_by(user_id: Str, role: Role, make_edit: fn(edit State)) -> Text {
  before = sample_book()
  var after = copy before, tx = saved_state.fake_tx(user_id, Moment.epoch(), role.rank())
  make_edit(edit after)
  saved_state.run_rules(before, after, edit tx)
  if tx.broken_rule is some(rule) { "{rule.text()}" } else { "" }
}

test "only an admin can set someone else's name" {
  expect broken_by("ann", :reader, book => book.names.put("ann", "Ann")) == ""
  expect broken_by("bo", :admin, book => book.names.put("ann", "Ann")) == ""
  expect broken_by("bo", :editor, book => book.names.put("ann", "Ann"))
    == "only an admin can set someone else's name"
}

test "a reader can't change the book" {
  expect broken_by("ann", :officer, book => book.contacts.put("new", morag)) == ""
  expect broken_by("rae", :reader, book => book.contacts.put("new", morag))
    == "a reader can't change the book"
}

test "a contact is never deleted" {
  expect broken_by("ann", :admin, book => book.contacts.remove("morag"))
    == "a contact is never deleted"
}
