// These tests break each rule in `State.rules` on purpose. The mutations never do, so nothing else
// would notice if a rule were weakened or removed.

fn is_allowed(user_id: Str, role: Role, make_edit: fn(edit State)) -> Bool {
  before = State {}
  var after = copy before, tx = saved_state.fake_tx(user_id, Moment.epoch(), role.rank())
  make_edit(edit after)
  saved_state.run_rules(before, after, edit tx)
  tx.broken_rule is none
}

test "only an admin can set someone else's name" (role: Role) {
  expect is_allowed("ann", role, db => db.user_names.put("ann", "Ann"))
  expect is_allowed("bo", role, db => db.user_names.put("ann", "Ann")) == (role is :admin)
}

test "only a producer or an admin edits the book" (role: Role) {
  place = Place { name: "Keigh Fell", kind: :hill }
  expect is_allowed("ann", role, db => db.places.put("keigh", place))
    == (role is :producer | :admin)
}
