// These tests break each rule in `State.rules` on purpose. The mutations never do, so nothing else
// would notice if a rule were weakened or removed. The same works for a rule that you add.

// Returns whether the rules let `user_id` make this edit, starting from a State in which Ann has
// one job.
fn is_allowed(user_id: Str, role: Int = 0, make_edit: fn(edit State)) -> Bool {
  var before = State {}
  before.jobs.insert("1", Job { details: Details { title: "Sofa" }, listed_by: "ann" })
  var after = copy before, tx = saved_state.fake_tx(user_id, Moment.epoch(), role)
  make_edit(edit after)
  saved_state.run_rules(before, after, edit tx)
  tx.broken_rule is none  // It's an Error, whose text() is the rule's message, or else its name.
}

test "only staff can set someone else's name" {
  expect is_allowed("ann", current => current.names.put("ann", "Ann"))
  expect not is_allowed("bo", current => current.names.put("ann", "Ann"))
  expect is_allowed("bo", Role.staff.rank(), current => current.names.put("ann", "Ann"))
}

test "nobody lists a job in someone else's name" {
  anns_job = Job { details: Details { title: "Rug" }, listed_by: "ann" }
  expect is_allowed("ann", current => current.jobs.put("2", anns_job))
  expect not is_allowed("bo", current => current.jobs.put("2", anns_job))
}
