// These tests break each rule in `State.rules` on purpose. The mutations never do, so nothing else
// would notice if a rule were weakened or removed.
import ./model { noon_on, task_with, turn }

// Ann leads this task, and Bo has held it since day 2.
fn lease() -> Task { task_with([turn("ann", 0), turn("bo", 2)]) }

// Returns whether the rules let `user_id` make this edit on day 5.
fn is_allowed(user_id: Str, role: Int = 0, make_edit: fn(edit State)) -> Bool {
  var before = State {}
  before.save("lease", lease())
  var after = copy before, tx = saved_state.fake_tx(user_id, noon_on(5), role)
  make_edit(edit after)
  saved_state.run_rules(before, after, edit tx)
  tx.broken_rule is none
}

test "only staff can set someone else's name" {
  expect is_allowed("ann", current => current.names.put("ann", "Ann"))
  expect not is_allowed("bo", current => current.names.put("ann", "Ann"))
  expect is_allowed("bo", Role.staff.rank(), current => current.names.put("ann", "Ann"))
}

test "no task is deleted" {
  expect not is_allowed("ann", current => current.tasks.remove("lease"))
}
