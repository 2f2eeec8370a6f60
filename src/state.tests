// These tests break each rule in `State.rules` on purpose. The mutations never do, so nothing else
// would notice if a rule were weakened or removed.
import ../share/weeks { every_day, monday_to_friday }
import ./model { Change, Closing, Event, Participant, Settled, Turn, noon_on, task_with, turn }
import ./plans
import ./spans { Span }
import ./spells { Spell }

// Ann leads this task, and Bo has held it since day 2.
fn lease() -> Task { task_with([turn("ann", 0), turn("bo", 2)]) }

fn spell_of(whose: Str, added: Int) -> Spell {
  Spell { whose, first: 7, last: 9, added: noon_on(added) }
}

// By day 5, Cy has left, and there's a holiday and some time away to come.
fn state_with(task: Task) -> State {
  var db = State {}
  db.departed.insert("cy", noon_on(4))
  db.add("lease", task)
  for whose in ["bo", office] { db.spells.insert(whose, spell_of(whose, added: 1)) }
  db.spells.insert("removed", Spell { ..spell_of("bo", added: 1), removed: noon_on(3) })
  db
}

// Returns whether the rules let `user_id` make this edit on day 5.
fn is_allowed(
  user_id: Str,
  role: Int = 0,
  before: State = state_with(lease()),
  make_edit: fn(edit State),
) -> Bool {
  var after = copy before, tx = saved_state.fake_tx(user_id, noon_on(5), role)
  make_edit(edit after)
  saved_state.run_rules(before, after, edit tx)
  tx.broken_rule is none
}

// ## Names and accounts

test "only staff can set someone else's name" {
  expect is_allowed("ann", current => current.names.put("ann", "Ann"))
  expect not is_allowed("bo", current => current.names.put("ann", "Ann"))
  expect is_allowed("bo", Role.staff.rank(), current => current.names.put("ann", "Ann"))
}

test "a new name has a letter or a digit, and no symbol or invisible character" {
  name: UserName = each("Cy", "Cy 😀", "C\u{ad}y", "Cy\u{fe0f}", "...")
  expect is_allowed("cy", current => current.names.put("cy", name)) == (name == "Cy")
}

test "no change gives someone a name that reads as another's" {
  name: UserName = each("Ann Leigh", "ANN LEE", "AnnLee", "Ann  Lee", "An\u{ad}n Lee", "Ａnn Lee")
  is_saved = is_allowed("bo", Role.staff.rank(), current => {
    current.names.put("ann", "Ann Lee")
    current.names.put("bo", name)
  })

  expect is_saved == (name == "Ann Leigh")
}

test "two people whose names already read alike can keep them, but can't write them another way" {
  var before = State {}
  before.names.insert("ann", "Ann Lee")
  before.names.insert("bo", "AnnLee")
  name: UserName = each("AnnLee", "Bo", "Ann Lee", "ANNLEE")
  expect is_allowed("bo", before: before, current => current.names.put("bo", name))
    == (name is "AnnLee" | "Bo")
}

test "nobody can turn someone else's mail on or off" {
  user_id = each("ann", "bo")
  expect is_allowed(user_id, current => current.wants_mail.put("ann", false)) == (user_id == "ann")
}

test "only staff can say who has left" {
  role = each(Role.member, Role.staff)
  expect is_allowed("bo", role.rank(), current => current.departed.put("ann", noon_on(5)))
    == (role is :staff)
}

// ## Tasks

test "no task is deleted" {
  expect not is_allowed("ann", current => current.tasks.remove("lease"))
}

// Returns whether `user_id` may save `task` as the next revision of `was`, on day 5. What changed
// is recorded first, so that the rules about the history don't stand in for the one that's being
// tested.
fn may_save(user_id: Str, task: Task, was: Task = lease(), spells: [Spell] = []) -> Bool {
  var before = state_with(was)
  for number, spell in spells { before.spells.insert("{number}", spell) }

  var changes = plans.changes_between(was, task), recorded = copy task
  if task.lead != was.lead { changes.push(:new_lead(task.lead)) }
  if was.is_open() and task.closing is some(closing) { changes.push(:closed(closing.outcome)) }
  recorded.record(changes, user_id, noon_on(5))
  is_allowed(user_id, before: before, current => current.save("lease", recorded))
}

fn passed(next: Turn) -> Task { task_with(lease().turns + [next]) }

fn closed_on(day: Int) -> Task {
  Task { ..lease(), closing: Closing { outcome: :finished, day } }
}

test "a task begins today, led by whoever started it" {
  expect is_allowed("ann", current => current.save("new", task_with([turn("bo", 5)])))
  expect not is_allowed("ann", current => current.save("new", task_with([turn("bo", 4)])))
  expect not is_allowed("ann", current => current.save("new", task_with([
    turn("bo", 5), turn("cy", 6),
  ])))
  expect not is_allowed("cy", current => current.save("new", task_with([
    turn("bo", 5, passed_by: "cy"),
  ])))
}

test "a task begins open, with a pass that has its maker's name and the right time" {
  first = turn("bo", 5)
  for task in [
    task_with([Turn { ..first, passed_by: "cy" }]),
    task_with([Turn { ..first, at: noon_on(4) }]),
    task_with([Turn { ..first, day: 4 }]),
    Task { ..task_with([first]), closing: closed_on(5).closing },
  ] {
    expect not is_allowed("ann", current => current.add("new", task))
  }
}

test "a closed task can't be passed, even as of the day that it was closed" {
  turns = lease().turns + [Turn { ..turn("cy", 5), day: 3 }]
  expect not may_save("ann", Task { ..closed_on(3), turns }, was: closed_on(3))
}

test "only the holder or the lead can pass a task" {
  passer = each("ann", "bo", "cy", "stranger")
  expect may_save(passer, passed(turn("cy", 5, passed_by: passer))) == (passer is "ann" | "bo")
}

test "a pass has today's date and its maker's name" {
  honest = turn("cy", 5, passed_by: "bo")
  expect not may_save("bo", passed(Turn { ..honest, day: each(4, 6) }))
  expect not may_save("bo", passed(Turn { ..honest, at: noon_on(4) }))
  expect not may_save("ann", passed(honest))
  expect not may_save("bo", task_with(lease().turns + [turn("ann", 3), honest]))
}

test "a task's past is never rewritten" {
  expect not may_save("ann", task_with([turn("ann", 0), turn("bo", 1), turn("cy", 5)]))
  expect not may_save("ann", task_with([turn("ann", 0)]))
  expect not may_save("ann", Task { ..lease(), zone: "Asia/Tokyo" })

  var postponed = lease()
  postponed.record([:due_moved(4, 6)], "ann", noon_on(3))
  expect not may_save("ann", lease(), was: postponed)
}

test "only the lead changes the plan, and only while the task is open" {
  generous = lease().participants.map(participant => Participant { ..participant, allowance: 99 })
  for replanned in [
    Task { ..lease(), due: 9 },
    Task { ..lease(), participants: generous },
    Task { ..lease(), title: "Sale" },
    Task { ..lease(), notes: "No rush" },
    Task { ..lease(), week: monday_to_friday },
  ] {
    expect may_save("ann", replanned) and not may_save("bo", replanned)
  }

  expect not may_save("ann", Task { ..closed_on(3), due: 9 }, was: closed_on(3))
}

// By day 5, Ann has had 2 days with an allowance of 1, and Bo has had 3.
test "no change of plan makes a counted day late or over" {
  due = each(4, 5)
  expect may_save("ann", Task { ..lease(), due }) == (due == 5)

  var roomy = lease()
  roomy.participants[1].allowance = 9
  for (seat, least) in [(0, 1), (1, 3), (2, 0)] {
    for allowance in 0..5 {
      var replanned = copy roomy
      replanned.participants[seat].allowance = allowance
      expect may_save("ann", replanned, was: roomy) == (allowance >= least)
    }
  }
}

test "only the lead closes a task, as of today" {
  expect may_save("ann", closed_on(5)) and not may_save("bo", closed_on(5))
  expect not may_save("ann", closed_on(4))
  expect not may_save("ann", closed_on(5), was: closed_on(3))
}

test "a closed task only goes back to its lead, from the day that it was closed" {
  closed = closed_on(3)
  expect may_save("ann", passed(Turn { ..turn("ann", 5), day: 3 }), was: closed)
  expect not may_save("ann", passed(Turn { ..turn("cy", 5), day: 3 }), was: closed)
  expect not may_save("ann", passed(turn("ann", 5)), was: closed)
  expect not may_save("ann", lease(), was: closed)
  expect not may_save("bo", passed(Turn { ..turn("ann", 5, passed_by: "bo"), day: 3 }), was: closed)
}

test "a task's last holder can't reopen it, and its lead can't without a pass to show for it" {
  expect not may_save(
    "bo",
    passed(Turn { ..turn("bo", 5, passed_by: "bo"), day: 3 }),
    was: closed_on(3),
  )
  expect not may_save("bo", Task { ..lease(), lead: "bo" }, was: Task {
    ..closed_on(3),
    lead: "bo",
  })
}

test "only the lead hands over the lead, unless they have left" {
  led_by_bo = Task { ..lease(), lead: "bo" }
  expect may_save("ann", led_by_bo) and not may_save("bo", led_by_bo)

  orphaned = Task { ..lease(), lead: "cy" }
  expect may_save("bo", led_by_bo, was: orphaned)
  expect not may_save(each("ann", "stranger"), led_by_bo, was: orphaned)
}

test "a closed task's lead never changes, even as it's reopened or after they've left" {
  closed = Task { ..closed_on(3), lead: each("ann", "cy") }
  expect not may_save(each("ann", "bo"), Task { ..closed, lead: "bo" }, was: closed)

  reopened = passed(Turn { ..turn("ann", 5), day: 3 })
  expect not may_save("ann", Task { ..reopened, lead: "bo" }, was: closed_on(3))
}

test "every change outdates the screens that showed the task" {
  expect not is_allowed("ann", current => current.tasks.put("lease", Private("lease", Task {
    ..lease(),
    due: 9,
  })))
}

test "only someone who is on a task can change it, even by outdating its screens" {
  expect may_save("cy", lease()) and not may_save("stranger", lease())
}

// ## Holidays and time away

fn may_put(user_id: Str, id: Str, spell: Spell, role: Role = :admin) -> Bool {
  is_allowed(user_id, role.rank(), current => current.spells.put(id, spell))
}

fn removed(whose: Str, day: Int = 5) -> Spell {
  Spell { ..spell_of(whose, added: 1), removed: noon_on(day) }
}

test "only staff can change the holidays" {
  role = each(Role.member, Role.staff)
  expect may_put("bo", "new", spell_of(office, added: 5), role) == (role is :staff)
  expect may_put("bo", office, removed(office), role) == (role is :staff)
}

test "nobody can change someone else's time away" {
  user_id = each("ann", "bo")
  expect may_put(user_id, "new", spell_of("bo", added: 5)) == (user_id == "bo")
  expect may_put(user_id, "bo", removed("bo")) == (user_id == "bo")
  expect not may_put(user_id, "bo", removed("ann"))
}

test "a holiday or time away is only added or removed, and as of now" {
  expect not may_put("bo", "new", spell_of("bo", added: 4))
  expect not may_put("bo", "new", Spell { ..spell_of("bo", added: 5), removed: noon_on(9) })
  expect not may_put("bo", "bo", removed("bo", day: 4))
  expect not may_put("bo", "bo", Spell { ..removed("bo"), first: 8 })
  expect not may_put("bo", "removed", each(removed("bo"), spell_of("bo", added: 1)))
  expect not is_allowed("bo", current => current.spells.remove("bo"))
}

// Bo has added two spells already, and has removed one of them.
test "nobody adds more than 300 spells in 365 days, though there can be more holidays" {
  (whose, count) = (each("bo", office), each(298, 299, 400))
  is_saved = is_allowed("bo", Role.staff.rank(), current => {
    for number in 0..count { current.spells.insert("{number}", spell_of(whose, added: 5)) }
  })

  expect is_saved == (count == 298 or whose == office)
}

// Bo is away on day 3, and day 4 is a holiday.
fn may_save_with_days_off(task: Task, was: Task = lease()) -> Bool {
  spells = [("bo", 3), (office, 4)].map(((whose, day)) => Spell {
    whose,
    first: day,
    last: day,
    added: noon_on(1),
  })

  may_save("ann", task, was: was, spells: spells)
}

test "a pass or a closing saves the holidays and time away before it, and nothing else does" {
  settled = Settled { holidays: [Span { from: 4, until: 5 }], away: [Span { from: 3, until: 4 }] }
  for task in [passed(turn("cy", 5)), closed_on(5)] {
    expect may_save_with_days_off(Task { ..task, settled })
    expect not may_save_with_days_off(Task { ..task, settled: Settled { ..settled, away: [] } })
    expect not may_save_with_days_off(Task { ..task, settled: Settled { ..settled, holidays: [] } })
  }

  expect not may_save_with_days_off(Task { ..lease(), settled })
  expect not may_save_with_days_off(lease(), was: Task { ..lease(), settled })
  expect not is_allowed("ann", current => current.add("new", Task {
    ..task_with([turn("bo", 5)]),
    settled,
  }))
}

test "an allowance can be cut as far as the days used" {
  var cut = lease()
  cut.participants[1].allowance = each(0, 1)
  expect may_save_with_days_off(cut) == (cut.participants[1].allowance == 1)
}

// ## The history

fn by_ann(change: Change) -> Event { Event { change, by: "ann", at: noon_on(5), turn: 1 } }

fn may_record(task: Task, events: [Event], was: Task = lease()) -> Bool {
  is_allowed("ann", before: state_with(was), current => current.save("lease", Task {
    ..task,
    events,
  }))
}

// Cy has an allowance of 2 days, and hasn't held the task.
fn in_place_of_cy(others: [(Str, Int)]) -> Task {
  participants = others.map(((person, allowance)) => Participant { person, allowance })
  Task { ..lease(), participants: lease().participants[..2] + participants }
}

// Each kind of edit, with what the history has to say of it.
fn edits() -> List<(Task, Change)> {
  [
    (Task { ..lease(), title: "Sale" }, :renamed("Lease")),
    (Task { ..lease(), notes: "No rush" }, :notes_edited),
    (Task { ..lease(), due: 9 }, :due_moved(6, 9)),
    (in_place_of_cy([("cy", 2), ("di", 4)]), :added("di", 4)),
    (Task { ..lease(), week: monday_to_friday }, :week_changed(every_day, monday_to_friday)),
    (in_place_of_cy([]), :removed("cy")),
    (in_place_of_cy([("cy", 7)]), :allowance_changed("cy", 2, 7)),
    (Task { ..lease(), lead: "bo" }, :new_lead("bo")),
    (closed_on(5), :closed(:finished)),
  ]
}

test "every change of plan or lead, and every closing, is recorded in the history" {
  for (task, change) in edits() {
    expect may_record(task, [by_ann(change)]) and not may_record(task, [])
  }
}

test "an event has its maker's name, its time and its turn" {
  for (task, change) in edits() {
    expect not may_record(task, [Event { ..by_ann(change), by: "bo" }])
    expect not may_record(task, [Event { ..by_ann(change), at: noon_on(4) }])
    for position in [0, 2] {
      expect not may_record(task, [Event { ..by_ann(change), turn: position }])
    }
  }
}

test "the history has nothing that didn't happen, even beside something that did" {
  near_misses: List<Change> = [
    :renamed("Memo"),
    :due_moved(5, 9),
    :due_moved(6, 8),
    :added("di", 5),
    :added("cy", 2),
    :removed("di"),
    :allowance_changed("cy", 3, 7),
    :allowance_changed("cy", 2, 3),
    :closed(:called_off),
    :week_changed(every_day, every_day),
    :week_changed(monday_to_friday, monday_to_friday),
  ]
  for (task, change) in edits() {
    for lie in near_misses + edits().map(it => it.1).filter(it => it != change) {
      expect not may_record(task, [by_ann(change), by_ann(lie)])
    }
  }

  expect not may_record(closed_on(3), [by_ann(:closed(:finished))], was: closed_on(3))

  storied = Task { ..task_with([turn("bo", 5)]), events: [by_ann(:notes_edited)] }
  expect not is_allowed("ann", current => current.add("new", storied))
}

test "the history can't say that a lead, a date or an allowance changed if it didn't" {
  lies: List<Change> = [:new_lead("ann"), :due_moved(6, 6), :allowance_changed("cy", 2, 2)]
  for lie in lies { expect not may_record(lease(), [by_ann(lie)]) }
}
