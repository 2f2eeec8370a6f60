import calls { Edit, Seen }
import time { Date }
import server/backend
import server/saved_state
import server/store
import ../share/weeks { Week }
import ./access
import ./closing
import ./days_off
import ./model { Closing, noon_on, task_with, turn }
import ./plans { Plan }
import ./spells { office }
import ./state { State }

fn shares_on(task: Task, today: Int) -> List<Share> {
  shares(task, DaysOff(store.Table(), task), today)
}

// The figures below are Ann's, Bo's and Cy's, whose allowances are 1, 3 and 2. It's due on day 6.
fn days_each(task: Task, today: Int) -> List<Int> {
  shares_on(task, today).map(share => share.days)
}

fn finished(task: Task, day: Int) -> Task {
  Task { ..task, closing: Closing { outcome: :finished, day } }
}

test "today isn't counted until it ends" {
  task = task_with([turn("bo", 2)])
  expect age(task, 2) == 0 and days_each(task, 2) == [0, 0, 0]
  expect age(task, 3) == 1 and days_each(task, 3) == [0, 1, 0]
}

test "a day with several passes goes to its last holder" {
  expect days_each(task_with([turn("ann", 0), turn("bo", 1), turn("cy", 1)]), 2) == [1, 0, 1]
}

test "an allowance covers all of someone's turns, and can be used to its last day" {
  task = task_with([turn("bo", 0), turn("cy", 2), turn("bo", 4)])
  expect days_each(task, 6) == [0, 4, 2]
  expect shares_on(task, 6).map(share => share.days_over) == [0, 1, 0]
}

test "finishing on the due date is on time, and the count then stops" {
  task = finished(task_with([turn("bo", 0)]), 6)
  expect days_late(task, 100) == 0 and days_each(task, 100) == [0, 6, 0]
}

test "a late finish is split by who held it from the end of the due date" {
  task = finished(task_with([turn("bo", 0), turn("cy", 7), turn("ann", 9)]), 9)
  expect days_late(task, 20) == 3
  expect shares_on(task, 20).map(share => share.late_days) == [0, 1, 2]
}

test "a clock that's set back doesn't undo a turn that has ended" {
  expect days_each(task_with([turn("ann", 0), turn("bo", 4)]), 1) == [4, 0, 0]
}

// Bo's days over, excused days over, late days and excused late days.
fn bos_excesses(task: Task, today: Int) -> List<Int> {
  share = shares_on(task, today)[1]
  [share.days_over, share.excused_days_over, share.late_days, share.excused_late_days]
}

// The task as any release saves it, if Ann makes this plan when the clock reads `day`.
fn replanned(take task: Task, day: Int, due: Int, bo: Int) -> Task {
  was = task.participants[1].allowance
  if due != task.due {
    task.record([:due_moved(task.due, due)], "ann", noon_on(day))
  }

  task.record([:allowance_changed("bo", was, bo)], "ann", noon_on(day))
  task.due = due
  task.participants[1].allowance = bo
  task
}

test "a task that an earlier release replanned shows its excused days" {
  task = replanned(task_with([turn("bo", 0)]), day: 8, due: 10, bo: 10)
  expect bos_excesses(task, 12) == [2, 5, 2, 2]
}

test "an earlier release's cut stays, and undoing it excuses nothing" {
  cut = replanned(task_with([turn("bo", 0), turn("ann", 3)]), day: 4, due: 6, bo: 0)
  expect bos_excesses(cut, 5) == [3, 0, 0, 0]
  expect bos_excesses(replanned(cut, day: 5, due: 6, bo: 3), 5) == [0, 0, 0, 0]
}

test "a wrong clock can't put a new plan before an earlier pass, or after a later one" {
  slow = replanned(task_with([turn("bo", 0), turn("cy", 8)]), day: 1, due: 20, bo: 20)
  expect bos_excesses(slow, 12) == [0, 5, 0, 2]

  var fast = replanned(task_with([turn("cy", 0)]), day: 15, due: 20, bo: 20)
  fast.turns.push(turn("bo", 2))
  expect bos_excesses(fast, 12) == [0, 0, 0, 0]
}

test "a day off that a wrong clock makes a working day isn't excused for a cut that came after it" {
  var task = Task { ..task_with([turn("bo", 2)]), week: weeks.monday_to_friday }  // on a Saturday
  task = replanned(task, day: 3, due: 6, bo: 0)
  task.record([:week_changed(task.week, weeks.every_day)], "ann", noon_on(2))
  task.week = weeks.every_day
  expect bos_excesses(task, 4) == [2, 0, 0, 0]
  expect bos_excesses(replanned(task, day: 4, due: 6, bo: 3), 4) == [0, 1, 0, 0]
}

// ## Against a diary in which each day is judged as it ends

type Person = ann | bo | cy
type Few = Int where 0 <= it <= 5

type Step =
  | wait(Few)
  | pass(Person)
  | make_due_in(Few)
  | allow(Person, Few)
  | work(Week)
  | add_spell(Person?, starts_in: Few, more_days: Few)  // With no person, it's a holiday.
  | remove_spell(Few)
  | close_or_reopen
  | mishap(Person, Few)

// What a `mishap` step does. An earlier release saved any cut to an allowance.
type Mishap = old_cut | clock_set_back

data Judged { holder: Person, is_off: Bool, is_only_away: Bool, is_late: Bool, is_over: Bool }
data Listed { id: Text, whose: Person?, first: Int, last: Int, is_removed: Bool = false }

// A change never reaches a day that had ended when it was made, even if that day then ends again.
data OldWeek { week: Week, until: Int }

// `days` has an item for each day that has ended, and the first `settled` of them can't end again.
data Diary {
  days: List<Judged> = [],
  settled: Int = 0,
  holder: Person = :bo,
  due: Int = 6,
  allowances: List<Int> = [1, 3, 2],
  cut_on: List<Int> = [0, 0, 0],  // when each allowance was last cut
  week: Week = weeks.every_day,
  old_weeks: List<OldWeek> = [],
  spells: List<Listed> = [],
  closed_on: Int? = none,
}

fn Diary.used(self, person: Person) -> Int {
  @days.count(day => day.holder == person and not day.is_off)
}

fn Diary.follow(edit self, clock: Int) {
  today = max(clock, @settled)
  if today < @days.size { @days.truncate(today) }
  for day in @days.size..today {
    theirs = @spells.filter(it => it.first <= day <= it.last).map(it => it.whose)
    week = @old_weeks.first_where(it => day < it.until)?.week else @week
    is_workday = week.has(day) and not theirs.has(none)
    is_only_away = is_workday and theirs.has(@holder)
    is_off = is_only_away or not is_workday

    // A cut doesn't judge an earlier day, which can end again if the clock is set back.
    is_over =
      not is_off and @used(@holder) >= @allowances[Int(@holder)] and day >= @cut_on[Int(@holder)]
    @days.push(Judged { holder: @holder, is_off, is_only_away, is_late: day >= @due, is_over })
  }
}

// Whatever the clock read at a change of plan, it came before this pass or closing.
fn Diary.settle(edit self, today: Int, holder: Person) {
  (@settled, @holder) = (today, holder)
  for edit it in @old_weeks { it.until = min(it.until, today) }
  for edit day in @cut_on { day = min(day, today) }
}

fn Diary.share(self, person: Person) -> Share {
  allowance = @allowances[Int(person)]
  var share = Share {
    person: person.name,
    allowance,
    days: 0,
    days_used: 0,
    days_off: 0,
    days_away: 0,
    days_over: 0,
    late_days: 0,
    excused_days_over: 0,
    excused_late_days: 0,
  }

  for day, judged in @days[..(@closed_on else @days.size)] {
    if judged.holder != person { continue }
    share.days += 1
    if judged.is_off { share.days_off += 1 } else { share.days_used += 1 }
    if judged.is_only_away { share.days_away += 1 }
    if not judged.is_off and share.days_used > allowance {
      share.days_over += 1
    } else if judged.is_over {
      share.excused_days_over += 1
    }

    if day >= @due { share.late_days += 1 } else if judged.is_late { share.excused_late_days += 1 }
  }

  share
}

fn add_spell(edit db: State, edit diary: Diary, whose: Person?, first: Int, last: Int, clock: Int) {
  (id, owner) = ("{db.spells.size()}", whose?.name else office)
  db.spells.insert(id, spells.Spell { whose: owner, first, last, added: noon_on(clock) })
  diary.spells.push(Listed { id, whose, first: max(first, clock), last })
}

fn remove_spell(edit db: State, edit diary: Diary, position: Int, clock: Int) {
  if diary.spells.is_empty() { return }
  edit listed = diary.spells[position % diary.spells.size]
  if listed.is_removed { return }
  (listed.last, listed.is_removed) = (min(listed.last, clock - 1), true)
  _ = db.spells.update(listed.id, spell => { spell.removed = noon_on(clock) })
}

// Ann leads, and takes every step that changes the task.
fn take_step(edit db: State, edit diary: Diary, step: Step, clock: Int) {
  (ann, today) = (backend.fake_user("ann"), diary.days.size)
  var tx = saved_state.fake_tx("ann", noon_on(clock), 0), task = access.task(db, ann, "lease")
  seen = Seen.of(access.Version { id: "lease", revision: task.revision })
  if diary.closed_on is not none {
    if step is not :close_or_reopen { return }
    closing.reopen(ann, edit db, edit tx, seen)
    (diary.closed_on, diary.settled) = (none, today)
    return
  }

  shown = plans.one(ann, db, "lease")
  var plan = copy shown
  match step {
    :wait(_) | :add_spell(_, _, _) | :remove_spell(_) => {}
    :pass(to) => {
      task.settled = days_off.settle(db.spells, task, task.today(tx.now))
      task.turns.push(model.Turn { ..turn(to.name, clock), day: task.today(tx.now) })
      db.save("lease", task)
      diary.settle(today, to)
    }
    :make_due_in(days) => {
      plan.due = Date.from_day_number(today + days)
      _ = plans.update(ann, edit db, edit tx, "lease", Edit.of(shown, plan))
      diary.due = today + days
    }
    :allow(person, days) => {
      plan.participants[Int(person)].allowance = days
      is_refused = days < diary.allowances[Int(person)] and days < diary.used(person)
      change = Edit.of(shown, plan)
      expect (plans.update(ann, edit db, edit tx, "lease", change) fails _) == is_refused
      if is_refused { return }
      if days < diary.allowances[Int(person)] {
        diary.cut_on[Int(person)] = max(today, diary.cut_on[Int(person)])
      }

      diary.allowances[Int(person)] = days
    }
    :work(week) => {
      _ = plans.update(ann, edit db, edit tx, "lease", Edit.of(shown, Plan { ..plan, week }))
      if week != diary.week {
        diary.old_weeks.push(OldWeek { week: diary.week, until: today })
      }

      diary.week = week
    }
    :mishap(person, days) => {
      var replanned = copy task
      replanned.participants[Int(person)].allowance = days
      replanned.record(plans.changes_between(task, replanned), "ann", tx.now)
      db.save("lease", replanned)
      diary.allowances[Int(person)] = days
    }
    :close_or_reopen => {
      closing.close(ann, edit db, edit tx, seen, :finished)
      diary.closed_on = today
      diary.settle(today, :ann)
    }
  }
}

test "a day that was late or over as it ended shows as that, or as excused" (
  steps: List<Step>,
  mishap: Mishap,
) {
  var db = State {}, diary = Diary {}, clock = 0, has_gone_back = false
  for person in Person.all { db.names.put(person.name, person.name) }
  db.add("lease", task_with([turn("bo", 0)]))
  for step in steps {
    match step {
      :wait(days) => clock += days
      :add_spell(whose, starts_in, more_days) => {
        first = clock + starts_in - 1  // It can still be yesterday on a device.
        add_spell(edit db, edit diary, whose, first, first + more_days, clock)
      }
      :remove_spell(position) => remove_spell(edit db, edit diary, position, clock)
      :mishap(_, days) if mishap is :clock_set_back => (clock, has_gone_back) = (clock - days, true)
      else => take_step(edit db, edit diary, step, clock)
    }

    diary.follow(clock)
    task = access.task(db, backend.fake_user("ann"), "lease")
    for seat, share in shares(task, DaysOff(db.spells, task), task.today(noon_on(clock))) {
      judged = diary.share(Person.all[seat])
      Share { excused_days_over, excused_late_days, .. } = share
      expect share == Share { ..judged, excused_days_over, excused_late_days }

      // The diary forgets how a day ended if it ends again, and the task may not.
      expect excused_days_over >= judged.excused_days_over
        and excused_late_days >= judged.excused_late_days
      expect has_gone_back or share == judged
    }
  }
}
