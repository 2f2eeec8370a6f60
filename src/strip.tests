import ./model { task_with, turn }

test "a turn is cut where its holder's allowance runs out, counting their earlier turns" {
  task = task_with([turn("bo", 0), turn("ann", 2), turn("cy", 2), turn("bo", 3)])
  expect stretches(task, 7) == [
    Stretch { holder: "bo", first_day: 0, days: 2, is_over: false },
    Stretch { holder: "cy", first_day: 2, days: 1, is_over: false },
    Stretch { holder: "bo", first_day: 3, days: 1, is_over: false },
    Stretch { holder: "bo", first_day: 4, days: 3, is_over: true },
  ]
}

type Holder = ann | bo | cy
type Wait = Int where 0 <= it <= 4

test "the strip has no gaps, and agrees with each person's figures" (passes: List<(Holder, Wait)>) {
  var turns = [turn("ann", 0)].list(), today = 0
  for (holder, wait) in passes {
    turns.push(turn(holder.name, today))
    today += wait
  }

  task = task_with(turns)
  drawn = stretches(task, today)
  for i, stretch in drawn { expect stretch.first_day == drawn[..i].sum(it => it.days) }
  for share in days.shares(task, today) {
    theirs = drawn.filter(it => it.holder == share.person)
    expect theirs.sum(it => it.days) == share.days
    expect theirs.filter(it => it.is_over).sum(it => it.days) == share.days_over
  }
}
