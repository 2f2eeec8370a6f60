// Each person's days, added up over the recent tasks that they share with the user.
import unicode
import server/backend { Now, User }
import ../share/periods { recent_days }
import ./access
import ./days
import ./faces { Face, face_of }
import ./state { State }

// `days_over` is added up task by task, so being quick on one doesn't excuse being slow on another.
pub data Total {
  person: Face,
  tasks: Int = 0,
  holding: Int = 0,
  days: Int = 0,
  days_over: Int = 0,
  late_days: Int = 0,
}

export query by_person(user: User, db: State, now: Now) -> List<Total> {
  var totals = Map<Text, Total>()
  for (_, task) in access.all_tasks(db, user) {
    today = task.today(now)
    if today - days.end_day(task, today) > recent_days { continue }
    for share in days.shares(task, today) {
      edit total =
        totals.get_or_insert(share.person, Total { person: face_of(db, user, share.person) })
      total.tasks += 1
      total.days += share.days
      total.days_over += share.days_over
      total.late_days += share.late_days
      if task.is_open() and task.last_turn().holder == share.person { total.holding += 1 }
    }
  }

  totals.values().sorted_by(total => (-total.days, unicode.name_key(total.person.name)))
}
