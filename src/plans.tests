import server/scenarios
import ./main { play }
import ./office { Office, Worker, march }

with scenarios

test "a task can be due today, but not on a date that has passed in its time zone" {
  play(() => {
    team = Office()
    _ = team.ann.start(team.plan(due: march(1)), team.bo)
    overdue = team.plan(due: Date { year: 2027, month: 2, day: 28 })
    expect team.ann.start(overdue, team.bo) fails e and e.message == "That date has already passed."
    _ = team.ann.start(overdue, team.bo, zone: "Pacific/Honolulu")
    expect team.ann.start(team.plan(), team.bo, zone: "Mars") fails e
      and e.message.contains("time zone")
  })
}

test "a task's people are real and distinct, and include its lead and its first holder" {
  play(() => {
    team = Office()
    (ann, bo) = (team.ann.allowed(1), team.bo.allowed(1))
    mistakes: List<(List<Participant>, Text)> = [
      ([bo], "The lead has to be on the task."),
      ([ann], "Choose someone who is on this task."),
      ([ann, bo, bo], "Someone is listed twice."),
      ([ann, bo, Participant { id: "nobody", allowance: 1 }], "Someone you chose has no account."),
      (List.filled(13, ann), "up to 12 people"),
    ]
    for (participants, reason) in mistakes {
      expect team.ann.start(Plan { ..team.plan(), participants }, team.bo) fails e
        and e.message.contains(reason)
    }
  })
}
