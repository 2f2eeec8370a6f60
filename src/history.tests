import test_tabs
import server/scenarios { wait }
import ./main { play }
import ./office { Office, Worker, march }
import ./plans { Plan }

with scenarios, test_tabs

test "the history says who made each pass, and how long its turn lasted" {
  play(() => {
    team = Office()
    id = team.ann.start(team.plan(), team.bo, zone: "Asia/Tokyo")
    wait(48h)
    team.bo.pass(id, team.cy)
    team.ann.pass(id, team.bo)
    wait(24h)
    team.ann.close(id)
    team.ann.reopen(id)
    expect team.cy.reads("/tasks/{id}", ".history :is(.deed, small)")
        .map(line => line.replace("\u{202f}", " "))
      == [
        "Ann took it back",
        "Mar 4, 2027, 6:00 PM · 0 days in this turn",
        "Ann finished it",
        "Mar 4, 2027, 6:00 PM",
        "Ann moved it from Cy to Bo, for a draft",
        "Mar 3, 2027, 6:00 PM · 1 day in this turn",
        "Bo passed it to Cy, for a draft",
        "Mar 3, 2027, 6:00 PM · 0 days in this turn",
        "Ann started it with Bo, for a draft",
        "Mar 1, 2027, 6:00 PM · 2 days in this turn",
      ]
  })
}

test "a lead can't change the plan without everyone seeing what changed" {
  play(() => {
    team = Office()
    id = team.ann.start(team.plan(), team.ann)
    participants = [team.ann.allowed(9), team.bo.allowed(3), Worker("Di").allowed(1)]
    team.ann.replan(id, Plan { title: "Sublease", notes: "No rush", due: march(20), participants })
    expect team.bo.reads("/tasks/{id}", "h1, .notes, .quote")
      == ["Sublease", "No rush", "A first go"]
    expect team.bo.reads("/tasks/{id}", ".deed").reversed() == [
      "Ann started it",
      "Ann changed the title from “Lease”",
      "Ann edited the notes",
      "Ann moved the due date from Mar 7, 2027 to Mar 20, 2027",
      "Ann changed Ann's allowance from 1 to 9 days",
      "Ann added Di, with 1 day",
      "Ann took Cy off the task",
    ]
  })
}

test "a reopening is shown as one, and not as a task that was picked up days ago" {
  play(() => {
    team = Office()
    id = team.ann.start(team.plan(), team.ann)
    team.ann.close(id)
    wait(72h)
    team.ann.reopen(id)
    expect team.bo.reads("/tasks/{id}", ".deed")
      == ["Ann reopened it", "Ann finished it", "Ann started it"]
    expect team.bo.reads("/tasks/{id}", ".move small")
      == ["Reopened, after being closed 3 days ago"]
  })
}
