import tasks
import test_tabs
import tzdata
import extra/data_table { Query }
import server/scenarios { wait }
import ./account { signed_in }
import ./archive
import ./board
import ./main { play }
import ./model { noon_on, task_with, turn }
import ./office { Office, Worker, date }
import ./plans { Plan }
import ./spells { Spell }
import ./totals

test "the lists agree with each task's screen, whatever its holder and time zone" with scenarios {
  play(() => {
    team = Office()
    for zone in ["UTC", "Pacific/Auckland"] {
      for holder in [team.bo, team.cy] {
        _ = team.ann.start(team.weekday_plan(), holder, zone: zone)
      }
    }

    wait(27h)
    team.bo.goes_away(2, 9)
    Worker("Di", :staff).declares_holiday(2)
    wait(45h)

    cards = team.ann.client.send(Server.board.mine()).waiting
    rows = team.ann.client.send(Server.archive.search(Query {})).rows
    expect cards.size == 4 and rows.size == 4
    for summary in cards + rows { expect summary == team.ann.sees(summary.id) }

    everyone = team.ann.client.send(Server.totals.by_person())
    expect everyone.map(total => (total.days_off, total.days_away)) == [(3, 2), (1, 0), (0, 0)]
  })
}

// June 23, 2027 is a multiple of 256 days after January 1, 1970, so the tasks have different pages.
test "a spell counts for tasks that began on either side of a rounded day"
    with scenarios, test_tabs {
  play(() => {
    team = Office()
    team.bo.adds_spell(date(2027, 6, 21), date(2027, 6, 25))
    wait(24h * 113)  // It's June 22, and Ann's session has ended.
    ann = Worker { ..team.ann, client: signed_in("ann") }
    lease = ann.start(Plan { ..team.weekday_plan(), due: date(2027, 7, 9) }, team.bo)
    wait(24h * 2)
    audit =
      ann.start(Plan { ..team.weekday_plan(), title: "Audit", due: date(2027, 7, 10) }, team.bo)
    wait(24h * 5)

    bos_row = "tbody tr:nth-child(2) > *"
    expect ann.reads("/tasks/{lease}", bos_row)[2..4] == ["7", "6 incl. 4 away"]
    expect ann.reads("/tasks/{audit}", bos_row)[2..4] == ["5", "4 incl. 2 away"]
    card: List<Text> = [
      "Bo: 1 of 3 days used",
      "Bo has to pass it by Jul 1 to keep within their allowance",
    ]
    expect ann.reads("/", ".allowances, .pass-by") == card + card
    expect ann.reads("/days", "tbody tr:first-child > *")[1..5]
      == ["12", "10 incl. 6 away", "0", "0"]
  })
}

// An earlier release had no limit on spells, and those that it saved stay.
test "a saved flood of time away isn't worked out again for every time zone" {
  var db = State {}
  for number, zone in tzdata.names()[..400] {
    db.add("{number}", Task { ..task_with([turn("bo", 0)]), zone })
  }

  is_varied = each(false, true)
  for number in 0..20_000 {
    (first, days) = if is_varied { (2 + number % 700, number % 29) } else { (700, 29) }
    db.spells.insert("{number}", Spell {
      whose: "bo",
      first,
      last: first + days,
      added: noon_on(0),
    })
  }

  cards = tasks.isolated(
    limits: tasks.Limits { cpu: :total(1s) },
    () => board.mine(backend.fake_user("ann"), db, noon_on(1)).waiting.size,
  )
  expect cards == 400
}
