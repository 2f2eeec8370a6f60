import test_tabs { css }
import server/scenarios { move_clock, wait }
import ./account { signed_in }
import ./main { play }
import ./office { Office, Worker, date, figures, march }
import ./moves
import ./plans { Plan }
import ./time_off

with scenarios, test_tabs

// Ann's, Bo's or Cy's turns and days held, off, allowed, over and late, as the task's table has
// them.
fn row_of(reader: Worker, id: Str, seat: Int) -> Text {
  reader.reads("/tasks/{id}", "tbody tr:nth-child({seat + 1}) > :not(:first-child)").join(" ")
}

test "a weekend is held but not used, even while a task is closed" {
  play(() => {
    team = Office()
    id = team.ann.start(team.weekday_plan(), team.ann)
    wait(24h * 4 + 8h)
    team.ann.pass(id, team.cy)
    wait(24h * 2 + 16h)
    expect team.cy.reads("/", ".allowances") == ["You: 1 of 1 day used"]
    team.cy.pass(id, team.ann)
    expect row_of(team.cy, id, seat: 2) == "1 3 2 1 0 0"

    team.ann.close(id)
    expect team.ann.sees(id).age == 7
    wait(24h * 7)
    team.ann.reopen(id)
    expect row_of(team.ann, id, seat: 0) == "3 11 2 5 4 3"
  })
}

test "the strip and Days draw days off apart from days used and days over" {
  play(() => {
    team = Office()
    id = team.ann.start(team.weekday_plan(), team.bo)
    wait(24h * 15)
    expect row_of(team.bo, id, seat: 1) == "1 15 4 3 8 4"
    expect team.bo.sees(id).move.pass_by is none

    tab = team.bo.client.open_tab("/tasks/{id}")
    expect tab.texts(css(".segment")) == ["Bo 3", "+2", "2 off", "+5", "2 off", "+1"]
    expect tab.texts(css(".segment.off")) == ["2 off", "2 off"]
      and tab.count(css(".segment.over")) == 3
    expect tab.attribute(css(".segment:nth-child(3)"), "data-tip") == "Bo: 2 days off from Mar 6"
    expect tab.texts(css(".legend li:has(.off)")) == ["Days off"]
    expect tab.screen().contains("The working week is Monday to Friday.")

    tab.visit("/days")
    expect figures(tab)[0] == "15 4 8 4 1 1"
    expect office.style_of(tab, "tr:first-child .bar > :first-child") == "width:20%"
  })
}

test "a new week leaves the days that have ended as they were, and excuses nothing" {
  play(() => {
    team = Office()
    id = team.ann.start(Plan { ..team.weekday_plan(), week: weeks.every_day }, team.bo)
    wait(24h * 8)
    expect row_of(team.bo, id, seat: 1) == "1 8 0 3 5 0"
    team.ann.replan(id, team.weekday_plan())
    expect row_of(team.bo, id, seat: 1) == "1 8 0 3 5 0"
    wait(24h * 7)
    expect row_of(team.bo, id, seat: 1) == "1 15 2 3 10 4"
  })
}

test "what's excused, and how far an allowance can be cut, go by the days used" {
  play(() => {
    team = Office()
    id = team.ann.start(team.weekday_plan(), team.bo)
    wait(24h * 8)
    expect row_of(team.bo, id, seat: 1) == "1 8 2 3 3 0"
    team.ann.replan(id, team.weekday_plan(bo: 10))
    expect row_of(team.bo, id, seat: 1) == "1 8 2 10 0 plus 3 excused 0"
    expect team.bo.sees(id).move.pass_by == march(15)

    expect team.ann.replan(id, team.weekday_plan(bo: 5)) fails e
      and e.message == "Bo has already used 6 days, so their allowance can't be cut to 5."
    team.ann.replan(id, team.weekday_plan(bo: 6))
    expect row_of(team.bo, id, seat: 1) == "1 8 2 6 0 plus 3 excused 0"
  })
}

// ## Holidays and time away

fn comes_back(worker: Worker) {
  for spell in worker.sees_coming().absences {
    if spell.person.is_me { worker.client.send(Server.time_off.remove_away(spell.id)) }
  }
}

test "a day is only counted as away if it wouldn't be off otherwise" {
  play(() => {
    team = Office()
    id = team.ann.start(team.weekday_plan(), team.bo)
    Worker("Di", :staff).declares_holiday(3)
    team.bo.goes_away(3, 5)
    team.bo.goes_away(5, 8)
    team.cy.goes_away(1, 10)
    wait(24h * 10)
    expect row_of(team.ann, id, seat: 1) == "1 10 6 incl. 3 away 3 1 0"
    expect team.ann.reads("/days", "tbody tr:first-child > *")[1..4]
      == ["10", "6 incl. 3 away", "1"]

    team.bo.pass(id, team.cy)
    expect row_of(team.ann, id, seat: 1) == "1 10 6 incl. 3 away 3 1 0"
  })
}

test "removing time away keeps the days that have ended, and no screen is outdated" {
  play(() => {
    team = Office()
    id = team.ann.start(team.weekday_plan(), team.bo)
    team.bo.goes_away(2, 10)
    spell = team.bo.sees_coming().absences[0].id
    wait(24h * 3)
    comes_back(team.bo)
    wait(24h * 5)
    team.bo.client.send(Server.time_off.remove_away(spell))  // from a screen that was left open
    expect row_of(team.ann, id, seat: 1) == "1 8 4 incl. 2 away 3 1 0"

    seen = team.bo.version(id)
    team.bo.goes_away(22, 23)
    Worker("Di", :staff).declares_holiday(9)
    expect team.bo.reads("/tasks/{id}", ".deed").size == 1
    team.bo.client.send(Server.moves.pass(seen, office.pass_to(team.cy)))
  })
}

test "a day is settled as it ends in each task's own time zone" {
  play(() => {
    team = Office()
    ids = ["UTC", "Pacific/Auckland"].map(
      zone => team.ann.start(team.weekday_plan(), team.bo, zone: zone)
    )
    wait(27h)
    team.bo.goes_away(2, 3)
    wait(45h)
    expect ids.map(id => row_of(team.ann, id, seat: 1))
      == ["1 3 2 incl. 2 away 3 0 0", "1 3 1 incl. 1 away 3 0 0"]
  })
}

test "a holiday that's removed stays one where it had already ended" {
  play(() => {
    (team, clerk) = (Office(), Worker("Di", :staff))
    ids = ["UTC", "Pacific/Auckland"].map(
      zone => team.ann.start(team.weekday_plan(), team.bo, zone: zone)
    )
    clerk.declares_holiday(2)
    wait(27h)
    clerk.client.send(Server.time_off.remove_holiday(clerk.sees_coming().holidays[0].id))
    wait(45h)
    expect ids.map(id => row_of(team.ann, id, seat: 1)) == ["1 3 0 3 0 0", "1 3 1 3 0 0"]
  })
}

test "the days for which a task was closed go by its lead's time away as they ended" {
  play(() => {
    team = Office()
    id = team.ann.start(team.weekday_plan(), team.bo)
    team.ann.close(id)
    team.ann.goes_away(2, 5)
    team.bo.goes_away(1, 1)
    wait(24h * 3)
    comes_back(team.ann)
    wait(24h * 4)
    team.ann.reopen(id)
    expect row_of(team.ann, id, seat: 0) == "1 7 4 incl. 2 away 5 0 0"

    move_clock(-24h * 7)
    team.ann.goes_away(1, 5)
    team.ann.replan(id, Plan { ..team.weekday_plan(), week: weeks.every_day })
    expect row_of(team.ann, id, seat: 0) == "1 7 4 incl. 2 away 5 0 0"
  })
}

test "a clock that's set back can't make a day before the latest pass a day off" {
  play(() => {
    (team, clerk) = (Office(), Worker("Di", :staff))
    id = team.ann.start(team.weekday_plan(), team.bo)
    wait(24h * 3)
    team.bo.pass(id, team.cy)
    move_clock(-48h)
    team.bo.goes_away(2, 3)
    clerk.declares_holiday(2)
    while team.ann.sees(id).end < march(6) { wait(24h) }
    expect row_of(team.ann, id, seat: 1) == "1 3 0 3 0 0"
  })
}

test "nor can it take a day off away, once the task has been passed or closed" {
  play(() => {
    team = Office()
    id = team.ann.start(team.weekday_plan(), team.bo)
    team.bo.goes_away(2, 3)
    wait(24h * 3)
    if each(true, false) { team.bo.pass(id, team.cy) } else { team.ann.close(id) }
    move_clock(-48h)
    comes_back(team.bo)
    wait(24h * 4)
    expect row_of(team.ann, id, seat: 1) == "1 3 2 incl. 2 away 3 0 0"
  })
}

test "a change doesn't reach a day that had ended, even if the clock makes that day end again" {
  play(() => {
    team = Office()
    id = team.ann.start(team.weekday_plan(), team.bo)
    team.bo.goes_away(2, 9)
    wait(24h * 2)
    signed_in("admin").send(Server.time_off.add_holiday("Pacific/Honolulu", march(2)))
    comes_back(team.bo)
    move_clock(-24h)
    wait(24h * 2)
    expect row_of(team.ann, id, seat: 1) == "1 3 1 incl. 1 away 3 0 0"
  })
}

// ## The date to pass by

test "a card and a task's screen give the date to pass by, until the holder is over" {
  play(() => {
    team = Office()
    id = team.ann.start(team.weekday_plan(), team.bo)
    expect team.bo.reads("/", ".pass-by") == ["Pass it by Mar 4 to keep within your allowance"]
    wait(24h * 3)
    expect team.ann.reads("/tasks/{id}", ".pass-by.warning")
      == ["Bo has to pass it by Mar 4 to keep within their allowance"]
    wait(24h)
    expect team.bo.reads("/", ".pass-by").is_empty()

    team.bo.pass(id, team.cy)
    expect team.cy.reads("/", ".pass-by") == ["Pass it by Mar 8 to keep within your allowance"]
    team.ann.close(id)
    expect team.cy.sees(id).move.pass_by is none
  })
}

test "the date to pass by skips holidays and time away, and ignores the due date" {
  play(() => {
    team = Office()
    id = team.ann.start(team.weekday_plan(), team.bo)
    Worker("Di", :staff).declares_holiday(3)
    team.bo.goes_away(3, 5)
    team.bo.goes_away(5, 8)
    expect team.bo.sees(id).move.pass_by == march(10)

    comes_back(team.bo)
    expect team.bo.sees(id).move.pass_by == march(5)
    wait(24h * 8)
    team.ann.replan(id, team.weekday_plan(bo: 10))
    expect team.bo.sees(id).move.pass_by == march(16)
  })
}

test "a date to pass by that's after the due date comes with the due date" {
  play(() => {
    team = Office()
    audit = team.ann.start(Plan { ..team.weekday_plan(), title: "Audit", due: march(2) }, team.bo)
    visa = team.ann.start(Plan { ..team.weekday_plan(), title: "Visa", due: march(4) }, team.bo)
    yours = "Pass it by Mar 4 to keep within your allowance"
    theirs = "Bo has to pass it by Mar 4 to keep within their allowance"
    for (reader, plain) in [(team.bo, yours), (team.ann, theirs)] {
      with_due = "{plain}, but it's due on Mar 2"
      expect reader.reads("/", ".pass-by") == [with_due, plain]
      expect reader.reads("/tasks/{audit}", ".pass-by") == [with_due]
      expect reader.reads("/tasks/{visa}", ".pass-by") == [plain]
    }

    wait(24h)
    expect team.bo.reads("/", ".pass-by") == ["{yours}, but it's due on Mar 2", yours]
    wait(24h)
    expect team.bo.reads("/", ".pass-by") == ["{yours}, but it was due on Mar 2", yours]
  })
}

test "a card gives the year of a date that isn't in this one" {
  play(() => {
    team = Office()
    _ = team.ann.start(team.weekday_plan(), team.bo)
    team.bo.adds_spell(march(1), date(2028, 1, 5))
    expect team.ann.reads("/", ".away, .pass-by") == [
      "Away through Jan 5, 2028",
      "Bo has to pass it by Jan 11, 2028 to keep within their allowance, but it's due on Mar 12",
    ]
  })
}
