import test_tabs { css }
import server/scenarios { wait }
import ./main { play }
import ./office { Office, Worker, figures, march }
import ./plans { Plan }

with scenarios, test_tabs

// Ann's, Bo's or Cy's turns and days held, off, allowed, over and late, as the task's table has
// them.
fn row_of(reader: Worker, id: Str, seat: Int) -> Text {
  reader.reads("/tasks/{id}", "tbody tr:nth-child({seat + 1}) > :not(:first-child)").join(" ")
}

test "a weekend is held but not used, even while a task is closed" {
  play(() => {
    team = Office()
    id = team.ann.start(team.weekday_plan(), team.ann)
    wait(24h * 4 + 8h)
    team.ann.pass(id, team.cy)
    wait(24h * 2 + 16h)
    expect team.cy.reads("/", ".allowances") == ["You: 1 of 1 day used"]
    team.cy.pass(id, team.ann)
    expect row_of(team.cy, id, seat: 2) == "1 3 2 1 0 0"

    team.ann.close(id)
    expect team.ann.sees(id).age == 7
    wait(24h * 7)
    team.ann.reopen(id)
    expect row_of(team.ann, id, seat: 0) == "3 11 2 5 4 3"
  })
}

test "the strip and Days draw days off apart from days used and days over" {
  play(() => {
    team = Office()
    id = team.ann.start(team.weekday_plan(), team.bo)
    wait(24h * 15)
    expect row_of(team.bo, id, seat: 1) == "1 15 4 3 8 4"

    tab = team.bo.client.open_tab("/tasks/{id}")
    expect tab.texts(css(".segment")) == ["Bo 3", "+2", "2 off", "+5", "2 off", "+1"]
    expect tab.texts(css(".segment.off")) == ["2 off", "2 off"]
      and tab.count(css(".segment.over")) == 3
    expect tab.attribute(css(".segment:nth-child(3)"), "data-tip") == "Bo: 2 days off from Mar 6"
    expect tab.texts(css(".legend li:has(.off)")) == ["Days off"]
    expect tab.screen().contains("The working week is Monday to Friday.")

    tab.visit("/days")
    expect figures(tab)[0] == "15 4 8 4 1 1"
    expect office.style_of(tab, "tr:first-child .bar > :first-child") == "width:20%"
  })
}

test "a new week leaves the days that have ended as they were, and excuses nothing" {
  play(() => {
    team = Office()
    id = team.ann.start(Plan { ..team.weekday_plan(), week: weeks.every_day }, team.bo)
    wait(24h * 8)
    expect row_of(team.bo, id, seat: 1) == "1 8 0 3 5 0"
    team.ann.replan(id, team.weekday_plan())
    expect row_of(team.bo, id, seat: 1) == "1 8 0 3 5 0"
    wait(24h * 7)
    expect row_of(team.bo, id, seat: 1) == "1 15 2 3 10 4"
  })
}

test "what's excused, and how far an allowance can be cut, go by the days used" {
  play(() => {
    team = Office()
    id = team.ann.start(team.weekday_plan(), team.bo)
    wait(24h * 8)
    expect row_of(team.bo, id, seat: 1) == "1 8 2 3 3 0"
    team.ann.replan(id, team.weekday_plan(bo: 10))
    expect row_of(team.bo, id, seat: 1) == "1 8 2 10 0 plus 3 excused 0"

    expect team.ann.replan(id, team.weekday_plan(bo: 5)) fails e
      and e.message == "Bo has already used 6 days, so their allowance can't be cut to 5."
    team.ann.replan(id, team.weekday_plan(bo: 6))
    expect row_of(team.bo, id, seat: 1) == "1 8 2 6 0 plus 3 excused 0"
  })
}
