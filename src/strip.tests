import test_tabs { css }
import server/scenarios { wait }
import server/store
import ../share/weeks { Week }
import ./main { play }
import ./model { task_with, turn }
import ./office { Office, figures, march, style_of }

test "a turn is cut where its holder's allowance runs out, counting their earlier turns" {
  task = task_with([turn("bo", 0), turn("ann", 2), turn("cy", 2), turn("bo", 3)])
  expect stretches(task, DaysOff(store.Table(), task), 7) == [
    Stretch { holder: "bo", first_day: 0, days: 2, mark: :within },
    Stretch { holder: "cy", first_day: 2, days: 1, mark: :within },
    Stretch { holder: "bo", first_day: 3, days: 1, mark: :within },
    Stretch { holder: "bo", first_day: 4, days: 3, mark: :over },
  ]
}

type Holder = ann | bo | cy
type Wait = Int where 0 <= it <= 4

test "the strip has no gaps, and agrees with each person's figures" (
  passes: List<(Holder, Wait)>,
  week: Week,
) {
  var turns = [turn("ann", 0)].list(), today = 0
  for (holder, wait) in passes {
    turns.push(turn(holder.name, today))
    today += wait
  }

  task = Task { ..task_with(turns), week }
  drawn = stretches(task, DaysOff(store.Table(), task), today)
  for i, stretch in drawn { expect stretch.first_day == drawn[..i].sum(it => it.days) }
  for share in days.shares(task, DaysOff(store.Table(), task), today) {
    theirs = drawn.filter(it => it.holder == share.person)
    expect theirs.sum(it => it.days) == share.days
    expect theirs.filter(it => it.mark is :over).sum(it => it.days) == share.days_over
    expect theirs.filter(it => it.mark is :off).sum(it => it.days) == share.days_off
  }
}

// ## On the page

test "a late task's strip is drawn to scale, and its late days are split"
    with scenarios, test_tabs {
  play(() => {
    team = Office()
    id = team.ann.start(team.plan(), team.bo)
    wait(24h * 2)
    team.bo.pass(id, team.cy)
    wait(24h * 5)
    team.cy.pass(id, team.bo)
    wait(24h * 3)

    tab = team.bo.client.open_tab("/tasks/{id}")
    expect tab.texts(css(".segment")) == ["Bo 2", "Cy 2", "+3", "Bo 1", "+2"]
    expect tab.texts(css(".segment.over")) == ["+3", "+2"]
    expect tab.texts(css(".segment.color-0")) == ["Bo 2", "Bo 1", "+2"]
    for i, width in [20, 20, 30, 10, 20] {
      expect style_of(tab, ".segment:nth-child({i + 1})") == "width:{width}%"
    }

    expect [".due-line", ".late-days", ".token"].map(mark => style_of(tab, mark))
      == ["left:60%", "left:60%", "left:100%"]
    expect tab.texts(css(".token")) == ["B"]
    expect tab.texts(css(".labels span")) == ["Due Mar 7", "Mar 1", "Today"]
    expect tab.attribute(css(".segment:nth-child(3)"), "data-tip")
      == "Cy: 3 days over allowance from Mar 5"
    expect tab.texts(css(".stats dd"))[2..] == ["5 days", "Cy 3 · Bo 2", "4 days", "Bo 3 · Cy 1"]
    expect figures(tab) == ["0 0 0 1 0 0", "2 5 0 3 2 3", "1 5 0 2 3 1"]
  })
}

test "a strip can be drawn for a task that's due today, or in centuries" with scenarios, test_tabs {
  play(() => {
    team = Office()
    urgent = team.ann.client.open_tab("/tasks/{team.ann.start(team.plan(due: march(1)), team.bo)}")
    expect urgent.count(css(".segment")) == 0 and style_of(urgent, ".token") == "left:0%"
    urgent.close()

    id = team.ann.start(team.plan(due: time.Date { year: 9999, month: 12, day: 31 }), team.bo)
    wait(72h)
    distant = team.ann.client.open_tab("/tasks/{id}")
    expect style_of(distant, ".segment") == "width:10%" and distant.count(css(".late-days")) == 0
  })
}
