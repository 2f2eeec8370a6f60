import test_tabs { css }
import server/scenarios { anonymous, wait }
import ./account { signed_in }
import ./main { play }
import ./office { Office, Worker, figures, march }

with scenarios

test "a day is counted at midnight in the task's own time zone" {
  play(() => {
    team = Office()
    id = team.ann.start(team.plan(), team.bo, zone: "Asia/Tokyo")  // It's 18:00 there.
    wait(5h + 58m)
    expect team.cy.sees(id).age == 0 and team.cy.sees(id).end == march(1)
    wait(3m)
    expect team.cy.sees(id).end == march(2) and team.days_each(id) == [0, 1, 0]
  })
}

test "a day of 23 hours, when the clocks go forward, is still a day" {
  play(() => {
    team = Office()
    id = team.ann.start(team.plan(), team.bo, zone: "America/New_York")  // It's 04:00 there.
    wait(24h * 13 + 19h + 30m)  // Now it's 00:30 on March 15.
    expect team.days_each(id) == [0, 14, 0]
  })
}

test "only its participants can see a task, and that goes for admins too" {
  play(() => {
    team = Office()
    asking = Server.summaries.one(team.ann.start(team.plan(), team.bo))
    expect Worker("Mal").client.send(asking) fails e and e.kind is :not_found
    expect signed_in("admin").send(asking) fails e and e.kind is :not_found
    expect anonymous().send(asking) fails e and e.kind is :signed_out
  })
}

test "a task's screen follows the calendar, from due to late" with test_tabs {
  play(() => {
    team = Office()
    address = "/tasks/{team.ann.start(team.plan(due: march(3)), team.bo)}"
    for standing in ["Due in 2 days", "Due tomorrow", "Due today", "1 day late"] {
      expect team.cy.reads(address, ".standing") == [standing]
      wait(24h)
    }

    tab = team.cy.client.open_tab(address)
    expect tab.is_visible("Bo's move") and tab.is_visible("From Ann, 4 days ago")
    expect tab.is_visible("Led by Ann · Due Mar 3, 2027")
    expect tab.texts(css(".stats dd"))
      == ["4 days", "Started Mar 1, 2027", "1 day", "Bo 1", "2 days", "Bo 2"]
    expect figures(tab) == ["0 0 0 1 0 0", "1 4 0 3 1 2", "0 0 0 2 0 0"]
  })
}

test "a screen that's left open counts the day when midnight comes" with test_tabs {
  play(() => {
    team = Office()

    // This is Chrome's name for India's zone, where it's 14:30.
    id = team.ann.start(team.plan(due: march(1)), team.bo, zone: "Asia/Calcutta")
    wait(9h + 29m)
    tab = team.bo.client.open_tab("/tasks/{id}")
    expect tab.is_visible("Due today")
    wait(70s)
    expect tab.is_visible("1 day late") and tab.texts(css(".segment")) == ["Bo 1"]
  })
}
