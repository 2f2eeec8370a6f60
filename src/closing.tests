import test_tabs { css }
import server/scenarios { wait }
import ./main { play }
import ./office { Office, figures }

with scenarios

test "only the lead closes or reopens a task, and nobody passes a closed one" {
  play(() => {
    team = Office()
    id = team.ann.start(team.plan(), team.bo)
    expect team.bo.close(id) fails e and e.message == "Only the task's lead can do that."
    expect team.ann.reopen(id) fails e and e.message == "This task is already open."

    team.ann.close(id)
    expect team.bo.reopen(id) fails e and e.message == "Only the task's lead can do that."
    expect team.ann.close(id) fails e and e.message == "This task is closed."
    for passer in [team.ann, team.bo] {
      expect passer.pass(id, team.cy) fails e and e.message == "This task is closed."
    }
  })
}

test "a late finish is split, and a reopened task's idle days go to its lead" with test_tabs {
  play(() => {
    team = Office()
    id = team.ann.start(team.plan(), team.bo)
    wait(24h * 7)
    team.bo.pass(id, team.cy)
    wait(24h * 2)
    team.ann.close(id)
    wait(24h * 4)
    expect team.cy.reads("/", "h3").is_empty()

    tab = team.ann.client.open_tab("/tasks/{id}")
    expect tab.is_visible("Finished 3 days late")
    expect tab.texts(css(".stats dd"))
      == ["9 days", "Started Mar 1, 2027", "4 days", "Bo 4", "3 days", "Cy 2 · Bo 1"]
    expect tab.texts(css(".labels span")) == ["Due Mar 7", "Mar 1", "Mar 10"]

    tab.click("Reopen")
    tab.click("Reopen the task")
    expect tab.is_visible("Your move") and tab.is_visible("7 days late")
    expect figures(tab) == ["1 4 0 1 3 4", "1 7 0 3 4 1", "1 2 0 2 0 2"]
  })
}

test "the lead finishes a task or calls it off, and nobody else is offered that" with test_tabs {
  play(() => {
    team = Office()
    address = "/tasks/{team.ann.start(team.plan(), team.bo)}"
    expect team.bo.reads(address, ".lead-buttons button").is_empty()
    tab = team.ann.client.open_tab(address)
    for button in ["Finish", "Finish the task"] { tab.click(button) }
    expect tab.is_visible("Finished on time")
    for button in ["Reopen", "Reopen the task", "More", "Call it off", "Call off the task"] {
      tab.click(button)
    }

    expect tab.is_visible("Called off")
  })
}

test "a late task that's called off isn't called late, but its days still count" with test_tabs {
  play(() => {
    team = Office()
    id = team.ann.start(team.weekday_plan(), team.bo)
    wait(24h * 14)
    team.ann.close(id, outcome: :called_off)
    wait(24h * 5)
    expect team.ann.reads("/tasks", ".standing") == ["Called off"]
    expect team.ann.reads("/tasks/{id}", ".deed")[0] == "Ann called it off"
    expect team.ann.reads("/days", "tbody tr:first-child :is(.name, td:not(:first-child))")
      == ["Bo", "14", "4", "7", "3", "0", "1"]
  })
}

test "a task isn't finished if it moves while the lead is being asked" with test_tabs {
  play(() => {
    team = Office()
    id = team.ann.start(team.plan(), team.bo)
    tab = team.ann.client.open_tab("/tasks/{id}")
    tab.click("Finish")
    team.bo.pass(id, team.cy)
    wait(2s)
    tab.click("Finish the task")
    expect tab.screen().contains("so nothing was done. It's Cy's move.")
    expect team.ann.sees(id).outcome is none
  })
}
