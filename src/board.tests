import test_tabs { css }
import server/scenarios { becomes_true, wait }
import ./main { play }
import ./office { Office, Worker, march }
import ./plans { Plan }

with scenarios, test_tabs

// The titles that someone holds, is waiting for, and hasn't had yet.
fn piles(worker: Worker) -> List<Text> {
  ["holding", "waiting", "upcoming"].map(pile => worker.reads("/", "#{pile} h3").join(", "))
}

test "everyone sees what they hold and what they're waiting for, with the most urgent first" {
  play(() => {
    team = Office()
    _ = team.ann.start(team.plan("Lease", march(9)), team.bo)
    _ = team.ann.start(team.plan("Budget", march(3)), team.bo)
    team.bo.pass(team.ann.start(team.plan("Memo", march(5)), team.bo), team.cy)

    expect piles(team.ann) == ["", "Budget, Memo, Lease", ""]
    expect piles(team.bo) == ["Budget, Lease", "Memo", ""]
    expect piles(team.cy) == ["Memo", "", "Budget, Lease"]
    expect piles(Worker("Di")) == ["", "", ""]
    expect team.bo.reads("/", "nav .badge, h1, .count")
      == ["2", "It's your move on 2 tasks", "2", "1"]
    expect team.ann.reads("/", "nav .badge, h1") == ["Nobody is waiting on you"]
  })
}

test "a lead who hands over is still waiting for what they asked for, while they're on it" {
  play(() => {
    team = Office()
    id = team.ann.start(team.plan(), team.bo)
    team.ann.hand_over(id, team.cy)
    expect piles(team.ann) == ["", "Lease", ""] and piles(team.cy) == ["", "Lease", ""]

    team.cy.replan(id, Plan { ..team.plan(), participants: team.plan().participants[1..] })
    expect piles(team.ann) == ["", "", ""]
  })
}

test "a past lead who never started or held a task is only waiting for it if they passed it" {
  play(() => {
    (team, has_passed) = (Office(), each(true, false))
    id = team.ann.start(team.plan(), team.bo)
    team.ann.hand_over(id, team.cy)
    if has_passed { team.cy.pass(id, team.ann) } else { team.bo.pass(id, team.ann) }
    team.ann.pass(id, team.bo)
    team.cy.hand_over(id, team.ann)
    expect piles(team.cy).join("|") == if has_passed { "|Lease|" } else { "||Lease" }
  })
}

test "a card says how long its holder has had it, and who has gone over" {
  play(() => {
    team = Office()
    id = team.ann.start(team.plan(), team.cy)
    wait(72h)
    team.cy.pass(id, team.bo)
    wait(24h)
    expect team.ann.reads("/", ".standing, .need, .whose, .allowances span") == [
      "Due in 2 days",
      "Draft A first go",
      "Bo's move · From Cy, yesterday",
      "Bo: 1 of 3 days used",
      "Cy: 1 day over allowance",
    ]
  })
}

test "passing a card moves it across both people's boards" {
  play(() => {
    team = Office()
    _ = team.ann.start(team.plan(), team.bo)
    (ann, bo) = (team.ann.client.open_tab("/"), team.bo.client.open_tab("/"))
    bo.click("Pass Lease")
    bo.click("Review")
    bo.type("What do you need?", "Is this what you meant?")
    bo.click("Pass it")
    expect bo.texts(css("#waiting h3")) == ["Lease"] and bo.count(css("#holding h3")) == 0
    expect bo.is_visible("The task has been passed.")
    expect becomes_true(5s, () => ann.texts(css("#holding h3")) == ["Lease"])
  })
}

test "if the lead moves a card while its holder is typing a pass, their words aren't lost" {
  play(() => {
    team = Office()
    id = team.ann.start(team.plan(), team.bo)
    tab = team.bo.client.open_tab("/")
    tab.click("Pass Lease")
    tab.type("What do you need?", "Is this what you meant?")
    team.ann.pass(id, team.cy)
    expect becomes_true(5s, () => tab.is_visible("Cy's move"))
    expect tab.screen().contains("Is this what you meant?")
      and not tab.is_visible(test_tabs.role(:button, "Pass it"))
  })
}

test "a lead is shown that their task is stuck with someone who has left" {
  play(() => {
    team = Office()
    id = team.ann.start(team.plan(), team.bo)
    team.bo.disable()
    expect team.ann.reads("/", ".whose") == ["Bo's move · Account disabled · From you, today"]
    expect team.ann.reads("/tasks/{id}", ".move .danger") == ["Account disabled"]
  })
}
