import test_tabs
import server/scenarios { wait }
import ./main { play }
import ./office { Office, Worker, figures, march }

with scenarios, test_tabs

// The days over and the late days in a row of Days.
fn totals_of(reader: Worker, row: Int) -> List<Text> {
  reader.reads("/days", "tbody tr:nth-child({row}) > :is(:nth-child(4), :nth-child(5))")
}

test "a late finish that's reopened and replanned shows what was excused" {
  play(() => {
    team = Office()
    id = team.ann.start(team.plan(), team.bo)
    wait(24h * 12)
    team.ann.close(id)
    team.ann.reopen(id)
    team.ann.replan(id, team.allowing(bo: 12, due: march(13)))
    team.ann.close(id)

    standing: List<Text> = ["Finished on time", "6 late days excused"]
    expect team.cy.reads("/tasks/{id}", ".standing") == standing
    expect team.cy.reads("/tasks", ".standing") == standing
    expect totals_of(team.cy, row: 1) == ["0 plus 9 excused", "0 plus 6 excused"]
    expect totals_of(team.cy, row: 2) == ["0", "0"]
    expect team.cy.reads("/tasks/{id}", ".history li:last-child small")[0]
      .ends_with("12 days in Bo's turn")

    tab = team.cy.client.open_tab("/tasks/{id}")
    expect figures(tab)
      == ["1 0 0 1 0 0", "1 12 0 12 0 plus 9 excused 0 plus 6 excused", "0 0 0 2 0 0"]
    expect team.cy.reads("/tasks/{id}", ".stats dd")[2..]
      == ["0 days", "Excused: Bo 9", "0 days", "Excused: Bo 6"]
  })
}

test "more time excuses the days that had ended, and not those that follow" {
  play(() => {
    team = Office()
    id = team.ann.start(team.plan(), team.bo)
    wait(24h * 8)
    team.ann.replan(id, team.allowing(bo: 10, due: march(11)))
    expect team.bo.reads("/", ".standing") == ["Due in 2 days", "2 late days excused"]
    wait(24h * 4)
    expect team.bo.reads("/", ".standing") == ["2 days late", "2 late days excused"]
    expect team.bo.reads("/tasks/{id}", ".stats dd")[2..]
      == ["2 days", "Bo 2", "Excused: Bo 5", "2 days", "Bo 2", "Excused: Bo 2"]
    expect totals_of(team.bo, row: 1) == ["2 plus 5 excused", "2 plus 2 excused"]
    expect figures(team.bo.client.open_tab("/tasks/{id}"))[1]
      == "1 12 0 10 2 plus 5 excused 2 plus 2 excused"
  })
}

test "more time that's given before it's needed excuses nothing" {
  play(() => {
    team = Office()
    id = team.ann.start(team.plan(), team.bo)
    wait(24h * 2)
    team.ann.replan(id, team.allowing(bo: 15, due: march(20)))
    wait(24h * 10)
    expect team.bo.reads("/tasks/{id}", ".stats dd")[2..]
      == ["0 days", "Nobody has gone over", "0 days", "No days past its due date"]
    for address in ["/", "/tasks", "/days", "/tasks/{id}"] {
      expect not team.bo.reads(address, "main")[0].lower_ascii().contains("excused")
    }
  })
}

test "a new plan is dated by the task's own midnight" {
  play(() => {
    (team, is_in_time) = (Office(), each(true, false))
    id = team.ann.start(team.allowing(bo: 0, due: march(1)), team.bo, zone: "Asia/Tokyo")
    wait(if is_in_time { 5h + 58m } else { 6h + 1m })  // It was 18:00 there.
    team.ann.replan(id, team.plan())
    wait(3m)
    expect totals_of(team.bo, row: 1)
      == if is_in_time { ["0", "0"] } else { ["0 plus 1 excused", "0 plus 1 excused"] }
  })
}

test "Days adds up what was excused on each task" {
  play(() => {
    team = Office()
    ids = [march(2), march(4)].map(due => team.ann.start(team.plan(due: due), team.bo))
    wait(24h * 5)
    for id in ids { team.ann.replan(id, team.allowing(bo: 4)) }
    expect totals_of(team.cy, row: 1) == ["2 plus 2 excused", "0 plus 6 excused"]
  })
}
