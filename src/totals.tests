import test_tabs { css }
import server/scenarios { wait }
import ./account { signed_in }
import ./main { play }
import ./office { Office, Worker, figures, march, style_of }
import ./plans { Plan }

with scenarios

test "totals add up the tasks that the reader is on, and no others" with test_tabs {
  play(() => {
    team = Office()
    (lease, memo) =
      (team.ann.start(team.plan(), team.bo), team.ann.start(team.plan("Memo", march(20)), team.bo))
    _ = team.bo.start(Plan { ..team.plan(), participants: [team.bo.allowed(0)] }, team.bo)
    wait(24h * 2)
    team.bo.pass(memo, team.cy)
    wait(24h * 6)
    team.ann.close(lease)
    wait(24h)

    tab = team.ann.client.open_tab("/days")
    expect tab.texts(css("tbody .name")) == ["Bo", "Cy", "Ann"]
    expect figures(tab) == ["10 0 5 2 0 2", "7 0 5 0 1 2", "0 0 0 0 0 2"]
    expect [":first-child", ".over"].map(part => style_of(tab, "tr:nth-child(2) .bar > {part}"))
      == ["width:20%", "width:50%"]
  })
}

test "Days has the most days first, and it and Time off break ties by name, ignoring capitals"
    with test_tabs {
  play(() => {
    (team, abe) = (Office(), Worker("abe"))
    var plan = team.weekday_plan()
    plan.participants.push(abe.allowed(1))
    _ = team.ann.start(plan, team.bo)
    expect team.ann.reads("/days", "tbody .name") == ["abe", "Ann", "Bo", "Cy"]

    for worker in [team.cy, abe, team.bo] { worker.goes_away(4, 5) }
    expect team.ann.reads("/time-off", ".absences .name") == ["abe", "Bo", "Cy"]

    wait(24h)
    expect team.ann.reads("/days", "tbody .name") == ["Bo", "abe", "Ann", "Cy"]
  })
}

test "a closed task leaves the totals after 90 days" {
  play(() => {
    team = Office()
    team.ann.close(team.ann.start(team.plan(), team.bo))
    wait(24h * 90)
    expect signed_in("ann").send(Server.totals.by_person()).size == 3
    wait(24h)
    expect signed_in("ann").send(Server.totals.by_person()).is_empty()
  })
}

test "people on Days have different colors, even if they share no task" {
  play(() => {
    // These two names' bytes have the same sum, so they want the same color.
    (ann, amy, may) = (Worker("Ann"), Worker("Amy"), Worker("May"))
    for other in [amy, may] {
      participants = [ann.allowed(1), other.allowed(1)]
      _ = ann.start(Plan { title: "Lease", notes: "", due: march(7), participants }, other)
    }

    colors = ann.client.send(Server.totals.by_person()).map(total => total.person.color)
    expect colors.size == 3 and Set.of(colors).size == 3
  })
}
