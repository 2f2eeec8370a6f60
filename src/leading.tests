import tasks
import test_tabs { css }
import server/scenarios { wait }
import ./account { signed_in }
import ./main { play }
import ./office { Office, Worker, figures }

with scenarios

test "a lead hands over, and their powers go with it" with test_tabs {
  play(() => {
    team = Office()
    id = team.ann.start(team.plan(), team.bo)
    tab = team.ann.client.open_tab("/tasks/{id}")
    for button in ["More", "Make Cy the lead", "Hand over"] { tab.click(button) }
    expect tab.is_visible("Ann made Cy the lead") and tab.count(css(".lead-buttons *")) == 0
    expect team.ann.pass(id, team.cy) fails e and e.kind is :forbidden
    team.cy.close(id)
  })
}

test "nobody can seize the lead, or give it to someone who can't use it" {
  play(() => {
    team = Office()
    id = team.ann.start(team.plan(), team.bo)
    expect team.bo.hand_over(id, team.bo) fails e and e.kind is :forbidden
    expect team.bo.take_over(id) fails e and e.message == "This task still has its lead."

    team.cy.disable()
    for heir in [team.ann, team.cy, Worker("Di")] {
      expect team.ann.hand_over(id, heir) fails e and e.kind is :invalid
    }
  })
}

test "a participant can take over while the lead's account is disabled" with test_tabs {
  play(() => {
    (team, admin) = (Office(), signed_in("admin"))
    id = team.ann.start(team.plan(), team.ann)
    for is_disabled in [true, false, true] {
      team.ann.set_disabled(is_disabled)
      expect team.cy.sees(id).actions.has(:take_over) == is_disabled
    }

    expect admin.send(Server.leading.take_over(team.cy.version(id))) fails e
      and e.kind is :not_found

    tab = team.cy.client.open_tab("/tasks/{id}")
    tab.click("Take over as lead")
    expect tab.is_visible("Cy took over as lead") and team.bo.sees(id).actions.is_empty()
    team.cy.pass(id, team.bo)
    tab.reload()
    tab.click("Pass Lease")
    expect tab.texts(css(".receivers .name")) == ["Cy"]
  })
}

test "nobody can take over a closed task, though they could while it was open" with test_tabs {
  play(() => {
    (team, is_closed) = (Office(), each(true, false))
    id = team.ann.start(team.plan(), team.bo)
    wait(24h * 12)
    if is_closed { team.ann.close(id) }
    team.ann.disable()
    tab = team.bo.client.open_tab("/tasks/{id}")
    expect tab.is_visible("Take over as lead") == not is_closed

    if is_closed {
      expect team.bo.take_over(id) fails e and e.message == "This task is closed."
    } else {
      team.bo.take_over(id)
    }

    tab.reload()
    expect team.bo.sees(id).lead.is_me == not is_closed
    expect figures(tab)[1] == "1 12 0 3 9 6"
  })
}

test "when two participants take over at once, exactly one of them leads" {
  play(() => {
    team = Office()
    id = team.ann.start(team.plan(), team.ann)
    team.ann.disable()
    (heirs, call) = ([team.bo, team.cy], Server.leading.take_over(team.bo.version(id)))
    won = simulate(
      only: [],
      () => tasks.map_index(2, i => heirs[i].client.post_call(call).status() == 200),
    )
    expect won[0] != won[1]
    expect team.bo.sees(id).lead.name == if won[0] { "Bo" } else { "Cy" }
  })
}
