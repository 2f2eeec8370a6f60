import tasks
import test_tabs { css }
import server/scenarios
import ./account { signed_in }
import ./main { play }
import ./office { Office, Worker }
import ./people

with scenarios

test "a lead hands over, and their powers go with it" with test_tabs {
  play(() => {
    team = Office()
    id = team.ann.start(team.plan(), team.bo)
    tab = team.ann.client.open_tab("/tasks/{id}")
    for button in ["More", "Make Cy the lead", "Hand over"] { tab.click(button) }
    expect tab.is_visible("Ann made Cy the lead") and tab.count(css(".lead-buttons *")) == 0
    expect team.ann.pass(id, team.cy) fails e and e.kind is :forbidden
    team.cy.close(id)
  })
}

test "nobody can seize the lead, or give it to someone who can't use it" {
  play(() => {
    team = Office()
    seen = team.ann.version(team.ann.start(team.plan(), team.bo))
    expect team.bo.client.send(Server.leading.hand_over(seen, team.bo.id)) fails e
      and e.kind is :forbidden
    expect team.bo.client.send(Server.leading.take_over(seen)) fails e
      and e.message == "This task still has its lead."

    signed_in("admin").send(Server.people.set_disabled(team.cy.id, true))
    for heir in [team.ann, team.cy, Worker("Di")] {
      expect team.ann.client.send(Server.leading.hand_over(seen, heir.id)) fails e
        and e.kind is :invalid
    }
  })
}

test "a participant can take over while the lead's account is disabled" with test_tabs {
  play(() => {
    (team, admin) = (Office(), signed_in("admin"))
    id = team.ann.start(team.plan(), team.ann)
    for is_disabled in [true, false, true] {
      admin.send(Server.people.set_disabled(team.ann.id, is_disabled))
      expect team.cy.sees(id).actions.has(:take_over) == is_disabled
    }

    expect admin.send(Server.leading.take_over(team.cy.version(id))) fails e
      and e.kind is :not_found

    tab = team.cy.client.open_tab("/tasks/{id}")
    tab.click("Take over as lead")
    expect tab.is_visible("Cy took over as lead") and team.bo.sees(id).actions.is_empty()
    team.cy.pass(id, team.bo)
    tab.reload()
    tab.click("Pass Lease")
    expect tab.texts(css(".receivers .name")) == ["Cy"]
  })
}

test "when two participants take over at once, exactly one of them leads" {
  play(() => {
    team = Office()
    id = team.ann.start(team.plan(), team.ann)
    signed_in("admin").send(Server.people.set_disabled(team.ann.id, true))
    (heirs, call) = ([team.bo, team.cy], Server.leading.take_over(team.bo.version(id)))
    won = simulate(
      only: [],
      () => tasks.map_index(2, i => heirs[i].client.post_call(call).status() == 200),
    )
    expect won[0] != won[1]
    expect team.bo.sees(id).lead.name == if won[0] { "Bo" } else { "Cy" }
  })
}
