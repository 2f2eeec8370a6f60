import server/scenarios { anonymous, wait }
import ./account { signed_in }
import ./leading
import ./main { play }
import ./office { Office, Worker, march }
import ./plans { Plan }

with scenarios

fn due_on(team: Office, title: Str, day: Int) -> Plan {
  Plan { ..team.weekday_plan(), title, due: march(day) }
}

fn sent_to(reader: Worker, zone: Str = "UTC") -> List<Desk> {
  reader.client.send(Server.desks.left_behind(zone))
}

// Each list's titles, with a star on those that are marked.
fn titles(reader: Worker, zone: Str = "UTC") -> List<Text> {
  sent_to(reader, zone: zone).map(desk => {
    desk.lines.map(it => if it.is_due_before_back { "{it.title}*" } else { it.title }).join(" ")
  })
}

test "a task that the reader isn't on is neither listed nor counted, even for an admin" {
  play(() => {
    (team, di) = (Office(), Worker("Di"))
    lease = team.ann.start(due_on(team, "Lease", 12), team.bo)
    without_cy = team.weekday_plan().participants[..2]
    _ = team.ann.start(Plan { ..due_on(team, "Raise", 5), participants: without_cy }, team.bo)
    team.bo.goes_away(4, 8)

    expect titles(team.ann) == ["Raise* Lease"] and titles(team.cy) == ["Lease"]
    expect sent_to(team.cy).map(desk => (desk.count, desk.more)) == [(1, 0)]
    expect sent_to(di).is_empty()
    expect signed_in("admin").send(Server.desks.left_behind("UTC")).is_empty()
    expect anonymous().send(Server.desks.left_behind("UTC")) fails e and e.kind is :signed_out

    team.ann.replan(lease, Plan { ..due_on(team, "Lease", 12), participants: without_cy })
    expect sent_to(team.cy).is_empty()
  })
}

test "the seven days are counted on the reader's device, and not in the task's time zone" {
  play(() => {
    team = Office()
    _ = team.ann.start(due_on(team, "Lease", 12), team.bo, zone: "Pacific/Auckland")
    team.bo.goes_away(9, 10)
    wait(3h)  // It's March 2 in Auckland, and still March 1 in UTC.
    expect titles(team.ann).is_empty() and titles(team.ann, zone: "Pacific/Auckland") == ["Lease"]
    expect titles(team.ann, zone: "Mars") fails e and e.message.contains("time zone")
  })
}

test "the list goes under the first spell that's listed, whichever ends or was added first" {
  play(() => {
    team = Office()
    _ = team.ann.start(due_on(team, "Lease", 12), team.bo)
    for (first, last) in [(5, 5), (4, 12), (4, 7), (4, 7)] {
      team.bo.goes_away(first, last)
      expect sent_to(team.ann).map(desk => desk.spell) == [team.ann.sees_coming().absences[0].id]
    }

    expect titles(team.ann) == ["Lease*"]
  })
}

test "spells are joined however far ahead, but not across a weekend, a holiday or another's" {
  play(() => {
    team = Office()
    for (title, day) in [("A", 5), ("B", 6), ("C", 19), ("D", 20)] {
      _ = team.ann.start(due_on(team, title, day), team.bo)
    }

    for (first, last) in [(4, 5), (8, 15), (14, 19)] { team.bo.goes_away(first, last) }
    team.cy.goes_away(6, 7)
    clerk = Worker("Di", :staff)
    for day in [6, 7] { clerk.declares_holiday(day) }
    expect titles(team.ann) == ["A* B C D"]
    team.bo.goes_away(6, 7)
    expect titles(team.ann) == ["A* B* C* D"]
  })
}

test "each person has their own list, which ignores capitals and names the present lead" {
  play(() => {
    team = Office()
    for title in ["Cards", "badges", "Audit"] {
      _ = team.ann.start(due_on(team, title, 5), team.bo)
    }

    menu = team.ann.start(due_on(team, "Menu", 5), team.cy)
    team.ann.client.send(Server.leading.hand_over(team.ann.version(menu), team.bo.id))
    team.bo.goes_away(4, 8)
    team.cy.goes_away(2, 4)
    expect titles(team.ann) == ["Audit* badges* Cards*", "Menu"]
    expect sent_to(team.ann).map(desk => desk.lines[0].lead) == ["Ann", "Bo"]
  })
}
