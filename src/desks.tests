import test_tabs { BrowserTab, css }
import server/scenarios { anonymous, becomes_true, wait }
import ./account { signed_in }
import ./main { play }
import ./office { Office, Worker, march }
import ./plans { Plan }

with scenarios, test_tabs

fn due_on(team: Office, title: Str, day: Int) -> Plan {
  Plan { ..team.weekday_plan(), title, due: march(day) }
}

fn sent_to(reader: Worker, zone: Str = "UTC") -> List<Desk> {
  reader.client.send(Server.desks.left_behind(zone))
}

// Each list's titles, with a star on those that are marked.
fn titles(reader: Worker, zone: Str = "UTC") -> List<Text> {
  sent_to(reader, zone: zone).map(desk => {
    desk.lines.map(it => if it.is_due_before_back { "{it.title}*" } else { it.title }).join(" ")
  })
}

test "a task that the reader isn't on is neither listed nor counted, even for an admin" {
  play(() => {
    (team, di) = (Office(), Worker("Di"))
    lease = team.ann.start(due_on(team, "Lease", 12), team.bo)
    _ = team.ann.start(team.without_cy(due_on(team, "Raise", 5)), team.bo)
    team.bo.goes_away(4, 8)

    expect titles(team.ann) == ["Raise* Lease"] and titles(team.cy) == ["Lease"]
    expect sent_to(team.cy).map(desk => (desk.count, desk.more)) == [(1, 0)]
    expect sent_to(di).is_empty()
    expect signed_in("admin").send(Server.desks.left_behind("UTC")).is_empty()
    expect anonymous().send(Server.desks.left_behind("UTC")) fails e and e.kind is :signed_out

    team.ann.replan(lease, team.without_cy(due_on(team, "Lease", 12)))
    expect sent_to(team.cy).is_empty()
  })
}

test "the seven days are counted on the reader's device, and not in the task's time zone" {
  play(() => {
    team = Office()
    _ = team.ann.start(due_on(team, "Lease", 12), team.bo, zone: "Pacific/Auckland")
    team.bo.goes_away(9, 10)
    wait(3h)  // It's March 2 in Auckland, and still March 1 in UTC.
    expect titles(team.ann).is_empty() and titles(team.ann, zone: "Pacific/Auckland") == ["Lease"]
    expect titles(team.ann, zone: "Mars") fails e and e.message.contains("time zone")
  })
}

test "the list goes under the first spell that's listed, whichever ends or was added first" {
  play(() => {
    team = Office()
    _ = team.ann.start(due_on(team, "Lease", 12), team.bo)
    for (first, last) in [(5, 5), (4, 12), (4, 7), (4, 7)] {
      team.bo.goes_away(first, last)
      expect sent_to(team.ann).map(desk => desk.spell) == [team.ann.sees_coming().absences[0].id]
    }

    expect titles(team.ann) == ["Lease*"]
  })
}

test "spells are joined however far ahead, but not across a weekend, a holiday or another's" {
  play(() => {
    team = Office()
    for (title, day) in [("A", 5), ("B", 6), ("C", 19), ("D", 20)] {
      _ = team.ann.start(due_on(team, title, day), team.bo)
    }

    for (first, last) in [(4, 5), (8, 15), (14, 19)] { team.bo.goes_away(first, last) }
    team.cy.goes_away(6, 7)
    clerk = Worker("Di", :staff)
    for day in [6, 7] { clerk.declares_holiday(day) }
    expect titles(team.ann) == ["A* B C D"]
    team.bo.goes_away(6, 7)
    expect titles(team.ann) == ["A* B* C* D"]
  })
}

test "each person has their own list, which ignores capitals and names the present lead" {
  play(() => {
    team = Office()
    for title in ["Cards", "badges", "Audit"] {
      _ = team.ann.start(due_on(team, title, 5), team.bo)
    }

    menu = team.ann.start(due_on(team, "Menu", 5), team.cy)
    team.ann.hand_over(menu, team.bo)
    team.bo.goes_away(4, 8)
    team.cy.goes_away(2, 4)
    expect titles(team.ann) == ["Audit* badges* Cards*", "Menu"]
    expect sent_to(team.ann).map(desk => desk.lines[0].lead) == ["Ann", "Bo"]
  })
}

test "the five that are shown are those that are due first" {
  play(() => {
    team = Office()
    for (title, day) in [("A", 12), ("B", 9), ("C", 11), ("D", 10), ("E", 10), ("F", 3)] {
      _ = team.ann.start(due_on(team, title, day), team.bo)
    }

    team.bo.goes_away(4, 8)
    expect titles(team.ann) == ["F* B D E C"]
  })
}

// ## On the screen

const mark = "Due before they're back"

// All that's drawn under the spell in this row, counting from 1.
fn under(row: Int) -> Text { ".absences > li:nth-child({row}) .desk :is(h3, li > *, p)" }

fn comes_to_show(tab: BrowserTab, texts: [Text]) -> Bool {
  becomes_true(5s, () => tab.texts(css(under(1))) == texts)
}

data Tasks { lease: Text, audit: Text, visa: Text }

fn bo_goes_away_holding_three(team: Office) -> Tasks {
  lease = team.ann.start(due_on(team, "Lease", 12), team.bo)
  audit = team.ann.start(due_on(team, "Audit", 5), team.bo)
  visa = team.ann.start(due_on(team, "Visa", 8), team.bo)
  _ = team.ann.start(due_on(team, "Menu", 5), team.cy)
  team.bo.goes_away(4, 8)
  Tasks { lease, audit, visa }
}

test "a spell lists what its person holds, earliest first, and marks what's due before they're back" {
  play(() => {
    team = Office()
    ids = bo_goes_away_holding_three(team)
    tab = team.ann.client.open_tab("/time-off")
    expect tab.texts(css(under(1))) == [
      "Holds 3 tasks",
      "Audit", "Led by Ann · Due Mar 5, 2027", mark,
      "Visa", "Led by Ann · Due Mar 8, 2027", mark,
      "Lease", "Led by Ann · Due Mar 12, 2027",
    ]
    expect team.cy.reads("/time-off", under(1)) == tab.texts(css(under(1)))
    expect tab.is_visible("What someone holds is only listed and counted if you're on the task.")

    tab.click("Lease")
    expect tab.address() == "/tasks/{ids.lease}" and tab.texts(css("h1")) == ["Lease"]
  })
}

test "the list follows passes, closings and new plans without a reload" {
  play(() => {
    team = Office()
    ids = bo_goes_away_holding_three(team)
    tab = team.cy.client.open_tab("/time-off")
    team.ann.pass(ids.audit, team.cy)
    team.ann.close(ids.visa)
    expect comes_to_show(tab, ["Holds 1 task", "Lease", "Led by Ann · Due Mar 12, 2027"])

    team.ann.replan(ids.lease, due_on(team, "Lease", 8))
    expect comes_to_show(tab, ["Holds 1 task", "Lease", "Led by Ann · Due Mar 8, 2027", mark])

    team.bo.pass(ids.lease, team.ann)
    expect comes_to_show(tab, [])
    expect tab.texts(css(".absences small")) == ["Mar 4, 2027 to Mar 8, 2027"]
  })
}

test "a spell has its list from seven days before it begins until it's over" {
  play(() => {
    team = Office()
    _ = team.ann.start(due_on(team, "Lease", 12), team.bo)
    team.bo.goes_away(9, 10)
    expect team.ann.reads("/time-off", ".absences .name, .desk") == ["Bo"]
    for days in [1, 8] {
      wait(24h * days)
      expect team.ann.reads("/time-off", under(1))
        == ["Holds 1 task", "Lease", "Led by Ann · Due Mar 12, 2027"]
    }

    wait(24h)
    expect team.ann.reads("/time-off", ".absences li").is_empty()
  })
}

test "a task is listed once, under the first spell, and is marked if the second touches it" {
  play(() => {
    team = Office()
    _ = team.ann.start(due_on(team, "Lease", 12), team.bo)
    team.bo.goes_away(4, 7)
    team.bo.goes_away(8, 12)
    tab = team.bo.client.open_tab("/time-off")
    expect comes_to_show(tab, ["Holds 1 task", "Lease", "Led by Ann · Due Mar 12, 2027", mark])
    expect tab.count(css(".desk")) == 1

    tab.click("Remove Mar 8, 2027 to Mar 12, 2027")
    team.bo.goes_away(9, 12)
    expect becomes_true(5s, () => tab.is_visible("Mar 9, 2027 to Mar 12, 2027"))
    expect comes_to_show(tab, ["Holds 1 task", "Lease", "Led by Ann · Due Mar 12, 2027"])
    expect tab.count(css(".desk")) == 1
  })
}

test "five are shown by title and the rest are counted, and a task that's already late is marked" {
  play(() => {
    team = Office()
    ids = "G F E D C B A".words().list().map(it => team.ann.start(due_on(team, it, 2), team.bo))
    wait(24h * 3)
    team.bo.goes_away(5, 5)
    tab = team.ann.client.open_tab("/time-off")
    expect tab.texts(css(".desk :is(h3, a, p)"))
      == ["Holds 7 tasks", "A", "B", "C", "D", "E", "and 2 more"]
    expect tab.texts(css(".desk .badge")) == [mark, mark, mark, mark, mark]

    for id in ids[5..] { team.ann.close(id) }
    expect becomes_true(5s, () => {
      tab.texts(css(".desk :is(h3, a, p)")) == ["Holds 5 tasks", "C", "D", "E", "F", "G"]
    })
  })
}

test "a disabled person's spell and list are left out until they're enabled, and still count" {
  play(() => {
    team = Office()
    id = team.ann.start(due_on(team, "Lease", 12), team.bo)
    team.bo.goes_away(1, 5)
    wait(24h * 2)
    tab = team.ann.client.open_tab("/time-off")
    team.bo.disable()
    expect becomes_true(5s, () => tab.is_visible("Nobody has any time away coming."))
    expect sent_to(team.ann).is_empty()
    share = team.ann.sees(id).parts[1].share
    expect (share.days, share.days_away) == (2, 2)

    team.bo.enable()
    expect comes_to_show(tab, ["Holds 1 task", "Lease", "Led by Ann · Due Mar 12, 2027"])
    expect tab.texts(css(".absences small")) == ["Mar 1, 2027 to Mar 5, 2027"]
  })
}
