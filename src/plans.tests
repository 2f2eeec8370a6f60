import test_tabs { BrowserTab, css, open_blank_tab }
import server/scenarios
import ./account { sign_in_by_form, signed_in }
import ./main { play }
import ./office { Office, Worker, figures, march }
import ./people
import ./faces
import ./board

with scenarios

test "a task can be due today, but not on a date that has passed in its time zone" {
  play(() => {
    team = Office()
    _ = team.ann.start(team.plan(due: march(1)), team.bo)
    overdue = team.plan(due: Date { year: 2027, month: 2, day: 28 })
    expect team.ann.start(overdue, team.bo) fails e and e.message == "That date has already passed."
    _ = team.ann.start(overdue, team.bo, zone: "Pacific/Honolulu")
    expect team.ann.start(team.plan(), team.bo, zone: "Mars") fails e
      and e.message.contains("time zone")
  })
}

test "a task's people are real and distinct, and include its lead and its first holder" {
  play(() => {
    team = Office()
    (ann, bo) = (team.ann.allowed(1), team.bo.allowed(1))
    mistakes: List<(List<Participant>, Text)> = [
      ([bo], "The lead has to be on the task."),
      ([ann], "Choose someone who is on this task."),
      ([ann, bo, bo], "Someone is listed twice."),
      (
        [ann, bo, Participant { person: "nobody", allowance: 1 }],
        "Someone you chose has no account.",
      ),
      (List.filled(13, ann), "up to 12 people"),
    ]
    for (participants, reason) in mistakes {
      expect team.ann.start(Plan { ..team.plan(), participants }, team.bo) fails e
        and e.message.contains(reason)
    }
  })
}

test "someone who hasn't joined, or has been disabled, is neither offered nor accepted" {
  play(() => {
    (team, admin) = (Office(), signed_in("admin"))
    team.cy.disable()
    admin.send(Server.people.invite("Di", "di@example.com", :member))
    expect team.ann.client.send(Server.faces.colleagues()).map(it => it.name)
      == ["Admin", "Ann", "Bo"]
    expect team.ann.start(team.plan(), team.bo) fails e
      and e.message == "Cy's account has been disabled."

    di = admin.send(Server.people.list()).first_where(it => it.is_invited) else never
    participants = [team.ann.allowed(1), Participant { person: di.id, allowance: 1 }]
    expect team.ann.start(Plan { ..team.plan(), participants }, team.ann) fails e
      and e.message == "Di hasn't joined yet."
  })
}

test "only the lead changes the plan, and not once the task is closed" {
  play(() => {
    team = Office()
    id = team.ann.start(team.plan(), team.bo)
    postponing = Server.plans.update(id, Edit.of(team.plan(), team.plan(due: march(30))))
    expect team.bo.client.send(postponing) fails e
      and e.message == "Only the task's lead can do that."
    expect signed_in("admin").send(postponing) fails e and e.kind is :not_found
    team.ann.close(id)
    expect team.ann.client.send(postponing) fails e and e.message == "This task is closed."
  })
}

test "a late task can keep its due date, but not be given another that has passed" {
  play(() => {
    team = Office()
    id = team.ann.start(team.plan(due: march(2)), team.bo)
    scenarios.wait(72h)
    team.ann.replan(id, team.plan("Sublease", march(2)))
    expect team.ann.replan(id, team.plan(due: march(3))) fails e
      and e.message == "That date has already passed."
    expect team.bo.sees(id).days_late == 2
    team.ann.replan(id, team.plan(due: march(4)))
    expect team.bo.sees(id).days_late == 0 and team.days_each(id) == [0, 3, 0]
  })
}

test "someone who is taken off a task loses sight of it, but a past holder has to stay" {
  play(() => {
    team = Office()
    id = team.ann.start(team.plan(), team.bo)
    team.bo.pass(id, team.ann)
    expect team.ann.replan(id, Plan { ..team.plan(), participants: [team.ann.allowed(1)] }) fails e
      and e.message == "Bo has held this task, so has to stay on it."
    team.ann.replan(id, team.without_cy(team.plan()))
    expect team.cy.sees(id) fails e and e.kind is :not_found
    expect team.cy.client.send(Server.board.mine()).upcoming.is_empty()
  })
}

test "an allowance can't be lowered to less than the days that someone has had" with test_tabs {
  play(() => {
    team = Office()
    id = team.ann.start(team.plan(), team.ann)
    scenarios.wait(24h * 5)
    team.ann.pass(id, team.bo)
    scenarios.wait(24h * 3)
    team.bo.pass(id, team.ann)
    expect team.ann.replan(id, team.allowing(bo: 2)) fails e
      and e.message == "Bo has already used 3 days, so their allowance can't be cut to 2."
    expect team.ann.replan(id, team.allowing(ann: 0)) fails e
      and e.message == "Ann has already used 5 days, so their allowance can't be cut to 0."

    team.ann.replan(id, team.allowing(cy: 0))
    team.ann.replan(id, team.allowing(ann: 3, cy: 0))
    expect figures(team.bo.client.open_tab("/tasks/{id}"))
      == ["2 5 0 3 2 plus 2 excused 0", "1 3 0 3 0 2", "0 0 0 0 0 0"]
  })
}

test "a new plan outdates other screens, but saving the same one doesn't" {
  play(() => {
    team = Office()
    id = team.ann.start(team.plan(), team.bo)
    seen = team.bo.version(id)
    team.ann.replan(id, team.plan())
    expect team.bo.sees(id).version == seen.value

    team.ann.replan(id, team.plan(due: march(2)))
    expect team.bo.client.send(Server.moves.pass(seen, office.pass_to(team.cy))) fails e
      and e.code == "changed_elsewhere"
    outdated = Edit.of(team.plan(), team.plan("Sublease"))
    expect team.ann.client.send(Server.plans.update(id, outdated)) fails e
      and e.code == "changed_elsewhere"
  })
}

test "a plan that only lists the same people in another order changes nothing" {
  play(() => {
    team = Office()
    id = team.ann.start(team.plan(), team.bo)
    shown = team.bo.sees(id)
    reordered = Plan { ..team.plan(), participants: team.plan().participants.reversed() }
    saved = team.ann.client.send(Server.plans.update(id, Edit.of(team.plan(), reordered)))
    expect team.bo.sees(id).version == shown.version and team.bo.sees(id) == shown
    expect saved == team.plan()
  })
}

// ## Through the page

fn add_colleague(tab: BrowserTab, name: Str) {
  tab.type("Add a colleague", name)
  tab.press("enter")
}

test "a lead plans a task and starts it, after being told of a mistake" with test_tabs {
  play(() => {
    (_, tab) = (Office(), open_blank_tab())
    tab.set_time_zone("America/New_York")
    tab.visit("/")
    sign_in_by_form(tab, "ann", "a-password")
    tab.click("New task")
    tab.type("Title", "Lease")
    tab.type("Due date", "2027-02-20")
    for name in ["Admin", "Bo", "Cy"] { add_colleague(tab, name) }
    tab.type("Days for Bo", "5")
    tab.click("Remove Admin")
    tab.type("Who has it first?", "Bo")
    tab.click("Draft")
    tab.type("What do you need?", "A first go")
    tab.click("Start the task")
    expect tab.texts(css(".title-and-date .field-error")) == ["That date has already passed."]

    tab.type("Due date", "2027-03-10")
    expect tab.has_text(css(".budget.warning"), "It could be late without anyone going over.")
    tab.type("Due date", "2027-03-11")
    expect tab.texts(css(".budget"))
      == ["The allowances come to 8 days, out of 8 working days from start to due date."]
    tab.click("Start the task")
    expect tab.is_visible("Bo's move") and tab.is_visible("Led by you · Due Mar 11, 2027")
    expect figures(tab) == ["0 0 0 1 0 0", "1 0 0 5 0 0", "0 0 0 2 0 0"]
    expect tab.screen().contains("America/New York time")
  })
}

test "a cut that's refused saves none of the plan, and keeps what was typed" with test_tabs {
  play(() => {
    team = Office()
    id = team.ann.start(team.plan(), team.bo)
    scenarios.wait(24h * 2)
    team.ann.replan(id, team.allowing(bo: 15, due: march(20)))
    scenarios.wait(24h * 10)
    shown = team.bo.sees(id)
    tab = team.ann.client.open_tab("/tasks/{id}/plan")
    tab.type("Title", "Sublease")
    tab.type("Days for Bo", "11")
    tab.click("Save the plan")
    expect tab.is_visible("Bo has already used 12 days, so their allowance can't be cut to 11.")
    expect tab.value("Title") == "Sublease" and tab.value("Days for Bo") == "11"
    expect team.bo.sees(id) == shown

    tab.type("Days for Bo", "12")
    tab.click("Save the plan")
    expect tab.texts(css("h1, .standing")) == ["Sublease", "Due in 7 days"]
    expect figures(tab) == ["0 0 0 1 0 0", "1 12 0 12 0 0", "0 0 0 2 0 0"]
  })
}

test "a lead changes who is on a task, and their allowances" with test_tabs {
  play(() => {
    team = Office()
    id = team.ann.start(team.plan(), team.bo)
    scenarios.wait(48h)
    expect team.bo.reads("/tasks/{id}/plan", "h1") == ["Only the task's lead can do that."]
    tab = team.ann.client.open_tab("/tasks/{id}")
    tab.click("Edit the plan")
    expect tab.has_text(css(".budget"), "come to 6 days, out of 6 working days")
    expect not tab.is_visible("Remove Ann") and not tab.is_visible("Remove Bo")
    tab.click("Remove Cy")
    add_colleague(tab, "Admin")
    tab.type("Days for Admin", "7")
    tab.type("Days for Bo", "1000")
    tab.click("Save the plan")
    expect tab.is_visible("Enter from 0 to 999 days.")
    tab.type("Days for Bo", "4")
    tab.click("Save the plan")
    expect tab.texts(css("tbody .name")) == ["Ann", "Bo", "Admin"]
    expect figures(tab) == ["0 0 0 1 0 0", "1 2 0 4 0 0", "0 0 0 7 0 0"]
  })
}

test "someone who is disabled while a task is being planned can be taken off it" with test_tabs {
  play(() => {
    team = Office()
    tab = team.ann.client.open_tab("/new")
    fill_in_new_task(tab)
    add_colleague(tab, "Cy")
    team.cy.disable()
    scenarios.wait(5s)
    tab.click("Start the task")
    expect tab.is_visible("Cy's account has been disabled.")

    tab.click(css(".participant button"))
    tab.click("Start the task")
    expect tab.texts(css("tbody .name")) == ["Ann"]
  })
}

fn fill_in_new_task(tab: BrowserTab) {
  tab.type("Title", "Lease")
  tab.type("Due date", "2027-03-20")
  tab.type("Who has it first?", "Ann")
  tab.click("Draft")
  tab.type("What do you need?", "A first go")
}

test "either form has a row for each person in its plan, whoever is disabled" with test_tabs {
  play(() => {
    team = Office()
    id = team.ann.start(team.without_cy(team.plan()), team.ann)
    is_new = each(false, true)
    tab = team.ann.client.open_tab(if is_new { "/new" } else { "/tasks/{id}/plan" })
    if is_new { add_colleague(tab, "Bo") }
    add_colleague(tab, "Cy")
    for is_disabled in [true, false] {
      for worker in [team.bo, team.cy] {
        worker.set_disabled(is_disabled)
        scenarios.wait(5s)
        expect tab.count(css(".participant input")) == 3
          and tab.count(css(".participant button")) == 2
      }
    }

    expect tab.texts(css(".participant .name")) == ["Ann", "Bo", "Cy"]
  })
}

test "a new task offers Monday to Friday" with test_tabs {
  play(() => {
    team = Office()
    tab = team.ann.client.open_tab("/new")
    fill_in_new_task(tab)
    tab.click("Start the task")
    id = team.ann.client.send(Server.board.mine()).holding[0].id
    expect team.ann.client.send(Server.plans.one(id)).week == weeks.monday_to_friday
  })
}

test "a week needs a day, and the history shows each change to it" with test_tabs {
  play(() => {
    team = Office()
    tab = team.ann.client.open_tab("/tasks/{team.ann.start(team.plan(), team.bo)}/plan")
    workdays: [Str] = ["Monday", "Tuesday", "Wednesday", "Thursday", "Friday"]
    for day in workdays + ["Saturday", "Sunday"] { tab.click(day) }
    tab.click("Save the plan")
    expect tab.is_visible("Choose at least one working day.") and not tab.is_checked("Monday")

    for day in workdays { tab.click(day) }
    tab.click("Save the plan")
    expect tab.texts(css(".deed"))[0]
      == "Ann changed the working week from “every day” to “Monday to Friday”"
  })
}

test "the form sets the allowances against the working days, by its week and the holidays"
    with test_tabs {
  play(() => {
    (team, clerk) = (Office(), Worker("Di", :staff))
    address = "/tasks/{team.ann.start(team.weekday_plan(), team.bo)}/plan"
    expect team.ann.reads(address, ".budget:not(.warning)")
      == ["The allowances come to 9 days, out of 9 working days from start to due date."]

    for day in [3, 6, 12] { clerk.declares_holiday(day) }
    team.bo.goes_away(3, 8)
    scenarios.wait(each(0h, 24h * 9))  // A holiday that has passed still counts.
    tab = team.ann.client.open_tab(address)
    expect tab.has_text(css(".budget.warning"), "out of 8 working days")
    tab.click("Saturday")
    expect tab.has_text(css(".budget.warning"), "out of 8 working days")
    tab.click("Sunday")
    expect tab.has_text(css(".budget:not(.warning)"), "out of 9 working days")
    tab.type("Due date", "9999-12-31")
    expect tab.has_text(css(".budget"), "out of 2,912,015 working days")
  })
}
