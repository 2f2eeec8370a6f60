import tasks
import test_tabs { BrowserTab, css }
import server/scenarios { becomes_true, kill, start, wait }
import ../share/weeks { Weekdays }
import ./account { signed_in }
import ./closing
import ./main { play }
import ./office { Office, Worker, march, pass_to }
import ./plans { Plan }

with scenarios

test "days follow the task as it goes back and forth" {
  play(() => {
    team = Office()
    id = team.ann.start(team.plan(), team.bo)
    wait(48h)
    team.bo.pass(id, team.ann)
    team.ann.pass(id, team.cy)
    wait(24h)
    team.cy.pass(id, team.bo)
    wait(48h)
    expect team.days_each(id) == [0, 4, 1] and team.turns_each(id) == [1, 2, 1]
  })
}

test "only the holder and the lead are offered a pass, and only theirs is accepted" {
  play(() => {
    team = Office()
    id = team.ann.start(team.plan(), team.bo)
    expect [team.ann, team.bo, team.cy].map(it => it.sees(id).actions.has(:pass))
      == [true, true, false]
    expect team.cy.pass(id, team.ann) fails e
      and e.message == "Only the task's holder or its lead can pass it."

    guess = Server.moves.pass(team.ann.version(id), pass_to(team.cy))
    expect signed_in("admin").send(guess) fails e and e.kind is :not_found

    team.ann.pass(id, team.cy)
    expect team.bo.pass(id, team.ann) fails e and e.kind is :forbidden
    expect team.bo.sees(id).move.passed_by.name == "Ann"
  })
}

test "a task only goes to another participant who can sign in" {
  play(() => {
    team = Office()
    id = team.ann.start(team.plan(), team.bo)
    expect team.ann.pass(id, team.bo) fails e and e.message == "Bo already has this task."
    expect team.bo.pass(id, Worker("Di")) fails e
      and e.message == "Choose someone who is on this task."
    team.cy.disable()
    expect team.bo.pass(id, team.cy) fails e and e.message == "Cy's account has been disabled."
  })
}

test "a pass that doesn't say what's needed is refused, even without the page" {
  play(() => {
    team = Office()
    id = team.ann.start(team.plan(), team.bo)
    call = Server.moves.pass(team.bo.version(id), pass_to(team.cy))
    expect team.bo.client.post(call.path, call.body.replace("A first go", " ")).status() == 400
    expect team.turns_each(id) == [0, 1, 0]
  })
}

test "an outdated pass is refused, even when the task has come back to the same holder" {
  play(() => {
    team = Office()
    id = team.ann.start(team.plan(), team.bo)
    outdated = Server.moves.pass(team.bo.version(id), pass_to(team.ann))
    team.ann.pass(id, team.cy)
    expect team.bo.client.send(outdated) fails e and e.message.ends_with("It's Cy's move.")
    team.cy.pass(id, team.bo)
    expect team.bo.client.send(outdated) fails e and e.code == "changed_elsewhere"
    expect team.turns_each(id) == [0, 2, 1]
  })
}

test "an outdated pass says so even if it's still its maker's move, or the task is closed" {
  play(() => {
    team = Office()
    id = team.ann.start(team.weekday_plan(), team.bo)
    outdated = Server.moves.pass(team.bo.version(id), pass_to(team.cy))
    refusal = "This task has changed since you saw it, so nothing was done."
    team.ann.replan(id, Plan { ..team.weekday_plan(), notes: "No rush" })
    expect team.bo.client.send(outdated) fails e and e.message == "{refusal} It's your move."
    team.ann.close(id)
    expect team.bo.client.send(outdated) fails e and e.message == "{refusal} It's now closed."
  })
}

test "when the holder and the lead pass at once, exactly one of them succeeds" {
  play(() => {
    team = Office()
    id = team.ann.start(team.plan(), team.bo)
    seen = team.ann.version(id)
    simulate(only: [], () => {
      (passers, receivers) = ([team.ann, team.bo], [team.cy, team.ann])
      statuses = tasks.map_index(
        2,
        i => passers[i].client.post_call(Server.moves.pass(seen, pass_to(receivers[i]))).status(),
      )
      expect statuses.count(status => status == 200) == 1
      expect team.turns_each(id) == if statuses[0] == 200 { [0, 1, 1] } else { [1, 1, 0] }
    })
  })
}

test "a pass can't land on a task that's being closed, or on someone who's being taken off" {
  play(() => {
    (team, is_closing) = (Office(), each(true, false))
    id = team.ann.start(team.plan(), team.bo)
    seen = team.ann.version(id)
    without_cy = team.without_cy(team.plan())
    racing = [
      team.bo.client.new_call(Server.moves.pass(seen, pass_to(team.cy))),
      if is_closing {
        team.ann.client.new_call(Server.closing.close(seen, :finished))
      } else {
        team.ann.client.new_call(Server.plans.update(id, calls.Edit.of(team.plan(), without_cy)))
      },
    ]

    won = simulate(only: [], () => tasks.map_index(2, i => racing[i].send().status() == 200))
    expect won[0] != won[1]
    expect (team.ann.sees(id).outcome is not none) == (is_closing and won[1])
    turns: List<Int> = if won[0] { [0, 1, 1] } else if is_closing { [0, 1, 0] } else { [0, 1] }
    expect team.turns_each(id) == turns
  })
}

test "a pass is saved once, even if the server crashes or its disk fails" {
  play(() => {
    team = Office()
    id = team.ann.start(team.plan(), team.bo)
    call = Server.moves.pass(team.bo.version(id), pass_to(team.cy))
    retrying = team.bo.client.with_header("idempotency-key", "one-pass")
    _ = simulate(() => retrying.post_call(call))
    retrying.send(call)
    expect team.turns_each(id) == [0, 1, 1]
  })
}

test "days that end while the server is down still go to the holder" {
  play(() => {
    team = Office()
    id = team.ann.start(team.plan(), team.bo)
    team.bo.pass(id, team.cy)
    kill()
    wait(72h)
    start([])
    expect team.days_each(id) == [0, 0, 3]
  })
}

test "a task can still be passed after the server's clock is set back" {
  play(() => {
    team = Office()
    id = team.ann.start(team.plan(), team.bo)
    wait(72h)
    team.bo.pass(id, team.cy)
    scenarios.move_clock(-each(24h, 48h))
    team.cy.pass(id, team.ann)
    expect team.days_each(id) == [0, 3, 0]

    while team.ann.sees(id).end < march(6) { wait(24h) }
    expect team.days_each(id) == [2, 3, 0]
  })
}

test "the days before a reopening stay the lead's, even if the clock is then set back" {
  play(() => {
    team = Office()
    id = team.ann.start(team.plan(), team.bo)
    wait(24h * 2)
    team.ann.close(id)
    wait(24h * 7)
    team.ann.reopen(id)
    expect team.days_each(id) == [7, 2, 0]

    scenarios.move_clock(-24h * 5)
    team.ann.pass(id, team.cy)
    wait(24h * 7)
    expect team.days_each(id) == [7, 2, 2]
  })
}

// ## Through the page

fn fill_in_pass(tab: BrowserTab, to: Str) {
  tab.click("Pass Lease")
  tab.click("To {to}")
  tab.click("Signature")
  tab.type("What do you need?", "Sign page 4")
}

test "a pass shows up on the next holder's screen, with what's needed" with test_tabs {
  play(() => {
    team = Office()
    address = "/tasks/{team.ann.start(team.plan(), team.bo)}"
    (bo, cy) = (team.bo.client.open_tab(address), team.cy.client.open_tab(address))
    expect not cy.is_visible("Pass Lease")
    fill_in_pass(bo, "Cy")
    bo.click("Pass it")
    expect bo.is_visible("Cy's move")
      and not bo.is_visible("Pass Lease")
      and not bo.is_visible(test_tabs.role(:button, "Pass it"))
    expect becomes_true(5s, () => cy.is_visible("Your move"))
    expect cy.texts(css(".move :is(.ask, .need, small)"))
      == ["Signature", "Sign page 4", "From Bo, today"]
  })
}

test "the dialog offers to pass it back, and shows what's left of each allowance" with test_tabs {
  play(() => {
    team = Office()
    id = team.ann.start(team.plan(), team.cy)
    wait(72h)
    team.cy.pass(id, team.bo)
    tab = team.bo.client.open_tab("/tasks/{id}")
    tab.click("Pass Lease")
    expect tab.is_checked("To Cy")
    expect tab.texts(css(".receivers small")) == ["0 of 1 day used", "1 day over allowance"]
  })
}

test "a pass is stopped if the task moves while it's being typed" with test_tabs {
  play(() => {
    team = Office()
    id = team.ann.start(team.plan(), team.bo)
    tab = team.ann.client.open_tab("/tasks/{id}")
    fill_in_pass(tab, "Ann")
    team.bo.pass(id, team.cy)
    wait(1s)
    tab.click("Pass it")
    expect tab.has_text(css("dialog"), "has changed since")
    expect tab.is_visible("It's with Cy, for a draft.")
      and tab.value("What do you need?") == "Sign page 4"
    expect team.turns_each(id) == [0, 1, 1]

    wait(1s)
    tab.click("Pass it")
    expect team.turns_each(id) == [1, 1, 1]
  })
}

test "a holder whose pass is overtaken is told whose move it is" with test_tabs {
  play(() => {
    team = Office()
    id = team.ann.start(team.plan(), team.bo)
    tab = team.bo.client.open_tab("/tasks/{id}")
    fill_in_pass(tab, "Ann")
    tab.set_network(:late_request(1s))
    tab.click("Pass it")
    team.ann.pass(id, team.cy)
    expect becomes_true(5s, () => tab.screen().contains("so nothing was done. It's Cy's move."))
    expect team.turns_each(id) == [0, 1, 1]
  })
}

test "a pass is made once, whatever the network does" with test_tabs {
  play(() => {
    team = Office()
    id = team.ann.start(team.plan(), team.bo)
    tab = team.bo.client.open_tab("/tasks/{id}")
    fill_in_pass(tab, "Cy")
    tab.set_network(each(:lost_request(1), :lost_reply(1), :repeat(5s)))
    tab.click("Pass it")
    wait(45s)
    expect team.turns_each(id) == [0, 1, 1]
    expect tab.is_visible("Cy's move") and not tab.screen().contains("has changed")
  })
}

test "a stray Escape doesn't lose a pass that's being typed" with test_tabs {
  play(() => {
    team = Office()
    tab = team.bo.client.open_tab("/tasks/{team.ann.start(team.plan(), team.bo)}")
    fill_in_pass(tab, "Cy")
    tab.press("escape")
    tab.click("Keep writing")
    tab.click("Pass it")
    expect tab.is_visible("Cy's move") and tab.texts(css(".move .need")) == ["Sign page 4"]
  })
}

test "Escape closes an empty pass at once, and a begun one once it's discarded" with test_tabs {
  play(() => {
    team = Office()
    tab = team.bo.client.open_tab("/tasks/{team.ann.start(team.plan(), team.bo)}")
    tab.click("Pass Lease")
    tab.press("escape")
    expect not tab.is_visible(test_tabs.role(:button, "Pass it")) and not tab.is_visible("Discard")

    fill_in_pass(tab, "Cy")
    tab.press("escape")
    tab.click("Discard")
    expect not tab.is_visible(test_tabs.role(:button, "Pass it"))
      and not tab.screen().contains("Sign page 4")
  })
}

type Slip = escape | keep_writing | new_plan | reload

test "a pass's words stay on the screen until they're sent or discarded" with test_tabs {
  play(() => {
    team = Office()
    id = team.ann.start(team.plan(), team.bo)
    tab = team.bo.client.open_tab(if each(true, false) { "/" } else { "/tasks/{id}" })
    fill_in_pass(tab, "Cy")
    for i, slip in [each(Slip.all), each(Slip.all)] {
      match slip {
        :escape => tab.press("escape")
        :keep_writing => if tab.is_visible("Keep writing") { tab.click("Keep writing") }
        :new_plan => team.ann.replan(id, Plan { ..team.plan(), notes: "Version {i}" })
        :reload => {
          tab.reload()
          break
        }
      }

      wait(2s)
    }

    if tab.is_visible("Keep writing") { tab.click("Keep writing") }
    expect tab.screen().contains("Sign page 4")
  })
}

// ## Who the dialog passes it to

// Those whom the dialog offers, with a star on whoever is chosen.
fn choices(tab: BrowserTab) -> List<Text> {
  tab.texts(css(".receivers .name")).map(name => {
    if tab.is_checked("To {name}") { "{name}*" } else { name }
  })
}

fn press_twice(tab: BrowserTab) {
  for _ in 0..2 {
    if tab.is_visible(test_tabs.role(:button, "Pass it")) { tab.click("Pass it") }
    wait(1s)
  }
}

test "if the chosen person gets the task, nobody is chosen until the user picks" with test_tabs {
  play(() => {
    team = Office()
    id = team.ann.start(team.plan(), team.bo)
    tab = team.ann.client.open_tab("/tasks/{id}")
    fill_in_pass(tab, "Cy")
    team.bo.pass(id, team.cy)
    wait(1s)
    expect choices(tab) == ["Ann", "Bo"] and tab.value("What do you need?") == "Sign page 4"
    press_twice(tab)
    expect team.turns_each(id) == [0, 1, 1]

    tab.click("To Bo")
    press_twice(tab)
    expect team.turns_each(id) == [0, 2, 1] and team.bo.sees(id).move.need == "Sign page 4"
  })
}

test "the only person who is left isn't chosen, until the dialog is opened again" with test_tabs {
  play(() => {
    team = Office()
    id = team.ann.start(team.plan(), team.bo)
    tab = team.bo.client.open_tab(if each(true, false) { "/" } else { "/tasks/{id}" })
    fill_in_pass(tab, "Cy")
    if each(true, false) {
      team.ann.replan(id, team.without_cy(team.plan()))
    } else {
      team.cy.disable()
    }

    wait(1s)
    expect choices(tab) == ["Ann"]
    tab.click("Cancel")
    tab.click("Pass Lease")
    expect choices(tab) == ["Ann*"]
  })
}

test "someone who is alone on a task is told that there's nobody to pass it to" with test_tabs {
  play(() => {
    team = Office()
    weekend = Weekdays {
      monday: false,
      tuesday: false,
      wednesday: false,
      thursday: false,
      friday: false,
      saturday: true,
      sunday: true,
    }

    plan = Plan { ..team.weekday_plan(), participants: [team.ann.allowed(1)], week: weekend }
    tab = team.ann.client.open_tab("/tasks/{team.ann.start(plan, team.ann)}")
    expect tab.is_visible("Picked up today")
      and tab.screen().contains("The working week is Saturday and Sunday.")
      and tab.is_visible("Pass it by Mar 7 to keep within your allowance")

    tab.click("Pass Lease")
    expect tab.is_visible(
      "There's nobody else to pass it to. The lead can add someone to the plan."
    )
    expect tab.is_disabled("Pass it")
  })
}

type Seat = Int where 0 <= it <= 2
type Happening = pick(Seat) | pass_elsewhere(Seat) | disable_or_enable(Seat) | new_plan | ask_first
type Happenings = List<Happening> where it.size <= 8

// Ann leads the task and has its dialog open. She has passed it herself, or Bo has.
fn expect_only_she_chooses(is_from_bo: Bool, happenings: [Happening]) {
  play(() => {
    team = Office()
    (people, names) = ([team.ann, team.bo, team.cy], ["Ann", "Bo", "Cy"])
    id = team.ann.start(team.plan(), if is_from_bo { team.bo } else { team.cy })
    if is_from_bo { team.bo.pass(id, team.cy) }
    tab = team.ann.client.open_tab("/tasks/{id}")
    tab.click("Pass Lease")
    tab.click("Signature")
    tab.type("What do you need?", "Sign page 4")

    var holder = 2, is_active = [true; 3], chosen: Int? = Int(is_from_bo)
    for i, happening in happenings {
      match happening {
        :pick(seat) => if seat != holder and is_active[seat] {
          tab.click("To {names[seat]}")
          chosen = seat
        }
        :pass_elsewhere(seat) => if seat != holder and is_active[seat] {
          team.ann.pass(id, people[seat])
          holder = seat
        }
        :disable_or_enable(seat) => if seat > 0 {
          people[seat].set_disabled(is_active[seat])
          is_active[seat] = not is_active[seat]
        }
        :new_plan => team.ann.replan(id, Plan { ..team.plan(), notes: "Version {i}" })
        :ask_first => {
          tab.press("escape")
          tab.click("Keep writing")
        }
      }

      wait(2s)
      offered = [0, 1, 2].filter(seat => seat != holder and is_active[seat])
      if chosen is some(seat) and not offered.has(seat) { chosen = none }
      expect choices(tab) == offered.map(it => "{names[it]}{if it == chosen { "*" } else { "" }}")
    }

    if not tab.is_disabled("Pass it") { press_twice(tab) }
    move = team.ann.sees(id).move
    expect move.holder.id == people[chosen else holder].id
    expect (move.need == "Sign page 4") == (chosen is not none)
    if chosen is none { expect tab.value("What do you need?") == "Sign page 4" }
  })
}

test "a pass goes only to whom its dialog opened with, or whom its maker then picked" (
  is_from_bo: Bool,
  happenings: Happenings,
) with test_tabs {
  expect_only_she_chooses(is_from_bo, happenings)
}

test "someone who drops out and comes back is neither chosen again nor takes the choice"
    with test_tabs {
  (picked, away): (Seat, Seat) = (each(0, 1), each(0, 1))
  picks: List<Happening> = if each(true, false) { [:pick(picked)] } else { [] }
  expect_only_she_chooses(each(true, false), picks + [:pass_elsewhere(away), :pass_elsewhere(2)])
}
