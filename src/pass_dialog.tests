// Passing a task through the page, whose dialog is in site/src/pass_form.stet.
import test_tabs { BrowserTab, css }
import server/scenarios { becomes_true, wait }
import ../share/weeks { Weekdays }
import ./main { play }
import ./office { Office }
import ./plans { Plan }

with scenarios, test_tabs

fn fill_in_pass(tab: BrowserTab, to: Str) {
  tab.click("Pass Lease")
  tab.click("To {to}")
  tab.click("Signature")
  tab.type("What do you need?", "Sign page 4")
}

test "a pass shows up on the next holder's screen, with what's needed" {
  play(() => {
    team = Office()
    address = "/tasks/{team.ann.start(team.plan(), team.bo)}"
    (bo, cy) = (team.bo.client.open_tab(address), team.cy.client.open_tab(address))
    expect not cy.is_visible("Pass Lease")
    fill_in_pass(bo, "Cy")
    bo.click("Pass it")
    expect bo.is_visible("Cy's move")
      and not bo.is_visible("Pass Lease")
      and not bo.is_visible(test_tabs.role(:button, "Pass it"))
    expect becomes_true(5s, () => cy.is_visible("Your move"))
    expect cy.texts(css(".move :is(.ask, .need, small)"))
      == ["Signature", "Sign page 4", "From Bo, today"]
  })
}

test "the dialog offers to pass it back, and shows what's left of each allowance" {
  play(() => {
    team = Office()
    id = team.ann.start(team.plan(), team.cy)
    wait(72h)
    team.cy.pass(id, team.bo)
    tab = team.bo.client.open_tab("/tasks/{id}")
    tab.click("Pass Lease")
    expect tab.is_checked("To Cy")
    expect tab.texts(css(".receivers small")) == ["0 of 1 day used", "1 day over allowance"]
  })
}

test "a pass is stopped if the task moves while it's being typed" {
  play(() => {
    team = Office()
    id = team.ann.start(team.plan(), team.bo)
    tab = team.ann.client.open_tab("/tasks/{id}")
    fill_in_pass(tab, "Ann")
    team.bo.pass(id, team.cy)
    wait(1s)
    tab.click("Pass it")
    expect tab.has_text(css("dialog"), "has changed since")
    expect tab.is_visible("It's with Cy, for a draft.")
      and tab.value("What do you need?") == "Sign page 4"
    expect team.turns_each(id) == [0, 1, 1]

    wait(1s)
    tab.click("Pass it")
    expect team.turns_each(id) == [1, 1, 1]
  })
}

test "a holder whose pass is overtaken is told whose move it is" {
  play(() => {
    team = Office()
    id = team.ann.start(team.plan(), team.bo)
    tab = team.bo.client.open_tab("/tasks/{id}")
    fill_in_pass(tab, "Ann")
    tab.set_network(:late_request(1s))
    tab.click("Pass it")
    team.ann.pass(id, team.cy)
    expect becomes_true(5s, () => tab.screen().contains("so nothing was done. It's Cy's move."))
    expect team.turns_each(id) == [0, 1, 1]
  })
}

test "a pass is made once, whatever the network does" {
  play(() => {
    team = Office()
    id = team.ann.start(team.plan(), team.bo)
    tab = team.bo.client.open_tab("/tasks/{id}")
    fill_in_pass(tab, "Cy")
    tab.set_network(each(:lost_request(1), :lost_reply(1), :repeat(5s)))
    tab.click("Pass it")
    wait(45s)
    expect team.turns_each(id) == [0, 1, 1]
    expect tab.is_visible("Cy's move") and not tab.screen().contains("has changed")
  })
}

test "a stray Escape doesn't lose a pass that's being typed" {
  play(() => {
    team = Office()
    tab = team.bo.client.open_tab("/tasks/{team.ann.start(team.plan(), team.bo)}")
    fill_in_pass(tab, "Cy")
    tab.press("escape")
    tab.click("Keep writing")
    tab.click("Pass it")
    expect tab.is_visible("Cy's move") and tab.texts(css(".move .need")) == ["Sign page 4"]
  })
}

test "Escape closes an empty pass at once, and a begun one once it's discarded" {
  play(() => {
    team = Office()
    tab = team.bo.client.open_tab("/tasks/{team.ann.start(team.plan(), team.bo)}")
    tab.click("Pass Lease")
    tab.press("escape")
    expect not tab.is_visible(test_tabs.role(:button, "Pass it")) and not tab.is_visible("Discard")

    fill_in_pass(tab, "Cy")
    tab.press("escape")
    tab.click("Discard")
    expect not tab.is_visible(test_tabs.role(:button, "Pass it"))
      and not tab.screen().contains("Sign page 4")
  })
}

type Slip = escape | keep_writing | new_plan | reload

test "a pass's words stay on the screen until they're sent or discarded" {
  play(() => {
    team = Office()
    id = team.ann.start(team.plan(), team.bo)
    tab = team.bo.client.open_tab(if each(true, false) { "/" } else { "/tasks/{id}" })
    fill_in_pass(tab, "Cy")
    for i, slip in [each(Slip.all), each(Slip.all)] {
      match slip {
        :escape => tab.press("escape")
        :keep_writing => if tab.is_visible("Keep writing") { tab.click("Keep writing") }
        :new_plan => team.ann.replan(id, Plan { ..team.plan(), notes: "Version {i}" })
        :reload => {
          tab.reload()
          break
        }
      }

      wait(2s)
    }

    if tab.is_visible("Keep writing") { tab.click("Keep writing") }
    expect tab.screen().contains("Sign page 4")
  })
}

// ## Who the dialog passes it to

// Those whom the dialog offers, with a star on whoever is chosen.
fn choices(tab: BrowserTab) -> List<Text> {
  tab.texts(css(".receivers .name")).map(name => {
    if tab.is_checked("To {name}") { "{name}*" } else { name }
  })
}

fn press_twice(tab: BrowserTab) {
  for _ in 0..2 {
    if tab.is_visible(test_tabs.role(:button, "Pass it")) { tab.click("Pass it") }
    wait(1s)
  }
}

test "if the chosen person gets the task, nobody is chosen until the user picks" {
  play(() => {
    team = Office()
    id = team.ann.start(team.plan(), team.bo)
    tab = team.ann.client.open_tab("/tasks/{id}")
    fill_in_pass(tab, "Cy")
    team.bo.pass(id, team.cy)
    wait(1s)
    expect choices(tab) == ["Ann", "Bo"] and tab.value("What do you need?") == "Sign page 4"
    press_twice(tab)
    expect team.turns_each(id) == [0, 1, 1]

    tab.click("To Bo")
    press_twice(tab)
    expect team.turns_each(id) == [0, 2, 1] and team.bo.sees(id).move.need == "Sign page 4"
  })
}

test "the only person who is left isn't chosen, until the dialog is opened again" {
  play(() => {
    team = Office()
    id = team.ann.start(team.plan(), team.bo)
    tab = team.bo.client.open_tab(if each(true, false) { "/" } else { "/tasks/{id}" })
    fill_in_pass(tab, "Cy")
    if each(true, false) {
      team.ann.replan(id, team.without_cy(team.plan()))
    } else {
      team.cy.disable()
    }

    wait(1s)
    expect choices(tab) == ["Ann"]
    tab.click("Cancel")
    tab.click("Pass Lease")
    expect choices(tab) == ["Ann*"]
  })
}

test "someone who is alone on a task is told that there's nobody to pass it to" {
  play(() => {
    team = Office()
    weekend = Weekdays {
      monday: false,
      tuesday: false,
      wednesday: false,
      thursday: false,
      friday: false,
      saturday: true,
      sunday: true,
    }

    plan = Plan { ..team.weekday_plan(), participants: [team.ann.allowed(1)], week: weekend }
    tab = team.ann.client.open_tab("/tasks/{team.ann.start(plan, team.ann)}")
    expect tab.is_visible("Picked up today")
      and tab.screen().contains("The working week is Saturday and Sunday.")
      and tab.is_visible("Pass it by Mar 7 to keep within your allowance")

    tab.click("Pass Lease")
    expect tab.is_visible(
      "There's nobody else to pass it to. The lead can add someone to the plan."
    )
    expect tab.is_disabled("Pass it")
  })
}

type Seat = Int where 0 <= it <= 2
type Happening = pick(Seat) | pass_elsewhere(Seat) | disable_or_enable(Seat) | new_plan | ask_first
type Happenings = List<Happening> where it.size <= 8

// Ann leads the task and has its dialog open. She has passed it herself, or Bo has.
fn expect_only_she_chooses(is_from_bo: Bool, happenings: [Happening]) {
  play(() => {
    team = Office()
    (people, names) = ([team.ann, team.bo, team.cy], ["Ann", "Bo", "Cy"])
    id = team.ann.start(team.plan(), if is_from_bo { team.bo } else { team.cy })
    if is_from_bo { team.bo.pass(id, team.cy) }
    tab = team.ann.client.open_tab("/tasks/{id}")
    tab.click("Pass Lease")
    tab.click("Signature")
    tab.type("What do you need?", "Sign page 4")

    var holder = 2, is_active = [true; 3], chosen: Int? = Int(is_from_bo)
    for i, happening in happenings {
      match happening {
        :pick(seat) => if seat != holder and is_active[seat] {
          tab.click("To {names[seat]}")
          chosen = seat
        }
        :pass_elsewhere(seat) => if seat != holder and is_active[seat] {
          team.ann.pass(id, people[seat])
          holder = seat
        }
        :disable_or_enable(seat) => if seat > 0 {
          people[seat].set_disabled(is_active[seat])
          is_active[seat] = not is_active[seat]
        }
        :new_plan => team.ann.replan(id, Plan { ..team.plan(), notes: "Version {i}" })
        :ask_first => {
          tab.press("escape")
          tab.click("Keep writing")
        }
      }

      wait(2s)
      offered = [0, 1, 2].filter(seat => seat != holder and is_active[seat])
      if chosen is some(seat) and not offered.has(seat) { chosen = none }
      expect choices(tab) == offered.map(it => "{names[it]}{if it == chosen { "*" } else { "" }}")
    }

    if not tab.is_disabled("Pass it") { press_twice(tab) }
    move = team.ann.sees(id).move
    expect move.holder.id == people[chosen else holder].id
    expect (move.need == "Sign page 4") == (chosen is not none)
    if chosen is none { expect tab.value("What do you need?") == "Sign page 4" }
  })
}

test "a pass goes only to whom its dialog opened with, or whom its maker then picked" (
  is_from_bo: Bool,
  happenings: Happenings,
) {
  expect_only_she_chooses(is_from_bo, happenings)
}

test "someone who drops out and comes back is neither chosen again nor takes the choice" {
  (picked, away): (Seat, Seat) = (each(0, 1), each(0, 1))
  picks: List<Happening> = if each(true, false) { [:pick(picked)] } else { [] }
  expect_only_she_chooses(each(true, false), picks + [:pass_elsewhere(away), :pass_elsewhere(2)])
}
