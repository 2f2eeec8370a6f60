import tasks
import test_tabs { css, open_blank_tab }
import server/scenarios { anonymous, kill, start, wait }
import ./account { sign_in_by_form, signed_in }
import ./main { play }
import ./office { Office, Worker, march }

with scenarios, test_tabs

fn days_ahead(days: Int) -> Date { march(1).plus_days(days) else panic("it's a near date") }

test "everyone sees who will be away when, until it's over" {
  play(() => {
    team = Office()
    tab = team.bo.client.open_tab("/")
    tab.click("Time off")
    expect tab.is_visible("Nobody has any time away coming.")
      and tab.is_visible("No holidays are coming.")
    for (first, last) in [("2027-03-05", "2027-03-08"), ("2027-03-03", "2027-03-05")] {
      tab.type("First day", first)
      tab.type("Last day", last)
      tab.click("Add my time away")
    }

    team.cy.goes_away(4, 4)
    wait(5s)
    expect tab.texts(css(".absences .name")) == ["Bo", "Cy", "Bo"]
    expect tab.count(css(".absences button")) == 2
    expect team.ann.reads("/time-off", ".absences small")
      == ["Mar 3, 2027 to Mar 5, 2027", "Mar 4, 2027", "Mar 5, 2027 to Mar 8, 2027"]

    tab.click("Remove Mar 5, 2027 to Mar 8, 2027")
    tab.close()
    wait(24h * 4)
    expect team.ann.reads("/time-off", ".absences small") == ["Mar 3, 2027 to Mar 5, 2027"]
    expect anonymous().send(Server.time_off.coming("UTC")) fails e and e.kind is :signed_out
  })
}

test "a row with a Remove button lines up with the others" {
  play(() => {
    team = Office()
    for worker in [team.bo, team.cy] { worker.goes_away(4, 8) }
    tab = team.bo.client.open_tab("/time-off")
    tab.resize(each(1280, 390), 900)
    rows = tab.bounding_boxes(css(".absences > li"))
    for part in [".face", ".name"] {
      boxes = tab.bounding_boxes(css(".absences {part}"))
      expect boxes[0].x == boxes[1].x and boxes[0].y - rows[0].y == boxes[1].y - rows[1].y
    }
  })
}

test "only staff and admins add and remove holidays, and each date is listed once" {
  play(() => {
    (bo, clerk) = (Worker("Bo"), Worker("Di", :staff))
    tab = clerk.client.open_tab("/time-off")
    for date in ["2027-03-09", "2027-03-03", "2027-03-09"] {
      tab.type("Date", date)
      tab.click("Add a holiday")
    }

    expect bo.reads("/time-off", ".holidays li") == ["Mar 3, 2027", "Mar 9, 2027"]
    expect bo.reads("/time-off", "main button") == ["Add my time away"]
    id = bo.sees_coming().holidays[0].id
    expect bo.declares_holiday(4) fails e and e.kind is :forbidden
    expect bo.client.send(Server.time_off.remove_holiday(id)) fails e and e.kind is :forbidden
    expect bo.client.send(Server.time_off.remove_away(id)) fails e and e.kind is :not_found

    tab.click("Remove the holiday on Mar 9, 2027")
    signed_in("admin").send(Server.time_off.remove_holiday(id))
    expect bo.sees_coming().holidays.is_empty()
  })
}

test "nobody can remove someone else's time away, not even an admin" {
  play(() => {
    (team, admin) = (Office(), signed_in("admin"))
    team.cy.goes_away(10, 12)
    shown = team.cy.sees_coming()
    id = shown.absences[0].id
    for client in [team.bo.client, admin] {
      expect client.send(Server.time_off.remove_away(id)) fails e
        and e.message == "There's no such time away, or it isn't yours."
    }

    expect admin.send(Server.time_off.remove_holiday(id)) fails e and e.kind is :not_found
    expect team.cy.sees_coming() == shown
  })
}

test "a date can be from today to 730 days ahead, in the device's time zone" {
  play(() => {
    admin = signed_in("admin")
    for (zone, today) in [("UTC", 0), ("Pacific/Honolulu", -1)] {
      for (ahead, reason) in [
        (-1, "has already passed"),
        (0, ""),
        (730, ""),
        (731, "is over 730 days ahead"),
      ] {
        date = days_ahead(today + ahead)
        away = Server.time_off.add_away(zone, days_ahead(today + min(ahead, 0)), date)
        for call in [away, Server.time_off.add_holiday(zone, date)] {
          if reason == "" {
            admin.send(call)
          } else {
            expect admin.send(call) fails e and e.message == "That date {reason}."
          }
        }
      }
    }

    expect admin.send(Server.time_off.add_away("Mars", march(2), march(2))) fails e
      and e.message.contains("time zone")
  })
}

test "a refusal says why, and keeps what was typed" {
  play(() => {
    (_, tab) = (Office(), open_blank_tab())
    wait(24h * 7 + 3h)  // It's March 8 in UTC, and already March 9 in Auckland.
    tab.set_time_zone("Pacific/Auckland")
    tab.visit("/time-off")
    sign_in_by_form(tab, "bo", "a-password")
    for (first, last, reason) in [
      ("2027-03-08", "2027-03-09", "That date has already passed."),
      ("2027-03-12", "2027-03-11", "The last day can't be before the first."),
    ] {
      tab.type("First day", first)
      tab.type("Last day", last)
      tab.click("Add my time away")
      expect tab.texts(css(".dates .field-error")) == [reason]
      expect tab.value("First day") == first and tab.value("Last day") == last
    }

    expect tab.is_visible("Nobody has any time away coming.")
  })
}

test "a holiday that two people add at once is listed once, and their time away is all kept" {
  play(() => {
    clerks = [Worker("Di", :staff), Worker("Ed", :staff)]
    calls = [
      Server.time_off.add_holiday("UTC", march(3)),
      Server.time_off.add_away("UTC", march(3), march(4)),
    ]
    statuses = simulate(
      only: [],
      () => tasks.map_index(4, i => clerks[i % 2].client.post_call(calls[i / 2]).status()),
    )
    coming = clerks[0].sees_coming()
    expect statuses == [200, 200, 200, 200] and coming.holidays.size == 1
    expect coming.absences.map(it => it.person.name) == ["Di", "Ed"]
  })
}

test "time away is saved once, even if the server crashes or its disk fails" {
  play(() => {
    bo = Worker("Bo")
    call = Server.time_off.add_away("UTC", march(3), march(4))
    retrying = bo.client.with_header("idempotency-key", "one-spell")
    _ = simulate(() => retrying.post_call(call))
    retrying.send(call)
    expect bo.sees_coming().absences.size == 1
  })
}

// ## How much one person can add

const too_many =
  "You can add time away up to 300 times in 365 days, counting any that you've removed."

test "someone can add 300 spells in 365 days, counting those that they've removed" {
  set_time_limit(2m)
  play(() => {
    team = Office()
    for _ in 0..300 { team.bo.goes_away(4, 4) }
    ids = team.bo.sees_coming().absences.map(it => it.id)
    for id in ids[..100] { team.bo.client.send(Server.time_off.remove_away(id)) }

    tab = team.bo.client.open_tab("/time-off")
    for field in ["First day", "Last day"] { tab.type(field, "2027-03-05") }
    tab.click("Add my time away")
    expect tab.texts(css(".form-error")) == [too_many] and tab.count(css(".absences > li")) == 200
    tab.close()

    team.bo.client.send(Server.time_off.remove_away(ids[100]))
    expect team.bo.goes_away(5, 5) fails e and e.message == too_many
    team.cy.goes_away(5, 5)
    kill()
    start([])
    expect team.bo.goes_away(2, 2) fails e and e.message == too_many

    wait(24h * 364)  // It's February 28, 2028.
    expect signed_in("bo")
        .send(Server.time_off.add_away("UTC", days_ahead(365), days_ahead(365))) fails e
      and e.message == too_many
    wait(24h * 2)
    signed_in("bo").send(Server.time_off.add_away("UTC", days_ahead(367), days_ahead(367)))
  })
}

test "of three spells that are sent at once, only the 300th is accepted" {
  set_time_limit(2m)
  play(() => {
    bo = Worker("Bo")
    for _ in 0..299 { bo.goes_away(4, 4) }
    call = Server.time_off.add_away("UTC", march(5), march(5))
    statuses = simulate(only: [], () => tasks.map_index(3, _ => bo.client.post_call(call).status()))
    expect statuses.sorted() == [200, 400, 400] and bo.sees_coming().absences.size == 300
  })
}

// ## Who is away today

test "a holder who is away is marked, through the last of the spells that touch or overlap" {
  play(() => {
    team = Office()
    id = team.ann.start(team.weekday_plan(), team.bo)
    for (first, last) in [(3, 5), (5, 8), (10, 11)] { team.bo.goes_away(first, last) }
    expect team.ann.reads("/", ".away").is_empty()

    wait(24h * 3)
    for address in ["/", "/tasks", "/tasks/{id}"] {
      expect team.ann.reads(address, ".away") == ["Away through Mar 8"]
    }

    team.bo.goes_away(9, 9)
    expect team.ann.reads("/", ".away") == ["Away through Mar 11"]
    team.ann.close(id)
    expect team.ann.reads("/tasks", ".away").is_empty()
  })
}

test "someone who is away is marked where a holder is picked, and can pass and be passed to" {
  play(() => {
    team = Office()
    id = team.ann.start(team.weekday_plan(), team.bo)
    team.bo.goes_away(1, 8)
    team.bo.pass(id, team.ann)
    tab = team.ann.client.open_tab("/tasks/{id}")
    tab.click("Pass Lease")
    expect tab.texts(css(".receivers label:has(.away) :is(.name, .away)"))
      == ["Bo", "Away through Mar 8"]
    team.ann.pass(id, team.bo)

    form = team.ann.client.open_tab("/new")
    form.type("Add a colleague", "Bo")
    form.press("enter")
    expect form.texts(css("option"))[1..] == ["Ann", "Bo · Away through Mar 8"]
  })
}

test "whether someone is away today goes by the task's time zone" {
  play(() => {
    team = Office()
    id = team.ann.start(team.weekday_plan(), team.bo, zone: "Pacific/Auckland")
    for worker in [team.bo, team.cy] { worker.goes_away(2, 2) }
    wait(3h)  // It's March 2 there, and still March 1 on Ann's device.
    tab = team.ann.client.open_tab("/tasks/{id}")
    tab.click("Pass Lease")
    expect tab.texts(css(".away")) == ["Away through Mar 2", "Away through Mar 2"]
    expect team.ann.client.send(Server.time_off.away_today("UTC")).people.is_empty()
  })
}
