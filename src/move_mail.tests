import test_tabs
import server/scenarios { Checkpoint, OutgoingCall, checkpoint, wait }
import ./account { signed_in }
import ./main { play }
import ./office { Office }

with scenarios

fn mail_to(name: Str, since: Checkpoint) -> List<OutgoingCall> {
  wait(10s)
  since.outgoing_calls("MAIL {name}@example.com")
}

test "a new holder is mailed what's needed, unless they took the task themselves" {
  play(() => {
    team = Office()
    since = checkpoint()
    id = team.ann.start(team.plan(each("Lease", "Two\r\nlines\u{0}, for Zoë")), team.bo)
    team.bo.pass(id, team.cy)
    expect team.bo.pass(id, team.ann) fails _
    team.ann.pass(id, team.ann)

    expect ["ann", "bo", "cy"].map(name => mail_to(name, since).size) == [0, 1, 1]
    body = mail_to("cy", since)[0].body
    expect body.starts_with(
      "Bo passed this to you, for a draft:\n\nA first go\n\nhttps://app.example/tasks/{id}\n"
    )
  })
}

test "someone can turn that mail off" with test_tabs {
  play(() => {
    team = Office()
    tab = team.bo.client.open_tab("/account")
    tab.click("Email me when it's my move")
    expect not tab.is_checked("Email me when it's my move")

    since = checkpoint()
    team.bo.pass(team.ann.start(team.plan(), team.bo), team.cy)
    expect ["bo", "cy"].map(name => mail_to(name, since).size) == [0, 1]
  })
}

test "mail that's still waiting isn't sent to someone who has turned it off" {
  play(() => {
    team = Office()
    scenarios.set_peer("smtp", :down)
    since = checkpoint()
    _ = team.ann.start(team.plan(), team.bo)
    wait(10s)
    team.bo.client.send(Server.move_mail.set_wanted(false))
    scenarios.set_peer("smtp", :ok, optional: true)
    wait(20m)
    expect mail_to("bo", since).is_empty()
  })
}

type Meanwhile = turn_off | turn_on | disable | enable | restart

test "a delayed mail goes out just when its reader wants it and can sign in" {
  play(() => {
    team = Office()
    id = team.ann.start(team.plan(), team.ann)
    scenarios.set_peer("smtp", :down)
    since = checkpoint()
    team.ann.pass(id, team.bo)
    wait(10s)

    var is_on = true, is_disabled = false
    for step in [each(Meanwhile.all), each(Meanwhile.all)] {
      match step {
        :turn_off | :turn_on => if not is_disabled {
          is_on = step is :turn_on
          signed_in("bo").send(Server.move_mail.set_wanted(is_on))
        }
        :disable | :enable => {
          is_disabled = step is :disable
          team.bo.set_disabled(is_disabled)
        }
        :restart => {
          scenarios.kill()
          scenarios.start([])
        }
      }
    }

    scenarios.set_peer("smtp", :ok, optional: true)
    wait(20m)
    expect mail_to("bo", since).size == if is_on and not is_disabled { 1 } else { 0 }
    expect since.outgoing_calls("MAIL").size == mail_to("bo", since).size
  })
}
