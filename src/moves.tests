// Passing a task by calls to the server. pass_dialog.tests does it through the page.
import tasks
import server/scenarios { kill, start, wait }
import ./account { signed_in }
import ./closing
import ./main { play }
import ./office { Office, Worker, march, pass_to }
import ./plans { Plan }

with scenarios

test "days follow the task as it goes back and forth" {
  play(() => {
    team = Office()
    id = team.ann.start(team.plan(), team.bo)
    wait(48h)
    team.bo.pass(id, team.ann)
    team.ann.pass(id, team.cy)
    wait(24h)
    team.cy.pass(id, team.bo)
    wait(48h)
    expect team.days_each(id) == [0, 4, 1] and team.turns_each(id) == [1, 2, 1]
  })
}

test "only the holder and the lead are offered a pass, and only theirs is accepted" {
  play(() => {
    team = Office()
    id = team.ann.start(team.plan(), team.bo)
    expect [team.ann, team.bo, team.cy].map(it => it.sees(id).actions.has(:pass))
      == [true, true, false]
    expect team.cy.pass(id, team.ann) fails e
      and e.message == "Only the task's holder or its lead can pass it."

    guess = Server.moves.pass(team.ann.version(id), pass_to(team.cy))
    expect signed_in("admin").send(guess) fails e and e.kind is :not_found

    team.ann.pass(id, team.cy)
    expect team.bo.pass(id, team.ann) fails e and e.kind is :forbidden
    expect team.bo.sees(id).move.passed_by.name == "Ann"
  })
}

test "a task only goes to another participant who can sign in" {
  play(() => {
    team = Office()
    id = team.ann.start(team.plan(), team.bo)
    expect team.ann.pass(id, team.bo) fails e and e.message == "Bo already has this task."
    expect team.bo.pass(id, Worker("Di")) fails e
      and e.message == "Choose someone who is on this task."
    team.cy.disable()
    expect team.bo.pass(id, team.cy) fails e and e.message == "Cy's account has been disabled."
  })
}

test "a pass that doesn't say what's needed is refused, even without the page" {
  play(() => {
    team = Office()
    id = team.ann.start(team.plan(), team.bo)
    call = Server.moves.pass(team.bo.version(id), pass_to(team.cy))
    expect team.bo.client.post(call.path, call.body.replace("A first go", " ")).status() == 400
    expect team.turns_each(id) == [0, 1, 0]
  })
}

test "an outdated pass is refused, even when the task has come back to the same holder" {
  play(() => {
    team = Office()
    id = team.ann.start(team.plan(), team.bo)
    outdated = Server.moves.pass(team.bo.version(id), pass_to(team.ann))
    team.ann.pass(id, team.cy)
    expect team.bo.client.send(outdated) fails e and e.message.ends_with("It's Cy's move.")
    team.cy.pass(id, team.bo)
    expect team.bo.client.send(outdated) fails e and e.code == "changed_elsewhere"
    expect team.turns_each(id) == [0, 2, 1]
  })
}

test "an outdated pass says so even if it's still its maker's move, or the task is closed" {
  play(() => {
    team = Office()
    id = team.ann.start(team.weekday_plan(), team.bo)
    outdated = Server.moves.pass(team.bo.version(id), pass_to(team.cy))
    refusal = "This task has changed since you saw it, so nothing was done."
    team.ann.replan(id, Plan { ..team.weekday_plan(), notes: "No rush" })
    expect team.bo.client.send(outdated) fails e and e.message == "{refusal} It's your move."
    team.ann.close(id)
    expect team.bo.client.send(outdated) fails e and e.message == "{refusal} It's now closed."
  })
}

test "when the holder and the lead pass at once, exactly one of them succeeds" {
  play(() => {
    team = Office()
    id = team.ann.start(team.plan(), team.bo)
    seen = team.ann.version(id)
    simulate(only: [], () => {
      (passers, receivers) = ([team.ann, team.bo], [team.cy, team.ann])
      statuses = tasks.map_index(
        2,
        i => passers[i].client.post_call(Server.moves.pass(seen, pass_to(receivers[i]))).status(),
      )
      expect statuses.count(status => status == 200) == 1
      expect team.turns_each(id) == if statuses[0] == 200 { [0, 1, 1] } else { [1, 1, 0] }
    })
  })
}

test "a pass can't land on a task that's being closed, or on someone who's being taken off" {
  play(() => {
    (team, is_closing) = (Office(), each(true, false))
    id = team.ann.start(team.plan(), team.bo)
    seen = team.ann.version(id)
    without_cy = team.without_cy(team.plan())
    racing = [
      team.bo.client.new_call(Server.moves.pass(seen, pass_to(team.cy))),
      if is_closing {
        team.ann.client.new_call(Server.closing.close(seen, :finished))
      } else {
        team.ann.client.new_call(Server.plans.update(id, calls.Edit.of(team.plan(), without_cy)))
      },
    ]

    won = simulate(only: [], () => tasks.map_index(2, i => racing[i].send().status() == 200))
    expect won[0] != won[1]
    expect (team.ann.sees(id).outcome is not none) == (is_closing and won[1])
    turns: List<Int> = if won[0] { [0, 1, 1] } else if is_closing { [0, 1, 0] } else { [0, 1] }
    expect team.turns_each(id) == turns
  })
}

test "a pass is saved once, even if the server crashes or its disk fails" {
  play(() => {
    team = Office()
    id = team.ann.start(team.plan(), team.bo)
    call = Server.moves.pass(team.bo.version(id), pass_to(team.cy))
    retrying = team.bo.client.with_header("idempotency-key", "one-pass")
    _ = simulate(() => retrying.post_call(call))
    retrying.send(call)
    expect team.turns_each(id) == [0, 1, 1]
  })
}

test "days that end while the server is down still go to the holder" {
  play(() => {
    team = Office()
    id = team.ann.start(team.plan(), team.bo)
    team.bo.pass(id, team.cy)
    kill()
    wait(72h)
    start([])
    expect team.days_each(id) == [0, 0, 3]
  })
}

test "a task can still be passed after the server's clock is set back" {
  play(() => {
    team = Office()
    id = team.ann.start(team.plan(), team.bo)
    wait(72h)
    team.bo.pass(id, team.cy)
    scenarios.move_clock(-each(24h, 48h))
    team.cy.pass(id, team.ann)
    expect team.days_each(id) == [0, 3, 0]

    while team.ann.sees(id).end < march(6) { wait(24h) }
    expect team.days_each(id) == [2, 3, 0]
  })
}

test "the days before a reopening stay the lead's, even if the clock is then set back" {
  play(() => {
    team = Office()
    id = team.ann.start(team.plan(), team.bo)
    wait(24h * 2)
    team.ann.close(id)
    wait(24h * 7)
    team.ann.reopen(id)
    expect team.days_each(id) == [7, 2, 0]

    scenarios.move_clock(-24h * 5)
    team.ann.pass(id, team.cy)
    wait(24h * 7)
    expect team.days_each(id) == [7, 2, 2]
  })
}
