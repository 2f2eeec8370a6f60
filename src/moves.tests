import tasks
import server/scenarios { kill, start, wait }
import ./account { signed_in }
import ./main { play }
import ./office { Office, Worker, pass_to }
import ./people

with scenarios

test "days follow the task as it goes back and forth" {
  play(() => {
    team = Office()
    id = team.ann.start(team.plan(), team.bo)
    wait(48h)
    team.bo.pass(id, team.ann)
    team.ann.pass(id, team.cy)
    wait(24h)
    team.cy.pass(id, team.bo)
    wait(48h)
    expect team.days_each(id) == [0, 4, 1] and team.turns_each(id) == [1, 2, 1]
  })
}

test "only the holder and the lead are offered a pass, and only theirs is accepted" {
  play(() => {
    team = Office()
    id = team.ann.start(team.plan(), team.bo)
    expect [team.ann, team.bo, team.cy].map(it => it.sees(id).actions.has(:pass))
      == [true, true, false]
    expect team.cy.pass(id, team.ann) fails e
      and e.message == "Only the task's holder or its lead can pass it."

    guess = Server.moves.pass(team.ann.version(id), pass_to(team.cy))
    expect signed_in("admin").send(guess) fails e and e.kind is :not_found

    team.ann.pass(id, team.cy)
    expect team.bo.pass(id, team.ann) fails e and e.kind is :forbidden
    expect team.bo.sees(id).move.passed_by.name == "Ann"
  })
}

test "a task only goes to another participant who can sign in" {
  play(() => {
    team = Office()
    id = team.ann.start(team.plan(), team.bo)
    expect team.ann.pass(id, team.bo) fails e and e.message == "Bo already has this task."
    expect team.bo.pass(id, Worker("Di")) fails e
      and e.message == "Choose someone who is on this task."
    signed_in("admin").send(Server.people.set_disabled(team.cy.id, true))
    expect team.bo.pass(id, team.cy) fails e and e.message == "Cy's account has been disabled."
  })
}

test "a pass that doesn't say what's needed is refused, even without the page" {
  play(() => {
    team = Office()
    id = team.ann.start(team.plan(), team.bo)
    call = Server.moves.pass(team.bo.version(id), pass_to(team.cy))
    expect team.bo.client.post(call.path, call.body.replace("A first go", " ")).status() == 400
    expect team.turns_each(id) == [0, 1, 0]
  })
}

test "an outdated pass is refused, even when the task has come back to the same holder" {
  play(() => {
    team = Office()
    id = team.ann.start(team.plan(), team.bo)
    outdated = Server.moves.pass(team.bo.version(id), pass_to(team.ann))
    team.ann.pass(id, team.cy)
    expect team.bo.client.send(outdated) fails e and e.message.ends_with("It's Cy's move.")
    team.cy.pass(id, team.bo)
    expect team.bo.client.send(outdated) fails e and e.code == "changed_elsewhere"
    expect team.turns_each(id) == [0, 2, 1]
  })
}

test "when the holder and the lead pass at once, exactly one of them succeeds" {
  play(() => {
    simulate(only: [], () => {
      team = Office()
      id = team.ann.start(team.plan(), team.bo)
      seen = team.ann.version(id)
      (passers, receivers) = ([team.ann, team.bo], [team.cy, team.ann])
      statuses = tasks.map_index(
        2,
        i => passers[i].client.post_call(Server.moves.pass(seen, pass_to(receivers[i]))).status(),
      )
      expect statuses.count(status => status == 200) == 1
      expect team.turns_each(id) == if statuses[0] == 200 { [0, 1, 1] } else { [1, 1, 0] }
    })
  })
}

test "a pass is saved once, even if the server crashes or its disk fails" {
  play(() => {
    team = Office()
    id = team.ann.start(team.plan(), team.bo)
    call = Server.moves.pass(team.bo.version(id), pass_to(team.cy))
    retrying = team.bo.client.with_header("idempotency-key", "one-pass")
    _ = simulate(() => retrying.post_call(call))
    retrying.send(call)
    expect team.turns_each(id) == [0, 1, 1]
  })
}

test "days that end while the server is down still go to the holder" {
  play(() => {
    team = Office()
    id = team.ann.start(team.plan(), team.bo)
    team.bo.pass(id, team.cy)
    kill()
    wait(72h)
    start([])
    expect team.days_each(id) == [0, 0, 3]
  })
}
