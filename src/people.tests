import test_tabs
import server/scenarios { TestClient, anonymous, checkpoint }
import ./account { mailed_code, signed_in }
import ./main { play }
import ./office { Office }
import ./people
import ./reset
import ./roles { Role }

// Returns someone whom the admin has invited, and their account's id. Ann Lee is ann@example.com.
pub fn invited(name: Str, role: Role = :member) -> (TestClient, Text) {
  (admin, since) = (signed_in("admin"), checkpoint())
  login = name.cut(' ').0.lower_ascii()
  admin.send(Server.people.invite(name, "{login}@example.com", role))
  anonymous().send(Server.reset.set_password(mailed_code(login, since), "a-password"))
  (signed_in(login), id_of(admin, login))
}

pub fn id_of(staff: TestClient, name: Str) -> Text {
  everyone = staff.send(Server.people.list())
  copy (everyone.first_where(it => it.email == "{name}@example.com") else panic("not listed")).id
}

test "an admin invites someone as staff, demotes them, and disables them"
    with scenarios, test_tabs {
  play(() => {
    (office, since) = (signed_in("admin").open_tab("/account"), checkpoint())
    office.click("People")
    office.type("Their name", "ann")
    office.type("Their email", "ann@example.com")
    office.type("Their role", "staff")
    office.click("Invite")
    anonymous().send(Server.reset.set_password(mailed_code("ann", since), "a-password"))

    ann = signed_in("ann")
    expect ann.send(Server.people.list()).size == 2
    office.click("Make ann@example.com member")
    expect ann.send(Server.people.list()) fails e and e.kind is :forbidden
    office.click("Disable ann@example.com")
    expect ann.send(Server.people.list()) fails e and e.kind is :signed_out
  })
}

test "staff can't give a role, or change their equals or an admin" with scenarios {
  play(() => {
    ((ann, _), _) = (invited("ann", :staff), invited("bo", :staff))
    inviting = Server.people.invite("cy", "cy@example.com", :staff)
    expect ann.send(inviting) fails e and e.kind is :forbidden
    for person in ann.send(Server.people.list()) {
      expect ann.send(Server.people.set_disabled(person.id, true)) fails e and e.kind is :forbidden
    }
  })
}

test "an admin can disable another, even the first, but not themselves" with scenarios {
  play(() => {
    ((ann, ann_id), first) = (invited("ann", :admin), signed_in("admin"))
    ann.send(Server.people.set_disabled(id_of(ann, "admin"), true))
    expect first.send(Server.people.list()) fails e and e.kind is :signed_out
    expect ann.send(Server.people.set_disabled(ann_id, true)) fails e and e.kind is :forbidden
  })
}

test "a withdrawn invitation's link stops working, and its name and address are free again"
    with scenarios, test_tabs {
  play(() => {
    ((clerk, _), since) = (invited("Clerk", :staff), checkpoint())
    clerk.send(Server.people.invite("Ann", "ann@example.com", :member))
    (code, tab) = (mailed_code("ann", since), clerk.open_tab("/people"))
    if each(false, true) { tab.click("Disable ann@example.com") }
    tab.click("Delete ann@example.com")

    expect clerk.send(Server.people.list()).map(it => it.name).sorted() == ["Admin", "Clerk"]
    expect anonymous().send(Server.reset.set_password(code, "a-password")) fails e
      and e.message == "This link has been used or has expired."
    expect invited("Ann").0.send(Server.account.my_name()) == "Ann"
  })
}

test "only staff who outrank someone can withdraw their invitation" with scenarios {
  play(() => {
    ((sender, _), admin) = (invited("Bo", each(Role.member, Role.staff)), signed_in("admin"))
    admin.send(Server.people.invite("Ann", "ann@example.com", :staff))
    expect sender.send(Server.people.withdraw(id_of(admin, "ann"))) fails e and e.kind is :forbidden
    expect admin.send(Server.people.list()).any(it => it.name == "Ann" and it.is_invited)
  })
}

test "someone who has joined can't be withdrawn, so their tasks keep their name" with scenarios {
  play(() => {
    (team, admin, has_left) = (Office(), signed_in("admin"), each(false, true))
    id = team.ann.start(team.plan(), team.ann)
    if has_left { team.ann.disable() }
    expect admin.send(Server.people.withdraw(team.ann.id)) fails e and e.code == "in_use"

    summary = team.bo.sees(id)
    expect summary.lead.name == "Ann" and summary.actions.has(:take_over) == has_left
  })
}

test "an admin who is added later gets a name of their own" {
  var db = State {}
  db.names.insert("first", "admin")
  expect free_admin_name(db) == "Admin 2"
}
