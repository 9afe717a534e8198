import test_tabs { css }
import server/scenarios { TestClient, anonymous, checkpoint, wait }
import ./account { mailed_code, signed_in }
import ./children { ChildDetails }
import ./main { play }
import ./people
import ./reset
import ./roles { Role }

// Returns someone whom the first supervisor has invited, and their account's id.
pub fn invited(name: Str, role: Role = :guardian) -> (TestClient, Text) {
  (admin, since) = (signed_in("admin"), checkpoint())
  admin.send(Server.people.invite(name, "{name}@example.com", role))
  anonymous().send(Server.reset.set_password(mailed_code(name, since), "a-password"))
  (signed_in(name), id_of(admin, name))
}

fn id_of(staff: TestClient, name: Str) -> Text {
  everyone = staff.send(Server.people.list())
  copy (everyone.first_where(it => it.email == "{name}@example.com") else panic("not listed")).id
}

test "a supervisor invites another, demotes them, and disables them" with scenarios, test_tabs {
  play(() => {
    (office, since) = (signed_in("admin").open_tab("/"), checkpoint())
    office.click("People")
    office.click("Invite someone")
    office.type("Their name", "ann")
    office.type("Their email", "ann@example.com")
    office.type("Their role", "supervisor")
    office.click("Invite")
    anonymous().send(Server.reset.set_password(mailed_code("ann", since), "a-password"))

    ann = signed_in("ann")
    expect ann.send(Server.people.list()).size == 2
    office.click("Change ann@example.com")
    office.click("Make instructor")
    office.click("Change role")
    expect office.texts(css("tbody tr"))[0] == "ann ann@example.com Instructor Active"
    expect ann.send(Server.people.list()) fails e and e.kind is :forbidden
    office.click("Change ann@example.com")
    office.click("Disable")
    expect ann.send(Server.people.list()) fails e and e.kind is :signed_out
  })
}

type InvitationForm = on_people_screen | on_childs_row

fn invite_cy(form: InvitationForm, child_id: Str) {
  admin = signed_in("admin")
  match form {
    :on_people_screen => admin.send(Server.people.invite("Cy", "cy@example.com", :guardian))
    :on_childs_row => admin.send(Server.people.invite_guardian(child_id, "Cy", "cy@example.com"))
  }
}

test "whoever is invited gets a link that works, whatever became of an earlier one" with scenarios {
  play(() => {
    mia = ChildDetails { first_name: "Mia", last_name: "Keller" }
    child_id = signed_in("admin").send(Server.children.add(mia))
    invite_cy(each(InvitationForm.all), child_id)
    wait(each(1m, 7 * 24h - 1h, 8 * 24h))
    if each(false, true) {
      admin = signed_in("admin")
      admin.send(Server.people.withdraw(id_of(admin, "cy")))
    }

    since = checkpoint()
    invite_cy(each(InvitationForm.all), child_id)
    code = mailed_code("cy", since)
    wait(6 * 24h)
    anonymous().send(Server.reset.set_password(code, "a-password"))
    expect signed_in("cy").send(Server.account.me()).name == "Cy"
  })
}

test "an instructor can't invite anyone, or change an account" with scenarios {
  play(() => {
    ((ann, _), _) = (invited("ann", :instructor), invited("bo"))
    inviting = Server.people.invite("cy", "cy@example.com", :guardian)
    expect ann.send(inviting) fails e and e.kind is :forbidden
    for person in signed_in("admin").send(Server.people.list()) {
      expect ann.send(Server.people.set_disabled(person.id, true)) fails e and e.kind is :forbidden
    }
  })
}

test "a supervisor can disable another, even the first, but not themselves" with scenarios {
  play(() => {
    ((ann, ann_id), first) = (invited("ann", :supervisor), signed_in("admin"))
    ann.send(Server.people.set_disabled(id_of(ann, "admin"), true))
    expect first.send(Server.people.list()) fails e and e.kind is :signed_out
    expect ann.send(Server.people.set_disabled(ann_id, true)) fails e and e.kind is :forbidden
  })
}

test "the first supervisor puts in their real name, but can't change their own role"
    with scenarios, test_tabs {
  play(() => {
    tab = signed_in("admin").open_tab("/people")
    tab.click("Change admin@example.com")
    expect tab.texts(css("[role=menuitem]")) == ["Rename"]
    tab.click("Rename")
    tab.type("Name for admin@example.com", "Sue Amsler")
    tab.click("Save")
    expect tab.texts(css("tbody tr")) == ["Sue Amsler admin@example.com Supervisor Active"]
  })
}
