import test_tabs { css }
import server/scenarios { anonymous, checkpoint, wait }
import ./account { mailed_code, signed_in }
import ./club { small_club }
import ./groups { GroupDetails }
import ./main { play }
import ./people { invited }
import ./reset
import ./diaries

with scenarios

const mia = ChildDetails { first_name: "Mia", last_name: "Keller" }

test "a supervisor adds a child with a group and a guardian, and then edits them" with test_tabs {
  play(() => {
    (supervisor, _) = (signed_in("admin"), invited("ann"))
    foxes = supervisor.send(Server.groups.add(GroupDetails { name: "Foxes", color: :red }))
    tab = supervisor.open_tab("/children")
    expect tab.is_visible("There are no children yet.")
    tab.click("Add a child")
    tab.type("First name", "Mia")
    tab.type("Last name", "Keller")
    tab.type("Usual group", foxes)
    tab.type("Guardians", "ann")
    tab.click("ann (ann@example.com)")
    tab.click("Add")
    expect tab.texts(css("tbody td")) == ["Mia Keller", "Foxes", "ann", ""]

    tab.click("Edit Mia Keller")
    tab.click(css(".chip-remove"))
    tab.click("Has left the club")
    tab.click("Save")
    expect tab.texts(css("tbody td")) == ["Mia Keller Left the club", "Foxes", "No guardian", ""]
  })
}

test "two children can't share a full name, however it's typed" {
  play(() => {
    supervisor = signed_in("admin")
    _ = supervisor.send(Server.children.add(mia))
    _ = supervisor.send(Server.children.add(ChildDetails { ..mia, last_name: "Rossi" }))
    expect supervisor.send(Server.children.add(ChildDetails { ..mia, first_name: " mia " })) fails e
      and e.message.starts_with("There's already a child called mia Keller.")
  })
}

test "a child's group and guardians have to exist" {
  play(() => {
    (supervisor, (_, ann)) = (signed_in("admin"), invited("ann"))
    for wrong in [
      ChildDetails { ..mia, usual_group_id: "nope" },
      ChildDetails { ..mia, guardian_ids: ["nope"] },
      ChildDetails { ..mia, guardian_ids: [ann, ann] },
    ] {
      expect supervisor.send(Server.children.add(wrong)) fails e and e.kind is :invalid
    }
  })
}

test "withdrawing a guardian's invitation unlinks them" {
  play(() => {
    supervisor = signed_in("admin")
    supervisor.send(Server.people.invite("Ann", "ann@example.com", :guardian))
    ann = supervisor.send(Server.people.list()).filter(person => person.is_invited)[0].id
    _ = supervisor.send(Server.children.add(ChildDetails { ..mia, guardian_ids: [ann] }))
    supervisor.send(Server.people.withdraw(ann))
    expect supervisor.send(Server.children.list())[0].details == mia
  })
}

test "a guardian who is invited from a child's row finds that child waiting" with test_tabs {
  play(() => {
    (club, since) = (small_club(), checkpoint())
    tab = club.supervisor.open_tab("/children")
    tab.click("Invite a guardian for Zoe Rossi")
    tab.type("Their name", "Cy")
    tab.type("Their email", "cy@example.com")
    tab.click("Invite")
    anonymous().send(Server.reset.set_password(mailed_code("cy", since), "a-password"))
    expect signed_in("cy").send(Server.diaries.mine()).map(shelf => copy shelf.first_name)
      == ["Zoe"]
  })
}

test "a guardian whose invitation has expired is mailed another from the child's row" {
  play(() => {
    club = small_club()
    inviting = Server.people.invite_guardian(club.zoe, "Cy", "cy@example.com")
    club.supervisor.send(inviting)
    wait(8 * 24h)
    since = checkpoint()
    signed_in("admin").send(inviting)
    wait(1m)
    expect since.outgoing_calls("MAIL cy@example.com").size == 1
  })
}

test "linking a guardian who has accepted, or is disabled, mails them nothing" {
  play(() => {
    club = small_club()
    club.supervisor.send(Server.people.invite("Cy", "cy@example.com", :guardian))
    cy = club.supervisor.send(Server.people.list()).filter(person => person.is_invited)[0].id
    club.supervisor.send(Server.people.set_disabled(cy, true))
    wait(1m)
    (email, since) = (each("ann@example.com", "cy@example.com"), checkpoint())
    club.supervisor.send(Server.people.invite_guardian(club.zoe, "Someone", email))
    wait(1m)
    expect since.outgoing_calls("MAIL {email}").is_empty() and club.day_of(club.zoe).has_guardian
  })
}

test "a guardian who has an account is linked once, and keeps their name and role" {
  play(() => {
    club = small_club()
    club.supervisor.send(Server.people.invite("Eva", "eva@example.com", :instructor))
    for email in ["Ivo@Example.com", "ivo@example.com", "eva@example.com"] {
      club.supervisor.send(Server.people.invite_guardian(club.zoe, "Typo", email))
    }

    guardian_ids = copy club.supervisor.send(Server.children.list())[2].details.guardian_ids
    linked =
      club.supervisor.send(Server.people.list()).filter(person => guardian_ids.has(person.id))
    expect guardian_ids.size == 2
      and linked.map(person => "{person.name} {person.role.name}").sorted()
        == ["Eva instructor", "ivo instructor"]
  })
}
