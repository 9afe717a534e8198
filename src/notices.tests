import test_tabs
import server/scenarios { Checkpoint, checkpoint, last_as_reply, wait }
import ./club { small_club }
import ./main { play }
import ./people { invited }

with scenarios

fn mails_to(name: Str, since: Checkpoint) -> Int {
  since.outgoing_calls("MAIL {name}@example.com").size
}

test "a release mails a link, once, to each guardian whose children came" {
  play(() => {
    club = small_club()
    club.supervisor.send(Server.people.invite_guardian(club.zoe, "ann", "ann@example.com"))
    club.join(club.foxes, 9, [club.mia, club.zoe])
    club.write(club.foxes, 10, "@Mia flew.")
    since = checkpoint()
    club.release()
    wait(1m)
    expect mails_to("ann", since) == 1 and mails_to("bob", since) == 0
    body = copy last_as_reply(since.outgoing_calls("MAIL ann@example.com")).body
    expect body.starts_with("https://app.example/diaries") and not body.contains("Mia")
  })
}

test "a guardian can turn the mail off" with test_tabs {
  play(() => {
    club = small_club()
    tab = club.ann.open_tab("/account")
    tab.click("Email me when a diary is ready")
    club.join(club.foxes, 9, [club.mia, club.leo])
    since = checkpoint()
    club.release()
    wait(1m)
    expect mails_to("ann", since) == 0 and mails_to("bob", since) == 1
    tab.reload()
    expect not tab.is_checked("Email me when a diary is ready")
  })
}

test "a guardian whose account is disabled gets no mail" {
  play(() => {
    (club, (_, cy)) = (small_club(), invited("cy"))
    club.supervisor.send(Server.people.invite_guardian(club.mia, "cy", "cy@example.com"))
    club.supervisor.send(Server.people.set_disabled(cy, true))
    club.join(club.foxes, 9, [club.mia])
    since = checkpoint()
    club.release()
    wait(1m)
    expect mails_to("cy", since) == 0 and mails_to("ann", since) == 1
  })
}
