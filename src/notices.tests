import calls { Edit }
import test_tabs
import server/scenarios { Checkpoint, checkpoint, last_as_reply, set_peer, wait }
import ./children { ChildDetails }
import ./club { small_club, today, yesterday }
import ./main { play }
import ./people { invited }
import ./three_groups { three_groups }

with scenarios

fn mails_to(name: Str, since: Checkpoint) -> Int {
  since.outgoing_calls("MAIL {name}@example.com").size
}

test "a release mails a link, once, to each guardian whose children came" {
  play(() => {
    club = small_club()
    club.supervisor.send(Server.people.invite_guardian(club.zoe, "ann", "ann@example.com"))
    club.join(club.foxes, 9, [club.mia, club.zoe])
    club.write(club.foxes, 10, "@Mia flew.")
    since = checkpoint()
    club.release()
    wait(1m)
    expect mails_to("ann", since) == 1 and mails_to("bob", since) == 0
    body = copy last_as_reply(since.outgoing_calls("MAIL ann@example.com")).body
    expect body.starts_with("https://app.example/diaries") and not body.contains("Mia")
  })
}

test "a guardian can turn the mail off" with test_tabs {
  play(() => {
    club = small_club()
    tab = club.ann.open_tab("/account")
    tab.click("Email me when a diary is ready")
    club.join(club.foxes, 9, [club.mia, club.leo])
    since = checkpoint()
    club.release()
    wait(1m)
    expect mails_to("ann", since) == 0 and mails_to("bob", since) == 1
    tab.reload()
    expect not tab.is_checked("Email me when a diary is ready")
  })
}

test "a guardian whose account is disabled gets no mail" {
  play(() => {
    (club, (_, cy)) = (small_club(), invited("cy"))
    club.supervisor.send(Server.people.invite_guardian(club.mia, "cy", "cy@example.com"))
    club.supervisor.send(Server.people.set_disabled(cy, true))
    club.join(club.foxes, 9, [club.mia])
    since = checkpoint()
    club.release()
    wait(1m)
    expect mails_to("cy", since) == 0 and mails_to("ann", since) == 1
  })
}

test "a guardian who hasn't accepted their invitation gets no mail" {
  play(() => {
    club = small_club()
    invitation = checkpoint()
    club.supervisor.send(Server.people.invite_guardian(club.leo, "cy", "cy@example.com"))
    wait(1m)
    expect mails_to("cy", invitation) == 1

    club.join(club.foxes, 9, [club.mia, club.leo])
    since = checkpoint()
    club.release()
    wait(1m)
    expect mails_to("ann", since) == 1 and mails_to("cy", since) == 0
  })
}

// A mail that couldn't be sent is tried again within ten minutes.
const until_retried = 30m

test "a mail that's waiting isn't sent once its day has been taken back" {
  play(() => {
    club = small_club()
    club.join(club.foxes, 9, [club.mia])
    since = checkpoint()
    set_peer("smtp", :down)
    club.release()
    wait(1m)
    club.take_back()
    set_peer("smtp", :ok)
    wait(until_retried)
    expect mails_to("ann", since) == 0

    club.release()
    wait(until_retried)
    expect mails_to("ann", since) == 1
  })
}

test "a mail that's waiting goes only to a guardian who still has an open diary that day" {
  play(() => {
    day = three_groups()
    club = day.club
    set_peer("smtp", :down)

    // With Owls, Mia's and Zoe's diaries open and close again, and Bob still has Leo's.
    other = each(copy day.bears, copy club.owls)
    club.release_groups([club.foxes, other])
    wait(1m)
    club.take_back_group(other)
    set_peer("smtp", :ok)
    wait(until_retried)
    expect day.mail_counts() == [0, 1, 0]
  })
}

type Meanwhile =
  | nothing
  | day_taken_back
  | other_day_taken_back
  | mail_turned_off
  | account_disabled
  | unlinked

test "a mail that has waited is sent just if it's still due, whatever has happened meanwhile" {
  play(() => {
    (club, (cy, cy_id)) = (small_club(), invited("cy"))
    club.supervisor.send(Server.people.invite_guardian(club.zoe, "cy", "cy@example.com"))
    club.join(club.foxes, 9, [club.mia], date: yesterday)
    club.join(club.owls, 9, [club.zoe])
    since = checkpoint()
    set_peer("smtp", :down)
    for date in [yesterday, today] { club.release(date) }
    wait(1m)

    meanwhile = each(Meanwhile.all)
    match meanwhile {
      :nothing => {}
      :day_taken_back => club.take_back()
      :other_day_taken_back => club.take_back(yesterday)
      :mail_turned_off => cy.send(Server.notices.set_wanted(false))
      :account_disabled => club.supervisor.send(Server.people.set_disabled(cy_id, true))
      :unlinked => {
        zoe = copy club.supervisor.send(Server.children.list())[2].details
        unlinking = Edit.of(zoe, ChildDetails { ..zoe, guardian_ids: [] })
        _ = club.supervisor.send(Server.children.update(club.zoe, unlinking))
      }
    }

    set_peer("smtp", :ok)
    wait(until_retried)
    expect mails_to("cy", since)
      == if meanwhile is :nothing | :other_day_taken_back { 1 } else { 0 }
    expect mails_to("ann", since) == if meanwhile is :other_day_taken_back { 0 } else { 1 }
  })
}
