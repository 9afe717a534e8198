import calls { Edit }
import test_tabs { BrowserTab, css }
import server/scenarios { wait }
import ../attendance
import ../club { Club, add_child, add_group, small_club, today, words_read }
import ../main { play }
import ../moments { Writing }
import ../three_groups { three_groups }
import ./tabs { open_review }

with scenarios, test_tabs

// Ticks these groups, and opens the confirmation.
fn propose(tab: BrowserTab, names: [Str]) {
  for name in names { tab.click(name) }
  tab.click("Release {names.size.with_noun("group", "groups")}")
}

fn confirmation(tab: BrowserTab) -> Text { tab.texts(css("dialog")).join("") }

fn states(tab: BrowserTab) -> List<Text> { tab.texts(css(".releases .badge")) }

fn rewrite_last_moment(club: Club, group_id: Str, text: Str) {
  moment = club.sheet().moments.last_where(it => it.group_id == group_id) else never
  change = Edit.of(moment.writing, Writing { ..moment.writing, text })
  _ = club.ivo.send(Server.moments.update(today, moment.id, change))
}

test "a supervisor releases the groups that they tick, and then the rest of the day" {
  play(() => {
    day = three_groups()
    tab = open_review(day.club.supervisor)
    propose(tab, ["Foxes"])
    expect confirmation(tab).contains("Release Foxes? 1 diary will open, and 1 will still wait")
    tab.click("Release")
    expect states(tab) == ["Released", "Not released", "Not released"]
    expect tab.is_visible("1 of 3 groups released") and day.open_diaries() == ["Leo"]

    tab.click("Release the day")
    expect confirmation(tab)
      .contains("Release Owls and Bears? 3 diaries will open, and 0 will still wait")
    tab.click("Release")
    expect states(tab) == ["Released"; 3] and not tab.is_visible("Release the day")
    expect day.open_diaries() == ["Mia", "Leo", "Zoe", "Ida"] and day.mail_counts() == [1, 2, 1]
  })
}

test "the confirmation names up to three groups, and counts any more" {
  play(() => {
    club = three_groups().club
    (has_racers, title) =
      each((false, "Release Foxes, Owls, and Bears?"), (true, "Release 4 groups?"))
    if has_racers {
      racers = add_group(club.supervisor, "Racers", :red)
      club.join(racers, 9, [add_child(club.supervisor, "Theo", "Brandt", racers, [])])
    }

    tab = open_review(club.supervisor)
    tab.click("Release the day")
    expect tab.texts(css("dialog h2")) == [title]
  })
}

test "the confirmation's warnings count only the chosen groups' children and moments" {
  play(() => {
    day = three_groups()
    club = day.club
    club.write(club.owls, 10, "Zoe led the way.")
    club.write(day.bears, 10, "@Ida flew.")
    (name, warnings) = each(
      ("Foxes", "2 children have no personal mention."),
      ("Owls", "2 children have no personal mention. 1 moment has a name that won't be hidden."),
      ("Bears", ""),
    )
    tab = open_review(club.supervisor)
    propose(tab, [name])
    expect tab.texts(css("dialog .alert")).join("") == warnings
  })
}

test "a release is stopped by a moment that's written while the supervisor confirms" {
  play(() => {
    club = small_club()
    club.join(club.foxes, 9, [club.mia])
    tab = open_review(club.supervisor)
    tab.click("Release the day")
    club.write(club.foxes, 10, "@Mia flew.")
    wait(each(0s, 15s))
    tab.click("Release")
    expect tab.screen().contains("has changed since") and club.sheet().released_by.is_empty()

    tab.click("Release the day")
    tab.click("Release")
    expect tab.is_visible("Released") and club.sheet().released_by.get(club.foxes) == "Supervisor"
    tab.click("Take the day back")
    tab.click("Take back")
    expect tab.is_visible("Not released")
  })
}

test "work in another group doesn't stop a release, but stops that group's own once" {
  play(() => {
    club = three_groups().club
    tab = open_review(club.supervisor)
    propose(tab, ["Foxes"])
    club.write(club.owls, 14, "@Mia flew.")
    wait(each(0s, 15s))  // The page has followed the change, or not yet.
    tab.click("Release")
    expect states(tab) == ["Released", "Not released", "Not released"]

    propose(tab, ["Owls"])
    tab.click("Release")
    expect tab.screen().contains("The day has changed since you saw it, in Owls.")
    tab.click("Release 1 group")
    tab.click("Release")
    expect states(tab) == ["Released", "Released", "Not released"]
  })
}

test "a change to one of the chosen groups stops them all" {
  play(() => {
    day = three_groups()
    tab = open_review(day.club.supervisor)
    propose(tab, ["Foxes", "Bears"])
    rewrite_last_moment(day.club, day.bears, "Ida fell.")
    wait(each(0s, 15s))
    tab.click("Release")
    expect tab.screen().contains("The day has changed since you saw it, in Bears.")
    expect tab.count(css("dialog")) == 0 and day.club.sheet().released_by.is_empty()

    tab.click("Release 2 groups")
    expect confirmation(tab).contains("1 moment has a name that won't be hidden.")
    tab.click("Release")
    expect day.open_diaries() == ["Leo", "Ida"]
  })
}

test "a release is stopped if it would open a diary that its confirmation didn't count" {
  play(() => {
    club = three_groups().club
    tab = open_review(club.supervisor)
    propose(tab, ["Foxes"])
    club.ivo.send(
      Server.attendance.remove(today, club.mia, club.day_of(club.mia).itinerary.stays[1])
    )
    wait(each(0s, 15s))
    tab.click("Release")
    expect tab.screen().contains("That would now open other diaries than you saw.")
    expect club.sheet().released_by.is_empty()
    tab.click("Release 1 group")
    expect confirmation(tab).contains("2 diaries will open, and 0 will still wait")
  })
}

test "releasing the day leaves out a group that wasn't on the screen" {
  play(() => {
    club = three_groups().club
    racers = add_group(club.supervisor, "Racers", :red)
    tab = open_review(club.supervisor)
    tab.click("Release the day")
    club.join(racers, 9, [add_child(club.supervisor, "Theo", "Brandt", racers, [])])
    wait(each(0s, 15s))
    expect confirmation(tab).contains("4 diaries will open")
    tab.click("Release")
    expect states(tab) == ["Released", "Released", "Released", "Not released"]
  })
}

test "a supervisor takes back one group or the whole day, and is told how many diaries close" {
  play(() => {
    day = three_groups()
    day.club.release()
    tab = open_review(day.club.supervisor)
    tab.click("Take back Owls")
    expect confirmation(tab).contains("Take back Owls? 2 diaries will close.")
    tab.click("Take back")
    expect states(tab) == ["Released", "Not released", "Released"]
    expect day.open_diaries() == ["Leo", "Ida"]

    // Mia was in Foxes too, but her diary has already closed.
    tab.click("Take the day back")
    expect confirmation(tab).contains("Take back Foxes and Bears? 2 diaries will close.")
    tab.click("Take back")
    expect day.open_diaries().is_empty()

    tab.click("Release the day")
    tab.click("Release")
    expect states(tab) == ["Released"; 3]
  })
}

test "a typo is corrected without mailing anyone again, unless the box is left ticked" {
  play(() => {
    day = three_groups()
    club = day.club
    club.release()
    expect day.mail_counts() == [1, 1, 1]
    club.take_back_group(club.owls)
    rewrite_last_moment(club, club.owls, "Corrected.")

    (tab, is_cleared) = (open_review(club.supervisor), each(true, false))
    propose(tab, ["Owls"])
    if is_cleared { tab.click("Email the families") }
    tab.click("Release")
    expect words_read(club.ann, club.mia) == "Foxes at 11. Corrected."
    expect words_read(club.bob, club.zoe) == "Owls at 11. Corrected."
    expect day.mail_counts() == if is_cleared { [1, 1, 1] } else { [2, 2, 1] }

    tab.click("Take back Bears")
    tab.click("Take back")
    propose(tab, ["Bears"])
    expect tab.is_checked("Email the families")
  })
}
