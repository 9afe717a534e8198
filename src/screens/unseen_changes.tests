// A change that's made after a supervisor opened the review stops their release, until it's named.
import test_tabs { BrowserTab, css }
import server/scenarios { wait }
import ../club { Club, small_club }
import ../main { play }
import ../people { invited }

with scenarios, test_tabs

// Mia and Leo are in Foxes, and Zoe is in Owls.
fn two_groups() -> Club {
  club = small_club()
  club.join(club.foxes, 9, [club.mia, club.leo])
  club.join(club.owls, 9, [club.zoe])
  club
}

// The tab is Sue's, so the club's own supervisor is a second one.
fn open_review() -> BrowserTab {
  invited("sue", :supervisor).0.open_tab("/days/2027-03-01/review")
}

fn let_screen_follow() { wait(5s) }

// Gives the groups that the screen says have changed, as in "Foxes, Owls".
fn named_as_changed(tab: BrowserTab) -> Text {
  (_, some(rest)) = tab.screen().cut_text("has changed since you saw it, in ") else return ""
  rest.cut('.').0
}

fn release_day(tab: BrowserTab) -> Text {
  tab.click("Release the day")
  tab.click("Release")
  named_as_changed(tab)
}

fn take_back(tab: BrowserTab, name: Str) {
  tab.click("Take back {name}")
  tab.click("Take back")
}

fn released(club: Club) -> List<Text> {
  sheet = club.sheet()
  sheet.groups.filter(group => sheet.released_by.has(group.id)).map(group => "{group.name}")
}

test "taking a group back doesn't count as looking at what changed before its release" {
  play(() => {
    club = two_groups()
    tab = open_review()
    club.write(club.foxes, 10, "Nobody has read this.")
    club.release_groups([club.foxes])
    let_screen_follow()
    take_back(tab, "Foxes")
    expect release_day(tab) == "Foxes" and released(club) == []
    expect release_day(tab) == "" and released(club) == ["Foxes", "Owls"]

    take_back(tab, "Foxes")
    expect release_day(tab) == "" and released(club) == ["Foxes", "Owls"]
  })
}

test "a review that was opened before anyone had joined hasn't looked at what came since" {
  play(() => {
    club = small_club()
    tab = open_review()
    club.write(club.foxes, 10, "Nobody has read this.")
    club.join(club.foxes, 9, [club.mia, club.leo])
    let_screen_follow()
    expect release_day(tab) == "Foxes" and released(club) == []
    expect release_day(tab) == "" and released(club) == ["Foxes"]
  })
}
