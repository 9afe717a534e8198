// A change that's made after a supervisor opened the review stops their release, until it's named.
import test_tabs { BrowserTab, role }
import server/scenarios { TestClient, wait }
import ../attendance
import ../club { Club, small_club, today }
import ../main { play }
import ../people { invited }
import ./tabs { open_review }

with scenarios, test_tabs

// Mia and Leo are in Foxes, and Zoe is in Owls.
fn two_groups() -> Club {
  club = small_club()
  club.join(club.foxes, 9, [club.mia, club.leo])
  club.join(club.owls, 9, [club.zoe])
  club
}

// Sue reviews the day, so the club's own supervisor is a second one.
fn invite_sue() -> TestClient { invited("sue", :supervisor).0 }

fn let_screen_follow() { wait(5s) }

// Gives the groups that a refusal says have changed, as in "Foxes, Owls", and dismisses it.
fn read_refusal(tab: BrowserTab) -> Text {
  (_, some(rest)) = tab.screen().cut_text("has changed since you saw it, in ") else return ""
  tab.click("Dismiss")
  rest.cut('.').0
}

fn release_day(tab: BrowserTab) -> Text {
  tab.click("Release the day")
  tab.click("Release")
  read_refusal(tab)
}

fn take_back(tab: BrowserTab, name: Str) {
  tab.click("Take back {name}")
  tab.click("Take back")
}

fn released(club: Club) -> List<Text> {
  sheet = club.sheet()
  sheet.groups.filter(group => sheet.released_by.has(group.id)).map(group => "{group.name}")
}

test "taking a group back doesn't count as looking at what changed before its release" {
  play(() => {
    club = two_groups()
    tab = open_review(invite_sue())
    club.write(club.foxes, 10, "Nobody has read this.")
    club.release_groups([club.foxes])
    let_screen_follow()
    take_back(tab, "Foxes")
    expect release_day(tab) == "Foxes" and released(club) == []
    expect release_day(tab) == "" and released(club) == ["Foxes", "Owls"]

    take_back(tab, "Foxes")
    expect release_day(tab) == "" and released(club) == ["Foxes", "Owls"]
  })
}

test "another supervisor's release isn't a change, and nor is Sue's taking it back" {
  play(() => {
    club = two_groups()
    tab = open_review(invite_sue())
    club.release_groups([club.foxes])
    let_screen_follow()
    take_back(tab, "Foxes")
    expect release_day(tab) == "" and released(club) == ["Foxes", "Owls"]
  })
}

test "Sue's taking a group back in one tab stops her release in another, once" {
  play(() => {
    (club, sue) = (two_groups(), invite_sue())
    club.release_groups([club.foxes])
    (first, second) = (open_review(sue), open_review(sue))
    take_back(second, "Foxes")
    let_screen_follow()
    expect release_day(first) == "Foxes" and released(club) == []
    expect release_day(first) == "" and released(club) == ["Foxes", "Owls"]
  })
}

test "a review that was opened before anyone had joined hasn't looked at what came since" {
  play(() => {
    club = small_club()
    tab = open_review(invite_sue())
    club.write(club.foxes, 10, "Nobody has read this.")
    club.join(club.foxes, 9, [club.mia, club.leo])
    let_screen_follow()
    expect release_day(tab) == "Foxes" and released(club) == []
    expect release_day(tab) == "" and released(club) == ["Foxes"]
  })
}

test "a group that changes while a refusal is on its way stops the next try" {
  play(() => {
    club = two_groups()
    tab = open_review(invite_sue())
    club.write(club.foxes, 10, "Cocoa.")
    tab.set_network(:late_reply(3s))
    expect release_day(tab) == ""
    club.write(club.owls, 10, "Nobody has read this.")
    let_screen_follow()
    expect read_refusal(tab) == "Foxes"
    expect release_day(tab) == "Owls" and released(club) == []
    expect release_day(tab) == "" and released(club) == ["Foxes", "Owls"]
  })
}

test "a refusal that names no group doesn't count as looking at one" {
  play(() => {
    club = two_groups()
    tab = open_review(invite_sue())
    tab.click(role(:checkbox, "Foxes"))
    tab.click("Release 1 group")
    club.join(club.owls, 8, [club.mia])
    tab.set_network(:late_reply(3s))
    tab.click("Release")
    club.write(club.foxes, 10, "Nobody has read this.")
    let_screen_follow()
    expect tab.screen().contains("That would now open other diaries than you saw.")
    tab.click("Dismiss")
    expect release_day(tab) == "Foxes, Owls" and released(club) == []
  })
}

test "a refusal whose reply was lost doesn't cover what changed before it was sent again" {
  play(() => {
    club = two_groups()
    tab = open_review(invite_sue())
    club.write(club.foxes, 10, "Cocoa.")
    tab.set_network(:lost_reply(2))
    expect release_day(tab) == ""
    club.write(club.foxes, 11, "Nobody has read this.")
    wait(30s)
    expect read_refusal(tab) == "Foxes"
    expect release_day(tab) == "Foxes" and released(club) == []
  })
}

test "a refusal to take a group back tells of its changes too" {
  play(() => {
    club = two_groups()
    club.release()
    tab = open_review(invite_sue())
    tab.click("Take back Foxes")
    club.take_back_group(club.foxes)
    club.write(club.foxes, 10, "Cocoa.")
    tab.click("Take back")
    expect read_refusal(tab) == "Foxes"
    expect release_day(tab) == "" and released(club) == ["Foxes", "Owls"]
  })
}

table Team | label: Str {
  foxes    | "Foxes"
  owls     | "Owls"
}

fn Team.id(self, club: Club) -> Text {
  if self is :foxes { club.foxes } else { club.owls }
}

fn Team.child(self, club: Club) -> Text {
  if self is :foxes { club.mia } else { club.zoe }
}

// A step that would be refused, such as writing in a released group, is skipped.
type Step =
  | write(Team)
  | add_or_remove_child(Team)
  | other_releases_or_takes_back(Team)
  | sue_takes_back(Team)
  | sue_releases(List<Team>, Connection)

// On a slow one, an instructor writes in that group while the request or its reply is on its way.
type Connection = quick | slow_request(Team) | slow_reply(Team)

// `is_news` is whether it has changed since Sue opened the review, or a refusal last named it.
type Known { has_child: Bool, is_released: Bool = false, is_news: Bool = false }
type Review { club: Club, tab: BrowserTab, teams: [Known; 2] }

fn Review.write(edit self, team: Team) {
  if @teams[Int(team)].is_released { return }
  @club.write(team.id(@club), 10, "Cocoa.")
  @teams[Int(team)].is_news = true
}

fn Review.release(edit self, wanted: [Team], connection: Connection) {
  ready =
    Team.all.filter(team => @teams[Int(team)] is Known { has_child: true, is_released: false, .. })
  chosen = ready.filter(team => wanted.has(team))
  if chosen.is_empty() { return }
  for team in ready {
    box = role(:checkbox, team.label)
    if @tab.is_checked(box) != chosen.has(team) { @tab.click(box) }
  }

  @tab.click("Release {chosen.size.with_noun("group", "groups")}")
  if connection is :slow_request(_) { @tab.set_network(:late_request(3s)) }
  if connection is :slow_reply(_) { @tab.set_network(:late_reply(3s)) }
  @tab.click("Release")
  if connection is :slow_request(team) { @write(team) }

  // This is where the server decides.
  news = chosen.filter(team => @teams[Int(team)].is_news)
  for team in chosen {
    @teams[Int(team)] = Known { has_child: true, is_released: news.is_empty() }
  }

  if connection is :slow_reply(team) { @write(team) }
  let_screen_follow()
  expect read_refusal(@tab) == news.map(team => Text(team.label)).join(", ")
}

fn Review.play(edit self, step: Step) {
  match step {
    :write(team) => @write(team)
    :add_or_remove_child(team) if not @teams[Int(team)].is_released => {
      child = team.child(@club)
      match @club.day_of(child).itinerary.stays.first() {
        some(stay) => @club.ivo.send(Server.attendance.remove(today, child, stay))
        none => @club.join(team.id(@club), 9, [child])
      }

      @teams[Int(team)] = Known { has_child: not @teams[Int(team)].has_child, is_news: true }
    }
    :other_releases_or_takes_back(team) if @teams[Int(team)].is_released => {
      @club.take_back_group(team.id(@club))
      @teams[Int(team)] = Known { has_child: true, is_news: true }
    }
    :other_releases_or_takes_back(team) if @teams[Int(team)].has_child => {
      @club.release_groups([team.id(@club)])
      @teams[Int(team)].is_released = true
    }
    :sue_takes_back(team) if @teams[Int(team)].is_released => {
      take_back(@tab, team.label)
      @teams[Int(team)].is_released = false
    }
    :sue_releases(teams, connection) => @release(teams, connection)
    else => return
  }

  let_screen_follow()
  expect released(@club)
    == Team.all.filter(team => @teams[Int(team)].is_released).map(team => Text(team.label))
}

fn Review.new(has_begun: Bool) -> Review {
  club = small_club()
  if has_begun {
    for team in Team.all { club.join(team.id(club), 9, [team.child(club)]) }
  }

  Review { club, tab: open_review(invite_sue()), teams: [Known { has_child: has_begun }; 2] }
}

// This brings out whatever Sue still hasn't been told, and ends with the day released.
fn Review.finish(edit self) {
  for team in Team.all { @play(:sue_takes_back(team)) }
  for _ in 0..2 { @play(:sue_releases(Team.all, :quick)) }
}

test "whatever anyone does, Sue is stopped by just the changes that she hasn't been told of" (
  has_begun: Bool,
  steps: [Step; 10],
) {
  set_time_limit(2m)
  play(() => {
    var review = Review(has_begun)
    for step in steps { review.play(step) }
    review.finish()
  })
}

// The drawn steps above seldom line these up.
test "on a slow connection, a refusal names just the chosen groups that have unseen changes" {
  set_time_limit(2m)
  play(() => {
    var review = Review(true)
    connection = each(Connection.slow_request(:owls), Connection.slow_reply(:owls))
    choices: List<List<Team>> = [[:foxes], [:owls], [:foxes, :owls]]
    for changed in choices + [[]] {
      for chosen in choices {
        for team in changed { review.write(team) }
        review.play(:sue_releases(chosen, connection))
        review.finish()
        for team in Team.all { review.play(:sue_takes_back(team)) }
      }
    }
  })
}
