import test_tabs { browser_only, css }
import server/scenarios { becomes_true, wait }
import ../club { Club, add_child, add_group, small_club }
import ../main { play }
import ../three_groups { three_groups }
import ./sample_day { sample_day }
import ./tabs { open_group, open_review, review_address, text_field }

with scenarios, test_tabs

test "a supervisor sees the day's figures, and what needs a look" {
  play(() => {
    club = sample_day()
    club.write(club.owls, 16, "Everyone had gone home.")
    tab = club.supervisor.open_tab("/")
    tab.click("Review and release")
    expect tab.texts(css(".stats dd")) == ["12", "8", "1", "10"]
    expect tab.texts(css(".warning-card h2")) == [
      "No personal mention yet",
      "Names that aren't tagged",
      "Not noted as leaving",
      "Moments in no diary",
    ]
    expect tab.texts(css(".warning-card ul")) == [
      "Chloé Martin · Owls Jonas Frei · Foxes Noah Lindqvist · Owls Yuki Mori · Polar Bears",
      "Jonas at 14:00 · Foxes",
      "Ida Novak · Polar Bears Theo Brandt · Polar Bears Yuki Mori · Polar Bears",
      "Skiing at 16:00 · Owls",
    ]

    tab.click("Release the day")
    expect tab.has_text(
      css("dialog"),
      "4 children have no personal mention. 1 moment has a name that won't be hidden.",
    )
  })
}

// Foxes and twenty-nine more groups each have a child, who has no mention.
fn thirty_groups() -> Club {
  club = small_club()
  club.join(club.foxes, 9, [club.mia])
  for number in 1..=29 {
    group_id = add_group(club.supervisor, "Group {number}", :teal)
    club.join(group_id, 9, [add_child(club.supervisor, "Kid{number}", "Frei", group_id, [])])
  }

  club
}

test "a link by the day's release leads to the warnings, and keeps the ticks" {
  play(() => {
    tab = open_review(thirty_groups().supervisor)
    tab.resize(360, 640)
    expect tab.texts(css(".releases > .row > *"))
      == ["Groups", "Release the day", "See the warnings"]
    tab.click("Foxes")
    tab.click("See the warnings")
    expect tab.address() == "{review_address()}#warnings" and tab.is_checked("Foxes")
    expect tab.texts(css("#warnings h2")).first() == "No personal mention yet"
  })
}

test "thirty groups that have all changed stop the day's release once" {
  play(() => {
    club = thirty_groups()
    tab = open_review(club.supervisor)
    for group in club.sheet().groups { club.write(group.id, 10, "Cocoa.") }
    for released in [0, 30] {
      tab.click("Release the day")
      tab.click("Release")
      expect club.sheet().released_by.size == released
    }
  })
}

// This needs a layout, so run it with `stet test --browser`.
test "on a phone, that link brings the first warning into view, each time that it's pressed" {
  browser_only()
  play(() => {
    tab = open_review(thirty_groups().supervisor)
    tab.resize(360, 640)
    heading = css("h2", text: "No personal mention yet")
    for _ in 0..2 {
      tab.focus("Release the day")
      expect tab.bounding_box(heading).y > 2.0 * 640.0
      tab.click("See the warnings")
      wait(1s)
      bar = tab.bounding_box(css(".shell > header"))
      expect max(0.0, bar.y + bar.height) <= tab.bounding_box(heading).y < 320.0
    }
  })
}

test "a day with no warnings has no link to them" {
  play(() => {
    club = small_club()
    club.join(club.owls, 9, [club.zoe])
    club.leave(club.owls, 15, [club.zoe])
    tab = open_review(club.supervisor)
    expect tab.is_visible("See the warnings")
    club.write_for_tagged(club.owls, 10, "@Zoe flew.")
    expect becomes_true(15s, () => not tab.is_visible("See the warnings"))
    expect tab.is_visible("Release the day")
      and tab.is_visible("No guardian is linked yet to Zoe Rossi.")
  })
}

test "a last name that a tag leaves showing is pointed out, even if it's misspelled" {
  play(() => {
    club = small_club()
    club.join(club.foxes, 9, [club.mia])
    club.leave(club.foxes, 15, [club.mia])
    club.write(club.foxes, 10, "@Mia Kellar cried on the lift.")
    tab = open_review(club.supervisor)
    expect tab.texts(css(".warning-card ul")) == ["Kellar at 10:00 · Foxes"]
  })
}

test "an untagged name is pointed out everywhere, beside an emoji or if it's one character" {
  play(() => {
    club = small_club()
    _ = add_child(club.supervisor, "蓮", "林", club.owls, [])
    _ = add_child(club.supervisor, "Mia", "Keller A", club.owls, [])
    club.join(club.foxes, 9, [club.mia, club.leo])
    (text, name) = each<(Text, Text?)>(
      ("⛷️Leo fell over.", "Leo"),
      ("❄️Leo fell.", "Leo"),
      ("1️⃣Leo won.", "Leo"),
      ("Well done ❤️Leo❤️", "Leo"),
      ("蓮 fell over.", "蓮"),
      ("⛷️@Leo fell over.", none),
      ("A great run.", none),
    )
    tab = open_group(club.supervisor, club.foxes)
    tab.paste(text_field, text)
    warning = tab.texts(css(".moment-form .warning")).first()
    expect warning.map(it => Text(it.cut('.').0)) == name.map(it => "Not tagged: {it}")
    tab.click("Add moment")

    tab.visit(review_address())
    listed = tab.texts(css(".warning-card li", showing: " at ")).first()
    expect listed == name.map(it => "{it} at 09:00 · Foxes")
    tab.click("Release the day")
    expect tab.has_text(css("dialog"), "1 moment has a name that won't be hidden.")
      == (name is not none)
  })
}

test "each child's row draws their day, and those without a mention come first" {
  play(() => {
    club = small_club()
    club.join(club.foxes, 9, [club.mia])
    club.join(club.owls, 10, [club.mia, club.zoe])
    club.leave(club.owls, 13, [club.mia])
    club.write(club.foxes, 9, "@Mia waved at @Zoe.")
    club.write(club.owls, 11, "Cocoa.")
    tab = open_review(club.supervisor)
    expect tab.texts(css("tbody td")) == [
      "Zoe Rossi", "Waiting for Owls", "Owls from 10:00", "1", "No mention",
      "Mia Keller", "Waiting for Foxes and Owls", "Foxes 09:00–10:00 Owls 10:00–13:00", "2",
      "1 mention",
    ]
    expect tab.attribute(css(".track span", text: "Foxes 09:00–10:00"), "style")
      == "left: 0%; width: 25%;"
    expect tab.attribute(css(".track span", text: "Owls from 10:00"), "style")
      == "left: 25%; width: 75%;"
    expect tab.is_visible("No guardian is linked yet to Zoe Rossi.")
    tab.click("Mia Keller")
    expect tab.is_visible("Mia's day on the snow")
  })
}

test "a diary's row and its preview say which groups it's waiting for" {
  play(() => {
    club = three_groups().club
    club.release_groups([club.foxes])
    tab = open_review(club.ivo)
    expect tab.is_visible("1 of 3 groups released")
    expect tab.texts(css("tbody a")) == ["Ida Novak", "Leo Berg", "Mia Keller", "Zoe Rossi"]
    expect tab.texts(css("tbody .status"))
      == ["Waiting for Bears", "Open", "Waiting for Owls", "Waiting for Owls"]
    tab.click("Mia Keller")
    expect tab.has_text(css(".diary .alert"), "It's waiting for Owls to be released.")
    tab.back()
    tab.click("Leo Berg")
    expect tab.count(css(".diary .alert")) == 0
  })
}

test "an instructor sees the diaries, but no way to release them" {
  play(() => {
    club = small_club()
    club.join(club.foxes, 9, [club.mia])
    tab = club.ivo.open_tab("/")
    tab.click("See the diaries")
    expect tab.is_visible("Mia Keller") and tab.count(css(".releases li")) == 1
    expect tab.count(css(".releases button, .releases input")) == 0
    club.release()
    tab.reload()
    expect tab.count(css(".releases button")) == 0
  })
}
