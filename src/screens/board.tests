import calls { Edit }
import test_tabs { css, open_blank_tab }
import server/scenarios { wait }
import ../account { sign_in_by_form, signed_in }
import ../club { add_child, add_group, small_club, today, yesterday }
import ../groups { GroupDetails }
import ../main { play }
import ../three_groups { three_groups }
import ./tabs { board_address }

with scenarios, test_tabs

test "the staff start at today's groups, each with its own figures" {
  play(() => {
    club = small_club()
    _ = add_group(club.supervisor, "Bears", :blue)
    club.join(club.foxes, 9, [club.mia, club.leo])
    club.join(club.owls, 11, [club.mia])
    club.write(club.foxes, 10, "Cocoa.")
    club.write(club.foxes, 12, "Lunch.")
    club.write(club.owls, 12, "@Mia waved at @Leo.")

    tab = club.ivo.open_tab("/")
    expect tab.address() == "/days/2027-03-01"
    expect tab.is_visible("Not released 2 children · 3 moments")
    expect tab.texts(css(".tile")) == [
      "Foxes Not released 2 children · 2 moments Lunch. No mention yet: Leo Berg",
      "Owls Not released 1 child · 1 moment Mia waved at Leo. Everyone has a mention",
      "Bears Not released 0 children · 0 moments Nobody has joined.",
    ]

    expect not tab.is_visible("Next day") and not tab.is_visible("People")
    tab.click("Previous day")
    expect tab.is_visible("Sunday, February 28, 2027")
      and tab.is_visible("Not released 0 children · 0 moments")
    tab.type("Day", "2027-02-14")
    tab.click("Go")
    expect tab.address() == "/days/2027-02-14"
  })
}

test "a new club's supervisor is told how to begin" {
  play(() => {
    expect signed_in("admin").open_tab("/").has_text(css(".empty"), "To get started")
  })
}

test "today is the date on the instructor's device, on either side of UTC" {
  play(() => {
    _ = small_club()
    (delay, zone, date, time) = each(
      (0h, "Pacific/Honolulu", "2027-02-28", "23:00"),
      (13h, "Pacific/Auckland", "2027-03-02", "11:00"),
    )
    wait(delay)
    tab = open_blank_tab()
    tab.set_time_zone(zone)
    tab.visit("/")
    sign_in_by_form(tab, "ivo", "a-password")
    expect tab.address() == "/days/{date}"
    tab.click("Foxes")
    tab.click("Children join")
    tab.click("Mia Keller")
    tab.click("Save")
    expect tab.texts(css(".roll li")) == ["Mia Keller from {time} No mention"]
  })
}

test "a retired group shows only on the days that it ran" {
  play(() => {
    club = small_club()
    club.join(club.owls, 9, [club.zoe])
    owls = GroupDetails { name: "Owls", color: :purple }
    _ = club.supervisor.send(Server.groups.update(club.owls, Edit.of(owls, GroupDetails {
      ..owls,
      is_retired: true,
    })))

    tab = club.ivo.open_tab("/")
    expect tab.texts(css(".tile h2")) == ["Foxes", "Owls"]
    tab.click("Previous day")
    expect tab.texts(css(".tile h2")) == ["Foxes"]
  })
}

test "the board points to earlier days that nobody has released" {
  play(() => {
    club = small_club()
    for days_ago in 0..=2 {
      club.join(club.foxes, 9, [club.mia], date: today.plus_days(-days_ago) else never)
    }

    club.release(yesterday)
    expect club.supervisor.open_tab("/").texts(css(".waiting-days a")) == ["Feb 27, 2027"]
  })
}

test "each group shows its own state, and the day counts those that had a child" {
  play(() => {
    club = three_groups().club
    racers = add_group(club.supervisor, "Racers", :red)
    club.release_groups([club.foxes])
    tab = club.ivo.open_tab("/")
    expect tab.texts(css(".hero .badge")) == ["1 of 3 groups released"]
    expect tab.texts(css(".tile .badge"))
      == ["Released", "Not released", "Not released", "Not released"]
    tab.click("Foxes")
    expect tab.texts(css("hgroup .badge")) == ["Released"]
    expect tab.count(css("main button")) == 0
    tab.back()
    tab.click("Owls")
    expect tab.texts(css("hgroup .badge")) == ["Not released"]
    for label in [
      "Children join",
      "Add moment",
      "Edit the moment at 14:00",
      "Correct Mia Keller, 13:00–15:00",
    ] {
      expect tab.is_visible(label)
    }

    tab.visit(board_address(today.plus_days(1) else never))
    expect tab.texts(css(".waiting-days a")) == ["Mar 1, 2027"]

    // A moment alone doesn't make a group count.
    club.release()
    club.write(racers, 10, "Cocoa.")
    tab.reload()
    expect tab.count(css(".waiting-days")) == 0
    tab.visit("/")
    expect tab.texts(css(".hero .badge")) == ["Released"]
    club.join(racers, 9, [add_child(club.supervisor, "Theo", "Brandt", racers, [])])
    tab.reload()
    expect tab.texts(css(".hero .badge")) == ["3 of 4 groups released"]
  })
}
