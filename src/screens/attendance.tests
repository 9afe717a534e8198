import test_tabs { css }
import server/scenarios { becomes_true }
import ../club { add_child, add_group, small_club }
import ../main { play }
import ./tabs { open_group }

with scenarios, test_tabs

test "an instructor notes the usual children, one who switches, and then the end of the day" {
  play(() => {
    club = small_club()
    club.join(club.owls, 8, [club.zoe])
    tab = club.ivo.open_tab("/")
    tab.click("Foxes")
    tab.click("Children join")
    expect tab.texts(css(".checklist label")) == ["Leo Berg", "Mia Keller"]
    tab.click("Save")
    expect tab.is_visible("Choose at least one child.")
    tab.click("Select all")
    tab.click("Save")

    tab.click("Children join")
    tab.type("Time", "11:15")
    tab.type("Another child", "ros")
    tab.press("enter")
    expect tab.texts(css(".checklist label")) == ["Zoe Rossi Switches from Owls"]
    tab.click("Save")
    expect club.stays_of(club.zoe) == "Owls 08:00–11:15, Foxes from 11:15"

    tab.click("Children leave")
    tab.type("Time", "15:00")
    tab.click("Select all")
    tab.click("Leo Berg")
    tab.click("Save")
    expect tab.texts(css(".roll li")) == [
      "Leo Berg from 09:00 No mention",
      "Mia Keller 09:00–15:00 No mention",
      "Zoe Rossi 11:15–15:00 No mention",
    ]
  })
}

test "“Select all” leaves out a child who would switch from another group" {
  play(() => {
    club = small_club()
    _ = add_child(club.supervisor, "Elif", "Demir", club.foxes, [])
    club.join(club.owls, 8, [club.leo])
    tab = open_group(club.ivo, club.foxes)
    tab.click("Children join")
    expect tab.value("Time") == "09:00"
    expect tab.texts(css(".checklist label"))
      == ["Elif Demir", "Leo Berg Switches from Owls", "Mia Keller"]
    tab.click("Select all")
    expect tab.is_checked("Elif Demir") and tab.is_checked("Mia Keller")
    expect not tab.is_checked("Leo Berg")
  })
}

test "a child whom another instructor has just noted isn't taken from them unawares" {
  play(() => {
    club = small_club()
    tab = open_group(club.una, club.foxes)
    tab.click("Children join")
    tab.click("Mia Keller")
    club.join(club.owls, 8, [club.mia])
    scenarios.wait(15s)
    tab.click("Save")
    expect tab.has_text(css("dialog"), "Someone has just noted that Mia Keller is in Owls")
    expect tab.is_visible("Switches from Owls") and club.stays_of(club.mia) == "Owls from 08:00"
    tab.click("Save")
    expect club.stays_of(club.mia) == "Owls 08:00–09:00, Foxes from 09:00"
  })
}

test "a join is refused for a later child's open diary before anything about an earlier child" {
  play(() => {
    club = small_club()
    bears = add_group(club.supervisor, "Bears", :teal)
    club.join(club.foxes, 9, [club.mia, club.leo])
    club.join(club.owls, 9, [club.zoe])
    club.leave(club.foxes, 15, [club.leo])
    club.leave(club.owls, 12, [club.zoe])
    club.release_groups([club.owls])
    tab = open_group(club.ivo, bears)
    tab.click("Children join")
    tab.type("Time", "13:00")
    for name in ["Leo", "Mia", "Zoe"] {
      tab.type("Another child", name)
      tab.press("enter")
    }

    // Leo's question has no answer, and the form is now out of date about Mia.
    club.leave(club.foxes, 14, [club.mia])
    tab.click("Save")
    expect tab.is_visible(
      "Zoe Rossi's diary is already open. A supervisor has to take Owls back first."
    )
    tab.click("Zoe Rossi")
    tab.click("Save")
    expect tab.is_visible("Choose whether Leo Berg left at 15:00 or stayed on.")
    expect [club.mia, club.leo, club.zoe].map(id => club.stays_of(id))
      == ["Foxes 09:00–14:00", "Foxes 09:00–15:00", "Owls 09:00–12:00"]
  })
}

test "an instructor corrects a stay, is stopped at an overlap, and removes one" {
  play(() => {
    club = small_club()
    club.join(club.foxes, 9, [club.mia, club.leo])
    club.join(club.owls, 11, [club.mia])
    tab = open_group(club.ivo, club.foxes)
    tab.click("Correct Mia Keller, 09:00–11:00")
    tab.type("Left", "11:30")
    tab.click("Save")
    expect tab.has_text(css("dialog"), "Mia Keller can't be in two groups at once.")
    tab.type("Left", "10:45")
    tab.click("Save")
    tab.click("Correct Leo Berg, from 09:00")
    tab.click("Wasn't here")
    expect tab.texts(css(".roll li")) == ["Mia Keller 09:00–10:45 No mention"]

    club.release()
    expect becomes_true(15s, () => not tab.is_visible("Children join"))
    expect tab.count(css(".roll button")) == 0
  })
}
