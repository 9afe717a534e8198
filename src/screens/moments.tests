import calls { Edit }
import test_tabs { BrowserTab, css }
import server/scenarios { becomes_true, wait }
import ../club { add_child, small_club, today }
import ../main { play }
import ../moments { ListedMoment, Writing }
import ./tabs { edited_text_field, group_address, open_group, text_field, time_field }

with scenarios, test_tabs

// Moves the moment at 10:00 to 10:30, and leaves its text alone.
fn correct_time(tab: BrowserTab) {
  tab.click("Edit the moment at 10:00")
  tab.type(css(".timeline input[type=time]"), "10:30")
  tab.click("Save")
  expect tab.is_visible("Edit the moment at 10:30")
}

test "the timeline has the group's own moments, between its comings and goings" {
  play(() => {
    club = small_club()
    club.join(club.foxes, 9, [club.mia, club.leo])
    club.join(club.owls, 9, [club.zoe])
    club.join(club.owls, 11, [club.mia])
    club.join(club.foxes, 13, [club.zoe])
    club.leave(club.foxes, 15, [club.leo, club.zoe])
    club.write(club.foxes, 11, "Cocoa.")
    club.write(club.foxes, 10, "@Mia led.")
    club.write(club.owls, 10, "Hoot.")
    expect open_group(club.una, club.foxes).texts(css(".timeline > li")) == [
      "09:00 Leo and Mia joined",
      "10:00 Mia led. ivo · in 2 diaries",
      "11:00 Mia switched to Owls",
      "11:00 Cocoa. ivo · in 1 diary",
      "13:00 Zoe came over from Owls",
      "15:00 Leo and Zoe left",
    ]
  })
}

test "a writer is warned of an untagged name, an absent child, an empty group and a bad tag" {
  play(() => {
    club = small_club()
    club.join(club.foxes, 9, [club.mia])
    tab = open_group(club.ivo, club.foxes)
    tab.type(text_field, "Mia waved at @Zoe.")
    expect tab.has_text(css(".moment-form"), "Not tagged: Mia.")
    expect tab.has_text(css(".moment-form"), "Not in this group at that time: Zoe.")
    tab.type(time_field, "08:00")
    expect tab.has_text(css(".moment-form"), "Nobody is in this group at 08:00")
    tab.type(text_field, "@Miah waved.")
    tab.click("Add moment")
    expect tab.is_visible("No child is called Miah. Check the spelling, or remove the @.")
    expect tab.value(text_field) == "@Miah waved."
  })
}

test "a moment is added once, whatever the network does" {
  play(() => {
    club = small_club()
    tab = open_group(club.ivo, club.foxes)
    tab.type(text_field, "Cocoa.")
    tab.set_network(each(:lost_request(1), :lost_reply(1), :repeat(5s)))
    tab.click("Add moment")
    wait(45s)
    expect club.sheet().moments.size == 1 and tab.value(text_field) == ""
  })
}

test "an author corrects a moment without undoing a supervisor's change" {
  play(() => {
    club = small_club()
    club.write(club.foxes, 10, "@Mia led.")
    expect not open_group(club.una, club.foxes).is_visible("Edit the moment at 10:00")
    tab = club.ivo.open_tab(group_address(club.foxes), browser: "phone")
    tab.click("Edit the moment at 10:00")
    expect tab.value(edited_text_field) == "@Mia led."
    tab.type(edited_text_field, "@Leo led.")

    ListedMoment { id, writing, .. } = copy club.sheet().moments[0]
    _ = club.supervisor.send(Server.moments.update(today, id, Edit.of(writing, Writing {
      ..writing,
      text: "@Zoe led.",
    })))

    tab.click("Save")
    expect club.sheet().moments[0].writing.text == "@Zoe led."
    tab.click("Keep mine")
    tab.click("Save")
    expect tab.texts(css(".timeline .prose")) == ["Leo led."]
  })
}

test "correcting a moment's time doesn't give its tag to a child who has joined the club since" {
  play(() => {
    club = small_club()
    club.write(club.foxes, 10, "We gave @Mia a high five.")
    _ = add_child(club.supervisor, "Mia", "Keller A", club.owls, [])
    tab = open_group(club.ivo, club.foxes)
    correct_time(tab)
    expect club.sheet().moments[0].pieces.has(:tag(club.mia))
    expect tab.texts(css(".timeline .prose")) == ["We gave Mia Keller a high five."]
  })
}

test "correcting a moment's time keeps a word that's spelled like the child's last name" {
  play(() => {
    club = small_club()
    ava = add_child(club.supervisor, "Ava", "Rose", club.foxes, [])
    club.write(club.foxes, 10, "@Ava Rose rose to the challenge.")
    correct_time(open_group(club.ivo, club.foxes))
    expect club.sheet().moments[0].pieces == [:tag(ava), :words(" rose to the challenge.")]
  })
}

test "an author deletes a moment once they've confirmed" {
  play(() => {
    club = small_club()
    club.write(club.foxes, 10, "Cocoa.")
    tab = open_group(club.ivo, club.foxes)
    tab.click("Delete the moment at 10:00")
    tab.click("Cancel")
    expect tab.is_visible("Cocoa.")
    tab.click("Delete the moment at 10:00")
    tab.click("Delete")
    expect tab.is_visible("Nothing has been written yet.")
  })
}

test "what's being written stays on the screen when the day is released" {
  play(() => {
    club = small_club()
    club.join(club.foxes, 9, [club.mia])
    tab = open_group(club.ivo, club.foxes)
    tab.type(text_field, "Nearly done.")
    club.release()
    expect becomes_true(15s, () => tab.is_visible("Released"))
    tab.click("Add moment")
    expect tab.has_text(css(".moment-form"), "This group has been released.")
    expect tab.value(text_field) == "Nearly done."
  })
}
