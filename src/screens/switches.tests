// A child joins Owls, though another group has noted that they left at a later time.
import test_tabs { BrowserTab, css }
import server/scenarios
import ../../share/clock { ClockTime, time_at }
import ../../share/itinerary { Answer }
import ../attendance
import ../club { Club, add_group, small_club, today }
import ../main { play }
import ./tabs { diary_lines, open_group, open_review }

with scenarios, test_tabs

// Mia is in Foxes 09:00–11:05.
fn club_where_mia_left() -> Club {
  club = small_club()
  club.join(club.foxes, 9, [club.mia])
  club.leave(club.foxes, 11, [club.mia], minute: 5)
  club
}

// Opens Owls' form for that time, and ticks these children.
fn owls_form(club: Club, time: Str, names: [Str]) -> BrowserTab {
  tab = open_group(club.una, club.owls)
  tab.click("Children join")
  tab.type("Time", time)
  for name in names {
    tab.type("Another child", name)
    tab.press("enter")
  }

  tab
}

fn questions(tab: BrowserTab) -> List<Text> { tab.texts(css(".question legend")) }

fn about(name: Str, time: Str) -> Text {
  "Foxes noted that {name} left at {time}. Did they leave Owls then, or stay on?"
}

fn refusal(times: Str) -> Text {
  "Someone has just changed Mia Keller's times, so nothing was saved. They're now: {times}."
}

fn has_answer(tab: BrowserTab, time: Str) -> Bool {
  tab.is_checked("Left at {time}") or tab.is_checked("Stayed on")
}

fn answer(tab: BrowserTab, child_id: Str, given: Answer) {
  tab.click(css("[name='answer-{child_id}'][value={given.name}]"))
}

// Corrects the end of the child's first stay.
fn correct_leaving(club: Club, child_id: Str, left: ClockTime?) {
  seen = copy club.day_of(child_id).itinerary.stays[0]
  club.ivo.send(Server.attendance.correct(today, child_id, seen, seen.joined, left))
}

fn put_mia_in_bears(club: Club) {
  bears = add_group(club.supervisor, "Bears", :teal)
  club.join(bears, 13, [club.mia])
  club.leave(bears, 15, [club.mia])
}

test "a child keeps her afternoon when two instructors time her switch differently" {
  play(() => {
    club = club_where_mia_left()
    club.write(club.foxes, 10, "Foxes warmed up.")
    club.write(club.foxes, 11, "Foxes had cocoa.", minute: 2)
    club.write(club.owls, 11, "Owls took the lift.", minute: 2)
    club.write(club.owls, 14, "@Mia did her first jump.")
    tab = owls_form(club, "11:00", ["Mia"])
    tab.click("Save")
    expect club.stays_of(club.mia) == "Foxes 09:00–11:05"

    tab.click("Stayed on")
    tab.click("Save")
    expect club.stays_of(club.mia) == "Foxes 09:00–11:00, Owls from 11:00"
    expect diary_lines(club.ivo, club.mia) == [
      "09:00–11:00 · told by ivo",
      "10:00 Foxes warmed up.",
      "from 11:00 · told by ivo",
      "11:02 Owls took the lift.",
      "14:00 Mia did her first jump.",
    ]

    review = open_review(club.supervisor)
    expect review.texts(css(".warning-card h2")) == ["Not noted as leaving", "Moments in no diary"]
    expect review.texts(css(".warning-card li"))[0] == "Mia Keller · Owls"
    club.leave(club.owls, 15, [club.mia])
    review.reload()
    expect review.texts(css(".warning-card h2")) == ["Moments in no diary"]
  })
}

test "a child who did leave at the noted time gets nothing from after it" {
  play(() => {
    club = small_club()
    club.join(club.foxes, 9, [club.leo])
    club.leave(club.foxes, 15, [club.leo])
    club.write(club.owls, 14, "Slalom.")
    club.write(club.owls, 16, "A last run.")
    tab = owls_form(club, "13:00", ["Leo"])
    tab.click("Left at 15:00")
    tab.click("Save")
    expect club.stays_of(club.leo) == "Foxes 09:00–13:00, Owls 13:00–15:00"
    expect diary_lines(club.ivo, club.leo)
      == ["09:00–13:00", "13:00–15:00 · told by ivo", "14:00 Slalom."]
  })
}

test "each child gets their own answer, and one who stayed on does so until their next stay" {
  play(() => {
    club = club_where_mia_left()
    put_mia_in_bears(club)
    club.join(club.foxes, 9, [club.leo])
    club.leave(club.foxes, 15, [club.leo])
    tab = owls_form(club, "11:00", ["Mia", "Leo"])
    expect questions(tab) == [about("Leo Berg", "15:00"), about("Mia Keller", "11:05")]
    answer(tab, club.mia, :left_then)
    answer(tab, club.mia, :stayed_on)
    tab.click("Save")
    expect tab.is_visible("Choose whether Leo Berg left at 15:00 or stayed on.")
    tab.click("Left at 15:00")
    tab.click("Save")
    expect club.stays_of(club.mia) == "Foxes 09:00–11:00, Owls 11:00–13:00, Bears 13:00–15:00"
    expect club.stays_of(club.leo) == "Foxes 09:00–11:00, Owls 11:00–15:00"
  })
}

test "nothing is asked if the next stay begins at the leaving, or if no leaving is still to come" {
  play(() => {
    club = small_club()
    club.join(club.foxes, 9, [club.mia, club.leo, club.zoe])
    put_mia_in_bears(club)
    club.leave(club.foxes, 11, [club.zoe])
    tab = owls_form(club, "11:00", ["Mia", "Leo"])
    tab.click("Zoe Rossi")
    expect questions(tab).is_empty()
    tab.click("Save")
    expect club.stays_of(club.mia) == "Foxes 09:00–11:00, Owls 11:00–13:00, Bears 13:00–15:00"
    for id in [club.leo, club.zoe] {
      expect club.stays_of(id) == "Foxes 09:00–11:00, Owls from 11:00"
    }
  })
}

test "a missing answer saves nobody, and the question follows the form's time" {
  play(() => {
    club = club_where_mia_left()
    tab = owls_form(club, "11:00", ["Mia"])
    tab.click("Zoe Rossi")
    expect questions(tab) == [about("Mia Keller", "11:05")] and not has_answer(tab, "11:05")
    tab.click("Save")
    expect tab.is_visible("Choose whether Mia Keller left at 11:05 or stayed on.")
    expect club.stays_of(club.mia) == "Foxes 09:00–11:05" and club.stays_of(club.zoe) == ""

    tab.type("Time", "11:05")
    expect questions(tab).is_empty()
    tab.click("Save")
    expect club.stays_of(club.mia) == "Foxes 09:00–11:05, Owls from 11:05"
    expect club.stays_of(club.zoe) == "Owls from 11:05"
  })
}

test "an answer lasts while its question does, and isn't taken for another's" {
  play(() => {
    club = club_where_mia_left()
    put_mia_in_bears(club)
    tab = owls_form(club, "11:00", ["Mia"])
    tab.click("Left at 11:05")
    tab.type("Time", "10:55")
    expect tab.is_checked("Left at 11:05")
    tab.type("Time", "14:00")
    expect tab.has_text(css(".question"), "Bears noted that Mia Keller left at 15:00.")
    expect not has_answer(tab, "15:00")

    tab.click("Stayed on")
    if each(true, false) { tab.reload() } else { tab.click("Cancel") }
    tab.click("Children join")
    tab.type("Time", "14:00")
    tab.type("Another child", "Mia")
    tab.press("enter")
    expect not has_answer(tab, "15:00")
  })
}

// The page may or may not have heard of the change by the time that its form is sent.
test "a leaving that's noted or corrected while the form is open is asked about afresh" {
  play(() => {
    (club, pause) = (small_club(), each(0s, 15s))
    club.join(club.foxes, 9, [club.mia])
    tab = owls_form(club, "11:00", ["Mia"])
    expect questions(tab).is_empty()
    club.leave(club.foxes, 11, [club.mia], minute: 5)
    scenarios.wait(pause)
    tab.click("Save")
    expect tab.is_visible(refusal("Foxes 09:00–11:05")) and tab.is_checked("Mia Keller")
    expect questions(tab) == [about("Mia Keller", "11:05")]
    expect club.stays_of(club.mia) == "Foxes 09:00–11:05"

    tab.click("Left at 11:05")
    correct_leaving(club, club.mia, time_at(11, 10))
    scenarios.wait(pause)
    tab.click("Save")
    expect tab.is_visible(refusal("Foxes 09:00–11:10")) and tab.is_checked("Mia Keller")
    expect questions(tab) == [about("Mia Keller", "11:10")] and not has_answer(tab, "11:10")
    expect club.stays_of(club.mia) == "Foxes 09:00–11:10"

    tab.click("Left at 11:10")
    tab.click("Save")
    expect club.stays_of(club.mia) == "Foxes 09:00–11:00, Owls 11:00–11:10"
  })
}

test "an answer about a leaving that has since been removed saves nothing" {
  play(() => {
    club = club_where_mia_left()
    tab = owls_form(club, "11:00", ["Mia"])
    tab.click(each("Left at 11:05", "Stayed on"))
    correct_leaving(club, club.mia, none)
    tab.click("Save")
    expect tab.is_visible(refusal("Foxes from 09:00")) and tab.is_checked("Mia Keller")
    expect questions(tab).is_empty() and club.stays_of(club.mia) == "Foxes from 09:00"
    tab.click("Save")
    expect club.stays_of(club.mia) == "Foxes 09:00–11:00, Owls from 11:00"
  })
}

// An instructor who picks no answer hasn't said that anyone left.
test "a join that's saved with no answer lasts until the child's next stay, whatever their day" {
  set_time_limit(2m)
  play(() => {
    club = small_club()
    (left, next) = (each(none, some(11), some(12)), each(none, some(12), some(13)))
    if next is some(hour) { club.join(club.foxes, hour, [club.mia]) }
    club.join(club.foxes, 9, [club.mia])
    if left is some(hour) and next != hour { club.leave(club.foxes, hour, [club.mia]) }
    before = club.day_of(club.mia).itinerary

    owls_form(club, each("08:00", "09:00", "11:00"), ["Mia"]).click("Save")
    stays = club.day_of(club.mia).itinerary.stays
    match stays.find_where(stay => stay.group_id == club.owls) {
      some(i) => expect stays[i].left == stays.get(i + 1)?.joined
      none => expect stays == before.stays and left is not none and left != next
    }
  })
}
