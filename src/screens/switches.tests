// A child joins Owls, though another group has noted that they left at a later time.
import test_tabs { BrowserTab, css }
import server/scenarios
import ../club { Club, small_club }
import ../main { play }

with scenarios, test_tabs

// Mia is in Foxes 09:00–11:05.
fn club_where_mia_left() -> Club {
  club = small_club()
  club.join(club.foxes, 9, [club.mia])
  club.leave(club.foxes, 11, [club.mia], minute: 5)
  club
}

// Opens Owls' form for that time, and ticks these children.
fn owls_form(club: Club, time: Str, names: [Str]) -> BrowserTab {
  tab = club.una.open_tab("/days/2027-03-01/groups/{club.owls}")
  tab.click("Children join")
  tab.type("Time", time)
  for name in names {
    tab.type("Another child", name)
    tab.press("enter")
  }

  tab
}

fn diary_of(club: Club, child_id: Str) -> List<Text> {
  club.ivo.open_tab("/diaries/{child_id}/2027-03-01").texts(css(".chapter li"))
}

test "a child keeps her afternoon when two instructors time her switch differently" {
  play(() => {
    club = club_where_mia_left()
    club.write(club.foxes, 10, "Foxes warmed up.")
    club.write(club.foxes, 11, "Foxes had cocoa.", minute: 2)
    club.write(club.owls, 11, "Owls took the lift.", minute: 2)
    club.write(club.owls, 14, "@Mia did her first jump.")
    tab = owls_form(club, "11:00", ["Mia"])
    tab.click("Save")
    expect club.stays_of(club.mia) == "Foxes 09:00–11:05"

    tab.click("Stayed on")
    tab.click("Save")
    expect club.stays_of(club.mia) == "Foxes 09:00–11:00, Owls from 11:00"
    expect diary_of(club, club.mia)
      == ["10:00 Foxes warmed up.", "11:02 Owls took the lift.", "14:00 Mia did her first jump."]

    review = club.supervisor.open_tab("/days/2027-03-01/review")
    expect review.texts(css(".check h2")) == ["Not noted as leaving", "Moments in no diary"]
    expect review.texts(css(".check li"))[0] == "Mia Keller · Owls"
    club.leave(club.owls, 15, [club.mia])
    review.reload()
    expect review.texts(css(".check h2")) == ["Moments in no diary"]
  })
}

// An instructor who picks no answer hasn't said that anyone left.
test "a join that's saved with no answer lasts until the child's next stay, whatever their day" {
  set_time_limit(2m)
  play(() => {
    club = small_club()
    (left, next) = (each(none, some(11), some(12)), each(none, some(12), some(13)))
    if next is some(hour) { club.join(club.foxes, hour, [club.mia]) }
    club.join(club.foxes, 9, [club.mia])
    if left is some(hour) and next != hour { club.leave(club.foxes, hour, [club.mia]) }
    before = club.day_of(club.mia).itinerary

    owls_form(club, each("08:00", "09:00", "11:00"), ["Mia"]).click("Save")
    stays = club.day_of(club.mia).itinerary.stays
    match stays.find_where(stay => stay.group_id == club.owls) {
      some(i) => expect stays[i].left == stays.get(i + 1)?.joined
      none => expect stays == before.stays and left is not none and left != next
    }
  })
}
