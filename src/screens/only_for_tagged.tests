// Moments that are only for the tagged children's families.
import test_tabs { BrowserTab, css }
import server/scenarios { TestClient }
import ../children
import ../club { Club, add_child, small_club }
import ../main { play }

with scenarios, test_tabs

const mark = "Not shared with the whole group"
const chairlift = "10:00 We rode the big chairlift."
const tears = "cried at the top, but skied down in the end."

// Mia, Leo and Noah are in Foxes 09:00–15:00, and Noah is Leo's brother. Ivo has written a moment
// for everyone, and Una one that's only for Leo's family.
data FoxesDay { club: Club, noah: Text }

fn foxes_day() -> FoxesDay {
  club = small_club()
  leo = club.supervisor.send(Server.children.list()).first_where(it => it.id == club.leo) else never
  noah = add_child(club.supervisor, "Noah", "Berg", club.foxes, leo.details.guardian_ids)
  club.join(club.foxes, 9, [club.mia, club.leo, noah])
  club.leave(club.foxes, 15, [club.mia, club.leo, noah])
  club.write(club.foxes, 10, "We rode the big chairlift.")
  club.write_for_tagged(club.foxes, 11, "@Leo {tears}")
  FoxesDay { club, noah }
}

fn open_foxes(club: Club, instructor: TestClient) -> BrowserTab {
  instructor.open_tab("/days/2027-03-01/groups/{club.foxes}")
}

// Who the diary is told by, and then its moments.
fn diary(reader: TestClient, child_id: Str) -> List<Text> {
  tab = reader.open_tab("/diaries/{child_id}/2027-03-01")
  tab.texts(css(".chapter hgroup p, .chapter li"))
    .map(line => Text(line.strip_prefix("09:00–15:00 · ") else line))
}

test "Leo's diary has the moment, marked, and Mia's and his brother's show no sign of it" {
  play(() => {
    FoxesDay { club, noah } = foxes_day()
    club.release()
    expect diary(club.bob, club.leo)
      == ["told by ivo and una", chairlift, "11:00 Leo {tears} {mark}"]
    expect diary(club.ann, club.mia) == ["told by ivo", chairlift]
    expect diary(club.bob, noah) == ["told by ivo", chairlift]

    covers = css(".tile blockquote, .tile .read-on")
    quote: Text = "We rode the big chairlift."
    expect club.bob.open_tab("/").texts(covers) == [quote, "Read 2 moments", quote, "Read 1 moment"]
    expect club.ann.open_tab("/").texts(covers) == [quote, "Read 1 moment"]
  })
}

test "all the staff see it marked, as Leo's mention, and not in Mia's preview" {
  play(() => {
    club = foxes_day().club
    reader = each(copy club.ivo, copy club.supervisor)
    tab = open_foxes(club, reader)
    expect tab.texts(css(".timeline > li:not(.news)"))
      == ["{chairlift} ivo · in 3 diaries", "11:00 Leo {tears} {mark} una · in 1 diary"]
    expect tab.texts(css(".roll strong")) == ["Leo Berg", "Mia Keller", "Noah Berg"]
    expect tab.texts(css(".roll .badge")) == ["1 mention", "No mention", "No mention"]
    expect diary(reader, club.mia) == ["told by ivo", chairlift]

    tab.visit("/days/2027-03-01")
    expect tab.texts(css(".latest")) == ["Leo {tears} {mark}"]
  })
}

test "the review points out such a moment if none of the children that it tags was there" {
  play(() => {
    club = foxes_day().club
    club.write_for_tagged(club.foxes, 12, "We waved at @Zoe.")
    club.write_for_tagged(club.foxes, 13, "@Mia waved at @Zoe.")
    club.write(club.foxes, 14, "We waved at @Zoe.")
    tab = open_foxes(club, club.supervisor)
    expect tab.texts(css(".timeline .muted"))[2..]
      == ["una · in 0 diaries", "una · in 1 diary", "ivo · in 3 diaries"]
    tab.visit("/days/2027-03-01/review")
    expect tab.texts(css(".check h2")) == ["No personal mention yet", "Moments in no diary"]
    expect tab.texts(css(".check ul")) == ["Noah Berg · Foxes", "Skiing at 12:00 · Foxes"]
  })
}
