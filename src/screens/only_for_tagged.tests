// Moments that are only for the tagged children's families.
import test_tabs { BrowserTab, css }
import server/scenarios { wait }
import ../children
import ../club { Club, add_child, small_club }
import ../main { play }
import ./tabs {
  board_address, box, diary_lines, edited_text_field, open_group, review_address, text_field,
  time_field,
}

with scenarios, test_tabs

const mark = "Not shared with the whole group"
const told_by_ivo = "09:00–15:00 · told by ivo"
const told_by_both = "09:00–15:00 · told by ivo and una"
const chairlift = "10:00 We rode the big chairlift."
const tears = "cried at the top, but skied down in the end."

// Mia, Leo and Noah are in Foxes 09:00–15:00, and Noah is Leo's brother. Ivo has written a moment
// for everyone, and Una one that's only for Leo's family.
data FoxesDay { club: Club, noah: Text }

fn foxes_day() -> FoxesDay {
  club = small_club()
  leo = club.supervisor.send(Server.children.list()).first_where(it => it.id == club.leo) else never
  noah = add_child(club.supervisor, "Noah", "Berg", club.foxes, leo.details.guardian_ids)
  club.join(club.foxes, 9, [club.mia, club.leo, noah])
  club.leave(club.foxes, 15, [club.mia, club.leo, noah])
  club.write(club.foxes, 10, "We rode the big chairlift.")
  club.write_for_tagged(club.foxes, 11, "@Leo {tears}")
  FoxesDay { club, noah }
}

test "Leo's diary has the moment, marked, and Mia's and his brother's show no sign of it" {
  play(() => {
    FoxesDay { club, noah } = foxes_day()
    club.release()
    expect diary_lines(club.bob, club.leo) == [told_by_both, chairlift, "11:00 Leo {tears} {mark}"]
    expect diary_lines(club.ann, club.mia) == [told_by_ivo, chairlift]
    expect diary_lines(club.bob, noah) == [told_by_ivo, chairlift]

    covers = css(".tile blockquote, .tile .read-on")
    quote: Text = "We rode the big chairlift."
    expect club.bob.open_tab("/").texts(covers) == [quote, "Read 2 moments", quote, "Read 1 moment"]
    expect club.ann.open_tab("/").texts(covers) == [quote, "Read 1 moment"]
  })
}

test "all the staff see it marked, as Leo's mention, and not in Mia's preview" {
  play(() => {
    club = foxes_day().club
    reader = each(copy club.ivo, copy club.supervisor)
    tab = open_group(reader, club.foxes)
    expect tab.texts(css(".timeline > li:not(.news)"))
      == ["{chairlift} ivo · in 3 diaries", "11:00 Leo {tears} {mark} una · in 1 diary"]
    expect tab.texts(css(".roll strong")) == ["Leo Berg", "Mia Keller", "Noah Berg"]
    expect tab.texts(css(".roll .badge")) == ["1 mention", "No mention", "No mention"]
    expect diary_lines(reader, club.mia) == [told_by_ivo, chairlift]

    tab.visit(board_address())
    expect tab.texts(css(".latest")) == ["Leo {tears} {mark}"]
  })
}

test "the review points out such a moment if none of the children that it tags was there" {
  play(() => {
    club = foxes_day().club
    club.write_for_tagged(club.foxes, 12, "We waved at @Zoe.")
    club.write_for_tagged(club.foxes, 13, "@Mia waved at @Zoe.")
    club.write(club.foxes, 14, "We waved at @Zoe.")
    tab = open_group(club.supervisor, club.foxes)
    expect tab.texts(css(".timeline .muted"))[2..]
      == ["una · in 0 diaries", "una · in 1 diary", "ivo · in 3 diaries"]
    tab.visit(review_address())
    expect tab.texts(css(".warning-card h2")) == ["No personal mention yet", "Moments in no diary"]
    expect tab.texts(css(".warning-card ul")) == ["Noah Berg · Foxes", "Skiing at 12:00 · Foxes"]
  })
}

fn fill_in_and_tick(tab: BrowserTab, time: Str, text: Str) {
  tab.type(time_field, time)
  tab.type(text_field, text)
  tab.click(box)
}

test "the box starts clear for each new moment" {
  play(() => {
    club = foxes_day().club
    tab = open_group(club.una, club.foxes)
    expect not tab.is_checked(box)
    fill_in_and_tick(tab, "12:00", "@Leo lost a glove.")
    tab.click("Add moment")
    expect not tab.is_checked(box)
    tab.type(time_field, "13:00")
    tab.type(text_field, "@Leo found it.")
    tab.click("Add moment")
    expect club.sheet().moments.map(moment => moment.writing.is_only_for_tagged)
      == [false, true, true, false]
  })
}

test "two tagged children's families each read it with their own child's name" {
  play(() => {
    FoxesDay { club, noah } = foxes_day()
    tab = open_group(club.ivo, club.foxes)
    fill_in_and_tick(tab, "12:00", "@Mia and @Leo bumped helmets.")
    tab.click("Add moment")
    club.release()
    expect diary_lines(club.ann, club.mia)
      == [told_by_ivo, chairlift, "12:00 Mia and a friend bumped helmets. {mark}"]
    expect diary_lines(club.bob, club.leo).last() == "12:00 A friend and Leo bumped helmets. {mark}"
    expect diary_lines(club.bob, noah) == [told_by_ivo, chairlift]
  })
}

const edit_box = ".timeline input[type=checkbox]"
const no_tag = "Tag at least one child with @, or clear “{box}”."

test "with no tag it's refused, and the form keeps the words and the tick" {
  play(() => {
    club = foxes_day().club
    before = club.sheet().moments
    tab = open_group(club.una, club.foxes)
    if each(true, false) {
      fill_in_and_tick(tab, "12:00", "Leo lost a glove.")
      tab.click("Add moment")
      expect tab.value(text_field) == "Leo lost a glove." and tab.is_checked(box)
    } else {
      tab.click("Edit the moment at 11:00")
      tab.type(edited_text_field, "Tears at the top.")
      tab.click("Save")
      expect tab.value(edited_text_field) == "Tears at the top." and tab.is_checked(css(edit_box))
    }

    expect tab.is_visible(no_tag) and club.sheet().moments == before
  })
}

test "an edit keeps the box as it was, until it's cleared" {
  play(() => {
    FoxesDay { club, noah } = foxes_day()
    tab = open_group(club.una, club.foxes)
    tab.click("Edit the moment at 11:00")
    tab.type(css(".timeline input[type=time]"), "11:15")
    tab.click("Save")
    expect diary_lines(club.una, club.leo).last() == "11:15 Leo {tears} {mark}"
    for id in [club.mia, noah] { expect diary_lines(club.una, id) == [told_by_ivo, chairlift] }

    tab.click("Edit the moment at 11:15")
    tab.click(css(edit_box))
    tab.click("Save")
    club.release()
    expect diary_lines(club.bob, club.leo) == [told_by_both, chairlift, "11:15 Leo {tears}"]
    for (guardian, id) in [(copy club.ann, copy club.mia), (copy club.bob, noah)] {
      expect diary_lines(guardian, id) == [told_by_both, chairlift, "11:15 A friend {tears}"]
    }
  })
}

test "a supervisor's tick isn't undone by an edit that the author had already begun" {
  play(() => {
    club = foxes_day().club
    club.write(club.foxes, 12, "@Mia wept.")
    (authors, supervisors) =
      (open_group(club.ivo, club.foxes), open_group(club.supervisor, club.foxes))
    authors.click("Edit the moment at 12:00")
    authors.type(edited_text_field, "@Mia sobbed.")
    supervisors.click("Edit the moment at 12:00")
    supervisors.click(css(edit_box))
    supervisors.click("Save")
    wait(each(0s, 15s))  // The author's page has followed the change, or not yet.

    // The first press is stopped, to show them the change.
    authors.click("Save")
    authors.click("Save")
    expect diary_lines(club.ivo, club.mia).last() == "12:00 Mia sobbed. {mark}"
    expect club.day_of(club.leo).moment_count == 2
  })
}

test "words that come back after a reload come back with their tick" {
  play(() => {
    club = foxes_day().club
    tab = open_group(club.una, club.foxes)
    fill_in_and_tick(tab, "12:00", "@Leo lost a glove.")
    tab.reload()
    expect tab.value(text_field) == "@Leo lost a glove." and tab.is_checked(box)
  })
}

test "while the box is ticked, the form speaks only of the tagged children's families" {
  play(() => {
    club = foxes_day().club
    tab = open_group(club.ivo, club.foxes)
    absent = "Not in this group at that time: Zoe. The name is hidden, but their diary won't have this moment."
    (text, expected) = each<(Text, List<Text>)>(
      ("@Leo fell.", ["Only Leo's family reads: Leo fell."]),
      (
        "@Mia met @Leo.",
        ["Only the families of Leo and Mia get this. Leo's reads: A friend met Leo."],
      ),
      ("@Mia met @Zoe.", ["Only Mia's family reads: Mia met a friend.", absent]),
      (
        "@Zoe fell.",
        ["No tagged child is in this group at that time, so no diary would have this.", absent],
      ),
      (
        "@Leo met Mia.",
        [
          "Only Leo's family reads: Leo met Mia.",
          "Not tagged: Mia. The tagged children's families will read the name, unless it has an @ before it.",
        ],
      ),
    )
    fill_in_and_tick(tab, "12:00", text)
    expect tab.texts(css(".moment-form > p")) == expected
    tab.click(box)
    expect tab.has_text(css(".preview"), "Other families read:")

    tab.click(box)
    tab.click("Add moment")
    expect club.sheet().moments.size == 3 and not tab.screen().contains("Other families")
  })
}
