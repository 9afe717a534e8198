// Adding a tag by the list or by a button.
import test_tabs { BrowserTab, css }
import server/scenarios
import ../club { Club, add_child, small_club }
import ../main { play }
import ./tabs { edited_text_field, open_diary, open_group, text_field, time_field }

with scenarios, test_tabs

const options = "[role=option]"

// Elif, Mia and Leo are in Foxes, and so are any others that are named.
fn foxes_with(others: [(Str, Str)] = []) -> Club {
  club = small_club()
  added = others.map(((first, last)) => add_child(club.supervisor, first, last, club.foxes, []))
  elif = add_child(club.supervisor, "Elif", "Demir", club.foxes, [])
  club.join(club.foxes, 9, added + [elif, club.mia, club.leo])
  club
}

// This stands for Home or End, which would need Chromium.
fn cross_words(tab: BrowserTab, field: Str, arrow: Str) {
  for _ in "Leo raced".chars { tab.press_in(field, arrow) }
}

// Types an @ before “Leo raced”, in a new moment or in an edit. It gives the field's label too.
fn mark_leo(club: Club) -> (BrowserTab, Text) {
  is_edit = each(true, false)
  if is_edit { club.write(club.foxes, 10, "Leo raced") }
  tab = open_group(club.ivo, club.foxes)
  if is_edit { tab.click("Edit the moment at 10:00") } else { tab.type(text_field, "Leo raced") }
  field: Text = if is_edit { edited_text_field } else { text_field }
  cross_words(tab, field, "left")
  tab.press("@")
  (tab, field)
}

// The button is in the form that has this field. An open list would cover it.
fn press_button(tab: BrowserTab, field: Str, name: Str) {
  tab.press("escape")
  within = if field == text_field { ".stack > .moment-form" } else { ".timeline" }
  tab.click(css("{within} .tag-button", text: "@{name}"))
}

test "an instructor tags one child from the list and one by a button" {
  play(() => {
    club = small_club()
    club.join(club.foxes, 9, [club.mia, club.leo])
    tab = open_group(club.ivo, club.foxes)
    expect tab.texts(css(".tag-button.waiting")) == ["@Leo", "@Mia"]
    tab.type(text_field, "@mi")
    tab.click(css("[role=option]", text: "Mia Keller"))
    expect tab.value(text_field) == "@Mia "
    tab.type(text_field, "@Mia raced")
    tab.click("Tag Leo")
    expect tab.texts(css(".preview q")) == ["A friend raced a friend"]
    tab.type(time_field, "10:20")
    tab.click("Milestone")
    tab.click("Add moment")

    expect tab.value(text_field) == "" and tab.count(css(".tag-button.waiting")) == 0
    expect tab.texts(css(".timeline mark")) == ["Mia", "Leo"]
    expect club.sheet().moments[0].writing.kind is :milestone
  })
}

test "a tag's button finishes that child's name, but doesn't replace another's" {
  play(() => {
    club = small_club()
    club.join(club.foxes, 9, [club.mia, club.leo])
    tab = open_group(club.ivo, club.foxes)
    (typed, expected) = each(("@le", "@Leo "), ("@Mia,", "@Mia, @Leo "))
    tab.type(text_field, typed)
    tab.press("escape")
    tab.click("Tag Leo")
    expect tab.value(text_field) == expected
  })
}

test "tagging Mia keeps the tag that an @ has just made of Leo's name" {
  play(() => {
    club = foxes_with()
    (tab, field) = mark_leo(club)
    tab.press("escape")
    cross_words(tab, field, "right")
    press_button(tab, field, "Mia")
    expect tab.value(field) == "@Leo raced @Mia "
    tab.click(if field == text_field { "Add moment" } else { "Save" })
    club.release()
    diary = open_diary(club.ann, club.mia)
    expect diary.texts(css(".chapter .prose")) == ["A friend raced Mia"]
  })
}

type Way = tab_key | list | button

test "choosing the child whom a tag already names doesn't repeat the name" {
  play(() => {
    (tab, field) = mark_leo(foxes_with())
    expect tab.texts(css(options)) == ["Leo Berg", "Elif Demir", "Mia Keller", "Zoe Rossi"]
    match each(Way.all) {
      :tab_key => tab.press("tab")
      :list => tab.click(css(options, text: "Leo Berg"))
      :button => press_button(tab, field, "Leo")
    }

    expect tab.value(field) == "@Leo raced"
  })
}

test "a button leaves a whole tag that begins its child's name, and the list replaces it" {
  play(() => {
    club = foxes_with([("Leonie", "Frei")])
    tab = open_group(club.ivo, club.foxes)
    for (typed, expected) in [
      ("Well done @Leo", "Well done @Leo @Leonie "),
      ("Well done @Leon", "Well done @Leonie "),
    ] {
      tab.type(text_field, typed)
      press_button(tab, text_field, "Leonie")
      expect tab.value(text_field) == expected
    }

    tab.type(text_field, "@Leo")
    tab.click(css(options, text: "Leonie Frei"))
    expect tab.value(text_field) == "@Leonie "
  })
}

test "Tab keeps a whole tag, even if its child wasn't there and a likelier one was" {
  play(() => {
    club = foxes_with([("Ruben", "Frei")])
    _ = add_child(club.supervisor, "Ben", "Roth", club.owls, [])
    tab = open_group(club.ivo, club.foxes)
    tab.type(text_field, "Tears at the top for @Ben")
    tab.press("tab")
    expect tab.value(text_field) == "Tears at the top for @Ben "
  })
}
