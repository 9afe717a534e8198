// Adding a tag by the list or by a button.
import test_tabs { BrowserTab, css }
import server/scenarios
import ../club { Club, add_child, small_club }
import ../main { play }

with scenarios, test_tabs

const new_text = "What happened?"
const options = "[role=option]"

// Elif, Mia and Leo are in Foxes, and so are any others that are named.
fn foxes_with(others: [(Str, Str)] = []) -> Club {
  club = small_club()
  added = others.map(((first, last)) => add_child(club.supervisor, first, last, club.foxes, []))
  elif = add_child(club.supervisor, "Elif", "Demir", club.foxes, [])
  club.join(club.foxes, 9, added + [elif, club.mia, club.leo])
  club
}

fn open_foxes(club: Club) -> BrowserTab {
  club.ivo.open_tab("/days/2027-03-01/groups/{club.foxes}")
}

// This stands for Home or End, which would need Chromium.
fn cross_words(tab: BrowserTab, field: Str, arrow: Str) {
  for _ in "Leo raced".chars { tab.press_in(field, arrow) }
}

// Types an @ before “Leo raced”, in a new moment or in an edit. It gives the field's label too.
fn mark_leo(club: Club) -> (BrowserTab, Text) {
  is_edit = each(true, false)
  if is_edit { club.write(club.foxes, 10, "Leo raced") }
  tab = open_foxes(club)
  if is_edit { tab.click("Edit the moment at 10:00") } else { tab.type(new_text, "Leo raced") }
  field: Text = if is_edit { "Corrected text" } else { new_text }
  cross_words(tab, field, "left")
  tab.press("@")
  (tab, field)
}

// The button is in the form that has this field. An open list would cover it.
fn press_button(tab: BrowserTab, field: Str, name: Str) {
  tab.press("escape")
  within = if field == new_text { ".stack > .moment-form" } else { ".timeline" }
  tab.click(css("{within} .tag-button", text: "@{name}"))
}

test "tagging Mia keeps the tag that an @ has just made of Leo's name" {
  play(() => {
    club = foxes_with()
    (tab, field) = mark_leo(club)
    tab.press("escape")
    cross_words(tab, field, "right")
    press_button(tab, field, "Mia")
    expect tab.value(field) == "@Leo raced @Mia "
    tab.click(if field == new_text { "Add moment" } else { "Save" })
    club.release()
    diary = club.ann.open_tab("/diaries/{club.mia}/2027-03-01")
    expect diary.texts(css(".chapter .prose")) == ["A friend raced Mia"]
  })
}

type Way = tab_key | list | button

test "choosing the child whom a tag already names doesn't repeat the name" {
  play(() => {
    (tab, field) = mark_leo(foxes_with())
    expect tab.texts(css(options)) == ["Leo Berg", "Elif Demir", "Mia Keller", "Zoe Rossi"]
    match each(Way.all) {
      :tab_key => tab.press("tab")
      :list => tab.click(css(options, text: "Leo Berg"))
      :button => press_button(tab, field, "Leo")
    }

    expect tab.value(field) == "@Leo raced"
  })
}

test "a button leaves a whole tag that begins its child's name, and the list replaces it" {
  play(() => {
    tab = open_foxes(foxes_with([("Leonie", "Frei")]))
    for (typed, expected) in [
      ("Well done @Leo", "Well done @Leo @Leonie "),
      ("Well done @Leon", "Well done @Leonie "),
    ] {
      tab.type(new_text, typed)
      press_button(tab, new_text, "Leonie")
      expect tab.value(new_text) == expected
    }

    tab.type(new_text, "@Leo")
    tab.click(css(options, text: "Leonie Frei"))
    expect tab.value(new_text) == "@Leonie "
  })
}

test "Tab keeps a whole tag, even if its child wasn't there and a likelier one was" {
  play(() => {
    club = foxes_with([("Ruben", "Frei")])
    _ = add_child(club.supervisor, "Ben", "Roth", club.owls, [])
    tab = open_foxes(club)
    tab.type(new_text, "Tears at the top for @Ben")
    tab.press("tab")
    expect tab.value(new_text) == "Tears at the top for @Ben "
  })
}
