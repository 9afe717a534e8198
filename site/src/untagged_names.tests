import ../../share/tag_syntax { Filler, Roster, club }

fn untagged(text: Str, children: [NamedChild] = club) -> List<Text> {
  NameFinder(children).untagged_in(Roster(children).read(text))
}

test "names that aren't tagged are noticed" {
  expect untagged("@Mia followed leo, and Zoe's hat flew off.") == ["leo", "Zoe"]
  expect untagged("@Mia Hill went down the hill.") == []
  expect untagged("The Rossi twins, from Miami.") == ["Rossi"]
}

test "a last name is noticed in a script that has no capitals" {
  yuki = NamedChild { id: "yuki", first_name: "ゆき", last_name: "田中" }
  expect untagged("田中 @ゆき won.", [yuki]) == ["田中"]
}

table Pupil  | first_name: Str | last_name: Str {
  plain      | "Mia"           | "Keller"
  accented   | "Zoë"           | "Émond"
  apostrophe | "Liam"          | "O'Neill"
  hyphenated | "Anna-Lina"     | "Frei-Roth"
  two_words  | "Mia Rose"      | "Da Silva"
  cyrillic   | "Оля"           | "Петрова"
  hebrew     | "נועה"          | "ברקוביץ"
  devanagari | "मीरा"          | "शर्मा"
  han        | "蓮"            | "林"
  hangul     | "솔"            | "김"
  one_letter | "Ý"             | "Nguyễn"
}

fn Pupil.named(self) -> NamedChild {
  NamedChild { id: "child", first_name: @first_name, last_name: @last_name }
}

table Gap        | text: Str {
  space          | " "
  two_spaces     | "  "
  no_break_space | "\u{a0}"
}

// Doubles one letter. Only a capital marks a word that's in no name as a name, so this leaves the
// scripts that have none alone.
fn misspelled(name: Str, position: u8) -> Text {
  letters = unicode.char_indices(name).list().filter(((_, c)) => unicode.is_lower(c))
  if letters.is_empty() { return name }
  (at, c) = letters[position % letters.size]
  "{name[..at]}{c}{name[at..]}"
}

test "whatever a tag leaves of the last name that follows it is pointed out" (
  pupil: Pupil,
  gap: Gap,
  slip: u8?,
  filler: Filler,
) {
  child = pupil.named()
  last_name = slip.map(position => misspelled(child.last_name, position)) else child.last_name
  pieces = Roster([child]).read("@{child.first_name}{gap.text}{last_name}{filler.text}")
  if pieces == [:tag("child"), :words(filler.text)] { return }
  warned = NameFinder([child]).untagged_in(pieces)
  expect not warned.is_empty() and warned.all(word => last_name.contains(word))
}

test "what ordinarily follows a tag isn't taken for a last name" {
  rest = each(" led.", ". Then lunch.", " \nThen lunch.", ", Queen of the snow", " I'll say", " ⛷️")
  expect untagged("Well done @Mia{rest}") == []
}

// Each character that Unicode calls an emoji, in each form that it may take.
fn all_emoji() -> List<Text> {
  var found = List<Text>()
  for range in (unicode.property_ranges("Emoji") else never).chunks(2) {
    for code in range[0]..=range[1] {
      c = Char(u32(code))
      endings: List<Text> = if c is '0'..='9' | '#' | '*' {
        ["\u{fe0f}\u{20e3}", "\u{20e3}", "\u{fe0f}"]
      } else {
        ["", "\u{fe0f}", "\u{fe0e}", "🏽", "\u{200d}♀\u{fe0f}"]
      }

      for ending in endings { found.push("{c}{ending}") }
    }
  }

  found
}

test "a name is pointed out, and a tag is read, whichever emoji it touches" {
  child = each(Pupil.plain, Pupil.devanagari, Pupil.han).named()
  (roster, finder) = (Roster([child]), NameFinder([child]))
  for emoji in all_emoji() {
    for name in [child.first_name, child.last_name] {
      for text in ["{emoji}{name} fell", "Go {name}{emoji}", "Go{emoji}{name}{emoji}go"] {
        expect (text, finder.untagged_in([:words(text)])) == (text, [name])
      }
    }

    expect roster.read("{emoji}@{child.first_name}{emoji}")
      == [:words(emoji), :tag("child"), :words(emoji)]
  }
}

test "a first or last name is pointed out, however short it is" {
  child = each(Pupil.all).named()
  name = each(copy child.first_name, copy child.last_name)
  warned = NameFinder([child]).untagged_in([:words("Today {name} fell.")])
  expect not warned.is_empty() and warned.all(word => name.contains(word))
}

test "an initial isn't pointed out, in any alphabet" {
  initial = each("A", "É", "Я", "א", "2")
  (first_name, last_name) = each<(Text, Text)>(
    ("Mia", "Keller {initial}"),
    ("Mia", initial),
    ("Mia {initial}", "Keller"),
    ("{initial}.{initial}.", "Keller"),
  )
  text: Text = "{initial} great run, ⛷️{initial}. @{first_name} {last_name} {initial}"
  expect untagged(text, [NamedChild { id: "mia", first_name, last_name }]) == []
}

test "any text is either read or refused" (text: Text) {
  _ = untagged("@{text}") catch _ { [] }
}
