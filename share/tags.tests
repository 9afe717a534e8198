const club: List<NamedChild> = [
  NamedChild { id: "mia", first_name: "Mia", last_name: "Hill" },
  NamedChild { id: "leo-b", first_name: "Leo", last_name: "Berg" },
  NamedChild { id: "leo-r", first_name: "Leo", last_name: "Rossi" },
  NamedChild { id: "zoe", first_name: "Zoë", last_name: "O'Neill" },
  NamedChild { id: "anna", first_name: "Anna", last_name: "Marie" },
  NamedChild { id: "anna-m", first_name: "Anna Marie", last_name: "Roth" },
  NamedChild { id: "jo", first_name: "J.J.", last_name: "Park Jr." },
]

fn read(text: Str) -> List<Piece> { Roster(club).read(text) }
fn untagged(text: Str) -> List<Text> { Roster(club).untagged_names(read(text)) }

test "a tag takes the longest name that fits, in any case and with or without accents" {
  expect read("@Mia's turn") == [:tag("mia"), :words("'s turn")]
  expect read("Go @mia hill!") == [:words("Go "), :tag("mia"), :words("!")]
  expect read("@Leo Berg/@zoe") == [:tag("leo-b"), :words("/"), :tag("zoe")]
  expect read("@Anna Marie") == [:tag("anna")]
  expect read("@Anna Marie Roth") == [:tag("anna-m")]
  expect read("and@Mia") == [:words("and"), :tag("mia")]
}

test "a tag that fits nobody, or several children, is refused" {
  expect read("@Miah fell") fails BadTag.unknown("Miah")
  expect read("@Mia-Lou fell") fails BadTag.unknown("Mia-Lou")
  expect read("@Leo fell") fails BadTag.ambiguous("Leo")
  expect read("@Anna fell") fails BadTag.ambiguous("Anna")
}

test "an @ that begins no name is just text" {
  text = each("lunch @ noon", "lunch @12", "@")
  expect read(text) == [:words(text)]
}

test "names that aren't tagged are noticed" {
  expect untagged("@Mia followed leo, and Zoe's hat flew off.") == ["leo", "Zoe"]
  expect untagged("@Mia Hill went down the hill.") == []
  expect untagged("The Rossi twins, from Miami.") == ["Rossi"]
}

test "a last name is noticed in a script that has no capitals" {
  roster = Roster([NamedChild { id: "yuki", first_name: "ゆき", last_name: "田中" }])
  expect roster.untagged_names(roster.read("田中 @ゆき won.")) == ["田中"]
}

type Position = Int where 0 <= it < 7

table Filler | text: Str {
  space      | " "
  comma      | ", "
  possessive | "'s hat "
  emoji      | "⛷️ "
}

test "what's written for editing reads back as the same tags" (parts: List<(Position, Filler)>) {
  var pieces = List<Piece>()
  for (position, filler) in parts {
    pieces.append([:tag(club[position].id), :words(filler.text)])
  }

  expect read(Roster(club).write(pieces)) == pieces
}

table Pupil  | first_name: Str | last_name: Str {
  plain      | "Mia"           | "Keller"
  accented   | "Zoë"           | "Émond"
  apostrophe | "Liam"          | "O'Neill"
  hyphenated | "Anna-Lina"     | "Frei-Roth"
  two_words  | "Mia Rose"      | "Da Silva"
  cyrillic   | "Оля"           | "Петрова"
  hebrew     | "נועה"          | "ברקוביץ"
  devanagari | "मीरा"          | "शर्मा"
  han        | "蓮"            | "林"
  hangul     | "솔"            | "김"
  one_letter | "Ý"             | "Nguyễn"
}

fn Pupil.named(self) -> NamedChild {
  NamedChild { id: "child", first_name: @first_name, last_name: @last_name }
}

table Gap        | text: Str {
  space          | " "
  two_spaces     | "  "
  no_break_space | "\u{a0}"
}

// Doubles one letter. Only a capital marks a word that's in no name as a name, so this leaves the
// scripts that have none alone.
fn misspelled(name: Str, position: u8) -> Text {
  letters = unicode.char_indices(name).list().filter(((_, c)) => unicode.is_lower(c))
  if letters.is_empty() { return name }
  (at, c) = letters[position % letters.size]
  "{name[..at]}{c}{name[at..]}"
}

test "whatever a tag leaves of the last name that follows it is pointed out" (
  pupil: Pupil,
  gap: Gap,
  slip: u8?,
  filler: Filler,
) {
  child = pupil.named()
  roster = Roster([child])
  last_name = slip.map(position => misspelled(child.last_name, position)) else child.last_name
  pieces = roster.read("@{child.first_name}{gap.text}{last_name}{filler.text}")
  if pieces == [:tag("child"), :words(filler.text)] { return }
  warned = roster.untagged_names(pieces)
  expect not warned.is_empty() and warned.all(word => last_name.contains(word))
}

test "what ordinarily follows a tag isn't taken for a last name" {
  rest = each(" led.", ". Then lunch.", " \nThen lunch.", ", Queen of the snow", " I'll say", " ⛷️")
  expect untagged("Well done @Mia{rest}") == []
}

// Each character that Unicode calls an emoji, in each form that it may take.
fn all_emoji() -> List<Text> {
  var found = List<Text>()
  for range in (unicode.property_ranges("Emoji") else never).chunks(2) {
    for code in range[0]..=range[1] {
      c = Char(u32(code))
      endings: List<Text> = if c is '0'..='9' | '#' | '*' {
        ["\u{fe0f}\u{20e3}", "\u{20e3}", "\u{fe0f}"]
      } else {
        ["", "\u{fe0f}", "\u{fe0e}", "🏽", "\u{200d}♀\u{fe0f}"]
      }

      for ending in endings { found.push("{c}{ending}") }
    }
  }

  found
}

test "a name is pointed out, and a tag is read, whichever emoji it touches" {
  child = each(Pupil.plain, Pupil.devanagari, Pupil.han).named()
  roster = Roster([child])
  for emoji in all_emoji() {
    for name in [child.first_name, child.last_name] {
      for text in ["{emoji}{name} fell", "Go {name}{emoji}", "Go{emoji}{name}{emoji}go"] {
        expect (text, roster.untagged_names([:words(text)])) == (text, [name])
      }
    }

    expect roster.read("{emoji}@{child.first_name}{emoji}")
      == [:words(emoji), :tag("child"), :words(emoji)]
  }
}

test "a first or last name is pointed out, however short it is" {
  child = each(Pupil.all).named()
  name = each(copy child.first_name, copy child.last_name)
  warned = Roster([child]).untagged_names([:words("Today {name} fell.")])
  expect not warned.is_empty() and warned.all(word => name.contains(word))
}

test "an initial isn't pointed out, in any alphabet" {
  initial = each("A", "É", "Я", "א", "2")
  (first_name, last_name) = each<(Text, Text)>(
    ("Mia", "Keller {initial}"),
    ("Mia", initial),
    ("Mia {initial}", "Keller"),
    ("{initial}.{initial}.", "Keller"),
  )
  roster = Roster([NamedChild { id: "mia", first_name, last_name }])
  text: Text = "{initial} great run, ⛷️{initial}. @{first_name} {last_name} {initial}"
  expect roster.untagged_names(roster.read(text)) == []
}

// Names and text are drawn from the same few words, so that they often run into each other.
type Word = ava | rose | a
type DrawnName { first: Word, middle: Word?, last: Word, suffix: Word? }
type DrawnPiece = child(u8) | word(Word) | comma

// A child's id is their position. Whoever has the full name of an earlier child gets an initial.
fn club_of(names: [DrawnName]) -> List<NamedChild> {
  var children = List<NamedChild>()
  for i, name in names {
    var child = NamedChild {
      id: "{i}",
      first_name: one_or_two(name.first, name.middle),
      last_name: one_or_two(name.last, name.suffix),
    }

    if children.any(other => other.full_name() == child.full_name()) { child.last_name += " x{i}" }
    children.push(child)
  }

  children
}

fn one_or_two(first: Word, second: Word?) -> Text {
  if second is some(word) { "{first.name} {word.name}" } else { first.name }
}

fn typed(children: [NamedChild], drawn: [DrawnPiece]) -> Text {
  drawn
    .map(piece => match piece {
      :child(number) => " @{children[number % children.size].full_name()}"
      :word(word) => " {word.name}"
      :comma => Text(",")
    })
    .join("")
}

// A diary shows any number of spaces as one.
fn as_shown(pieces: [Piece]) -> List<Text> {
  pieces.flat_map(piece => match piece {
    :words(words) => unicode.words(words).map(word => Text(word))
    :tag(id) => [Text("<{id}>")]
  })
}

test "an edit keeps every tag and word, whoever has been renamed or has joined the club since" (
  first: (DrawnName, DrawnName?),
  others: List<(DrawnName, DrawnName?)>,
  newcomers: List<DrawnName>,
  drawn: List<DrawnPiece>,
) {
  renamings = [first] + others
  then = club_of(renamings.map(((name, _)) => name))
  now = club_of(renamings.map(((name, new_name)) => new_name else name) + newcomers)
  saved = Roster(then).read(typed(then, drawn)) catch :ambiguous(_) { return }
  expect Roster(then).read(Roster(then).write(saved)) == saved
  expect as_shown(Roster(now).read(Roster(now).write(saved))) == as_shown(saved)
}

test "any text is either read or refused" (text: Text) {
  _ = untagged("@{text}") catch _ { [] }
}

table Fragment | text: Str {
  at           | "@"
  tagged       | "@Mia"
  namesake     | "@leo"
  accented     | "@ZOË"
  opening      | "@Anna Marie"
  initials     | "@J.J."
  stranger     | "@Émile"
  last_name    | " Berg"
  other_last   | " Roth"
  letter       | "é"
  hyphen       | "-"
  stop         | "."
  space        | " "
}

// Words reach every family as they were typed.
test "a name that follows an @ is never left in the words" (fragments: List<Fragment>) {
  pieces = read(fragments.map(fragment => fragment.text).join("")) catch _ { return }
  for piece in pieces {
    :words(words) = piece else continue
    for rest in words.split('@').list()[1..] {
      expect rest.chars.first() is not some(c) or not unicode.is_letter(c)
    }
  }

  names = fragments.count(fragment => fragment.text.size > 1 and fragment.text.starts_with("@"))
  expect pieces.count(piece => piece is :tag(_)) == names
  expect read(Roster(club).write(pieces)) == pieces
}
