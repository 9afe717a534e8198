pub const club: List<NamedChild> = [
  NamedChild { id: "mia", first_name: "Mia", last_name: "Hill" },
  NamedChild { id: "leo-b", first_name: "Leo", last_name: "Berg" },
  NamedChild { id: "leo-r", first_name: "Leo", last_name: "Rossi" },
  NamedChild { id: "zoe", first_name: "Zoë", last_name: "O'Neill" },
  NamedChild { id: "anna", first_name: "Anna", last_name: "Marie" },
  NamedChild { id: "anna-m", first_name: "Anna Marie", last_name: "Roth" },
  NamedChild { id: "jo", first_name: "J.J.", last_name: "Park Jr." },
]

fn read(text: Str) -> List<Piece> { Roster(club).read(text) }

test "a tag takes the longest name that fits, in any case and with or without accents" {
  expect read("@Mia's turn") == [:tag("mia"), :words("'s turn")]
  expect read("Go @mia hill!") == [:words("Go "), :tag("mia"), :words("!")]
  expect read("@Leo Berg/@zoe") == [:tag("leo-b"), :words("/"), :tag("zoe")]
  expect read("@Anna Marie") == [:tag("anna")]
  expect read("@Anna Marie Roth") == [:tag("anna-m")]
  expect read("and@Mia") == [:words("and"), :tag("mia")]
}

test "a tag that fits nobody, or several children, is refused" {
  expect read("@Miah fell") fails BadTag.unknown("Miah")
  expect read("@Mia-Lou fell") fails BadTag.unknown("Mia-Lou")
  expect read("@Leo fell") fails BadTag.ambiguous("Leo")
  expect read("@Anna fell") fails BadTag.ambiguous("Anna")
}

test "an @ that begins no name is just text" {
  text = each("lunch @ noon", "lunch @12", "@")
  expect read(text) == [:words(text)]
}

type Position = Int where 0 <= it < 7

pub table Filler | text: Str {
  space          | " "
  comma          | ", "
  possessive     | "'s hat "
  emoji          | "⛷️ "
}

test "what's written for editing reads back as the same tags" (parts: List<(Position, Filler)>) {
  var pieces = List<Piece>()
  for (position, filler) in parts {
    pieces.append([:tag(club[position].id), :words(filler.text)])
  }

  expect read(Roster(club).write(pieces)) == pieces
}

// Names and text are drawn from the same few words, so that they often run into each other.
type Word = ava | rose | a
type DrawnName { first: Word, middle: Word?, last: Word, suffix: Word? }
type DrawnPiece = child(u8) | word(Word) | comma

// A child's id is their position. Whoever has the full name of an earlier child gets an initial.
fn club_of(names: [DrawnName]) -> List<NamedChild> {
  var children = List<NamedChild>()
  for i, name in names {
    var child = NamedChild {
      id: "{i}",
      first_name: one_or_two(name.first, name.middle),
      last_name: one_or_two(name.last, name.suffix),
    }

    if children.any(other => other.full_name() == child.full_name()) { child.last_name += " x{i}" }
    children.push(child)
  }

  children
}

fn one_or_two(first: Word, second: Word?) -> Text {
  if second is some(word) { "{first.name} {word.name}" } else { first.name }
}

fn typed(children: [NamedChild], drawn: [DrawnPiece]) -> Text {
  drawn
    .map(piece => match piece {
      :child(number) => " @{children[number % children.size].full_name()}"
      :word(word) => " {word.name}"
      :comma => Text(",")
    })
    .join("")
}

// A diary shows any number of spaces as one.
fn as_shown(pieces: [Piece]) -> List<Text> {
  pieces.flat_map(piece => match piece {
    :words(words) => unicode.words(words).map(word => Text(word))
    :tag(id) => [Text("<{id}>")]
  })
}

test "an edit keeps every tag and word, whoever has been renamed or has joined the club since" (
  first: (DrawnName, DrawnName?),
  others: List<(DrawnName, DrawnName?)>,
  newcomers: List<DrawnName>,
  drawn: List<DrawnPiece>,
) {
  renamings = [first] + others
  then = club_of(renamings.map(((name, _)) => name))
  now = club_of(renamings.map(((name, new_name)) => new_name else name) + newcomers)
  saved = Roster(then).read(typed(then, drawn)) catch :ambiguous(_) { return }
  expect Roster(then).read(Roster(then).write(saved)) == saved
  expect as_shown(Roster(now).read(Roster(now).write(saved))) == as_shown(saved)
}

table Fragment | text: Str {
  at           | "@"
  tagged       | "@Mia"
  namesake     | "@leo"
  accented     | "@ZOË"
  opening      | "@Anna Marie"
  initials     | "@J.J."
  stranger     | "@Émile"
  last_name    | " Berg"
  other_last   | " Roth"
  letter       | "é"
  hyphen       | "-"
  stop         | "."
  space        | " "
}

// Words reach every family as they were typed.
test "a name that follows an @ is never left in the words" (fragments: List<Fragment>) {
  pieces = read(fragments.map(fragment => fragment.text).join("")) catch _ { return }
  for piece in pieces {
    :words(words) = piece else continue
    for rest in words.split('@').list()[1..] {
      expect rest.chars.first() is not some(c) or not unicode.is_letter(c)
    }
  }

  names = fragments.count(fragment => fragment.text.size > 1 and fragment.text.starts_with("@"))
  expect pieces.count(piece => piece is :tag(_)) == names
  expect read(Roster(club).write(pieces)) == pieces
}
