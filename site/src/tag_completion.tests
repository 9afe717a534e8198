import ../../share/itinerary { Itinerary }

// Their names begin each other's, or are inside them. `tag` is what a writer would type.
table Pupil | first_name: Str | last_name: Str | tag: Str {
  leo       | "Leo"           | "Berg"         | "Leo"
  leonie    | "Leonie"        | "Frei"         | "Leonie"
  ben       | "Ben"           | "Roth"         | "Ben"
  ruben     | "Ruben"         | "Haas"         | "Ruben"
  zoe       | "Zoë"           | "Rossi"        | "Zoë"
  anna      | "Anna"          | "Vogt"         | "Anna"
  anna_lina | "Anna-Lina"     | "Graf"         | "Anna-Lina"
  mia_k     | "Mia"           | "Keller"       | "Mia Keller"
  mia_n     | "Mia"           | "Novak"        | "Mia Novak"
  ren       | "蓮"            | "林"           | "蓮"
}

fn Pupil.named(self) -> NamedChild {
  NamedChild { id: @name, first_name: @first_name, last_name: @last_name }
}

fn Pupil.day(self) -> ChildsDay {
  ChildsDay {
    id: @name,
    name: @named(),
    usual_group_id: none,
    has_left: false,
    has_guardian: false,
    itinerary: Itinerary {},
    moment_count: 0,
    mention_count: 0,
  }
}

fn club() -> Roster { Roster(Pupil.all.map(pupil => pupil.named())) }

fn offered(present: [Pupil], text: Str, caret: Int) -> List<Text> {
  everyone = Pupil.all.map(pupil => pupil.day())
  suggestions(club(), everyone, present.map(pupil => pupil.day()), text, caret)
    .map(child => copy child.id)
}

fn Typing.text(self) -> Text { @before + @after }

type Spelling = usual | lower_case | in_full
type Tagged { pupil: Pupil, spelling: Spelling }

fn Tagged.name(self) -> Text {
  match @spelling {
    :usual => @pupil.tag
    :lower_case => text_search.fold(@pupil.tag)
    :in_full => @pupil.named().full_name()
  }
}

table Filler | text: Str {
  space      | " "
  word       | " raced "
  untagged   | " met Ben "
  comma      | ", "
  possessive | "'s hat "
  hyphen     | "- "
  new_line   | "\n"
  emoji      | "⛷️ "
}

fn written(parts: [(Tagged, Filler)]) -> Text {
  parts.map(((tagged, filler)) => "@{tagged.name()}{filler.text}").join("")
}

// What follows a tag, which may be nothing.
type Rest = (Filler, List<(Tagged, Filler)>)?

fn text_of(rest: Rest) -> Text {
  (filler, parts) = rest else return ""
  "{filler.text}{written(parts)}"
}

// Some of the first word of a name, which may be none of it or all of it.
fn start_of(name: Str, size: u8) -> Text {
  (word, _) = name.cut(' ')
  word.first_bytes(size % (word.size + 1))
}

// The tags and words that would be saved.
fn saved(text: Str) -> List<tags.Piece> { club().read(text.trim()) }

test "wherever the caret is, a button adds its tag or finds it there, and changes nothing else" (
  parts: List<(Tagged, Filler)>,
  last: Tagged?,
  position: u16,
  pupil: Pupil,
) {
  text: Text = "{written(parts)}{last.map(tagged => "@{tagged.name()}") else ""}"
  caret = text.first_bytes(position % (text.size + 1)).size
  result = saved(after_button(club(), text, caret, pupil.name).text())
  added = saved("{text.strip_suffix(" ") else text} @{pupil.tag}")
  expect result == added or (result == saved(text) and result.has(:tag(pupil.name)))
}

test "a whole tag's child is offered first, and a choice changes that tag alone" (
  parts: List<(Tagged, Filler)>,
  tagged: Tagged,
  rest: Rest,
  position: u8,
  present: List<Pupil>,
) {
  (before, after) = (written(parts), text_of(rest))
  text: Text = "{before}@{tagged.name()}{after}"
  caret = before.size + 1 + start_of(tagged.name(), position).size
  choices = offered(present, text, caret)
  expect choices.first() == tagged.pupil.name
  for id in choices {
    picked = after_pick(club(), text, caret, id) else never
    expect saved(picked.text()) == saved("{before}@{(Pupil.from_name(id) else never).tag}{after}")
  }

  expect saved(after_button(club(), text, caret, tagged.pupil.name).text()) == saved(text)
}

test "a half-typed tag is finished by the list or by its child's button, and the rest stays" (
  parts: List<(Tagged, Filler)>,
  pupil: Pupil,
  position: u8,
  later: List<(Tagged, Filler)>,
) {
  (before, typed, after) = (written(parts), start_of(pupil.tag, position), "raced {written(later)}")
  if Pupil.all.any(other => other.tag == (typed.strip_suffix("-") else typed)) { return }
  (text, caret) = ("{before}@{typed} {after}", before.size + 1 + typed.size)
  finished = Typing { before: "{before}@{pupil.tag} ", after }
  expect offered([pupil], text, caret).first() == pupil.name
  expect after_pick(club(), text, caret, pupil.name) == finished
  expect after_button(club(), text, caret, pupil.name) == finished
}

test "a name that two children share is finished without being repeated, or left as a word" {
  text = "@Mia raced"
  expect offered([:leo, :mia_n], text, 1)[..3] == ["mia_n", "mia_k", "leo"]
  expect after_pick(club(), text, 1, "mia_k")?.text() == "@Mia Keller raced"
  expect after_button(club(), text, 1, "mia_k").text() == "@Mia Keller raced"
  expect after_button(club(), text, 1, "leo").text() == "@Mia raced @Leo "
}

test "nobody is offered after a tag's full stop, so Enter begins a line" {
  expect offered([:leo], "@Leo.", 5) == []
}

test "a child who has left the club is offered only if the tag already names them" {
  everyone = [ChildsDay { ..Pupil.leo.day(), has_left: true }, Pupil.leonie.day()]
  (text, expected) = each<(Text, List<Text>)>(("@Le", ["leonie"]), ("@Leo", ["leo", "leonie"]))
  expect suggestions(club(), everyone, [], text, text.size).map(child => copy child.id) == expected
}
