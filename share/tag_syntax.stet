// An instructor tags a child by typing "@" and their name. This reads the tags in what they've
// typed, and writes saved ones out again for an edit.
import text_search
import unicode
import ./tags { NamedChild, Piece }
import ./word_breaks { is_in_word }

// A tag that fits nobody is refused, since a misspelled name would reach every family.
pub type BadTag = unknown(Text) | ambiguous(Text)

pub table BadTag.advice(self) -> Text {
  :unknown(name)   => "No child is called {name}. Check the spelling, or remove the @."
  :ambiguous(name) => "More than one child is called {name}. Add the last name."
}

// All of the club's children. The names that it looks up are folded, so case and accents don't
// count.
pub type Roster {
  children: Map<Text, NamedChild> = Map(),
  ids_by_full_name: Map<Text, Text> = Map(),
  ids_by_opening: Map<Text, List<Text>> = Map(),  // "mia" and "mia rose" for Mia Rose Smith
}

pub fn Roster.new(children: [NamedChild]) -> Roster {
  var roster = Roster {}
  for child in children {
    roster.children[child.id] = child
    full_name = text_search.fold(child.full_name())
    roster.ids_by_full_name[full_name] = child.id
    for (at, c) in unicode.char_indices(full_name) {
      if c == ' ' {
        roster.ids_by_opening.get_or_insert(full_name[..at], []).push(child.id)
      }
    }
  }

  roster
}

fn Roster.child(self, id: Str) -> read NamedChild {
  @children.get(id) else panic("a child is never removed")
}

fn Roster.ids_for(self, name: Str) -> List<Text> {
  folded = text_search.fold(name)
  if @ids_by_full_name.get(folded) is some(id) { return [id] }
  @ids_by_opening.get(folded) else []
}

// A child's first name, or their full name if that could be someone else.
pub fn Roster.short_name(self, id: Str) -> Text {
  child = @child(id)
  if @ids_for(child.first_name) == [id] { child.first_name } else { child.full_name() }
}

// Gives the text that an instructor would type for these pieces. An edit reads it back, so each
// name is chosen to suit the text after it.
pub fn Roster.write(self, pieces: [Piece]) -> Text {
  var text = ""
  for piece in reverse pieces {
    text = match piece {
      :words(words) => "{words}{text}"
      :tag(id) => "@{@name_before(id, text)}{text}"
    }
  }

  text
}

// A name for the child that won't run on into `rest`, as Ava Rose's first name would into " rose
// early". If even their full name would, a space ends it, since no name has two in a row.
fn Roster.name_before(self, id: Str, rest: Str) -> Text {
  full_name = @child(id).full_name()
  for name in [@short_name(id), full_name] {
    if (@tag_at_start("{name}{rest}") catch _ { none }) == (id, name.size) { return name }
  }

  "{full_name} "
}

pub fn Roster.read(self, text: Str) -> List<Piece> {
  var pieces = List<Piece>(), done = 0
  for (at, c) in unicode.char_indices(text) {
    if c != '@' or at < done { continue }
    (id, size) = @tag_at_start(text[at + 1..]) else continue
    if at > done { pieces.push(:words(text[done..at])) }
    pieces.push(:tag(id))
    done = at + 1 + size
  }

  if done < text.size { pieces.push(:words(text[done..])) }
  pieces
}

// A full name has two parts of up to 40 characters, each of which may take four bytes.
const max_name_bytes = 2 * 40 * 4 + 1

// Returns the children with the longest name that `text` begins with, and that name's size.
pub fn Roster.name_at_start(self, text: Str) -> (List<Text>, Size) {
  for end in reverse word_ends(text).filter(end => end <= max_name_bytes) {
    ids = @ids_for(text[..end])
    if not ids.is_empty() { return (ids, end) }
  }

  ([], 0)
}

// The same for one child. It's none if no name was meant, as in "lunch @ noon".
fn Roster.tag_at_start(self, text: Str) -> (Text, Size)? {
  (ids, size) = @name_at_start(text)
  if ids.size > 1 { fail BadTag.ambiguous(text[..size]) }
  if ids.first() is some(id) { return (id, size) }
  if text.chars.first() is some(c) and unicode.is_letter(c) {
    fail BadTag.unknown(text[..word_ends(text)[0]])
  }

  none
}

// Where a name could end. That's not at a hyphen inside a word, or "@Anna-Lina" would tag Anna.
fn word_ends(text: Str) -> List<Size> {
  var ends = List<Size>()
  for (at, c) in unicode.char_indices(text) {
    is_inner_hyphen =
      c == '-' and text[at + 1..].chars.first() is some(next) and unicode.is_letter(next)
    if at > 0 and not is_in_word(text, at, c) and not is_inner_hyphen { ends.push(at) }
  }

  ends.push(text.size)
  ends
}
