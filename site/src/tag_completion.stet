// What a moment's text becomes when a child is picked from the list, or their button is pressed.
import text_search
import widgets/combobox
import ../../share/tag_syntax { Roster }
import ../../share/tags { NamedChild }
import ../../src/days { ChildsDay }

const max_suggestions = 8

// The text on each side of the caret.
pub data Typing { before: Text, after: Text }

// The tag that the caret is in. It's whole if a name that fits someone reaches the caret, and may
// then go on past it. Otherwise it's half typed, and ends there.
data Tag {
  before: Text,
  name: Text,
  after: Text,
  typed: Text,  // as far as the caret
  is_whole: Bool,
  child_ids: List<Text>,  // whom it would be read as, such as Anna for "@Anna-"
}

fn tag_at(roster: Roster, text: Str, caret: Int) -> Tag? {
  found = try combobox.word_at(text, caret, "@")
  rest = found.word + found.after
  (child_ids, size) = roster.name_at_start(rest)
  end = max(size, found.word.size)
  Tag {
    before: found.before,
    name: rest[..end],
    after: rest[end..],
    typed: found.word,
    is_whole: not child_ids.is_empty() and size == end,
    child_ids,
  }
}

fn Tag.names(self, child_id: Str) -> Bool { @is_whole and @child_ids == [child_id] }

// Whoever the tag already fits comes first, and then the children who were there.
pub fn suggestions(
  roster: Roster,
  children: [ChildsDay],
  present: [ChildsDay],
  text: Str,
  caret: Int,
) -> List<NamedChild> {
  tag = tag_at(roster, text, caret) else return []
  var matches = children.filter(child => {
    tag.names(child.id)
      or (not child.has_left and text_search.contains(child.name.full_name(), tag.typed))
  })

  matches.sort_by(
    child => (
      not (tag.is_whole and tag.child_ids.has(child.id)),
      not present.has(child),
      not begins_with(child.name.first_name, tag.typed),
    )
  )
  matches.truncate(max_suggestions)
  matches.map(child => copy child.name)
}

// It's none if the caret isn't in a tag.
pub fn after_pick(roster: Roster, text: Str, caret: Int, child_id: Str) -> Typing? {
  finished(roster, try tag_at(roster, text, caret), child_id)
}

// A button finishes that child's tag, or one that names nobody yet and begins their name. It leaves
// any other tag alone, and adds its own at the end.
pub fn after_button(roster: Roster, text: Str, caret: Int, child_id: Str) -> Typing {
  name = roster.short_name(child_id)
  if tag_at(roster, text, caret) is some(tag)
      and (tag.names(child_id) or (tag.child_ids.size != 1 and begins_with(name, tag.name))) {
    return finished(roster, tag, child_id)
  }

  gap = if text.is_empty() or text.ends_with(" ") { "" } else { " " }
  Typing { before: "{text}{gap}@{name} ", after: "" }
}

fn finished(roster: Roster, tag: Tag, child_id: Str) -> Typing {
  usual = roster.short_name(child_id)

  // A last name that's already typed stays, and so does whatever touches a whole tag, such as "'s".
  name = if tag.names(child_id) and not begins_with(usual, tag.name) { tag.name } else { usual }
  is_touched = tag.is_whole and not tag.after.is_empty() and not tag.after.starts_with(" ")
  Typing {
    before: "{tag.before}@{name}{if is_touched { "" } else { " " }}",
    after: tag.after.strip_prefix(" ") else tag.after,
  }
}

fn begins_with(name: Str, typed: Str) -> Bool {
  text_search.fold(name).starts_with(text_search.fold(typed))
}
