// What a moment's text becomes when a child is picked from the list, or their button is pressed.
import text_search
import widgets/combobox
import ../../share/tags { NamedChild, Roster }
import ../../src/days { ChildsDay }

const max_suggestions = 8

// The text on each side of the caret.
pub data Typing { before: Text, after: Text }

// The children who were there come first.
pub fn suggestions(
  children: [ChildsDay],
  present: [ChildsDay],
  text: Str,
  caret: Int,
) -> List<NamedChild> {
  tag = combobox.word_at(text, caret, "@") else return []
  var matches = children.filter(
    child => not child.has_left and text_search.contains(child.name.full_name(), tag.word)
  )
  matches.sort_by(
    child => (not present.has(child), not begins_with(child.name.first_name, tag.word))
  )
  matches.truncate(max_suggestions)
  matches.map(child => copy child.name)
}

// It's none if the caret isn't in a tag.
pub fn after_pick(roster: Roster, text: Str, caret: Int, child_id: Str) -> Typing? {
  tag = try combobox.word_at(text, caret, "@")
  inserted(tag.before, roster.short_name(child_id), tag.after)
}

// A button finishes a tag that begins that child's name, and leaves any other tag alone.
pub fn after_button(roster: Roster, text: Str, caret: Int, child_id: Str) -> Typing {
  name = roster.short_name(child_id)
  if combobox.word_at(text, caret, "@") is some(tag) and begins_with(name, tag.word) {
    return inserted(tag.before, name, tag.after)
  }

  inserted(if text.is_empty() or text.ends_with(" ") { text } else { "{text} " }, name, "")
}

fn inserted(before: Str, name: Str, after: Str) -> Typing {
  Typing { before: "{before}@{name} ", after: after.strip_prefix(" ") else after }
}

fn begins_with(name: Str, typed: Str) -> Bool {
  text_search.fold(name).starts_with(text_search.fold(typed))
}
