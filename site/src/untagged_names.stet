// Finds the names that a moment leaves untagged, and so wouldn't hide from other families.
import text_search
import unicode
import ../../share/tags { NamedChild, Piece }
import ../../share/word_breaks { words_in }

// The words of all the children's names. They're folded, so case and accents don't count.
pub type NameFinder { first_name_words: Set<Text> = Set(), last_name_words: Set<Text> = Set() }

pub fn NameFinder.new(children: [NamedChild]) -> NameFinder {
  var finder = NameFinder {}
  for child in children {
    for word in words_in(child.first_name) {
      if word == child.first_name or not is_initial(word) {
        finder.first_name_words.add(text_search.fold(word))
      }
    }

    for word in words_in(child.last_name) {
      if not is_initial(word) { finder.last_name_words.add(text_search.fold(word)) }
    }
  }

  finder
}

// Returns the words that look like a child's name. A last name doesn't count in lower case, since
// many are ordinary words, such as Hill.
pub fn NameFinder.untagged_in(self, pieces: [Piece]) -> List<Text> {
  var found = Set<Text>()
  for i, piece in pieces {
    :words(words) = piece else continue
    if i > 0 and pieces[i - 1] is :tag(_) {
      for word in likely_last_name(words) { found.add(word) }
    }

    for word in words_in(words) {
      folded = text_search.fold(word)
      if @first_name_words.has(folded)
          or (@last_name_words.has(folded) and not is_lower_case(word)) {
        found.add(word)
      }
    }
  }

  found.into_list()
}

// A script that has no capitals has no lower case either.
fn is_lower_case(word: Str) -> Bool {
  word.chars.all(c => unicode.is_lower(c) or not unicode.is_letter(c))
}

// A first name is enough for a tag, so "@Mia Kellar" tags Mia Keller and leaves "Kellar" showing.
// This returns the parts of the next word on the tag's line that have a capital.
fn likely_last_name(after_tag: Str) -> List<Text> {
  (line, _) = after_tag.cut('\n')
  next = unicode.words(line).first() else return []
  is_after_space = not line.starts_with(next)
  if not is_after_space { return [] }
  words_in(next).filter(word => word != unicode.lower(word) and not is_initial(word))
}

// In these scripts one character can be a whole name, as 蓮 is.
fn is_initial(word: Str) -> Bool {
  word.char_count() == 1
    and word.chars.all(c => unicode.script(c) is not :han | :hangul | :hiragana | :katakana)
}
