// Turns a moment into the sentences that a family reads.
import unicode
import ../../share/tags { Piece }

// What stands in for a hidden name that follows `before`. It has a capital if it begins a sentence.
pub fn friend_after(before: Str) -> Text {
  var begins_sentence = true
  for c in before.chars {
    if c is '.' | '!' | '?' | '\n' {
      begins_sentence = true
    } else if c is ',' | ';' | ':' or unicode.is_word_char(c) {
      begins_sentence = false
    }
  }

  if begins_sentence { "A friend" } else { "a friend" }
}

pub fn for_other_families(pieces: [Piece]) -> Text {
  var text = ""
  for piece in pieces {
    text += match piece {
      :words(words) => words
      :tag(_) => friend_after(text)
    }
  }

  text
}

expect friend_after("") == "A friend" and friend_after("Wow! “") == "A friend"
expect friend_after("Mia raced ") == "a friend" and friend_after("“Go!”, said ") == "a friend"
