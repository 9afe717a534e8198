// What counts as a word, both where a tag ends and where a name has been left untagged.
import unicode

// The runs of letters in a text.
pub fn words_in(text: Str) -> List<Text> {
  var spaced = ""
  for (at, c) in unicode.char_indices(text) {
    spaced.push_char(if is_in_word(text, at, c) { c } else { ' ' })
  }

  spaced.words().list().map(word => Text(word))
}

// `c` is the character at `at`. No emoji is part of a word, though Unicode counts ℹ️ as a letter,
// 1️⃣ begins with a digit, and many end in a mark as an accented letter may.
pub fn is_in_word(text: Str, at: Size, c: Char) -> Bool {
  is_keycap = c is '0'..='9' and text[at + 1..].chars.first() is some(next) and is_emoji_mark(next)
  unicode.is_word_char(c) and c != 'ℹ' and not is_keycap and not is_emoji_mark(c)
}

// These draw the character before them as text, as a picture, or on a key.
fn is_emoji_mark(c: Char) -> Bool { c is '\u{fe0e}' | '\u{fe0f}' | '\u{20e3}' }
