// Turns a moment into the sentences that a family reads.
import unicode
import ../../share/tags { NamedChild, Piece }
import ../../src/story { Phrase }

// Gives the text of each phrase.
pub fn spell_out(phrases: [Phrase], first_name: Str) -> List<Text> {
  claim result.size == phrases.size and every i, phrase in phrases {
    match phrase {
      :words(words) => result[i] == words
      :own_name => result[i] == first_name
      :friend => result[i] == "a friend" or result[i] == "A friend"
    }
  }

  var texts = List<Text>()
  for phrase in phrases {
    text: Text = match phrase {
      :words(words) => words
      :own_name => first_name
      :friend => if ends_sentence(texts.join("")) { "A friend" } else { "a friend" }
    }

    texts.push(text)
  }

  texts
}

// What this child's family reads, or else a family whose child isn't tagged.
pub fn for_family(pieces: [Piece], child: NamedChild?) -> Text {
  phrases = pieces.map(piece => match piece {
    :words(words) => Phrase.words(words)
    :tag(id) if id == child?.id => Phrase.own_name
    :tag(_) => Phrase.friend
  })

  spell_out(phrases, child?.first_name else "").join("")
}

// Spaces, quotation marks and emoji make no difference.
fn ends_sentence(text: Str) -> Bool {
  var is_ended = true
  for c in text.chars {
    if c is '.' | '!' | '?' | '\n' {
      is_ended = true
    } else if c is ',' | ';' | ':' or unicode.is_letter(c) or c.is_digit() {
      is_ended = false
    }
  }

  is_ended
}

expect spell_out([:friend, :words(" and "), :friend], "Mia") == ["A friend", " and ", "a friend"]

expect spell_out([:own_name, :words(" won! ⛷️ “"), :friend], "Mia")
  == ["Mia", " won! ⛷️ “", "A friend"]
