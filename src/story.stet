// Builds one child's story of a day from the groups' accounts. Nothing here is given a name, and a
// Phrase has no room for another child's id.
import ../share/clock { ClockTime }
import ../share/itinerary { Itinerary, Stay }
import ../share/kinds { Kind }
import ../share/tags { Piece }
import ./state { SignedMoment }

pub type Phrase = words(Text) | own_name | friend

pub data Entry { at: ClockTime, kind: Kind, author_id: Text, phrases: List<Phrase> }

// What happened during one stay in a group.
pub data Chapter { stay: Stay, entries: List<Entry> }

pub fn chapters(child_id: Str, itinerary: Itinerary, moments: [SignedMoment]) -> List<Chapter> {
  claim result.map(chapter => chapter.stay) == itinerary.stays

  // Each entry retells a moment from the group that the child was in at that time.
  claim every chapter in result {
    every entry in chapter.entries {
      any signed in moments {
        entry == retell(child_id, signed)
          and itinerary.group_at(signed.moment.at) == signed.moment.group_id
      }
    }
  }

  // No moment that they were there for is left out.
  claim every signed in moments {
    if itinerary.group_at(signed.moment.at) == signed.moment.group_id {
      any chapter in result { chapter.entries.has(retell(child_id, signed)) }
    }
  }

  itinerary.stays.map(stay => Chapter { stay, entries: entries_during(child_id, stay, moments) })
}

fn entries_during(child_id: Str, stay: Stay, moments: [SignedMoment]) -> List<Entry> {
  moments
    .filter(signed => signed.moment.group_id == stay.group_id and stay.covers(signed.moment.at))
    .map(signed => retell(child_id, signed))
}

fn retell(child_id: Str, signed: SignedMoment) -> Entry {
  claim result.at == signed.moment.at and result.phrases.size == signed.moment.pieces.size

  // Words are kept, and every tag but the child's own becomes the same "a friend".
  claim every i, piece in signed.moment.pieces {
    match piece {
      :words(words) => result.phrases[i] == :words(words)
      :tag(id) => if id == child_id {
        result.phrases[i] is :own_name
      } else {
        result.phrases[i] is :friend
      }
    }
  }

  phrases = signed.moment.pieces.map(piece => phrase_for(child_id, piece))
  Entry { at: signed.moment.at, kind: signed.moment.kind, author_id: signed.author_id, phrases }
}

fn phrase_for(child_id: Str, piece: Piece) -> Phrase {
  match piece {
    :words(words) => :words(words)
    :tag(id) if id == child_id => :own_name
    :tag(_) => :friend
  }
}

pub fn Entry.is_personal(self) -> Bool { @phrases.has(:own_name) }

pub fn all_entries(story: [Chapter]) -> List<Entry> {
  story.flat_map(chapter => copy chapter.entries)
}
