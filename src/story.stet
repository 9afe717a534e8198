// Builds one child's story of a day from the groups' accounts. Nothing here is given a name, and a
// Phrase has no room for another child's id.
import ../share/clock { ClockTime }
import ../share/itinerary { Itinerary, Stay }
import ../share/kinds { Kind }
import ../share/tags { Piece }
import ./state { SignedMoment }

pub type Phrase = words(Text) | own_name | friend

pub data Entry {
  at: ClockTime,
  kind: Kind,
  author_id: Text,
  phrases: List<Phrase>,
  is_only_for_tagged: Bool,
}

// What happened during one stay in a group.
pub data Chapter { stay: Stay, entries: List<Entry> }

pub fn chapters(child_id: Str, itinerary: Itinerary, moments: [SignedMoment]) -> List<Chapter> {
  claim result.map(chapter => chapter.stay) == itinerary.stays

  // A chapter has its own stay's moments, once each, in the order that they were given.
  claim every chapter in result {
    chapter.entries == retold(child_id, moments.filter(signed => is_during(chapter.stay, signed)))
  }

  // Read from end to end, it's just the moments that they were there for, once each and in order.
  claim if are_in_order(moments) {
    end_to_end(result) == retold(child_id, moments.filter(signed => was_there(itinerary, signed)))
  }

  // Each entry retells a moment from the group that the child was in at that time.
  claim every chapter in result {
    every entry in chapter.entries {
      any signed in moments {
        entry == retell(child_id, signed)
          and itinerary.group_at(signed.moment.at) == signed.moment.group_id
      }
    }
  }

  // No moment that they were there for is left out.
  claim every signed in moments {
    if itinerary.group_at(signed.moment.at) == signed.moment.group_id {
      any chapter in result { chapter.entries.has(retell(child_id, signed)) }
    }
  }

  story =
    itinerary.stays.map(stay => Chapter { stay, entries: entries_during(child_id, stay, moments) })
  prove if are_in_order(moments) {
    end_to_end(story) == retold(child_id, moments.filter(signed => was_there(itinerary, signed)))
  } by {
    chapters_join_up(child_id, itinerary, moments, story, story.size)
    filter_same(
      moments,
      signed => is_during_any(itinerary.stays[..story.size], signed),
      signed => was_there(itinerary, signed),
    )
  }

  story
}

fn entries_during(child_id: Str, stay: Stay, moments: [SignedMoment]) -> List<Entry> {
  moments
    .filter(signed => signed.moment.group_id == stay.group_id and stay.covers(signed.moment.at))
    .filter(
      signed => not signed.moment.is_only_for_tagged or signed.moment.pieces.has(:tag(child_id))
    )
    .map(signed => retell(child_id, signed))
}

fn retell(child_id: Str, signed: SignedMoment) -> Entry {
  claim result.at == signed.moment.at and result.phrases.size == signed.moment.pieces.size
  claim result.kind == signed.moment.kind and result.author_id == signed.author_id
  claim result.is_personal() == signed.moment.pieces.has(:tag(child_id))

  // Words are kept, and every tag but the child's own becomes the same "a friend".
  claim every i, piece in signed.moment.pieces {
    match piece {
      :words(words) => result.phrases[i] == :words(words)
      :tag(id) => if id == child_id {
        result.phrases[i] is :own_name
      } else {
        result.phrases[i] is :friend
      }
    }
  }

  phrases = signed.moment.pieces.map(piece => phrase_for(child_id, piece))
  Entry {
    at: signed.moment.at,
    kind: signed.moment.kind,
    author_id: signed.author_id,
    phrases,
    is_only_for_tagged: signed.moment.is_only_for_tagged,
  }
}

fn phrase_for(child_id: Str, piece: Piece) -> Phrase {
  match piece {
    :words(words) => :words(words)
    :tag(id) if id == child_id => :own_name
    :tag(_) => :friend
  }
}

pub fn Entry.is_personal(self) -> Bool { @phrases.has(:own_name) }

pub fn all_entries(story: [Chapter]) -> List<Entry> {
  claim result == end_to_end(story)

  story.flat_map(chapter => copy chapter.entries)
}

// ## For the claims

pub spec fn is_during(stay: Stay, signed: SignedMoment) -> Bool {
  signed.moment.group_id == stay.group_id
    and stay.joined <= signed.moment.at
    and if stay.left is some(left) { signed.moment.at < left }
}

spec fn is_during_any(stays: [Stay], signed: SignedMoment) -> Bool {
  any stay in stays { is_during(stay, signed) }
}

pub spec fn was_there(itinerary: Itinerary, signed: SignedMoment) -> Bool {
  itinerary.group_at(signed.moment.at) == signed.moment.group_id
}

pub spec fn are_in_order(moments: [SignedMoment]) -> Bool {
  every j in 0..moments.size {
    every i in 0..j { moments[i].moment.at <= moments[j].moment.at }
  }
}

pub spec fn retold(child_id: Str, moments: [SignedMoment]) -> [Entry] {
  moments.map(signed => retell(child_id, signed))
}

pub spec fn end_to_end(story: [Chapter]) -> [Entry] { story.flat_map(chapter => chapter.entries) }

// By induction on the first `count` chapters.
proof fn chapters_join_up(
  child_id: Str,
  itinerary: Itinerary,
  moments: [SignedMoment],
  story: [Chapter],
  count: Int,
) {
  require are_in_order(moments), 0 <= count <= story.size == itinerary.stays.size
  require every i, chapter in story {
    chapter.entries
      == retold(child_id, moments.filter(signed => is_during(itinerary.stays[i], signed)))
  }

  claim end_to_end(story[..count])
    == retold(child_id, moments.filter(signed => is_during_any(itinerary.stays[..count], signed)))

  if count > 0 {
    chapters_join_up(child_id, itinerary, moments, story, count - 1)
    later_stay_follows(itinerary.stays[..count - 1], itinerary.stays[count - 1], moments)
  }
}

proof fn later_stay_follows(earlier: [Stay], later: Stay, moments: [SignedMoment]) {
  require are_in_order(moments)
  require every stay in earlier { stay.left is some(left) and left <= later.joined }
  claim moments.filter(signed => is_during_any(earlier, signed) or is_during(later, signed))
    == moments.filter(signed => is_during_any(earlier, signed))
      + moments.filter(signed => is_during(later, signed))

  if moments.last() is some(last) {
    rest = moments[..moments.size - 1]
    later_stay_follows(earlier, later, rest)
    if is_during_any(earlier, last) { filter_none(rest, signed => is_during(later, signed)) }
  }
}
