// Builds one child's story of a day from the groups' accounts. Nothing here is given a name, and a
// Phrase has no room for another child's id.
import ../share/clock { ClockTime }
import ../share/itinerary { Itinerary, Stay }
import ../share/kinds { Kind }
import ../share/tags { Piece }
import ./state { SignedMoment }

pub type Phrase = words(Text) | own_name | friend

pub data Entry {
  at: ClockTime,
  kind: Kind,
  author_id: Text,
  phrases: List<Phrase>,
  is_only_for_tagged: Bool,
}

// What happened during one stay in a group.
pub data Chapter { stay: Stay, entries: List<Entry> }

pub fn chapters(child_id: Str, itinerary: Itinerary, moments: [SignedMoment]) -> List<Chapter> {
  claim result.map(chapter => chapter.stay) == itinerary.stays

  // A chapter has its own stay's moments, once each, in the order that they were given.
  claim every chapter in result {
    chapter.entries
      == retold(child_id, moments.filter(signed => is_in_chapter(child_id, chapter.stay, signed)))
  }

  // Read from end to end, it's just the moments that are due to them, once each and in order.
  claim if are_in_order(moments) {
    end_to_end(result)
      == retold(child_id, moments.filter(signed => is_in_diary(child_id, itinerary, signed)))
  }

  // Each entry retells a moment from the group that the child was in at that time.
  claim every chapter in result {
    every entry in chapter.entries {
      any signed in moments {
        entry == retell(child_id, signed)
          and itinerary.group_at(signed.moment.at) == signed.moment.group_id
      }
    }
  }

  // No moment that they were there for is left out, unless it's only for other children's families.
  claim every signed in moments {
    if itinerary.group_at(signed.moment.at) == signed.moment.group_id
        and not is_kept_from(child_id, signed) {
      any chapter in result { chapter.entries.has(retell(child_id, signed)) }
    }
  }

  story =
    itinerary.stays.map(stay => Chapter { stay, entries: entries_during(child_id, stay, moments) })
  prove if are_in_order(moments) {
    end_to_end(story)
      == retold(child_id, moments.filter(signed => is_in_diary(child_id, itinerary, signed)))
  } by {
    chapters_join_up(child_id, itinerary, moments, story, story.size)
    filter_same(
      moments,
      signed => is_in_any_chapter(child_id, itinerary.stays[..story.size], signed),
      signed => is_in_diary(child_id, itinerary, signed),
    )
  }

  story
}

fn entries_during(child_id: Str, stay: Stay, moments: [SignedMoment]) -> List<Entry> {
  claim result == retold(child_id, moments.filter(signed => is_in_chapter(child_id, stay, signed)))

  moments
    .filter(signed => {
      signed.moment.group_id == stay.group_id
        and stay.covers(signed.moment.at)
        and (not signed.moment.is_only_for_tagged or signed.moment.pieces.has(:tag(child_id)))
    })
    .map(signed => retell(child_id, signed))
}

fn retell(child_id: Str, signed: SignedMoment) -> Entry {
  claim result.at == signed.moment.at and result.phrases.size == signed.moment.pieces.size
  claim result.kind == signed.moment.kind and result.author_id == signed.author_id
  claim result.is_only_for_tagged == signed.moment.is_only_for_tagged
  claim result.is_personal() == signed.moment.pieces.has(:tag(child_id))

  // Words are kept, and every tag but the child's own becomes the same "a friend".
  claim every i, piece in signed.moment.pieces {
    match piece {
      :words(words) => result.phrases[i] == :words(words)
      :tag(id) => if id == child_id {
        result.phrases[i] is :own_name
      } else {
        result.phrases[i] is :friend
      }
    }
  }

  phrases = signed.moment.pieces.map(piece => phrase_for(child_id, piece))
  Entry {
    at: signed.moment.at,
    kind: signed.moment.kind,
    author_id: signed.author_id,
    phrases,
    is_only_for_tagged: signed.moment.is_only_for_tagged,
  }
}

fn phrase_for(child_id: Str, piece: Piece) -> Phrase {
  match piece {
    :words(words) => :words(words)
    :tag(id) if id == child_id => :own_name
    :tag(_) => :friend
  }
}

pub fn Entry.is_personal(self) -> Bool { @phrases.has(:own_name) }

pub fn all_entries(story: [Chapter]) -> List<Entry> {
  claim result == end_to_end(story)

  story.flat_map(chapter => copy chapter.entries)
}

// ## For the claims

// Whether the moment is only for the families of other children.
spec fn is_kept_from(child_id: Str, signed: SignedMoment) -> Bool {
  signed.moment.is_only_for_tagged
    and every piece in signed.moment.pieces { piece != :tag(child_id) }
}

pub spec fn is_in_chapter(child_id: Str, stay: Stay, signed: SignedMoment) -> Bool {
  not is_kept_from(child_id, signed)
    and signed.moment.group_id == stay.group_id
    and stay.joined <= signed.moment.at
    and if stay.left is some(left) { signed.moment.at < left }
}

spec fn is_in_any_chapter(child_id: Str, stays: [Stay], signed: SignedMoment) -> Bool {
  any stay in stays { is_in_chapter(child_id, stay, signed) }
}

pub spec fn is_in_diary(child_id: Str, itinerary: Itinerary, signed: SignedMoment) -> Bool {
  itinerary.group_at(signed.moment.at) == signed.moment.group_id
    and not is_kept_from(child_id, signed)
}

pub spec fn are_in_order(moments: [SignedMoment]) -> Bool {
  every j in 0..moments.size {
    every i in 0..j { moments[i].moment.at <= moments[j].moment.at }
  }
}

pub spec fn retold(child_id: Str, moments: [SignedMoment]) -> [Entry] {
  moments.map(signed => retell(child_id, signed))
}

pub spec fn end_to_end(story: [Chapter]) -> [Entry] { story.flat_map(chapter => chapter.entries) }

// By induction on the first `count` chapters.
proof fn chapters_join_up(
  child_id: Str,
  itinerary: Itinerary,
  moments: [SignedMoment],
  story: [Chapter],
  count: Int,
) {
  require are_in_order(moments), 0 <= count <= story.size == itinerary.stays.size
  require every i, chapter in story {
    chapter.entries == retold(
      child_id,
      moments.filter(signed => is_in_chapter(child_id, itinerary.stays[i], signed)),
    )
  }

  claim end_to_end(story[..count]) == retold(
    child_id,
    moments.filter(signed => is_in_any_chapter(child_id, itinerary.stays[..count], signed)),
  )

  if count > 0 {
    chapters_join_up(child_id, itinerary, moments, story, count - 1)
    later_stay_follows(child_id, itinerary.stays[..count - 1], itinerary.stays[count - 1], moments)
  }
}

proof fn later_stay_follows(child_id: Str, earlier: [Stay], later: Stay, moments: [SignedMoment]) {
  require are_in_order(moments)
  require every stay in earlier { stay.left is some(left) and left <= later.joined }
  claim moments.filter(
    signed => is_in_any_chapter(child_id, earlier, signed) or is_in_chapter(child_id, later, signed)
  )
    == moments.filter(signed => is_in_any_chapter(child_id, earlier, signed))
      + moments.filter(signed => is_in_chapter(child_id, later, signed))

  if moments.last() is some(last) {
    rest = moments[..moments.size - 1]
    later_stay_follows(child_id, earlier, later, rest)
    if is_in_any_chapter(child_id, earlier, last) {
      filter_none(rest, signed => is_in_chapter(child_id, later, signed))
    }
  }
}
