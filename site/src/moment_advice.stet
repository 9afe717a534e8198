// What a writer is told as they type: which families will read what, and what may be a mistake.
import icons { Icon }
import locale
import ../../share/clock { ClockTime, clock_text }
import ../../share/tag_syntax { Roster }
import ../../share/tags { Piece }
import ../../src/days { ChildsDay }
import ./prose
import ./untagged_names { NameFinder }

// `present` is who was in the group at that time. `at` is none while its field is blank.
pub view MomentAdvice(
  text: Str,
  at: ClockTime?,
  is_only_for_tagged: Bool,
  roster: Roster,
  finder: NameFinder,
  present: [ChildsDay],
) {
  // A tag that's still being typed doesn't read yet, and the server explains one that never does.
  if (some(roster.read(text)) catch _ { none }) is some(pieces) {
    <TagAdvice
      pieces={pieces}
      roster={roster}
      finder={finder}
      present={present}
      is_only_for_tagged={is_only_for_tagged}
    />
  }
  if present.is_empty() and not text.is_blank() and at is some(time) {
    <p class="alert warning">
      "Nobody is in this group at {clock_text(time)}, so no diary would have this."
    </p>
  }
}

view TagAdvice(
  pieces: [Piece],
  roster: Roster,
  finder: NameFinder,
  present: [ChildsDay],
  is_only_for_tagged: Bool,
) {
  live tagged_ids = tags.tagged_ids(pieces)
  live absent = @tagged_ids
    .filter(id => not present.any(child => child.id == id))
    .map(id => roster.short_name(id))
  live tagged_present = present.filter(child => @tagged_ids.has(child.id))
  live untagged = finder.untagged_in(pieces)

  if is_only_for_tagged {
    if @tagged_present.first() is some(first) {
      <Preview
        lead={only_for(@tagged_present.map(child => roster.short_name(child.id)))}
        text={prose.for_family(pieces, first.name)}
      />
    } else if not @tagged_ids.is_empty() and not present.is_empty() {
      <p class="alert warning">
        "No tagged child is in this group at that time, so no diary would have this."
      </p>
    }
  } else if not @tagged_ids.is_empty() {
    <Preview lead="Other families read:" text={prose.for_family(pieces, none)}/>
  }
  if not @untagged.is_empty() {
    <UntaggedWarning names={@untagged} is_only_for_tagged={is_only_for_tagged}/>
  }
  if not @absent.is_empty() and not present.is_empty() {
    <p class="alert">
      "Not in this group at that time: {locale.list(@absent)}. The name is hidden, but their diary won't have this moment."
    </p>
  }
}

view Preview(lead: Str, text: Str) {
  <p class="preview"><Icon name={icons.eye}/><span>"{lead} " <q>{text}</q></span></p>
}

// Leads into what the first of these children's families reads.
fn only_for(names: [Text]) -> Text {
  if names.size == 1 { return "Only {names[0]}'s family reads:" }
  "Only the families of {locale.list(names)} get this. {names[0]}'s reads:"
}

pub view UntaggedWarning(names: [Text], is_only_for_tagged: Bool) {
  live readers = if is_only_for_tagged {
    "The tagged children's families"
  } else {
    "Other families"
  }

  <p class="alert warning">
    "Not tagged: {locale.list(names)}. {@readers} will read the name, unless it has an @ before it."
  </p>
}
