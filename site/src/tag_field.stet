// The field for a moment's text, which offers children to tag and says which families read what.
import editing { Draft }
import icons { Icon }
import locale
import text_search
import widgets/combobox
import ../../share/tags { NamedChild, Piece, Roster }
import ../../src/days { ChildsDay, DaySheet }
import ./prose
import ./sheets

const max_suggestions = 8

// `present` is who was in the group at the moment's time.
pub view TagField(
  id: HtmlName,
  label: Str,
  edit text: Draft<Text>,
  edit is_only_for_tagged: Draft<Bool>,
  sheet: DaySheet,
  present: [ChildsDay],
) {
  var caret = 0
  live roster = sheets.roster(sheet)
  live typed = combobox.word_at(@text.text(), @caret, "@")
  live offered = if @typed is some(tag) { suggestions(sheet, present, tag.word) } else { [] }
  live list = combobox.choices(@offered, mode: :in_text, on.pick: finish_tag(value.id))

  fn finish_tag(child_id: Str) {
    tag = copy (@typed else return)
    insert_tag(tag.before, child_id, tag.after)
  }

  // A button finishes a tag that begins that child's name, and leaves any other tag alone.
  fn add_tag(child_id: Str) {
    if @typed is some(tag) and begins_with(@roster.short_name(child_id), tag.word) {
      return finish_tag(child_id)
    }

    before = @text.text()
    insert_tag(
      if before.is_empty() or before.ends_with(" ") { before } else { "{before} " },
      child_id,
      "",
    )
  }

  fn insert_tag(before: Str, child_id: Str, after: Str) {
    start: Text = "{before}@{@roster.short_name(child_id)} "
    @text.set("{start}{after.strip_prefix(" ") else after}")
    @caret = start.size
    Window.focus(id)
    Window.place_caret(id, start)
  }

  <div class="stack tight">
    <label for={id}>{label}</label>
    <textarea
      id={id}
      placeholder="Type @ to tag a child."
      required
      value={edit @text}
      aria-autocomplete="list"
      aria-controls={@list.id}
      aria-activedescendant={@list.active_id}
      on.input={
        @caret = event.selection?.1 else 0
        @list.start_over()
      }
      on.keydown={_ = @list.press(event)}
      on.blur={@list.close()}
    ></textarea>
    <combobox.Listbox list={@list}>
      view row(name) { "{name.full_name()}" }
    </combobox.Listbox>
    <div class="row tight">
      for child in present {
        <TagButton
          name={@roster.short_name(child.id)}
          is_waiting={child.mention_count == 0}
          on.click={add_tag(child.id)}
        />
      }
    </div>
  </div>
  <label>
    <input type="checkbox" checked={edit @is_only_for_tagged}/>
    "Only for the tagged children's families"
  </label>

  // A tag that's still being typed doesn't read yet, and the server explains one that never does.
  if (some(@roster.read(@text.text())) catch _ { none }) is some(pieces) {
    <Advice
      pieces={pieces}
      roster={@roster}
      present={present}
      is_only_for_tagged={@is_only_for_tagged.value() == true}
    />
  }
}

// The children who were there come first.
fn suggestions(sheet: DaySheet, present: [ChildsDay], typed: Str) -> List<NamedChild> {
  var matches = sheet.children.filter(
    child => not child.has_left and text_search.contains(child.name.full_name(), typed)
  )
  matches.sort_by(child => (not present.has(child), not begins_with(child.name.first_name, typed)))
  matches.truncate(max_suggestions)
  matches.map(child => copy child.name)
}

fn begins_with(name: Str, typed: Str) -> Bool {
  text_search.fold(name).starts_with(text_search.fold(typed))
}

view TagButton(name: Str, is_waiting: Bool, ...button) {
  <button
    type="button"
    class="small tag-button"
    class.waiting={is_waiting}
    aria-label="Tag {name}"
    title={if is_waiting { "No mention yet" }}
    ...
  >
    "@{name}"
  </button>
}

view Advice(pieces: [Piece], roster: Roster, present: [ChildsDay], is_only_for_tagged: Bool) {
  live tagged_ids = tags.tagged_ids(pieces)
  live absent = @tagged_ids
    .filter(id => not present.any(child => child.id == id))
    .map(id => roster.short_name(id))
  live tagged_present = present.filter(child => @tagged_ids.has(child.id))
  live untagged = roster.untagged_names(pieces)

  if is_only_for_tagged {
    if @tagged_present.first() is some(first) {
      <Preview
        lead={only_for(@tagged_present.map(child => roster.short_name(child.id)))}
        text={prose.for_family(pieces, first.name)}
      />
    } else if not @tagged_ids.is_empty() and not present.is_empty() {
      <p class="alert warning">
        "No tagged child is in this group at that time, so no diary would have this."
      </p>
    }
  } else if not @tagged_ids.is_empty() {
    <Preview lead="Other families read:" text={prose.for_family(pieces, none)}/>
  }
  if not @untagged.is_empty() {
    <UntaggedWarning names={@untagged} is_only_for_tagged={is_only_for_tagged}/>
  }
  if not @absent.is_empty() and not present.is_empty() {
    <p class="alert">
      "Not in this group at that time: {locale.list(@absent)}. The name is hidden, but their diary won't have this moment."
    </p>
  }
}

view Preview(lead: Str, text: Str) {
  <p class="preview"><Icon name={icons.eye}/><span>"{lead} " <q>{text}</q></span></p>
}

// Leads into what the first of these children's families reads.
fn only_for(names: [Text]) -> Text {
  if names.size == 1 { return "Only {names[0]}'s family reads:" }
  "Only the families of {locale.list(names)} get this. {names[0]}'s reads:"
}

pub view UntaggedWarning(names: [Text], is_only_for_tagged: Bool) {
  live readers = if is_only_for_tagged {
    "The tagged children's families"
  } else {
    "Other families"
  }

  <p class="alert warning">
    "Not tagged: {locale.list(names)}. {@readers} will read the name, unless it has an @ before it."
  </p>
}
