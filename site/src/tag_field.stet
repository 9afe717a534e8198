// The field for a moment's text, which offers children to tag and says which families read what.
import editing { Draft }
import icons { Icon }
import locale
import widgets/combobox
import ../../share/tags { Piece, Roster }
import ../../src/days { ChildsDay, DaySheet }
import ./prose
import ./sheets
import ./tagging { Typing }

// `present` is who was in the group at the moment's time.
pub view TagField(
  id: HtmlName,
  label: Str,
  edit text: Draft<Text>,
  edit is_only_for_tagged: Draft<Bool>,
  sheet: DaySheet,
  present: [ChildsDay],
) {
  var caret = 0
  live roster = sheets.roster(sheet)
  live offered = tagging.suggestions(@roster, sheet.children, present, @text.text(), @caret)
  live list = combobox.choices(@offered, mode: :in_text, on.pick: pick(value.id))

  fn pick(child_id: Str) {
    enter(tagging.after_pick(@roster, @text.text(), @caret, child_id) else return)
  }

  fn enter(typing: Typing) {
    @text.set("{typing.before}{typing.after}")
    @caret = typing.before.size
    Window.focus(id)
    Window.place_caret(id, typing.before)
  }

  <div class="stack tight">
    <label for={id}>{label}</label>
    <textarea
      id={id}
      placeholder="Type @ to tag a child."
      required
      value={edit @text}
      aria-autocomplete="list"
      aria-controls={@list.id}
      aria-activedescendant={@list.active_id}
      on.input={
        @caret = event.selection?.1 else 0
        @list.start_over()
      }
      on.keydown={_ = @list.press(event)}
      on.blur={@list.close()}
    ></textarea>
    <combobox.Listbox list={@list}>
      view row(name) { "{name.full_name()}" }
    </combobox.Listbox>
    <div class="row tight">
      for child in present {
        <TagButton
          name={@roster.short_name(child.id)}
          is_waiting={child.mention_count == 0}
          on.click={enter(tagging.after_button(@roster, @text.text(), @caret, child.id))}
        />
      }
    </div>
  </div>
  <label>
    <input type="checkbox" checked={edit @is_only_for_tagged}/>
    "Only for the tagged children's families"
  </label>

  // A tag that's still being typed doesn't read yet, and the server explains one that never does.
  if (some(@roster.read(@text.text())) catch _ { none }) is some(pieces) {
    <Advice
      pieces={pieces}
      roster={@roster}
      present={present}
      is_only_for_tagged={@is_only_for_tagged.value() == true}
    />
  }
}

view TagButton(name: Str, is_waiting: Bool, ...button) {
  <button
    type="button"
    class="small tag-button"
    class.waiting={is_waiting}
    aria-label="Tag {name}"
    title={if is_waiting { "No mention yet" }}
    ...
  >
    "@{name}"
  </button>
}

view Advice(pieces: [Piece], roster: Roster, present: [ChildsDay], is_only_for_tagged: Bool) {
  live tagged_ids = tags.tagged_ids(pieces)
  live absent = @tagged_ids
    .filter(id => not present.any(child => child.id == id))
    .map(id => roster.short_name(id))
  live tagged_present = present.filter(child => @tagged_ids.has(child.id))
  live untagged = roster.untagged_names(pieces)

  if is_only_for_tagged {
    if @tagged_present.first() is some(first) {
      <Preview
        lead={only_for(@tagged_present.map(child => roster.short_name(child.id)))}
        text={prose.for_family(pieces, first.name)}
      />
    } else if not @tagged_ids.is_empty() and not present.is_empty() {
      <p class="alert warning">
        "No tagged child is in this group at that time, so no diary would have this."
      </p>
    }
  } else if not @tagged_ids.is_empty() {
    <Preview lead="Other families read:" text={prose.for_family(pieces, none)}/>
  }
  if not @untagged.is_empty() {
    <UntaggedWarning names={@untagged} is_only_for_tagged={is_only_for_tagged}/>
  }
  if not @absent.is_empty() and not present.is_empty() {
    <p class="alert">
      "Not in this group at that time: {locale.list(@absent)}. The name is hidden, but their diary won't have this moment."
    </p>
  }
}

view Preview(lead: Str, text: Str) {
  <p class="preview"><Icon name={icons.eye}/><span>"{lead} " <q>{text}</q></span></p>
}

// Leads into what the first of these children's families reads.
fn only_for(names: [Text]) -> Text {
  if names.size == 1 { return "Only {names[0]}'s family reads:" }
  "Only the families of {locale.list(names)} get this. {names[0]}'s reads:"
}

pub view UntaggedWarning(names: [Text], is_only_for_tagged: Bool) {
  live readers = if is_only_for_tagged {
    "The tagged children's families"
  } else {
    "Other families"
  }

  <p class="alert warning">
    "Not tagged: {locale.list(names)}. {@readers} will read the name, unless it has an @ before it."
  </p>
}
