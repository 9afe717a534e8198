// The field for a moment's text, with the list and the buttons that offer children to tag.
import editing { Draft }
import widgets/combobox
import ../../share/tag_syntax { Roster }
import ../../src/days { ChildsDay }
import ./tag_completion { Typing }

// `present` is who was in the group at the moment's time.
pub view MomentTextarea(
  id: HtmlName,
  label: Str,
  edit text: Draft<Text>,
  roster: Roster,
  everyone: [ChildsDay],
  present: [ChildsDay],
) {
  var caret = 0
  live offered = tag_completion.suggestions(roster, everyone, present, @text.text(), @caret)
  live list = combobox.choices(@offered, mode: :in_text, on.pick: pick(value.id))

  fn pick(child_id: Str) {
    enter(tag_completion.after_pick(roster, @text.text(), @caret, child_id) else return)
  }

  fn enter(typing: Typing) {
    @text.set("{typing.before}{typing.after}")
    @caret = typing.before.size
    Window.focus(id)
    Window.place_caret(id, typing.before)
  }

  <div class="stack tight">
    <label for={id}>{label}</label>
    <textarea
      id={id}
      placeholder="Type @ to tag a child."
      required
      value={edit @text}
      aria-autocomplete="list"
      aria-controls={@list.id}
      aria-activedescendant={@list.active_id}
      on.input={
        @caret = event.selection?.1 else 0
        @list.start_over()
      }
      on.keydown={_ = @list.press(event)}
      on.blur={@list.close()}
    ></textarea>
    <combobox.Listbox list={@list}>
      view row(name) { "{name.full_name()}" }
    </combobox.Listbox>
    <div class="row tight">
      for child in present {
        <TagButton
          name={roster.short_name(child.id)}
          is_waiting={child.mention_count == 0}
          on.click={enter(tag_completion.after_button(roster, @text.text(), @caret, child.id))}
        />
      }
    </div>
  </div>
}

view TagButton(name: Str, is_waiting: Bool, ...button) {
  <button
    type="button"
    class="small tag-button"
    class.waiting={is_waiting}
    aria-label="Tag {name}"
    title={if is_waiting { "No mention yet" }}
    ...
  >
    "@{name}"
  </button>
}
