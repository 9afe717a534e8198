// The forms that write a moment and correct one.
import editing { Draft }
import unicode
import widgets/toasts
import ../../share/clock { ClockTime, clock_text, time_at }
import ../../share/kinds { Kind }
import ../../src/days { DaySheet }
import ../../src/moments { ListedMoment, Writing }
import ./kind_icon { KindIcon }
import ./layout { DialogButtons }
import ./local_time
import ./sheets
import ./tag_field { TagField }

pub view NewMomentForm(sheet: DaySheet, group_id: Text) {
  live usual_time = likely_time(sheet, group_id)
  var draft = Draft<Writing>.blank().preset((edit new) => new.at.set(@usual_time))
  var is_time_set = false
  live has_words = not unicode.trim(@draft.text.text()).is_empty()
  live followed_time = if @has_words { none } else { some(@usual_time) }

  // A preset stops following at any edit, even one that's undone. This follows while there are no
  // words, and runs once more as they begin.
  task offer_time {
    run while not @is_time_set
    restart on @followed_time

    local_time.catch_up()
    @draft.at.set(@usual_time)
  }

  // If the group is released while someone is writing, their words stay where they can see them.
  if sheet.released_by.has(group_id) and @draft.text.text().is_blank() { return }

  <form
    class="card moment-form"
    edits={edit @draft}
    key={group_id}
    on.mount={@is_time_set = false}
    on.submit={
      await Server.moments.add(sheet.date, group_id, form)
      form.reset()
      @is_time_set = false
      toasts.show("Moment added", kind: :success)
    }
  >
    <MomentFields
      id="new-moment"
      label="What happened?"
      writing={edit @draft}
      sheet={sheet}
      group_id={group_id}
      on.set_time={@is_time_set = true}
    />
    <footer><button class="primary">"Add moment"</button></footer>
  </form>
}

// That's now while the group is out, and otherwise where its account has got to.
fn likely_time(sheet: DaySheet, group_id: Str) -> ClockTime {
  last_time = sheets.moments_in(sheet, group_id).last()?.writing.at else time_at(9)
  suggested = local_time.suggested_time(sheet.date, otherwise: last_time)
  if sheets.children_at(sheet, group_id, suggested).is_empty() { last_time } else { suggested }
}

pub view EditMomentForm(sheet: DaySheet, moment: ListedMoment, on.close) {
  var draft = Draft.of(moment.writing)

  <form
    class="card moment-form"
    edits={edit @draft}
    key={moment.id}
    on.submit={
      await Server.moments.update(sheet.date, moment.id, form)
      on.close()
    }
  >
    <MomentFields
      id="moment-{moment.id}"
      label="Corrected text"
      writing={edit @draft}
      sheet={sheet}
      group_id={moment.group_id}
    />
    <DialogButtons accept="Save" on.cancel={on.close()}/>
  </form>
}

view MomentFields(
  id: HtmlName,
  label: Str,
  edit writing: Draft<Writing>,
  sheet: DaySheet,
  group_id: Str,
  on.set_time,
) {
  live present = if @writing.at.value() is some(at) {
    sheets.children_at(sheet, group_id, at)
  } else {
    []
  }

  <div class="row when">
    <div>
      <input
        type="time"
        aria-label="Time of the moment"
        value={edit @writing.at}
        required
        on.input={on.set_time()}
      />
    </div>
    <fieldset class="choices" aria-label="Kind of moment">
      for kind in Kind.all {
        <label>
          <input type="radio" value={kind} checked={edit @writing.kind}/>
          <KindIcon kind={kind}/>
          {kind.label}
        </label>
      }
    </fieldset>
  </div>
  <TagField
    id={id}
    label={label}
    text={edit @writing.text}
    is_only_for_tagged={edit @writing.is_only_for_tagged}
    sheet={sheet}
    present={@present}
  />
  if @present.is_empty()
      and not @writing.text.text().is_blank()
      and @writing.at.value() is some(at) {
    <p class="alert warning">
      "Nobody is in this group at {clock_text(at)}, so no diary would have this."
    </p>
  }
}
