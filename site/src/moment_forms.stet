// The forms that write a moment and correct one.
import editing { Draft }
import widgets/toasts
import ../../share/kinds { Kind }
import ../../src/days { DaySheet }
import ../../src/moments { ListedMoment, Writing }
import ./kind_icon { KindIcon }
import ./layout { DialogButtons }
import ./moment_advice { MomentAdvice }
import ./moment_textarea { MomentTextarea }
import ./offered_time { NewMomentTimeField }
import ./sheets

pub view NewMomentForm(sheet: DaySheet, group_id: Text) {
  // A preset gives the form a time to start with that doesn't count as unsaved typing. It's
  // ignored after the first edit, so keeping the time up to date is the field's job.
  var draft = Draft<Writing>.blank()
    .preset((edit new) => new.at.set(offered_time.for_new_moment(sheet, group_id)))

  // If the group is released while someone is writing, their words stay where they can see them.
  if sheets.is_group_released(sheet, group_id) and @draft.text.text().is_blank() { return }

  <form
    class="card moment-form"
    edits={edit @draft}
    key={group_id}
    on.submit={
      await Server.moments.add(sheet.date, group_id, form)
      form.reset()
      toasts.show("Moment added", kind: :success)
    }
  >
    <MomentFields
      id="new-moment"
      label="What happened?"
      writing={edit @draft}
      sheet={sheet}
      group_id={group_id}
    >
      <NewMomentTimeField sheet={sheet} group_id={group_id} draft={edit @draft}/>
    </MomentFields>
    <footer><button class="primary">"Add moment"</button></footer>
  </form>
}

pub view EditMomentForm(sheet: DaySheet, moment: ListedMoment, on.close) {
  var draft = Draft.of(moment.writing)

  <form
    class="card moment-form"
    edits={edit @draft}
    key={moment.id}
    on.submit={
      await Server.moments.update(sheet.date, moment.id, form)
      on.close()
    }
  >
    <MomentFields
      id="moment-{moment.id}"
      label="Corrected text"
      writing={edit @draft}
      sheet={sheet}
      group_id={moment.group_id}
    >
      <input type="time" aria-label="Time of the moment" value={edit @draft.at} required/>
    </MomentFields>
    <DialogButtons accept="Save" on.cancel={on.close()}/>
  </form>
}

// `children` is the field for the time, since only a new moment is offered one.
view MomentFields(
  id: HtmlName,
  label: Str,
  edit writing: Draft<Writing>,
  sheet: DaySheet,
  group_id: Str,
  children: view(),
) {
  live roster = sheets.roster(sheet)
  live finder = sheets.name_finder(sheet)
  live present = if @writing.at.value() is some(at) {
    sheets.children_at(sheet, group_id, at)
  } else {
    []
  }

  <div class="row when">
    <div>children()</div>
    <fieldset class="choices" aria-label="Kind of moment">
      for kind in Kind.all {
        <label>
          <input type="radio" value={kind} checked={edit @writing.kind}/>
          <KindIcon kind={kind}/>
          {kind.label}
        </label>
      }
    </fieldset>
  </div>
  <MomentTextarea
    id={id}
    label={label}
    text={edit @writing.text}
    roster={@roster}
    everyone={sheet.children}
    present={@present}
  />
  <label>
    <input type="checkbox" checked={edit @writing.is_only_for_tagged}/>
    "Only for the tagged children's families"
  </label>
  <MomentAdvice
    text={@writing.text.text()}
    at={@writing.at.value()}
    is_only_for_tagged={@writing.is_only_for_tagged.value() == true}
    roster={@roster}
    finder={@finder}
    present={@present}
  />
}
