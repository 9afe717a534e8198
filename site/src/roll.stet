// Who was in a group and when, and the form that corrects those times.
import widgets/dialog
import ../../share/clock { clock_text }
import ../../share/itinerary { Stay }
import ../../src/attendance
import ../../src/days { ChildsDay, DaySheet }
import ../../src/groups { ListedGroup }
import ./layout { Field }
import ./sheets

pub view Roll(sheet: DaySheet, group: ListedGroup) {
  live children = sheets.children_in(sheet, group.id)

  <aside class="roll">
    <h2>"Children"</h2>
    if @children.is_empty() { <p class="empty">"Nobody has joined."</p> }
    <ul class="list">
      for child in @children {
        <RollRow sheet={sheet} group_id={group.id} child={child}/>
      }
    </ul>
  </aside>
}

view RollRow(sheet: DaySheet, group_id: Str, child: ChildsDay) {
  var correcting: Stay? = none

  <li>
    <div>
      <strong>{child.name.full_name()}</strong>
      <small class="row">
        for stay in child.itinerary.stays if stay.group_id == group_id key stay.joined {
          if not sheets.is_group_released(sheet, group_id) {
            <button
              class="link"
              aria-label="Correct {child.name.full_name()}, {stay.times()}"
              on.click={@correcting = stay}
            >
              {stay.times()}
            </button>
          } else {
            <span>{stay.times()}</span>
          }
        }
      </small>
    </div>
    <Mentions count={child.mention_count}/>
    if @correcting is some(stay) {
      <StayDialog sheet={sheet} child={child} stay={stay} on.close={@correcting = none}/>
    }
  </li>
}

pub view Mentions(count: Int) {
  if count == 0 {
    <span class="badge warning">"No mention"</span>
  } else {
    <span class="badge success">{count.with_noun("mention", "mentions")}</span>
  }
}

// `stay` is as it was when the dialog opened, and the server refuses if it has changed since.
view StayDialog(sheet: DaySheet, child: ChildsDay, stay: Stay, on.close) {
  <dialog.Dialog aria-label="Correct the times" on.close={on.close()}>
    // allow(unchecked-edit): the call is given the stay that these fields began from.
    <form
      on.submit={
        await Server.attendance.correct(sheet.date, child.id, stay, form)
        on.close()
      }
    >
      <h2>"{child.name.full_name()} in {sheets.group_with_id(sheet, stay.group_id).name}"</h2>
      <div class="pair">
        <Field label="Joined" name="joined" type="time" value={clock_text(stay.joined)} required/>
        <Field
          label="Left"
          name="left"
          type="time"
          value={stay.left.map(left => clock_text(left)) else ""}
        />
      </div>
      <footer>
        <button
          type="button"
          class="ghost danger"
          on.click={
            await Server.attendance.remove(sheet.date, child.id, stay)
            on.close()
          }
        >
          "Wasn't here"
        </button>
        <button type="button" class="end" on.click={on.close()}>"Cancel"</button>
        <button class="primary">"Save"</button>
      </footer>
    </form>
  </dialog.Dialog>
}
