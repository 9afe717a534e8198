// The confirmation of a release.
import widgets/dialog
import ../../src/days { DaySheet }
import ./layout { DialogButtons }
import ./sheets

// The sheet is as it was when the button was pressed, so nothing changes under the question.
pub data Proposal { sheet: DaySheet, group_ids: List<Text> }

// `on.confirm` says whether to mail the families.
pub view ReleaseDialog(proposal: Proposal, on.confirm: Bool, on.close) {
  var sends_mail = true
  live title = "Release {sheets.group_names(proposal.sheet, proposal.group_ids)}?"
  live warnings = proposal.warnings()

  <dialog.AlertDialog aria-label={@title} on.close={on.close()}>
    <form on.submit={await on.confirm(@sends_mail)}>
      <h2>{@title}</h2>
      <p>{proposal.consequences()}</p>
      if not @warnings.is_empty() { <p class="alert warning">{@warnings.join(" ")}</p> }
      <label>
        <input type="checkbox" data-never-store="" checked={edit @sends_mail}/>"Email the families"
      </label>
      <DialogButtons accept="Release" on.cancel={on.close()}/>
    </form>
  </dialog.AlertDialog>
}

fn Proposal.children(self) -> List<days.ChildsDay> {
  @sheet.children.filter(child => sheets.is_in_any(child, @group_ids))
}

fn Proposal.consequences(self) -> Text {
  opening = sheets.diaries_decided_by(@sheet, @group_ids).size
  waiting = @children().size - opening
  locked = if @group_ids.size == 1 { "The group" } else { "These groups" }
  "{opening.with_noun("diary", "diaries")} will open, and {waiting} will still wait for another group. {locked} will be locked."
}

fn Proposal.warnings(self) -> List<Text> {
  var found = List<Text>()
  unmentioned = sheets.without_mention(@children()).size
  if unmentioned > 0 {
    found.push("{unmentioned.with_noun("child has", "children have")} no personal mention.")
  }

  untagged = sheets.with_untagged_names(@sheet).count(moment => @group_ids.has(moment.group_id))
  if untagged > 0 {
    found.push("{untagged.with_noun("moment has", "moments have")} a name that won't be hidden.")
  }

  found
}
