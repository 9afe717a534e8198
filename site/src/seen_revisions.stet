// What a supervisor has looked at, so that they never release a change that they haven't seen. This
// is the page's whole part in rule 8 of NOTES.md.
//
// A group's revision goes up with each change, and by one with each release or taking back. The
// server refuses a release unless it's sent each chosen group's present revision, and names those
// that differ. So the page sends the revision that the supervisor knows of, and not the screen's.
import calls { CallError }
import ../../share/out_of_date
import ../../src/days { DaySheet }
import ../../src/releases { Choice, ChosenGroup }
import ./sheets

pub type SeenRevisions { by_group: Map<Text, Int> }

// Opening the review counts as looking at every group. A later sheet doesn't, since the supervisor
// may not notice a change that it brings.
pub fn SeenRevisions.new(opened: DaySheet) -> SeenRevisions {
  SeenRevisions { by_group: opened.revisions }
}

// A group that had noted nothing was at revision 0.
fn SeenRevisions.of_group(self, id: Str) -> Int { @by_group.get(id) else 0 }

// `confirmed` is the sheet that the confirmation was drawn from. It can be behind what they've
// seen, if a refusal has come before the screen has followed. They have to be up to date with both,
// so this sends the older revision.
pub fn SeenRevisions.choice_to_release(self, confirmed: DaySheet, group_ids: [Text]) -> Choice {
  choice_at(confirmed, group_ids, id => min(@of_group(id), shown_revision(confirmed, id)))
}

// Taking back shows the families nothing new, so it goes by the screen alone.
pub fn choice_to_take_back(sheet: DaySheet, group_ids: [Text]) -> Choice {
  choice_at(sheet, group_ids, id => shown_revision(sheet, id))
}

// They've now been told of the changes that the refusal names, and of no later ones.
pub fn SeenRevisions.note_refusal(edit self, refusal: CallError) {
  for (id, revision) in out_of_date.revisions_in(refusal) { @by_group[id] = revision }
}

// Neither a release nor their own taking back is a change. So they're up to date with a group if
// they were just before its release, and otherwise they still aren't.
pub fn SeenRevisions.note_taken_back(edit self, choice: Choice) {
  for group in choice.groups {
    (before_release, after_taking_back) = (group.revision - 1, group.revision + 1)
    if @of_group(group.id) >= before_release { @by_group[group.id] = after_taking_back }
  }
}

fn shown_revision(sheet: DaySheet, group_id: Str) -> Int { sheet.revisions.get(group_id) else 0 }

fn choice_at(sheet: DaySheet, group_ids: [Text], revision_of: fn(Str) -> Int) -> Choice {
  Choice {
    groups: group_ids.map(id => ChosenGroup { id, revision: revision_of(id) }),
    child_ids: sheets.diaries_decided_by(sheet, group_ids),
  }
}
