// The forms that add and edit a child.
import editing { Draft }
import text_search
import widgets/combobox
import widgets/dialog
import ../../src/children { ChildDetails, ListedChild }
import ../../src/groups { ListedGroup }
import ../../src/people { Person }
import ./layout { DialogButtons, Field }

pub view NewChildDialog(all_groups: [ListedGroup], everyone: [Person], on.close) {
  var draft = Draft<ChildDetails>.blank()

  <dialog.Dialog aria-label="Add a child" on.close={on.close()}>
    <form
      edits={edit @draft}
      key={1}
      on.submit={
        _ = await Server.children.add(form)
        on.close()
      }
    >
      <h2>"Add a child"</h2>
      <ChildFields child={edit @draft} all_groups={all_groups} everyone={everyone}/>
      <DialogButtons accept="Add" on.cancel={on.close()}/>
    </form>
  </dialog.Dialog>
}

pub view EditChildDialog(
  child: ListedChild,
  all_groups: [ListedGroup],
  everyone: [Person],
  on.close,
) {
  var draft = Draft.of(child.details)

  <dialog.Dialog aria-label="Edit a child" on.close={on.close()}>
    <form
      edits={edit @draft}
      key={child.id}
      on.submit={
        await Server.children.update(child.id, form)
        on.close()
      }
    >
      <h2>"Edit {child.details.first_name}"</h2>
      <ChildFields child={edit @draft} all_groups={all_groups} everyone={everyone}/>
      <label><input type="checkbox" checked={edit @draft.has_left}/>"Has left the club"</label>
      <DialogButtons accept="Save" on.cancel={on.close()}/>
    </form>
  </dialog.Dialog>
}

view ChildFields(edit child: Draft<ChildDetails>, all_groups: [ListedGroup], everyone: [Person]) {
  <div class="pair">
    <Field label="First name" value={edit @child.first_name} required autofocus autocomplete="off"/>
    <Field label="Last name" value={edit @child.last_name} required autocomplete="off"/>
  </div>
  <label>
    "Usual group"
    <select value={edit @child.usual_group_id}>
      <option value="">"None"</option>
      for group in all_groups if not group.is_retired or @child.usual_group_id.value() == group.id {
        <option value={group.id}>{group.name}</option>
      }
    </select>
  </label>
  <GuardianPicker
    chosen_ids={@child.guardian_ids.value() else []}
    everyone={everyone}
    on.change={@child.guardian_ids.set(value)}
  />
}

// Each option has the person's address, since two people may share a name.
view GuardianPicker(chosen_ids: List<Text>, everyone: [Person], on.change: List<Text>) {
  var search = ""
  live options = everyone.map(person => combobox.Option {
    value: person.id,
    label: "{person.name} ({person.email})",
  })

  <div class="stack tight">
    <label for="guardians">"Guardians"</label>
    <combobox.MultiSelect
      id="guardians"
      placeholder="Search…"
      chosen={@options.filter(option => chosen_ids.has(option.value))}
      options={@options.filter(option => text_search.contains(option.label, @search))}
      on.search={@search = value}
      on.change={on.change(value.map(option => copy option.value))}
    />
  </div>
}

pub view InviteGuardianDialog(child: ListedChild, on.close) {
  <dialog.Dialog aria-label="Invite a guardian" on.close={on.close()}>
    <form
      on.submit={
        await Server.people.invite_guardian(child.id, form)
        on.close()
      }
    >
      <h2>"A guardian for {child.details.first_name} {child.details.last_name}"</h2>
      <Field label="Their name" name="name" required autofocus autocomplete="off"/>
      <Field label="Their email" name="email" type="email" required autocomplete="off"/>
      <p class="muted">
        "Check the address, since whoever has it can read all of {child.details.first_name}'s diaries. They're mailed an invitation, unless they have an account already."
      </p>
      <DialogButtons accept="Invite" on.cancel={on.close()}/>
    </form>
  </dialog.Dialog>
}
