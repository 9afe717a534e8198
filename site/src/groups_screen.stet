// Where a supervisor sets up the club's groups.
import editing { Draft }
import icons { Icon }
import widgets/dialog
import ../../src/groups { BibColor, GroupDetails, ListedGroup }
import ./layout { DialogButtons, Field, Shell }

view GroupsScreen() at "/groups" in Shell {
  live all_groups = await Server.groups.list()
  var is_adding = false

  <title>"Groups"</title>
  <header>
    <hgroup><h1>"Groups"</h1><p>"Each group gets one account of its day."</p></hgroup>
    <button class="primary" on.click={@is_adding = true}>
      <Icon name={icons.plus}/>"Add a group"
    </button>
  </header>
  if @all_groups.is_empty() { <p class="empty">"There are no groups yet."</p> }
  <ul class="list">
    for group in @all_groups { <GroupRow group={group}/> }
  </ul>
  if @is_adding {
    <NewGroupDialog
      color={BibColor.all[@all_groups.size % BibColor.all.size]}
      on.close={@is_adding = false}
    />
  }
}

view GroupRow(group: ListedGroup) {
  var is_editing = false

  <li class="bib-{group.color.name}">
    <span class="flag"><Icon name={icons.flag}/></span>
    <div>
      <strong>{group.name}</strong>
      if group.is_retired { <small>"Retired"</small> }
    </div>
    <button aria-label="Edit {group.name}" on.click={@is_editing = true}>"Edit"</button>
    if @is_editing {
      <EditGroupDialog group={group} on.close={@is_editing = false}/>
    }
  </li>
}

view NewGroupDialog(color: BibColor, on.close) {
  var draft = Draft<GroupDetails>.blank().preset((edit new) => new.color.set(color))

  <dialog.Dialog aria-label="Add a group" on.close={on.close()}>
    <form
      edits={edit @draft}
      key={1}
      on.submit={
        _ = await Server.groups.add(form)
        on.close()
      }
    >
      <h2>"Add a group"</h2>
      <GroupFields group={edit @draft}/>
      <DialogButtons accept="Add" on.cancel={on.close()}/>
    </form>
  </dialog.Dialog>
}

view EditGroupDialog(group: ListedGroup, on.close) {
  var draft =
    Draft.of(GroupDetails { name: group.name, color: group.color, is_retired: group.is_retired })

  <dialog.Dialog aria-label="Edit a group" on.close={on.close()}>
    <form
      edits={edit @draft}
      key={group.id}
      on.submit={
        await Server.groups.update(group.id, form)
        on.close()
      }
    >
      <h2>"Edit {group.name}"</h2>
      <GroupFields group={edit @draft}/>
      <label>
        <input type="checkbox" checked={edit @draft.is_retired}/>"This group no longer runs"
      </label>
      <DialogButtons accept="Save" on.cancel={on.close()}/>
    </form>
  </dialog.Dialog>
}

view GroupFields(edit group: Draft<GroupDetails>) {
  <Field label="Name" value={edit @group.name} required autofocus autocomplete="off"/>
  <fieldset class="choices">
    <legend>"Bib color"</legend>
    for color in BibColor.all {
      <label class="bib-{color.name}">
        <input type="radio" value={color} checked={edit @group.color}/>
        <span class="dot"></span>
        {color.name}
      </label>
    }
  </fieldset>
}
