// The review's list of groups, from which a supervisor releases them or takes them back.
import icons { Icon }
import widgets/dialog
import widgets/toasts
import ../../share/out_of_date
import ../../src/days { DaySheet }
import ../../src/groups { ListedGroup }
import ../../src/releases
import ./release_badges { GroupBadge }
import ./release_dialog { Proposal, ReleaseDialog }
import ./seen_revisions { SeenRevisions }
import ./sheets
import ./warnings { WarningsLink }

pub view GroupReleases(
  sheet: DaySheet,
  edit seen: SeenRevisions,
  is_supervisor: Bool,
  has_warnings: Bool,
) {
  var ticked_ids = List<Text>()
  var proposal: Proposal? = none
  live listed = sheets.attended_groups(sheet)
  live listed_ids = @listed.map(group => copy group.id)
  live released_ids = @listed_ids.filter(id => sheets.is_group_released(sheet, id))
  live remaining_ids = @listed_ids.filter(id => not sheets.is_group_released(sheet, id))
  live chosen_ids = @remaining_ids.filter(id => @ticked_ids.has(id))

  fn tick(id: Str, is_ticked: Bool) {
    @ticked_ids.retain(other => other != id)
    if is_ticked { @ticked_ids.push(id) }
  }

  fn release(confirmed: Proposal, sends_mail: Bool) {
    choice = @seen.choice_to_release(confirmed.sheet, confirmed.group_ids)
    await Server.releases.release(sheet.date, choice, sends_mail) catch refusal {
      @seen.note_refusal(refusal)
      if out_of_date.is_cause_of(refusal) { @proposal = none }
      fail refusal
    }

    (@proposal, @ticked_ids) = (none, [])
    toasts.show("Released {sheets.group_names(sheet, confirmed.group_ids)}.", kind: :success)
  }

  fn take_back(group_ids: [Text]) {
    choice = seen_revisions.choice_to_take_back(sheet, group_ids)
    closing = choice.child_ids.size
    detail = "{closing.with_noun("diary", "diaries")} will close."
      + if closing > 0 { " Families may have read theirs already." } else { "" }
    title = "Take back {sheets.group_names(sheet, group_ids)}?"
    if await dialog.confirm(title, detail: detail, accept: "Take back") {
      await Server.releases.take_back(sheet.date, choice) catch refusal {
        @seen.note_refusal(refusal)
        fail refusal
      }

      @seen.note_taken_back(choice)
    }
  }

  <div class="stack releases">
    <div class="row">
      <h2>"Groups"</h2>
      if is_supervisor and not @released_ids.is_empty() {
        <button on.click={await take_back(@released_ids)}>
          <Icon name={icons.undo_2}/>"Take the day back"
        </button>
      }
      if is_supervisor and not @remaining_ids.is_empty() {
        <button
          class.primary={@chosen_ids.is_empty()}
          on.click={@proposal = Proposal { sheet, group_ids: @remaining_ids }}
        >
          <Icon name={icons.send}/>"Release the day"
        </button>
      }
      if has_warnings { <WarningsLink/> }
    </div>
    <ul>
      for group in @listed {
        <GroupRow
          sheet={sheet}
          group={group}
          is_supervisor={is_supervisor}
          is_ticked={@chosen_ids.has(group.id)}
          on.tick={tick(group.id, value)}
          on.take_back={await take_back([group.id])}
        />
      }
    </ul>
    if not @chosen_ids.is_empty() {
      <button
        class="primary release-ticked"
        on.click={@proposal = Proposal { sheet, group_ids: @chosen_ids }}
      >
        <Icon name={icons.send}/>"Release {@chosen_ids.size.with_noun("group", "groups")}"
      </button>
    }
  </div>
  if @proposal is some(proposal) {
    <ReleaseDialog
      proposal={proposal}
      on.confirm={await release(proposal, value)}
      on.close={@proposal = none}
    />
  }
}

view GroupRow(
  sheet: DaySheet,
  group: ListedGroup,
  is_supervisor: Bool,
  is_ticked: Bool,
  on.tick: Bool,
  on.take_back,
) {
  live is_released = sheets.is_group_released(sheet, group.id)

  <li class="bib-{group.color.name}">
    if is_supervisor and not @is_released {
      <label>
        <input
          type="checkbox"
          aria-label={group.name}
          data-never-store=""
          checked={is_ticked}
          on.change={on.tick(checked)}
        />
        <GroupSummary sheet={sheet} group={group}/>
      </label>
    } else {
      <GroupSummary sheet={sheet} group={group}/>
    }
    if is_supervisor and @is_released {
      <button aria-label="Take back {group.name}" on.click={await on.take_back()}>
        "Take back"
      </button>
    }
    <a
      class="button ghost icon"
      href="/days/{sheet.date}/groups/{group.id}"
      aria-label="Read the account of {group.name}"
    >
      <Icon name={icons.chevron_right}/>
    </a>
  </li>
}

view GroupSummary(sheet: DaySheet, group: ListedGroup) {
  live children = sheets.children_in(sheet, group.id).size.with_noun("child", "children")
  live moments = sheets.moments_in(sheet, group.id).size.with_noun("moment", "moments")

  <span class="summary">
    <strong><span class="dot"></span>" {group.name}"</strong>
    <GroupBadge sheet={sheet} group_id={group.id}/>
    <small class="muted">"{@children} · {@moments}"</small>
  </span>
}
