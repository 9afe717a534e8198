// One group's account of one day.
import icons { Icon }
import locale
import time { Date }
import ../../src/days { DaySheet }
import ../../src/groups { ListedGroup }
import ./attendance_dialogs { ArrivalsDialog, DeparturesDialog }
import ./layout { Shell }
import ./moment_forms { NewMomentForm }
import ./release_badges { GroupBadge }
import ./roll { Roll }
import ./sheets
import ./timeline { Timeline }

view GroupScreen(date: Date, group_id: Text) at "/days/{date}/groups/{group_id}" in Shell {
  live sheet = await Server.days.sheet(date)

  if @sheet.groups.first_where(group => group.id == group_id) is some(group) {
    <title>"{group.name}, {locale.date(date)}"</title>
    <GroupHeader sheet={@sheet} group={group}/>
    <div class="account bib-{group.color.name}">
      <div class="stack">
        <NewMomentForm sheet={@sheet} group_id={group_id}/>
        <Timeline sheet={@sheet} group_id={group_id}/>
      </div>
      <Roll sheet={@sheet} group={group}/>
    </div>
  } else {
    <h1>"There's no such group."</h1>
  }
}

view GroupHeader(sheet: DaySheet, group: ListedGroup) {
  var is_noting_arrivals = false
  var is_noting_departures = false

  <header class="bib-{group.color.name}">
    <div class="row">
      <span class="flag"><Icon name={icons.flag}/></span>
      <hgroup>
        <h1>{group.name}</h1>
        <p>
          <a href="/days/{sheet.date}">{locale.date(sheet.date, :full)}</a> " "
          <GroupBadge sheet={sheet} group_id={group.id}/>
        </p>
      </hgroup>
    </div>
    if not sheets.is_group_released(sheet, group.id) {
      <div class="row">
        if not group.is_retired {
          <button on.click={@is_noting_arrivals = true}>
            <Icon name={icons.log_in}/>"Children join"
          </button>
        }
        <button on.click={@is_noting_departures = true}>
          <Icon name={icons.log_out}/>"Children leave"
        </button>
      </div>
    }
  </header>
  if sheet.released_by.get(group.id) is some(name) {
    <p class="alert">
      "{name} has released this group. To change it, a supervisor has to take it back."
    </p>
  }
  if @is_noting_arrivals {
    <ArrivalsDialog sheet={sheet} group={group} on.close={@is_noting_arrivals = false}/>
  }
  if @is_noting_departures {
    <DeparturesDialog sheet={sheet} group={group} on.close={@is_noting_departures = false}/>
  }
}
