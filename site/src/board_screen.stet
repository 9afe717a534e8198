// The staff's view of one day, with a card for each group.
import icons { Icon }
import locale
import router
import time { Date }
import ../../src/account
import ../../src/days { DaySheet }
import ../../src/groups { ListedGroup }
import ./layout { Shell }
import ./local_time
import ./release_badges { DayBadge, GroupBadge }
import ./sheets
import ./timeline { TaggedText }

view BoardScreen(date: Date) at "/days/{date}" in Shell {
  live sheet = await Server.days.sheet(date)
  live me = await Server.account.me()
  live running = @sheet.groups.filter(group => is_running(@sheet, group))

  <title>{locale.date(date)}</title>
  <header class="hero">
    <hgroup>
      <h1>{locale.date(date, :full)}</h1>
      <p>
        <DayBadge sheet={@sheet}/>
        " {sheets.attendees(@sheet).size.with_noun("child", "children")} · "
        {@sheet.moments.size.with_noun("moment", "moments")}
      </p>
    </hgroup>
    <DayPicker date={date}/>
  </header>
  if not @sheet.waiting_days.is_empty() { <WaitingDays dates={@sheet.waiting_days}/> }
  <div class="row">
    <h2>"Groups"</h2>
    if @me.role is :supervisor and not sheets.is_day_released(@sheet) {
      <a class="button primary end" href="/days/{date}/review">"Review and release"</a>
    } else {
      <a class="button end" href="/days/{date}/review">"See the diaries"</a>
    }
  </div>
  if @running.is_empty() {
    <p class="empty">
      if @me.role is :supervisor {
        <FirstSteps/>
      } else {
        "A supervisor hasn't added any groups yet."
      }
    </p>
  }
  <ul class="tiles">
    for group in @running { <GroupCard sheet={@sheet} group={group}/> }
  </ul>
}

// A retired group still shows on the days that it ran.
fn is_running(sheet: DaySheet, group: ListedGroup) -> Bool {
  not group.is_retired
    or not sheets.children_in(sheet, group.id).is_empty()
    or not sheets.moments_in(sheet, group.id).is_empty()
}

view WaitingDays(dates: [Date]) {
  <div class="alert warning row waiting-days">
    "Families are still waiting for:"
    for date in dates { <a href="/days/{date}">{locale.date(date)}</a> }
  </div>
}

view FirstSteps() {
  <span>
    "To get started, "
    <a href="/groups">"add the groups"</a> ", "
    <a href="/children">"add the children"</a>
    " and " <a href="/people">"invite the instructors"</a> "."
  </span>
}

view DayPicker(date: Date) {
  <div class="row day-picker">
    if date.plus_days(-1) is some(earlier) {
      <a class="button icon" href="/days/{earlier}" aria-label="Previous day">
        <Icon name={icons.chevron_left}/>
      </a>
    }
    <form on.submit={open_day(form)}>
      <input type="date" name="chosen" aria-label="Day" value={date} max="{local_time.today}"/>
      <button>"Go"</button>
    </form>
    if date < local_time.today and date.plus_days(1) is some(later) {
      <a class="button icon" href="/days/{later}" aria-label="Next day">
        <Icon name={icons.chevron_right}/>
      </a>
    }
  </div>
}

fn open_day(chosen: Date) { router.push("/days/{chosen}") }

view GroupCard(sheet: DaySheet, group: ListedGroup) {
  live children = sheets.children_in(sheet, group.id)
  live written = sheets.moments_in(sheet, group.id)
  live unmentioned = sheets.without_mention(@children)

  <li class="card tile bib-{group.color.name}">
    <div class="row">
      <span class="flag"><Icon name={icons.flag}/></span>
      <hgroup>
        <h2><a href="/days/{sheet.date}/groups/{group.id}">{group.name}</a></h2>
        <p>
          <GroupBadge sheet={sheet} group_id={group.id}/>
          " {@children.size.with_noun("child", "children")} · {@written.size.with_noun("moment", "moments")}"
        </p>
      </hgroup>
    </div>
    if @written.last() is some(latest) {
      <blockquote class="latest">
        <TaggedText roster={sheets.roster(sheet)} moment={latest}/>
      </blockquote>
    }
    if @children.is_empty() {
      <p class="muted">"Nobody has joined."</p>
    } else if @unmentioned.is_empty() {
      <p class="mentions success">"Everyone has a mention"</p>
    } else {
      <p class="mentions">
        <span class="warning">"No mention yet:"</span> " {sheets.full_names(@unmentioned)}"
      </p>
    }
  </li>
}
