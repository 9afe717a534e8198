// Where a supervisor checks a day's diaries, and releases its groups.
import locale
import time { Date }
import ../../src/account
import ../../src/days
import ./group_releases { GroupReleases }
import ./journeys { JourneyTable }
import ./layout { Shell }
import ./release_badges { DayBadge }
import ./seen_revisions { SeenRevisions }
import ./sheets
import ./warnings { WarningList }

view ReviewScreen(date: Date) at "/days/{date}/review" in Shell {
  live sheet = await Server.days.sheet(date)
  live me = await Server.account.me()
  live attendees = sheets.attendees(@sheet)
  live warnings = warnings.for_day(@sheet)

  // This is kept here, since the list of groups isn't drawn until a child has joined.
  var seen = SeenRevisions(@sheet)

  <title>"Diaries for {locale.date(date)}"</title>
  <header>
    <hgroup>
      <h1>"The day's diaries"</h1>
      <p><a href="/days/{date}">{locale.date(date, :full)}</a> " " <DayBadge sheet={@sheet}/></p>
    </hgroup>
  </header>
  if @attendees.is_empty() {
    <p class="empty">"No child has joined a group on this day."</p>
  } else {
    <dl class="stats">
      <div><dt>"Diaries"</dt><dd>{@attendees.size}</dd></div>
      <div>
        <dt>"With a mention"</dt><dd>{@attendees.count(child => child.mention_count > 0)}</dd>
      </div>
      <div><dt>"Switched groups"</dt><dd>{@attendees.count(has_switched)}</dd></div>
      <div><dt>"Moments"</dt><dd>{@sheet.moments.size}</dd></div>
    </dl>
    <GroupReleases
      sheet={@sheet}
      seen={edit @seen}
      is_supervisor={@me.role is :supervisor}
      has_warnings={not @warnings.is_empty()}
    />
    <WarningList sheet={@sheet} warnings={@warnings}/>
    <JourneyTable sheet={@sheet}/>
  }
}

fn has_switched(child: days.ChildsDay) -> Bool {
  Set.of(child.itinerary.stays.map(stay => copy stay.group_id)).size > 1
}
