// Where a supervisor checks a day's diaries, and releases them.
import calls
import icons { Icon }
import locale
import time { Date }
import widgets/dialog
import widgets/toasts
import ../../src/account
import ../../src/days { DaySheet }
import ../../src/releases
import ./board_screen { DayStatus }
import ./checks { Checks }
import ./journeys { JourneyTable }
import ./layout { Shell }
import ./sheets

view ReviewScreen(date: Date) at "/days/{date}/review" in Shell {
  live sheet = await Server.days.sheet(date)
  live me = await Server.account.me()
  live attendees = sheets.attendees(@sheet)

  <title>"Diaries for {locale.date(date)}"</title>
  <header>
    <hgroup>
      <h1>"The day's diaries"</h1>
      <p><a href="/days/{date}">{locale.date(date, :full)}</a> " " <DayStatus sheet={@sheet}/></p>
    </hgroup>
    if @me.role is :supervisor and not @attendees.is_empty() { <ReleaseButton sheet={@sheet}/> }
  </header>
  if @attendees.is_empty() {
    <p class="empty">"No child has joined a group on this day."</p>
  } else {
    <dl class="stats">
      <div><dt>"Diaries"</dt><dd>{@attendees.size}</dd></div>
      <div>
        <dt>"With a mention"</dt><dd>{@attendees.count(child => child.mention_count > 0)}</dd>
      </div>
      <div><dt>"Switched groups"</dt><dd>{@attendees.count(has_switched)}</dd></div>
      <div><dt>"Moments"</dt><dd>{@sheet.moments.size}</dd></div>
    </dl>
    <Checks sheet={@sheet}/>
    <JourneyTable sheet={@sheet}/>
  }
}

fn has_switched(child: days.ChildsDay) -> Bool {
  Set.of(child.itinerary.stays.map(stay => copy stay.group_id)).size > 1
}

view ReleaseButton(sheet: DaySheet) {
  live is_released = sheets.is_released(sheet)
  live group_ids = sheets.attended_groups(sheet)
    .map(group => copy group.id)
    .filter(id => sheet.released_by.has(id) == @is_released)
  live choice = sheets.choice_of(sheet, @group_ids)
  live decision = calls.deciding_on(@choice)

  fn release() {
    diaries = @choice.child_ids.size.with_noun("diary", "diaries")
    if await dialog.confirm("Release {diaries}?", detail: consequences(sheet), accept: "Release") {
      await Server.releases.release(sheet.date, @decision.seen)
      toasts.show("The day has been released.", kind: :success)
    }
  }

  fn take_back() {
    detail =
      "Families won't be able to read it until you release it again. Some may have read it already."
    if await dialog.confirm("Take this day back?", detail: detail, accept: "Take back") {
      await Server.releases.take_back(sheet.date, @decision.seen)
    }
  }

  if not @is_released {
    <button class="primary" on.click={await release()}>
      <Icon name={icons.send}/>"Release the day"
    </button>
  } else {
    <button on.click={await take_back()}><Icon name={icons.undo_2}/>"Take the day back"</button>
  }
}

fn consequences(sheet: DaySheet) -> Text {
  var text = ""
  unmentioned = sheets.without_mention(sheets.attendees(sheet)).size
  if unmentioned > 0 {
    text += "{unmentioned.with_noun("child has", "children have")} no personal mention. "
  }

  untagged = sheets.with_untagged_names(sheet).size
  if untagged > 0 {
    text += "{untagged.with_noun("moment has", "moments have")} a name that won't be hidden. "
  }

  text + "Families can read their diaries at once, and the day is locked."
}
