// The time that the forms of a group's account offer.
//
// They all offer the present time on today's account, and leave alone a time that the person has
// set. They differ in how long they follow the clock. The form for a new moment is on the screen
// all day, so it follows whenever it has no words. A dialog is opened as the children come or go,
// so it keeps that time, unless the phone has slept since.
import editing { Draft }
import tab
import time { Date }
import unicode
import ../../share/clock { ClockTime, time_at }
import ../../src/days { DaySheet }
import ../../src/moments { Writing }
import ./layout { Field }
import ./local_time
import ./sheets

// ## What each form starts with

// It's none on any other day, which is being written up afterward.
fn present_time(date: Date) -> ClockTime? {
  if date == local_time.today { some(local_time.time_now) } else { none }
}

pub fn for_arrivals(date: Date) -> ClockTime { present_time(date) else time_at(9) }

pub fn for_departures(date: Date) -> ClockTime { present_time(date) else time_at(15) }

// That's now while the group is out, and otherwise where its account has got to.
pub fn for_new_moment(sheet: DaySheet, group_id: Str) -> ClockTime {
  if present_time(sheet.date) is some(now)
      and not sheets.children_at(sheet, group_id, now).is_empty() {
    return now
  }

  sheets.moments_in(sheet, group_id).last()?.writing.at else time_at(9)
}

// ## The fields that move it on

// This is drawn inside its form, so it starts over when that appears or is reset.
pub view NewMomentTimeField(sheet: DaySheet, group_id: Str, edit draft: Draft<Writing>) {
  var is_set = false
  live offered = for_new_moment(sheet, group_id)
  live has_words = not unicode.trim(@draft.text.text()).is_empty()

  // It runs at each new offer while there are no words, and one last time as they begin.
  task follow_until_words {
    run while not @is_set
    restart on (if @has_words { none } else { some(@offered) })

    local_time.catch_up()
    @draft.at.set(@offered)
  }

  <input
    type="time"
    aria-label="Time of the moment"
    value={edit @draft.at}
    required
    on.input={@is_set = true}
    on.reset={@is_set = false}
  />
}

pub view DialogTimeField(date: Date, edit at: ClockTime, has_ticks: Bool) {
  var is_set = false

  // It runs as the dialog opens, in case the page's clock is behind, and each time the phone wakes.
  task catch_up_if_untouched {
    run while tab.visible

    if @is_set or has_ticks { return }
    local_time.catch_up()
    if present_time(date) is some(now) { @at = now }
  }

  <Field label="Time" type="time" value={edit @at} required on.input={@is_set = true}/>
}
