// A group's moments, with the children's comings and goings between them.
import calls
import icons { Icon }
import locale
import widgets/dialog
import ../../share/clock { ClockTime, clock_text }
import ../../share/itinerary { Stay }
import ../../share/tag_syntax { Roster }
import ../../src/days { DaySheet }
import ../../src/moments { ListedMoment }
import ./kind_icon { KindIcon }
import ./moment_advice { UntaggedWarning }
import ./moment_forms { EditMomentForm }
import ./not_shared { NotShared }
import ./sheets
import ./untagged_names { NameFinder }

// A row is a moment, or else a sentence about who came or went.
data Row { key id: Text, at: ClockTime, moment: ListedMoment? = none, news: Text = "" }

pub view Timeline(sheet: DaySheet, group_id: Str) {
  live roster = sheets.roster(sheet)
  live finder = sheets.name_finder(sheet)
  live written = sheets.moments_in(sheet, group_id)
    .map(moment => Row { id: moment.id, at: moment.writing.at, moment })
  live rows = (comings_and_goings(sheet, group_id, @roster) + @written).sorted_by(row => row.at)

  <ol class="timeline">
    for row in @rows {
      <li class.news={row.moment is none}>
        <time>{clock_text(row.at)}</time>
        if row.moment is some(moment) {
          <MomentRow sheet={sheet} roster={@roster} finder={@finder} moment={moment}/>
        } else {
          <span class="marker"></span>
          <p>{row.news}</p>
        }
      </li>
    }
  </ol>
  if @written.is_empty() { <p class="empty">"Nothing has been written yet."</p> }
}

// Children who did the same thing at the same time share a row.
fn comings_and_goings(sheet: DaySheet, group_id: Str, roster: Roster) -> List<Row> {
  var names = Map<(ClockTime, Text), List<Text>>()
  for child in sheet.children {
    for stay in child.itinerary.stays {
      if stay.group_id != group_id { continue }
      for event in events_of(sheet, stay, child.itinerary.stays) {
        names.get_or_insert(event, []).push(roster.short_name(child.id))
      }
    }
  }

  names.map(((at, verb), who) => Row { id: "{at} {verb}", at, news: "{locale.list(who)} {verb}" })
}

fn events_of(sheet: DaySheet, stay: Stay, whole_day: [Stay]) -> List<(ClockTime, Text)> {
  var events = List<(ClockTime, Text)>()
  match whole_day.first_where(other => other.left == stay.joined) {
    some(previous) if stay.continues(previous) => {}
    some(previous) => events.push((stay.joined, "came over from {group_name(sheet, previous)}"))
    none => events.push((stay.joined, "joined"))
  }

  left = stay.left else return events
  match whole_day.first_where(other => other.joined == left) {
    some(next) if next.continues(stay) => {}
    some(next) => events.push((left, "switched to {group_name(sheet, next)}"))
    none => events.push((left, "left"))
  }

  events
}

fn group_name(sheet: DaySheet, stay: Stay) -> Text {
  sheets.group_with_id(sheet, stay.group_id).name
}

view MomentRow(sheet: DaySheet, roster: Roster, finder: NameFinder, moment: ListedMoment) {
  var is_editing = false
  live decision = calls.deciding_on(moment.writing)
  live time = clock_text(moment.writing.at)
  live audience = sheets.audience(sheet, moment).size
  live untagged = finder.untagged_in(moment.pieces)

  fn delete() {
    if await dialog.confirm(
      "Delete the moment at {@time}?",
      accept: "Delete",
      is_destructive: true,
    ) {
      await Server.moments.delete(sheet.date, moment.id, @decision.seen)
    }
  }

  <span class="marker kind-{moment.writing.kind.name}" title={moment.writing.kind.label}>
    <KindIcon kind={moment.writing.kind}/>
  </span>
  if @is_editing {
    <EditMomentForm sheet={sheet} moment={moment} on.close={@is_editing = false}/>
  } else {
    <div class="stack tight">
      <TaggedText roster={roster} moment={moment}/>
      <div class="row tight">
        <small class="muted">
          "{moment.author} · in {@audience.with_noun("diary", "diaries")}"
        </small>
        if moment.may_change {
          <button
            class="ghost icon small"
            aria-label="Edit the moment at {@time}"
            on.click={@is_editing = true}
          >
            <Icon name={icons.pencil}/>
          </button>
          <button
            class="ghost icon small"
            aria-label="Delete the moment at {@time}"
            on.click={await delete()}
          >
            <Icon name={icons.trash_2}/>
          </button>
        }
      </div>
      if not @untagged.is_empty() {
        <UntaggedWarning names={@untagged} is_only_for_tagged={moment.writing.is_only_for_tagged}/>
      }
    </div>
  }
}

pub view TaggedText(roster: Roster, moment: ListedMoment) {
  <p class="prose">
    for i, piece in moment.pieces key i {
      match piece {
        :words(words) => "{words}"
        :tag(id) => <mark>{roster.short_name(id)}</mark>
      }
    }
  </p>
  if moment.writing.is_only_for_tagged { <NotShared/> }
}
