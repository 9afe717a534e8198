// A table of the children who came, with a drawing of which groups each was in.
import fields
import locale
import extra/data_table { DataTable }
import ../../share/clock { ClockTime, minutes }
import ../../share/itinerary { Stay }
import ../../src/days { DaySheet }
import ./roll { Mentions }
import ./sheets

data Journey { id: Text, name: Text, status: Text, groups: Text, moments: Int, mentions: Int }

Journey is fields.Fields

const columns: List<data_table.Column> = [
  data_table.column("name", "Diary"),
  data_table.column("status", "Status", cell_class: "wrap"),
  data_table.column("groups", "Their day"),
  data_table.column("moments", "Moments"),
  data_table.column("mentions", "Mentions"),
]

pub view JourneyTable(sheet: DaySheet) {
  live children = sheets.attendees(sheet)
  live rows = @children.map(child => Journey {
    id: child.id,
    name: child.name.full_name(),
    status: status_of(sheets.waiting_for(sheet, child)),
    groups: child.itinerary.stays.map(stay => describe(sheet, stay)).join(", "),
    moments: child.moment_count,
    mentions: child.mention_count,
  })

  live table = data_table.table(@rows, row => row.id, columns, default_sort: "mentions")
  live span = span_of(@children.flat_map(child => copy child.itinerary.stays))

  <DataTable table={@table} label="Diaries">
    view cell(row, field) {
      match field {
        "name" => <a href="/diaries/{row.id}/{sheet.date}">{row.name}</a>
        "status" => <span class="status" class.success={row.status == open}>{row.status}</span>
        "groups" => {
          stays = @children.first_where(child => child.id == row.id)?.itinerary.stays else []
          <Track sheet={sheet} stays={stays} span={@span} label={row.groups}/>
        }
        "moments" => "{row.moments}"
        else => <Mentions count={row.mentions}/>
      }
    }
  </DataTable>
}

const open = "Open"

fn status_of(waiting_for: [Text]) -> Text {
  if waiting_for.is_empty() { open } else { "Waiting for {locale.list(waiting_for)}" }
}

fn describe(sheet: DaySheet, stay: Stay) -> Text {
  "{sheets.group_with_id(sheet, stay.group_id).name} {stay.times()}"
}

// The part of the day that's drawn, in minutes since midnight.
data Span { start: Int, end: Int }

// A stay that hasn't ended is drawn to the edge, and is given at least an hour.
fn span_of(stays: [Stay]) -> Span {
  start = stays.map(stay => minutes(stay.joined)).min() else 0
  ends = stays.map(stay => if stay.left is some(left) {
    minutes(left)
  } else {
    minutes(stay.joined) + 60
  })

  Span { start, end: ends.max() else 60 }
}

fn Span.percent(self, at: ClockTime) -> Int { (minutes(at) - @start) * 100 / (@end - @start) }

view Track(sheet: DaySheet, stays: [Stay], span: Span, label: Str) {
  <div class="track" role="img" aria-label={label} title={label}>
    for stay in stays key stay.joined {
      group = sheets.group_with_id(sheet, stay.group_id)
      (from, to) = (span.percent(stay.joined), stay.left.map(left => span.percent(left)) else 100)
      <span class="bib-{group.color.name}" style.left="{from}%" style.width="{to - from}%">
        "{group.name} {stay.times()}"
      </span>
    }
  </div>
}
