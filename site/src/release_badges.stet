// The badges that say whether a day, or one group's account of it, has been released.
import ../../src/days { DaySheet }
import ./sheets

pub view DayBadge(sheet: DaySheet) {
  live attended = sheets.attended_groups(sheet)
  live released = @attended.count(group => sheets.is_group_released(sheet, group.id))

  if 0 < @released < @attended.size {
    <span class="badge primary">"{@released} of {@attended.size} groups released"</span>
  } else {
    <Badge is_released={@released > 0}/>
  }
}

pub view GroupBadge(sheet: DaySheet, group_id: Str) {
  <Badge is_released={sheets.is_group_released(sheet, group_id)}/>
}

view Badge(is_released: Bool) {
  if is_released {
    <span class="badge success">"Released"</span>
  } else {
    <span class="badge">"Not released"</span>
  }
}
