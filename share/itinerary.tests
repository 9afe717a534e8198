import ./clock { time_at }

fn stay(group_id: Str, from: Int, to: Int? = none) -> Stay {
  Stay { group_id, joined: time_at(from), left: to.map(hour => time_at(hour)) }
}

test "the minute of a switch belongs to the new group" {
  day = Itinerary {}.after_joining("foxes", time_at(9)).after_joining("owls", time_at(11))
  expect day.stays == [stay("foxes", 9, to: 11), stay("owls", 11)]
  expect day.group_at(time_at(8, 59)) is none
  expect day.group_at(time_at(10, 59)) == "foxes"
  expect day.group_at(time_at(11)) == "owls" and day.group_at(time_at(23, 59)) == "owls"
}

test "a morning that's noted late ends where the afternoon begins" {
  day = Itinerary {}.after_joining("owls", time_at(13)).after_joining("foxes", time_at(9))
  expect day.stays == [stay("foxes", 9, to: 13), stay("owls", 13)]
}

test "a switch that's noted late keeps the time that the child went home, if they did" {
  day = Itinerary { stays: [stay("foxes", 9, to: 15)] }
  expect day.after_joining("owls", time_at(11), answer: :left_then).stays
    == [stay("foxes", 9, to: 11), stay("owls", 11, to: 15)]
  expect day.after_joining("owls", time_at(9), answer: :left_then).stays
    == [stay("owls", 9, to: 15)]
  expect day.after_joining("owls", time_at(9), answer: :stayed_on).stays == [stay("owls", 9)]
  expect day.after_joining("owls", time_at(11)) fails e
    and e.leaving == Leaving { group_id: "foxes", at: time_at(15) }
}

test "stays may touch, but not overlap" {
  day = Itinerary { stays: [stay("foxes", 9, to: 11)] }
  expect day.including(stay("owls", 11)).stays.size == 2
  expect day.including(stay("owls", 10)) fails e and e.other == stay("foxes", 9, to: 11)
  expect day.including(stay("owls", 8)) fails Overlap { .. }
}

type Hour = Int where 0 <= it <= 7
type Group = foxes | owls
type Step = join(Group, Hour, Answer?) | leave(Hour) | add(Group, Hour, Hour) | remove(Hour)

// The model gives each hour a stay's group and starting hour. Its last hour is the rest of the day.
test "an itinerary agrees with an hour-by-hour chart" (steps: List<Step>) {
  var day = Itinerary {}
  var chart: List<(Group, Int)?> = List.filled(9, none)
  for step in steps {
    match step {
      :join(group, hour, answer) => {
        // There's a question if the child is in another group, and goes from there to none.
        end = chart[hour..].find_where(slot => slot != chart[hour]).map(hours => hour + hours)
        gap = if chart[hour] is some((other, _))
            and other != group
            and end is some(left)
            and chart[left] is none {
          end
        } else {
          none
        }

        expect day.leaving_in_doubt(group.name, time_at(hour))?.at.hour == gap
        if gap is not none and answer is none {
          expect day.after_joining(group.name, time_at(hour)) fails Unanswered { .. }
          continue
        }

        day = day.after_joining(group.name, time_at(hour), answer: answer)
        fill_run(edit chart, hour, (group, hour))
        if gap is some(left) and answer == :stayed_on { fill_run(edit chart, left, (group, hour)) }
      }
      :leave(hour) => {
        day = day.after_leaving(time_at(hour))
        if chart[hour]?.1 != hour { fill_run(edit chart, hour, none) }
      }
      :add(group, from, to) => {
        if from >= to { continue }
        added = stay(group.name, from, to: to)
        if chart[from..to].any(slot => slot is not none) {
          expect day.including(added) fails Overlap { .. }
          continue
        }

        day = day.including(added)
        for hour in from..to { chart[hour] = (group, from) }
      }
      :remove(hour) => {
        day = day.without(day.stay_at(time_at(hour)) else continue)
        fill_run(edit chart, chart[hour]?.1 else never, none)
      }
    }

    for hour, slot in chart {
      expect day.group_at(time_at(hour, 30)) == slot.map(it => Text(it.0.name))
    }
  }
}

// Overwrites the slots from `start` for as long as they're the same as that one.
fn fill_run(edit chart: List<(Group, Int)?>, start: Int, slot: (Group, Int)?) {
  replaced = copy chart[start]
  for hour in start..chart.size {
    if chart[hour] != replaced { return }
    chart[hour] = slot
  }
}
