import ../share/clock { time_at }
import ./state { GroupMoment }

fn moment(group_id: Str, at: ClockTime, pieces: List<Piece> = []) -> SignedMoment {
  SignedMoment {
    id: "",
    author_id: "ivo",
    moment: GroupMoment { group_id, at, kind: :skiing, pieces },
  }
}

fn switches_at_eleven() -> Itinerary {
  Itinerary {}
    .after_joining("foxes", time_at(9))
    .after_joining("owls", time_at(11))
    .after_leaving(time_at(15))
}

test "a story follows the child from group to group, to the minute" {
  times = [time_at(8, 59), time_at(9), time_at(10, 59), time_at(11), time_at(14, 59), time_at(15)]
  moments = times.flat_map(at => [moment("foxes", at), moment("owls", at)])
  [morning, afternoon] = chapters("mia", switches_at_eleven(), moments) else panic("two stays")
  expect morning.entries.map(entry => entry.at) == [time_at(9), time_at(10, 59)]
  expect afternoon.entries.map(entry => entry.at) == [time_at(11), time_at(14, 59)]
}

test "a tag doesn't bring in a moment from another group" {
  waving = moment("owls", time_at(10), [:words("We waved at "), :tag("mia")])
  expect all_entries(chapters("mia", switches_at_eleven(), [waving])).is_empty()
}

test "only the child's own tag makes an entry personal" {
  race = moment("foxes", time_at(10), [:tag("leo"), :words(" raced "), :tag("mia")])
  expect retell("mia", race).phrases == [:friend, :words(" raced "), :own_name]
  expect retell("mia", race).is_personal() and not retell("zoe", race).is_personal()
}

test "a child who didn't come has no story" {
  expect chapters("mia", Itinerary {}, [moment("foxes", time_at(10))]).is_empty()
}
