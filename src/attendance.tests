import calls { Edit }
import sim
import tasks
import server/scenarios
import ../share/clock { time_at }
import ./children { ChildDetails }
import ./club { Club, small_club, today, yesterday }
import ./groups { GroupDetails }
import ./main { play }

with scenarios

test "joining another group ends the child's time in the first" {
  play(() => {
    club = small_club()
    club.join(club.foxes, 9, [club.mia, club.leo])
    club.join(club.owls, 11, [club.mia])
    club.leave(club.owls, 15, [club.mia])
    expect club.stays_of(club.mia) == "Foxes 09:00–11:00, Owls 11:00–15:00"
    expect club.stays_of(club.leo) == "Foxes from 09:00" and club.stays_of(club.zoe) == ""
  })
}

test "a join never changes the second of two stays that are end to end in one group" {
  play(() => {
    club = small_club()
    club.join(club.foxes, 11, [club.mia])
    club.join(club.foxes, 9, [club.mia])
    club.join(club.owls, 10, [club.mia])
    expect club.stays_of(club.mia) == "Foxes 09:00–10:00, Owls 10:00–11:00, Foxes from 11:00"
  })
}

test "of two instructors who note the same child at once, one is told of the other" (
  _seed: sim.Seed,
) {
  set_time_limit(2m)
  play(() => {
    simulate(only: [], () => {
      club = small_club()
      attempts = [(copy club.ivo, copy club.foxes), (copy club.una, copy club.owls)]
      replies = tasks.map_index(2, i => {
        (instructor, group_id) = attempts[i]
        instructor.post_call(Server.attendance.join(today, group_id, time_at(9), [
          Arrival { child_id: club.mia },
        ]))
      })

      expect replies.count(reply => reply.contains("Someone has just noted that Mia Keller is in"))
        == 1
      expect club.stays_of(club.mia)
        == if replies[0].contains("Someone has just noted") {
          "Owls from 09:00"
        } else {
          "Foxes from 09:00"
        }
    })
  })
}

// An arrival from a form that asked whether the child left at the hour that Foxes noted.
fn asked(club: Club, child_id: Str, hour: Int, answer: Answer?) -> Arrival {
  leaving = Leaving { group_id: club.foxes, at: time_at(hour) }
  Arrival { child_id, from_group_id: club.foxes, question: Question { leaving, answer } }
}

fn join_owls(club: Club, arrivals: List<Arrival>) {
  club.una.send(Server.attendance.join(today, club.owls, time_at(11), arrivals))
}

test "a join saves nobody unless the question that's due was shown and answered" {
  play(() => {
    club = small_club()
    club.join(club.foxes, 9, [club.mia, club.leo])
    club.leave(club.foxes, 15, [club.mia])
    (zoe, unanswered) = (Arrival { child_id: club.zoe }, asked(club, club.mia, 15, none))
    expect join_owls(club, [zoe, unanswered]) fails e
      and e.message == "Choose whether Mia Keller left at 15:00 or stayed on."

    never_asked = Arrival { child_id: club.mia, from_group_id: club.foxes }
    for out_of_date in [
      never_asked,
      asked(club, club.mia, 14, :left_then),
      asked(club, club.mia, 14, :stayed_on),
    ] {
      expect join_owls(club, [zoe, out_of_date]) fails e
        and e.message
          == "Someone has just changed Mia Keller's times, so nothing was saved. They're now: Foxes 09:00–15:00."
    }

    // A change is told of even if an earlier child's answer is missing.
    expect join_owls(club, [unanswered, asked(club, club.leo, 15, :left_then)]) fails e
      and e.message.ends_with(
        "Leo Berg's times, so nothing was saved. They're now: Foxes from 09:00."
      )
    expect join_owls(club, [asked(club, club.zoe, 15, :left_then)]) fails e
      and e.message.ends_with("They're now: in no group.")
    expect [club.mia, club.leo, club.zoe].map(id => club.stays_of(id))
      == ["Foxes 09:00–15:00", "Foxes from 09:00", ""]
  })
}

test "of two answers and a correction of the leaving, sent at once, just one is saved" (
  _seed: sim.Seed,
) {
  set_time_limit(2m)
  play(() => {
    club = small_club()
    club.join(club.foxes, 9, [club.mia])
    club.leave(club.foxes, 12, [club.mia])
    seen = copy club.day_of(club.mia).itinerary.stays[0]
    were_saved = tasks.map_index(3, i => {
      {
        match i {
          0 => join_owls(club, [asked(club, club.mia, 12, :left_then)])
          1 => join_owls(club, [asked(club, club.mia, 12, :stayed_on)])
          else =>
            club.ivo.send(Server.attendance.correct(today, club.mia, seen, time_at(9), time_at(13)))
        }
      } catch refusal {
        expect refusal.message.contains("changed")
        return false
      }

      true
    })

    outcomes = [
      "Foxes 09:00–11:00, Owls 11:00–12:00",
      "Foxes 09:00–11:00, Owls from 11:00",
      "Foxes 09:00–13:00",
    ]
    stays = club.stays_of(club.mia)
    expect were_saved == outcomes.map(outcome => outcome == stays) and were_saved.has(true)
  })
}

test "a child can only leave the group that they're in, and a refusal saves nobody's time" {
  play(() => {
    club = small_club()
    club.join(club.foxes, 9, [club.mia, club.leo])
    club.join(club.owls, 11, [club.mia])
    expect club.leave(club.foxes, 15, [club.leo, club.mia]) fails e
      and e.message == "Mia Keller isn't in Foxes at 15:00."
    expect club.leave(club.foxes, 9, [club.leo]) fails e
      and e.message == "Leo Berg only joined at 09:00. Choose a later time."
    expect club.stays_of(club.leo) == "Foxes from 09:00"
  })
}

test "a correction can't overlap another stay, end before it begins, or undo a newer change" {
  play(() => {
    club = small_club()
    club.join(club.foxes, 9, [club.mia])
    out_of_date = copy club.day_of(club.mia).itinerary.stays[0]
    club.join(club.owls, 11, [club.mia])
    seen = copy club.day_of(club.mia).itinerary.stays[0]

    expect club.ivo.send(
      Server.attendance.correct(today, club.mia, seen, time_at(9), time_at(12))
    ) fails e
      and e.message
        == "Mia Keller can't be in two groups at once. That overlaps their time in Owls (from 11:00)."
    expect club.ivo.send(
      Server.attendance.correct(today, club.mia, seen, time_at(9), time_at(9))
    ) fails e and e.field == "left"
    expect club.ivo.send(Server.attendance.remove(today, club.mia, out_of_date)) fails e
      and e.message.starts_with("Someone has changed these times")

    club.ivo.send(Server.attendance.correct(today, club.mia, seen, time_at(8, 30), time_at(10)))
    expect club.stays_of(club.mia) == "Foxes 08:30–10:00, Owls from 11:00"
  })
}

test "yesterday can be written up, but tomorrow can't" {
  play(() => {
    club = small_club()
    club.join(club.foxes, 9, [club.mia], date: yesterday)
    expect club.join(club.foxes, 9, [club.mia], date: today.plus_days(1) else never) fails e
      and e.message == "That day hasn't begun yet."
    expect club.stays_of(club.mia) == ""
  })
}

test "nobody joins a retired group, and a child who has left the club joins none" {
  play(() => {
    club = small_club()
    owls = GroupDetails { name: "Owls", color: :purple }
    _ = club.supervisor.send(Server.groups.update(club.owls, Edit.of(owls, GroupDetails {
      ..owls,
      is_retired: true,
    })))

    zoe = ChildDetails { first_name: "Zoe", last_name: "Rossi", usual_group_id: club.owls }
    _ = club.supervisor.send(Server.children.update(club.zoe, Edit.of(zoe, ChildDetails {
      ..zoe,
      has_left: true,
    })))

    expect club.join(club.owls, 9, [club.mia]) fails e and e.message == "Owls no longer runs."
    expect club.join(club.foxes, 9, [club.zoe]) fails e
      and e.message == "Zoe Rossi has left the club."
  })
}
