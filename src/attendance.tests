import calls { Edit }
import sim
import tasks
import server/scenarios
import ../share/clock { time_at }
import ./children { ChildDetails }
import ./club { small_club, today }
import ./groups { GroupDetails }
import ./main { play }

with scenarios

test "joining another group ends the child's time in the first" {
  play(() => {
    club = small_club()
    club.join(club.foxes, 9, [club.mia, club.leo])
    club.join(club.owls, 11, [club.mia])
    club.leave(club.owls, 15, [club.mia])
    expect club.stays_of(club.mia) == "Foxes 09:00–11:00, Owls 11:00–15:00"
    expect club.stays_of(club.leo) == "Foxes from 09:00" and club.stays_of(club.zoe) == ""
  })
}

test "of two instructors who note the same child at once, one is told of the other" (
  _seed: sim.Seed,
) {
  set_time_limit(2m)
  play(() => {
    simulate(only: [], () => {
      club = small_club()
      attempts = [(copy club.ivo, copy club.foxes), (copy club.una, copy club.owls)]
      replies = tasks.map_index(2, i => {
        (instructor, group_id) = attempts[i]
        instructor.post_call(Server.attendance.join(today, group_id, time_at(9), [
          Arrival { child_id: club.mia },
        ]))
      })

      expect replies.count(reply => reply.contains("Someone has just noted that Mia Keller is in"))
        == 1
      expect club.stays_of(club.mia)
        == if replies[0].contains("Someone has just noted") {
          "Owls from 09:00"
        } else {
          "Foxes from 09:00"
        }
    })
  })
}

test "a child can only leave the group that they're in, and a refusal saves nobody's time" {
  play(() => {
    club = small_club()
    club.join(club.foxes, 9, [club.mia, club.leo])
    club.join(club.owls, 11, [club.mia])
    expect club.leave(club.foxes, 15, [club.leo, club.mia]) fails e
      and e.message == "Mia Keller isn't in Foxes at 15:00."
    expect club.leave(club.foxes, 9, [club.leo]) fails e
      and e.message == "Leo Berg only joined at 09:00. Choose a later time."
    expect club.stays_of(club.leo) == "Foxes from 09:00"
  })
}

test "a correction can't overlap another stay, end before it begins, or undo a newer change" {
  play(() => {
    club = small_club()
    club.join(club.foxes, 9, [club.mia])
    out_of_date = copy club.day_of(club.mia).itinerary.stays[0]
    club.join(club.owls, 11, [club.mia])
    seen = copy club.day_of(club.mia).itinerary.stays[0]

    expect club.ivo.send(
      Server.attendance.correct(today, club.mia, seen, time_at(9), time_at(12))
    ) fails e
      and e.message
        == "Mia Keller can't be in two groups at once. That overlaps their time in Owls (from 11:00)."
    expect club.ivo.send(
      Server.attendance.correct(today, club.mia, seen, time_at(9), time_at(9))
    ) fails e and e.field == "left"
    expect club.ivo.send(Server.attendance.remove(today, club.mia, out_of_date)) fails e
      and e.message.starts_with("Someone has changed these times")

    club.ivo.send(Server.attendance.correct(today, club.mia, seen, time_at(8, 30), time_at(10)))
    expect club.stays_of(club.mia) == "Foxes 08:30–10:00, Owls from 11:00"
  })
}

test "yesterday can be written up, but tomorrow can't" {
  play(() => {
    club = small_club()
    club.join(club.foxes, 9, [club.mia], date: today.plus_days(-1) else never)
    expect club.join(club.foxes, 9, [club.mia], date: today.plus_days(1) else never) fails e
      and e.message == "That day hasn't begun yet."
    expect club.stays_of(club.mia) == ""
  })
}

test "nobody joins a retired group, and a child who has left the club joins none" {
  play(() => {
    club = small_club()
    owls = GroupDetails { name: "Owls", color: :purple }
    _ = club.supervisor.send(Server.groups.update(club.owls, Edit.of(owls, GroupDetails {
      ..owls,
      is_retired: true,
    })))

    zoe = ChildDetails { first_name: "Zoe", last_name: "Rossi", usual_group_id: club.owls }
    _ = club.supervisor.send(Server.children.update(club.zoe, Edit.of(zoe, ChildDetails {
      ..zoe,
      has_left: true,
    })))

    expect club.join(club.owls, 9, [club.mia]) fails e and e.message == "Owls no longer runs."
    expect club.join(club.foxes, 9, [club.zoe]) fails e
      and e.message == "Zoe Rossi has left the club."
  })
}
