import calls { Edit }
import sim
import tasks
import server/scenarios
import ../share/clock { time_at }
import ./attendance { Arrival }
import ./club { choice_on, small_club, today, whole_day }
import ./main { play }
import ./moments { ListedMoment, Writing }

with scenarios

test "nothing about a released group changes until it's taken back" {
  play(() => {
    club = small_club()
    club.join(club.foxes, 9, [club.mia])
    club.write(club.foxes, 10, "Cocoa.")
    club.release()
    stay = copy club.day_of(club.mia).itinerary.stays[0]
    ListedMoment { id, writing, may_change, .. } = copy club.sheet().moments[0]
    expect club.sheet().released_by.get(club.foxes) == "Supervisor" and not may_change

    sue = copy club.supervisor
    replies = [
      sue.post_call(Server.attendance.join(today, club.foxes, time_at(9), [
        Arrival { child_id: club.zoe },
      ])),
      sue.post_call(Server.attendance.leave(today, club.foxes, time_at(12), [club.mia])),
      sue.post_call(Server.attendance.correct(today, club.mia, stay, time_at(8), none)),
      sue.post_call(Server.attendance.remove(today, club.mia, stay)),
      sue.post_call(Server.moments.add(today, club.foxes, writing)),
      sue.post_call(Server.moments.update(today, id, Edit.of(writing, Writing {
        ..writing,
        text: "Tea.",
      }))),
      sue.post_call(Server.moments.delete(today, id, Seen.of(writing))),
    ]
    for reply in replies {
      expect reply.contains("A supervisor has to take Foxes back first.")
    }

    club.take_back()
    club.write(club.foxes, 11, "Tea.")
    expect club.sheet().released_by.is_empty()
  })
}

test "a day that has changed since the supervisor saw it isn't released" {
  play(() => {
    club = small_club()
    club.join(club.foxes, 9, [club.mia])
    seen = whole_day(club.sheet())
    club.write(club.foxes, 10, "Nobody has read this.")
    expect club.supervisor.send(Server.releases.release(today, seen)) fails e
      and e.code == "changed_elsewhere"
  })
}

test "when a release and a moment race, exactly one of them is saved" (_seed: sim.Seed) {
  set_time_limit(2m)
  play(() => {
    simulate(only: [], () => {
      club = small_club()
      club.join(club.foxes, 9, [club.mia])
      releasing = Server.releases.release(today, whole_day(club.sheet()))
      adding = Server.moments.add(today, club.foxes, Writing { at: time_at(10), text: "Cocoa." })
      _ = tasks.map_index(2, i => if i == 0 {
        club.supervisor.post_call(releasing)
      } else {
        club.ivo.post_call(adding)
      })

      sheet = club.sheet()
      expect sheet.released_by.has(club.foxes) == sheet.moments.is_empty()
    })
  })
}

test "a late request to take a day back doesn't undo a newer release" {
  play(() => {
    club = small_club()
    club.join(club.foxes, 9, [club.mia])
    club.release()
    late = Server.releases.take_back(today, whole_day(club.sheet(), are_released: true))
    club.take_back()
    club.release()
    expect club.supervisor.send(late) fails e and e.code == "changed_elsewhere"
  })
}

test "an empty day or group isn't released, and an instructor releases nothing" {
  play(() => {
    club = small_club()
    expect club.release() fails e and e.message == "Choose at least one group."
    club.write(club.foxes, 10, "Nobody came.")
    releasing = Server.releases.release(today, choice_on(club.sheet(), [club.foxes]))
    expect club.supervisor.send(releasing) fails e
      and e.message.starts_with("No child was in Foxes")
    club.join(club.foxes, 9, [club.mia])
    expect club.ivo.send(Server.releases.release(today, whole_day(club.sheet()))) fails e
      and e.message == "Only a supervisor can do that."
    club.release()
    expect club.ivo.send(
      Server.releases.take_back(today, whole_day(club.sheet(), are_released: true))
    ) fails e and e.kind is :forbidden
  })
}
