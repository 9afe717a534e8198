import calls { Edit, Seen }
import sim
import tasks
import server/scenarios
import ../share/clock { time_at }
import ../share/itinerary { Leaving }
import ./attendance { Arrival, Question }
import ./club {
  add_child, add_group, choice_on, small_club, today, whole_day, words_read, yesterday,
}
import ./diaries
import ./main { play }
import ./moments { ListedMoment, Writing }
import ./people { invited }
import ./three_groups { three_groups }

with scenarios

test "nothing about a released group changes until it's taken back" {
  play(() => {
    club = small_club()
    club.join(club.foxes, 9, [club.mia])
    club.write(club.foxes, 10, "Cocoa.")
    club.release()
    stay = copy club.day_of(club.mia).itinerary.stays[0]
    ListedMoment { id, writing, may_change, .. } = copy club.sheet().moments[0]
    expect club.sheet().released_by.get(club.foxes) == "Supervisor" and not may_change

    sue = copy club.supervisor
    replies = [
      sue.post_call(Server.attendance.join(today, club.foxes, time_at(9), [
        Arrival { child_id: club.zoe },
      ])),
      sue.post_call(Server.attendance.leave(today, club.foxes, time_at(12), [club.mia])),
      sue.post_call(Server.attendance.correct(today, club.mia, stay, time_at(8), none)),
      sue.post_call(Server.attendance.remove(today, club.mia, stay)),
      sue.post_call(Server.moments.add(today, club.foxes, writing)),
      sue.post_call(Server.moments.update(today, id, Edit.of(writing, Writing {
        ..writing,
        text: "Tea.",
      }))),
      sue.post_call(Server.moments.delete(today, id, Seen.of(writing))),
    ]
    for reply in replies {
      expect reply.contains("A supervisor has to take Foxes back first.")
    }

    club.take_back()
    club.write(club.foxes, 11, "Tea.")
    expect club.sheet().released_by.is_empty()
  })
}

test "a day that has changed since the supervisor saw it isn't released" {
  play(() => {
    club = small_club()
    club.join(club.foxes, 9, [club.mia])
    seen = whole_day(club.sheet())
    club.write(club.foxes, 10, "Nobody has read this.")
    expect club.supervisor.send(Server.releases.release(today, seen, sends_mail: true)) fails e
      and e.code == "changed_elsewhere"
  })
}

test "when a release and a moment race, exactly one of them is saved" (_seed: sim.Seed) {
  set_time_limit(2m)
  play(() => {
    simulate(only: [], () => {
      club = small_club()
      club.join(club.foxes, 9, [club.mia])
      releasing = Server.releases.release(today, whole_day(club.sheet()), sends_mail: true)
      adding = Server.moments.add(today, club.foxes, Writing { at: time_at(10), text: "Cocoa." })
      _ = tasks.map_index(2, i => if i == 0 {
        club.supervisor.post_call(releasing)
      } else {
        club.ivo.post_call(adding)
      })

      sheet = club.sheet()
      expect sheet.released_by.has(club.foxes) == sheet.moments.is_empty()
    })
  })
}

test "a late request to take a day back doesn't undo a newer release" {
  play(() => {
    club = small_club()
    club.join(club.foxes, 9, [club.mia])
    club.release()
    late = Server.releases.take_back(today, whole_day(club.sheet(), are_released: true))
    club.take_back()
    club.release()
    expect club.supervisor.send(late) fails e and e.code == "changed_elsewhere"
  })
}

test "an empty day or group isn't released, and an instructor releases nothing" {
  play(() => {
    club = small_club()
    expect club.release() fails e and e.message == "Choose at least one group."
    club.write(club.foxes, 10, "Nobody came.")
    releasing =
      Server.releases.release(today, choice_on(club.sheet(), [club.foxes]), sends_mail: true)
    expect club.supervisor.send(releasing) fails e
      and e.message.starts_with("No child was in Foxes")
    club.join(club.foxes, 9, [club.mia])
    expect club.ivo.send(
      Server.releases.release(today, whole_day(club.sheet()), sends_mail: true)
    ) fails e and e.message == "Only a supervisor can do that."
    club.release()
    expect club.ivo.send(
      Server.releases.take_back(today, whole_day(club.sheet(), are_released: true))
    ) fails e and e.kind is :forbidden
  })
}

test "a diary opens, and is mailed, once every group that the child was in is released" {
  play(() => {
    day = three_groups()
    club = day.club
    club.release_groups([club.foxes])
    expect day.open_diaries() == ["Leo"] and day.mail_counts() == [0, 1, 0]
    expect club.ann.send(Server.diaries.shelf(club.mia, none)).covers.is_empty()
    expect club.ann.post_call(Server.diaries.read(club.mia, today)).body
      == club.ann.post_call(Server.diaries.read(club.mia, yesterday)).body

    club.release_groups([club.owls])
    expect day.open_diaries() == ["Mia", "Leo", "Zoe"] and day.mail_counts() == [1, 2, 0]
    expect words_read(club.ann, club.mia) == "Foxes at 11. Owls at 14."
  })
}

test "another day's diary has no link to one that's waiting" {
  play(() => {
    club = three_groups().club
    club.join(club.foxes, 9, [club.mia, club.leo], date: yesterday)
    club.release(yesterday)
    club.release_groups([club.foxes])
    expect club.ann.send(Server.diaries.read(club.mia, yesterday)).later is none
    expect club.bob.send(Server.diaries.read(club.leo, yesterday)).later == today
  })
}

test "a group that had noted nothing goes on working after the rest are released" {
  play(() => {
    day = three_groups()
    (club, (dee, dee_id)) = (day.club, invited("dee"))
    racers = add_group(club.supervisor, "Racers", :red)
    theo = add_child(club.supervisor, "Theo", "Brandt", racers, [dee_id])
    club.release()
    club.join(racers, 9, [theo])
    club.write(racers, 10, "@Theo flew.")
    expect day.open_diaries() == ["Mia", "Leo", "Zoe", "Ida"] and day.mail_counts() == [1, 1, 1]
    expect dee.send(Server.diaries.mine())[0].covers.is_empty()
    expect dee.send(Server.diaries.read(theo, today)) fails e and e.kind is :not_found
  })
}

const take_foxes_back = "A supervisor has to take Foxes back first."

test "the other groups go on working, but can't cut a released group's stay short" {
  play(() => {
    day = three_groups()
    club = day.club
    club.release_groups([club.foxes])
    reading = Server.diaries.read(club.leo, today)
    as_released = club.bob.send(reading)

    club.write(club.owls, 14, "@Leo waved from the lift.", minute: 30)
    mias = copy club.day_of(club.mia).itinerary.stays[1]
    club.ivo.send(Server.attendance.correct(today, club.mia, mias, mias.joined, time_at(15, 30)))

    leos = copy club.day_of(club.leo).itinerary.stays[0]
    correcting = Server.attendance.correct(today, club.leo, leos, leos.joined, time_at(15, 30))
    expect club.ivo.send(correcting) fails e
      and e.message == "That would change Leo Berg's times in a released group. {take_foxes_back}"
    expect club.join(club.foxes, 15, [day.ida]) fails e
      and e.message == "That would change Ida Novak's times in a released group. {take_foxes_back}"
    for hour in [9, 12] {
      expect club.join(day.bears, hour, [club.mia]) fails e
        and e.message
          == "That would change Mia Keller's times in a released group. {take_foxes_back}"
    }

    expect club.stays_of(club.mia) == "Foxes 09:00–13:00, Owls 13:00–15:30"
    expect club.bob.send(reading) == as_released

    // A child whose diary is still waiting can join a group at any other time.
    club.join(day.bears, 8, [club.mia])
    expect club.stays_of(club.mia) == "Bears 08:00–09:00, Foxes 09:00–13:00, Owls 13:00–15:30"
  })
}

test "a child whose diary is open joins no group, and nobody who's ticked with them is saved" {
  play(() => {
    day = three_groups()
    club = day.club
    club.release_groups([club.foxes])
    expect club.join(day.bears, 15, [club.zoe, club.leo]) fails e
      and e.message == "Leo Berg's diary is already open. {take_foxes_back}"
    expect club.stays_of(club.zoe) == "Owls 09:00–15:00"
    expect club.stays_of(club.leo) == "Foxes 09:00–15:00"
    club.join(day.bears, 15, [club.zoe])
    expect club.stays_of(club.zoe) == "Owls 09:00–15:00, Bears from 15:00"
  })
}

test "removing a stay never opens a diary" {
  play(() => {
    day = three_groups()
    club = day.club
    club.release_groups([club.foxes])
    removing = Server.attendance.remove(today, club.mia, club.day_of(club.mia).itinerary.stays[1])
    expect club.ivo.send(removing) fails e
      and e.message.starts_with("That would open Mia Keller's diary")
      and e.message.ends_with(take_foxes_back)

    club.take_back_group(club.foxes)
    club.ivo.send(removing)
    club.release_groups([club.foxes])
    expect day.open_diaries() == ["Mia", "Leo"] and words_read(club.ann, club.mia) == "Foxes at 11."
  })
}

table Meanwhile       | stops_release: Bool {
  owls_write          | false
  owls_correct_mia    | false
  bears_edit          | true
  owls_take_ida       | true
  mia_is_not_in_owls  | true
  leo_goes_on_to_owls | true
  owls_are_released   | true
  mia_and_leo_swap    | true
}

test "a release is refused whole if a chosen group has changed, or other diaries would open" {
  play(() => {
    day = three_groups()
    club = day.club
    releasing = Server.releases.release(
      today,
      choice_on(club.sheet(), [club.foxes, day.bears]),
      sends_mail: true,
    )
    mias = copy club.day_of(club.mia).itinerary.stays[1]
    meanwhile = each(Meanwhile.all)
    match meanwhile {
      :owls_write => club.write(club.owls, 14, "@Mia waved at @Leo.")
      :owls_correct_mia =>
        club.ivo.send(Server.attendance.correct(today, club.mia, mias, mias.joined, none))
      :bears_edit => {
        moment = club.sheet().moments.first_where(it => it.group_id == day.bears) else never
        change = Edit.of(moment.writing, Writing { ..moment.writing, text: "Tea." })
        _ = club.ivo.send(Server.moments.update(today, moment.id, change))
      }
      // This leaves the same diaries to open, but has cut her stay in Bears short.
      :owls_take_ida => {
        leaving = Leaving { group_id: day.bears, at: time_at(15) }
        question = Question { leaving, answer: :left_then }
        arrival = Arrival { child_id: day.ida, from_group_id: day.bears, question }
        club.ivo.send(Server.attendance.join(today, club.owls, time_at(12), [arrival]))
        idas = copy club.day_of(day.ida).itinerary.stays[1]
        club.ivo.send(Server.attendance.remove(today, day.ida, idas))
      }
      :mia_is_not_in_owls => club.ivo.send(Server.attendance.remove(today, club.mia, mias))
      :leo_goes_on_to_owls => club.join(club.owls, 15, [club.leo])
      :owls_are_released => club.release_groups([club.owls])
      // As many diaries would open, but not the same ones.
      :mia_and_leo_swap => {
        club.ivo.send(Server.attendance.remove(today, club.mia, mias))
        club.join(club.owls, 15, [club.leo])
      }
    }

    if meanwhile.stops_release {
      expect club.supervisor.send(releasing) fails e and e.code == "changed_elsewhere"
      expect club.sheet().released_by.keys().all(id => id == club.owls)
    } else {
      club.supervisor.send(releasing)
      expect day.open_diaries() == ["Leo", "Ida"]
    }
  })
}

test "taking a group back closes just its children's diaries, and only those that were counted" {
  play(() => {
    day = three_groups()
    club = day.club
    club.release_groups([club.owls])
    closing_one = Server.releases.take_back(today, choice_on(club.sheet(), [club.owls]))
    club.release()
    expect club.supervisor.send(closing_one) fails e and e.code == "changed_elsewhere"
    expect club.release_groups([club.owls]) fails e
      and e.message == "Someone has already released Owls."

    club.take_back_group(club.owls)
    expect day.open_diaries() == ["Leo", "Ida"]
    expect club.take_back_group(club.owls) fails e and e.message == "Nobody has released Owls."
  })
}

// Any two of them would open Mia's diary, which neither release's confirmation has counted, or
// change a group that's released.
test "of two releases and a removal that race over one child, exactly one is saved" (
  _seed: sim.Seed,
) {
  set_time_limit(2m)
  play(() => {
    day = three_groups()
    club = day.club
    attempts = [
      Server.releases.release(today, choice_on(club.sheet(), [club.foxes]), sends_mail: true),
      Server.releases.release(today, choice_on(club.sheet(), [club.owls]), sends_mail: true),
      Server.attendance.remove(today, club.mia, club.day_of(club.mia).itinerary.stays[1]),
    ]
    statuses = tasks.map_index(3, i => club.supervisor.post_call(attempts[i]).status())
    expect statuses.sorted() == [200, 400, 400] and not day.open_diaries().has("Mia")
  })
}
