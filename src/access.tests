import calls { Edit, ExportCall, Seen }
import server/access_test { Customer }
import server/scenarios { Reply, TestClient, anonymous }
import server/two_worlds
import ../share/clock { time_at }
import ../share/itinerary { Leaving, Stay }
import ./account { signed_in }
import ./attendance { Arrival, Question }
import ./children { ChildDetails }
import ./club { Club, add_child, add_group, small_club, today, whole_day, yesterday }
import ./main { play }
import ./moments { Writing }
import ./people { invited }
import ./diaries
import ./releases
import ./days

// This fails if a user can see or change what's another's, or use what's only for staff. It finds
// each export by itself, so list here only those that are meant for everyone.
test "each route keeps users apart" with scenarios {
  set_time_limit(5m)
  access_test.run(play, set_up_users, [
    :shared("/_calls/account/join"),
    :shared("/_calls/reset/*"),
  ])
}

// The test above lets a `:shared` route send anything. This one plays a scene twice, changing only
// a secret, and fails if any route then sends an outsider something different. The tests after it
// do the same for each thing that's hidden from a guardian, so add one for anything new.
test "only a supervisor can tell what a member's email address is" with scenarios {
  set_time_limit(5m)
  two_worlds.run(play, worlds => {
    club = small_club()
    admin = copy club.supervisor
    club.join(club.foxes, 9, [club.mia])
    club.write(club.foxes, 10, "Cocoa.")
    _ = worlds.secretly_either(
      owner: admin,
      outsiders: [club.ivo, anonymous()],
      () => admin.post_call(Server.people.invite("Ann", "ann@example.com", :guardian)),
      () => admin.post_call(Server.people.invite("Ann", "amy@example.com", :guardian)),
    )
    for outsider in [anonymous(), club.ivo] { _ = try_each_write(outsider, club, "Cocoa.") }
  })
}

test "a guardian can't tell which friend was tagged" with scenarios {
  set_time_limit(5m)
  two_worlds.run(play, worlds => {
    club = small_club()
    club.join(club.foxes, 9, [club.mia, club.leo, club.zoe])
    _ = worlds.secretly_either(
      owner: club.ivo,
      outsiders: [club.ann],
      () => club.ivo.post_call(adding(club.foxes, "@Mia raced @Leo.")),
      () => club.ivo.post_call(adding(club.foxes, "@Mia raced @Zoe.")),
    )
    _ = try_each_write(club.ann, club, "@Mia raced @Leo.")
    club.release()
    expect club.ann.send(Server.diaries.read(club.mia, today)).waiting_for.is_empty()
  })
}

test "a guardian can't tell what's written in another group, or before the release" with scenarios {
  set_time_limit(5m)
  two_worlds.run(play, worlds => {
    club = small_club()
    club.join(club.foxes, 9, [club.mia])
    club.join(club.foxes, 9, [club.mia], date: yesterday)
    _ = worlds.secretly_either(
      owner: club.ivo,
      outsiders: [club.ann],
      () => {
        club.write(club.foxes, 10, "@Mia flew.", date: yesterday)
        club.ivo.post_call(adding(club.owls, "We waved at @Mia."))
      },
      () => {
        club.write(club.foxes, 11, "Cocoa.", date: yesterday)
        club.ivo.post_call(adding(club.owls, "@Zoe fell."))
      },
    )
    _ = try_each_write(club.ann, club, "We waved at @Mia.")
    club.release()
    expect club.ann.send(Server.diaries.read(club.mia, today)).waiting_for.is_empty()
  })
}

test "a guardian can't tell that a moment was only for other children's families" with scenarios {
  set_time_limit(5m)
  two_worlds.run(play, worlds => {
    club = small_club()
    club.join(club.foxes, 9, [club.mia, club.leo])
    club.write(club.foxes, 10, "Cocoa.")
    _ = worlds.secretly(owner: club.una, outsiders: [club.ann], () => {
      club.una.post_call(Server.moments.add(today, club.foxes, Writing {
        at: time_at(11),
        kind: :milestone,
        text: "@Leo cried.",
        is_only_for_tagged: true,
      }))
    })

    _ = try_each_write(club.ann, club, "Cocoa.")
    club.release()
    expect club.ann.send(Server.diaries.read(club.mia, today)).waiting_for.is_empty()
  })
}

test "a guardian can't tell which other children are in the club, or where" with scenarios {
  set_time_limit(5m)
  two_worlds.run(play, worlds => {
    club = small_club()
    club.join(club.foxes, 9, [club.mia])
    club.write(club.foxes, 10, "Cocoa.")
    _ = worlds.secretly(owner: club.supervisor, outsiders: [club.ann], () => {
      club.join(club.foxes, 9, [club.leo])
      club.supervisor.post_call(Server.children.add(ChildDetails {
        first_name: "Tim",
        last_name: "Frei",
      }))
    })

    _ = club.ann.post_call(adding(club.foxes, "@Tim fell."))
    _ = try_each_write(club.ann, club, "Cocoa.")
    club.release()
    expect club.ann.send(Server.diaries.read(club.mia, today)).waiting_for.is_empty()
  })
}

test "each write to a day works for just those who may make it" with scenarios {
  play(() => {
    (club, (demoted, demoted_id)) = (small_club(), invited("cy", :instructor))
    club.supervisor.send(Server.people.set_role(demoted_id, :guardian))
    club.join(club.foxes, 9, [club.mia])
    club.write(club.foxes, 10, "Cocoa.")
    (caller, expected) = each(
      (copy club.supervisor, [200, 200, 200, 200, 200, 200, 200, 200, 200]),
      (copy club.ivo, [200, 200, 200, 200, 200, 200, 200, 403, 403]),
      (copy club.una, [200, 200, 200, 200, 200, 403, 403, 403, 403]),  // It's Ivo's moment.
      (copy club.ann, [403; 9]),
      (copy demoted, [403; 9]),
      (anonymous(), [401; 9]),
    )

    expect try_each_write(caller, club, "Cocoa.").map(reply => reply.status()) == expected
  })
}

// Sends each of the staff's writes to a day, with arguments that would work for a supervisor. Mia
// has to be in Foxes from 09:00, and `guess` is what the caller thinks that the first moment says.
fn try_each_write(caller: TestClient, club: Club, guess: Str) -> List<Reply> {
  moment_id = copy club.sheet().moments[0].id
  (guessed, tea) =
    (Writing { at: time_at(10), text: guess }, Writing { at: time_at(10), text: "Tea." })
  morning = Stay { group_id: club.foxes, joined: time_at(9) }
  owls = Stay { group_id: club.owls, joined: time_at(9), left: time_at(15) }
  [
    caller.post_call(Server.attendance.join(today, club.owls, time_at(9), [
      Arrival { child_id: club.zoe },
    ])),
    caller.post_call(Server.attendance.leave(today, club.owls, time_at(15), [club.zoe])),
    caller.post_call(Server.attendance.remove(today, club.zoe, owls)),
    caller.post_call(Server.attendance.correct(today, club.mia, morning, time_at(8), none)),
    caller.post_call(Server.moments.add(today, club.foxes, tea)),
    caller.post_call(Server.moments.update(today, moment_id, Edit.of(guessed, tea))),
    caller.post_call(Server.moments.delete(today, moment_id, Seen.of(tea))),
    caller.post_call(Server.releases.release(today, whole_day(club.sheet()), sends_mail: true)),
    caller.post_call(Server.releases.take_back(today, whole_day(club.sheet(), are_released: true))),
  ]
}

fn adding(group_id: Str, text: Str) -> ExportCall<()> {
  Server.moments.add(today, group_id, Writing { at: time_at(10), text })
}

// What an instructor may use comes after `except`, so that a route that's added later is refused.
const only_for_supervisors = """
  /_calls/* except /_calls/account/* /_calls/reset/* /_calls/session /_calls/sign_out
  /_calls/attendance/* /_calls/moments/* /_calls/days/sheet /_calls/diaries/* /_calls/notices/*
  """

// This is called for each of two families, on one server.
fn set_up_users(name: Str) -> Customer {
  ((guardian, guardian_id), signed_out, supervisor) =
    (invited(name), invited("old-{name}").0, signed_in("admin"))
  expect signed_out.post("/_calls/sign_out", "").status() == 204
  (instructor, _) = invited("instructor-{name}", :instructor)
  (leaver, leaver_id) = invited("left-{name}", :instructor)
  release_a_day(supervisor, name, [guardian_id, leaver_id])
  Customer {
    people: [guardian],
    staff: [copy supervisor, copy instructor],  // They may see every family's data.
    staff_only: [
      "/_calls/people/*", "/_calls/groups/*", "/_calls/children/*", "/_calls/attendance/*",
      "/_calls/days/*", "/_calls/releases/*", "/_calls/moments/*",
    ],
    refused: [(signed_out, "/_calls/account/me"), (instructor, only_for_supervisors)],
    leavers: [(leaver, supervisor.new_call(Server.people.set_disabled(leaver_id, true)))],
  }
}

// Each family's children have a day and a group to themselves, since a group's moments are shared.
fn release_a_day(supervisor: TestClient, name: Str, guardian_ids: [Text]) {
  date = today.plus_days(-1 - (access_test.names.find(name) else never)) else never
  group_id = add_group(supervisor, "Group {name}", :red)
  child_id = add_child(supervisor, "Kid {name}", name, group_id, guardian_ids)
  child_ids = [child_id, add_child(supervisor, "Twin {name}", name, group_id, guardian_ids)]
  arrivals = child_ids.map(id => Arrival { child_id: id })
  supervisor.send(Server.attendance.join(date, group_id, time_at(9), arrivals))
  supervisor.send(Server.attendance.leave(date, group_id, time_at(15), child_ids))

  // One switches groups, so that a join with a question is tried too.
  question = Question { leaving: Leaving { group_id, at: time_at(15) }, answer: :left_then }
  supervisor.send(
    Server.attendance.join(date, add_group(supervisor, "Next {name}", :red), time_at(13), [
      Arrival { child_id, from_group_id: group_id, question },
    ])
  )
  supervisor.send(Server.moments.add(date, group_id, Writing {
    at: time_at(10),
    text: "@Kid {name} saw {name}.",
  }))

  supervisor.send(
    Server.releases.release(
      date,
      whole_day(supervisor.send(Server.days.sheet(date))),
      sends_mail: true,
    )
  )
  _ = supervisor.send(Server.diaries.read(child_id, date))
}
