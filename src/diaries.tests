import calls { Edit }
import server/scenarios { anonymous }
import ../share/clock { time_at }
import ./children { ChildDetails }
import ./club { add_child, small_club, today }
import ./main { play }

with scenarios

test "a guardian reads their own child's diary, and only while the day is released" {
  play(() => {
    club = small_club()
    club.join(club.foxes, 9, [club.mia, club.leo])
    club.write(club.foxes, 10, "@Mia raced @Leo")
    reading = Server.diaries.read(club.mia, today)
    expect not club.ivo.send(reading).waiting_for.is_empty()
    expect club.ann.send(reading) fails e and e.kind is :not_found
    expect club.ann.send(Server.diaries.mine())[0].covers.is_empty()

    club.release()
    expect club.ann.send(reading).chapters[0].entries[0].phrases
      == [:own_name, :words(" raced "), :friend]
    expect not club.ann.post_call(reading).contains(club.leo)
    expect club.bob.send(reading) fails e and e.kind is :not_found
    expect club.bob.send(Server.diaries.shelf(club.mia, none)) fails e and e.kind is :not_found
    expect anonymous().send(reading) fails e and e.kind is :signed_out

    club.take_back()
    expect club.ann.send(reading) fails e and e.kind is :not_found
  })
}

test "a guardian who is unlinked loses the child's old diaries too" {
  play(() => {
    club = small_club()
    club.join(club.foxes, 9, [club.mia])
    club.release()
    mia = copy club.supervisor.send(Server.children.list())[0].details
    _ = club.supervisor.send(Server.children.update(club.mia, Edit.of(mia, ChildDetails {
      ..mia,
      guardian_ids: [],
    })))

    expect club.ann.send(Server.diaries.mine()).is_empty()
    expect club.ann.send(Server.diaries.read(club.mia, today)) fails e and e.kind is :not_found
  })
}

test "a moment that's only for Leo's family changes nothing in his brother's diary or cover" {
  play(() => {
    club = small_club()
    bob_ids = copy club.supervisor.send(Server.children.list())[1].details.guardian_ids
    noah = add_child(club.supervisor, "Noah", "Berg", club.foxes, bob_ids)
    club.join(club.foxes, 9, [club.leo, noah])
    if each(true, false) { club.write(club.foxes, 10, "Cocoa.") }
    club.release()
    (reading, listing) = (Server.diaries.read(noah, today), Server.diaries.shelf(noah, none))
    before = (club.bob.send(reading), club.bob.send(listing))

    club.take_back()
    club.write_for_tagged(club.foxes, 11, "@Leo cried.")
    club.release()
    expect (club.bob.send(reading), club.bob.send(listing)) == before
    expect (club.una.send(reading), club.una.send(listing)) == before
  })
}

test "a cover counts a moment that's only for the tagged, and would rather quote nothing" {
  play(() => {
    (club, has_other) = (small_club(), each(true, false))
    club.join(club.foxes, 9, [club.leo])
    club.write_for_tagged(club.foxes, 10, "@Leo cried.")
    if has_other { club.write(club.foxes, 11, "Cocoa.") }
    club.release()
    [cover] = club.bob.send(Server.diaries.mine())[0].covers else panic("one day")
    expect cover.moment_count == if has_other { 2 } else { 1 }
    expect cover.highlight?.at == if has_other { some(time_at(11)) } else { none }
  })
}

test "a moment that's only for the tagged doesn't reach one who wasn't there" {
  play(() => {
    club = small_club()
    club.join(club.foxes, 9, [club.mia, club.leo])
    club.join(club.owls, 11, [club.leo])
    club.write_for_tagged(club.foxes, 11, "@Leo waved at @Mia.")
    club.release()
    expect club.bob.send(Server.diaries.read(club.leo, today)).chapters
      .all(chapter => chapter.entries.is_empty())
    expect (club.day_of(club.leo).mention_count, club.day_of(club.mia).mention_count) == (0, 1)
  })
}

fn in_february(day: Int) -> Date { Date { year: 2027, month: 2, day } }

test "a shelf and a diary's neighbors skip days that aren't released" {
  play(() => {
    club = small_club()
    for day in 1..=14 {
      club.join(club.foxes, 9, [club.mia], date: in_february(day))
      if day != 13 { club.release(in_february(day)) }
    }

    expect club.ann.send(Server.diaries.mine())[0].covers.map(cover => cover.date.day)
      == [14, 12, 11]
    first = club.ann.send(Server.diaries.shelf(club.mia, none))
    second = club.ann.send(Server.diaries.shelf(club.mia, first.older))
    expect first.covers.size == 12 and second.covers.map(cover => cover.date.day) == [1]
    expect second.older is none

    twelfth = club.ann.send(Server.diaries.read(club.mia, in_february(12)))
    expect twelfth.earlier == in_february(11) and twelfth.later == in_february(14)
  })
}
