import server/scenarios { kill, start }
import ../share/clock { time_at }
import ./club { add_child, small_club, today }
import ./main { play }

with scenarios

test "moments are listed in order of time, and are saved with their tags" {
  play(() => {
    club = small_club()
    club.write(club.foxes, 11, "Cocoa.")
    club.write(club.foxes, 10, " @mia keller led the way. ")
    listed = club.sheet().moments
    expect listed.map(moment => copy moment.writing.text) == ["@Mia led the way.", "Cocoa."]
    expect listed[0].pieces == [:tag(club.mia), :words(" led the way.")]
      and listed[0].author == "ivo"
  })
}

test "a tag stays with its child when a namesake joins the club" {
  play(() => {
    club = small_club()
    club.write(club.foxes, 10, "@Mia led the way.")
    _ = add_child(club.supervisor, "Mia", "Frei", club.owls, [])
    expect club.sheet().moments[0].writing.text == "@Mia Keller led the way."
    expect club.write(club.foxes, 11, "@Mia fell.") fails e
      and e.message == "More than one child is called Mia. Add the last name."
  })
}

test "a moment can't be blank or too long, or tag someone unknown" {
  play(() => {
    club = small_club()
    for text in [Text(" \n"), "é".repeat(1_001), "@Miah fell."] {
      expect club.write(club.foxes, 10, text) fails e and e.field == "text"
    }

    club.write(club.foxes, 10, "é".repeat(1_000))
    expect club.write("nope", 10, "Cocoa.") fails e and e.kind is :not_found
  })
}

test "a moment that's only for the tagged children's families needs a tag, in an edit too" {
  play(() => {
    (club, text) = (small_club(), each("Leo lost a glove.", "Lunch @ noon."))
    expect club.write_for_tagged(club.foxes, 10, text) fails e
      and e.message.starts_with("Tag at least one child")
    expect club.sheet().moments.is_empty()

    club.write_for_tagged(club.foxes, 11, "@Leo cried.")
    ListedMoment { id, writing, .. } = copy club.sheet().moments[0]
    untagged = Writing { ..writing, text }
    expect club.una.send(Server.moments.update(today, id, Edit.of(writing, untagged))) fails e
      and e.message.starts_with("Tag at least one child")
    expect club.sheet().moments[0].writing
      == Writing { at: time_at(11), text: "@Leo cried.", is_only_for_tagged: true }

    cleared = Writing { ..untagged, is_only_for_tagged: false }
    _ = club.una.send(Server.moments.update(today, id, Edit.of(writing, cleared)))
    expect club.sheet().moments[0].writing == cleared
  })
}

test "only its author or a supervisor can change a moment" {
  play(() => {
    club = small_club()
    club.write(club.foxes, 10, "Cocoa.")
    ListedMoment { id, writing, may_change, .. } =
      copy club.una.send(Server.days.sheet(today)).moments[0]
    tea = Writing { ..writing, text: "Tea." }
    expect not may_change
    expect club.una.send(Server.moments.update(today, id, Edit.of(writing, tea))) fails e
      and e.kind is :forbidden
    expect club.una.send(Server.moments.delete(today, id, Seen.of(writing))) fails e
      and e.kind is :forbidden

    _ = club.supervisor.send(Server.moments.update(today, id, Edit.of(writing, tea)))
    expect club.sheet().moments[0].author == "ivo"
    expect club.ivo.send(Server.moments.delete(today, id, Seen.of(writing))) fails e
      and e.code == "changed_elsewhere"
    club.ivo.send(Server.moments.delete(today, id, Seen.of(tea)))
    expect club.sheet().moments.is_empty()
  })
}

test "a moment is saved once, even if it's sent again after the server is killed" {
  play(() => {
    club = small_club()
    same_call = club.ivo.with_header("idempotency-key", "k1")
    adding = Server.moments.add(today, club.foxes, Writing { at: time_at(10), text: "Cocoa." })
    same_call.send(adding)
    kill()
    start([])
    same_call.send(adding)
    expect club.sheet().moments.size == 1
  })
}

test "a child's mentions are the moments that tag them while they're there" {
  play(() => {
    club = small_club()
    club.join(club.foxes, 9, [club.mia, club.leo])
    club.join(club.owls, 11, [club.mia])
    club.write(club.foxes, 10, "@Mia fell, and @Mia got up.")
    club.write(club.foxes, 12, "We waved at @Mia.")
    club.write(club.owls, 12, "We waved back at @Leo.")
    club.write(club.owls, 13, "Cocoa.")
    counts = club.sheet().children
      .map(child => (copy child.name.first_name, child.moment_count, child.mention_count))
    expect counts == [("Leo", 2, 0), ("Mia", 3, 1), ("Zoe", 0, 0)]
  })
}
