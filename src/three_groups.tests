// A day with three groups, for the scenes that release them on their own.
import server/scenarios { Checkpoint, TestClient, checkpoint, wait }
import ./club { Club, add_child, add_group, small_club, today }
import ./diaries
import ./people { invited }

// Mia is in Foxes 09:00–13:00 and Owls 13:00–15:00. Leo is in Foxes 09:00–15:00, Zoe in Owls
// 09:00–15:00, and Ida in Bears 10:00–15:00. Each group has a moment at 11:00 and at 14:00. Ann is
// Mia's guardian, Bob is Leo's and Zoe's, and Cy is Ida's.
pub data ThreeGroups { club: Club, bears: Text, ida: Text, cy: TestClient, since: Checkpoint }

pub fn three_groups() -> ThreeGroups {
  (club, (cy, cy_id)) = (small_club(), invited("cy"))
  club.supervisor.send(Server.people.invite_guardian(club.zoe, "bob", "bob@example.com"))
  bears = add_group(club.supervisor, "Bears", :teal)
  ida = add_child(club.supervisor, "Ida", "Novak", bears, [cy_id])
  club.join(club.foxes, 9, [club.mia, club.leo])
  club.join(club.owls, 9, [club.zoe])
  club.join(bears, 10, [ida])
  club.join(club.owls, 13, [club.mia])
  club.leave(club.foxes, 15, [club.leo])
  club.leave(club.owls, 15, [club.mia, club.zoe])
  club.leave(bears, 15, [ida])
  for group in club.sheet().groups {
    for hour in [11, 14] { club.write(group.id, hour, "{group.name} at {hour}.") }
  }

  ThreeGroups { club, bears, ida, cy, since: checkpoint() }
}

// The children whose guardians can read today's diary. Their lists have to agree.
pub fn ThreeGroups.open_diaries(self) -> List<Text> {
  var names = List<Text>()
  for guardian in [@club.ann, @club.bob, @cy] {
    for shelf in guardian.send(Server.diaries.mine()) {
      is_listed = shelf.covers.any(cover => cover.date == today)
      expect guardian.post_call(Server.diaries.read(shelf.child_id, today)).status()
        == if is_listed { 200 } else { 404 }
      if is_listed { names.push(shelf.first_name) }
    }
  }

  names
}

// How many mails Ann, Bob and Cy have had, once there's been time to send them.
pub fn ThreeGroups.mail_counts(self) -> List<Int> {
  wait(1m)
  ["ann", "bob", "cy"].map(name => @since.outgoing_calls("MAIL {name}@example.com").size)
}
