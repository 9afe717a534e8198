// A lifelike club and day, for looking at the screens with `stet eval`. README.md shows how.
import ../../share/clock { time_at }
import ../../share/kinds { Kind }
import ../club { Club, add_child, add_group, small_club, today }
import ../moments { Writing }

pub fn sample_day() -> Club {
  club = small_club()
  bears = add_group(club.supervisor, "Polar Bears", :teal)
  _ = add_group(club.supervisor, "Racers", :red)
  foxes = [club.mia, club.leo]
    + add_children(club, club.foxes, ["Noah Amrein", "Elif Demir", "Jonas Frei"])
  owls =
    [club.zoe] + add_children(club, club.owls, ["Noah Lindqvist", "Chloé Martin", "Sami Haddad"])
  cubs = add_children(club, bears, ["Ida Novak", "Theo Brandt", "Yuki Mori"])

  club.join(club.foxes, 9, foxes)
  club.join(club.owls, 9, owls)
  club.join(bears, 10, cubs)
  club.join(club.owls, 13, [club.mia])
  club.leave(club.foxes, 15, foxes.filter(id => id != club.mia))
  club.leave(club.owls, 15, owls + [club.mia])
  for (group_id, hour, minute, kind, text) in [
    (
      club.foxes,
      9,
      15,
      Kind.game,
      "Fresh snow overnight! We warmed up with penguin tag, and @Leo was the last penguin standing.",
    ),
    (
      club.foxes,
      10,
      5,
      Kind.lift,
      "First ride on the big chairlift. @Elif was nervous, so @Mia held her pole and sang all the way up.",
    ),
    (
      club.foxes,
      11,
      20,
      Kind.milestone,
      "@Mia linked six parallel turns down the blue run. @Noah Amrein cheered so hard that he sat down in the snow.",
    ),
    (
      club.foxes,
      12,
      10,
      Kind.rest,
      "Soup and hot chocolate at the Marmot Hut, with mittens drying by the stove.",
    ),
    (club.foxes, 14, 0, Kind.skiing, "A long run through the trees, with Jonas in front."),
    (club.owls, 10, 30, Kind.skiing, "Slalom gates all morning. @Zoe and @Sami didn't miss one."),
    (
      club.owls,
      13,
      10,
      Kind.skiing,
      "@Mia joined us after lunch, and @Zoe showed her the secret path behind the pines.",
    ),
    (
      club.owls,
      14,
      40,
      Kind.game,
      "We finished with a follow-the-leader snake, all the way to the village.",
    ),
    (
      bears,
      10,
      45,
      Kind.milestone,
      "@Ida stopped in a snowplough all by herself, and @Theo rode the magic carpet.",
    ),
  ] {
    writing = Writing { at: time_at(hour, minute), kind, text }
    club.ivo.send(Server.moments.add(today, group_id, writing))
  }

  club
}

fn add_children(club: Club, group_id: Str, full_names: [Str]) -> List<Text> {
  full_names.map(full_name => {
    (first_name, last_name) = full_name.cut(' ')
    add_child(club.supervisor, first_name, last_name else never, group_id, [])
  })
}
