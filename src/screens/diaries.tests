import test_tabs { css }
import server/scenarios { becomes_true }
import ../../share/clock { clock_text, time_at }
import ../club { add_child, small_club, today }
import ../main { play }
import ../people { invited }
import ./sample_day { sample_day }
import ./tabs { board_address, diary_address, group_address, open_diary, open_group }

with scenarios, test_tabs

test "a diary arrives when the day is released, and follows the child who switched groups" {
  play(() => {
    club = sample_day()
    tab = club.ann.open_tab("/")
    expect tab.is_visible("Mia has no diaries yet.")
    club.release()
    expect becomes_true(15s, () => tab.is_visible("Monday, March 1, 2027"))
    expect tab.texts(css(".tile .group-name")) == ["Foxes", "Owls"]
      and tab.is_visible("Read 6 moments")
    expect tab.has_text(css(".tile"), "Mia linked six parallel turns")

    tab.click("Monday, March 1, 2027")
    expect tab.texts(css(".chapter hgroup"))
      == ["With Foxes 09:00–13:00 · told by ivo", "Over to Owls 13:00–15:00 · told by ivo"]
    expect tab.texts(css(".chapter li")) == [
      "09:15 Fresh snow overnight! We warmed up with penguin tag, and a friend was the last penguin standing.",
      "10:05 First ride on the big chairlift. A friend was nervous, so Mia held her pole and sang all the way up.",
      "11:20 Mia linked six parallel turns down the blue run. A friend cheered so hard that he sat down in the snow.",
      "12:10 Soup and hot chocolate at the Marmot Hut, with mittens drying by the stove.",
      "13:10 Mia joined us after lunch, and a friend showed her the secret path behind the pines.",
      "14:40 We finished with a follow-the-leader snake, all the way to the village.",
    ]
  })
}

test "a child whose arrival is noted again, at an earlier time, isn't said to have come back" {
  play(() => {
    club = small_club()
    club.join(club.foxes, 10, [club.mia])
    club.join(club.foxes, 9, [club.mia])
    club.release()
    diary = open_diary(club.ann, club.mia)
    expect diary.texts(css(".chapter h2")) == ["With Foxes", "Still with Foxes"]
    account = open_group(club.ivo, club.foxes)
    expect account.texts(css(".timeline > li")) == ["09:00 Mia joined"]
  })
}

test "the diary and the group's account tell of a move just when the child made one" {
  play(() => {
    club = small_club()
    places: List<Text?> = [club.foxes, club.owls, none]
    chart: List<Text?> = [none, club.foxes, each(places), each(places), none]  // from 08:00

    // Noting the hours backward gives each of them a stay of its own.
    for i in reverse 1..=3 {
      group_id = chart[i] else continue
      club.join(group_id, 8 + i, [club.mia])
      if chart[i + 1] is none { club.leave(group_id, 9 + i, [club.mia]) }
    }

    var says_moved = List<Bool>(), foxes_news = List<Text>()
    for i in 1..chart.size {
      if chart[i] is not none { says_moved.push(chart[i] != chart[i - 1]) }
      if (chart[i] == club.foxes) != (chart[i - 1] == club.foxes) {
        foxes_news.push(clock_text(time_at(8 + i)))
      }
    }

    tab = open_diary(club.ivo, club.mia)
    expect tab.texts(css(".chapter h2")).map(title => not title.starts_with("Still")) == says_moved
    tab.visit(group_address(club.foxes))
    expect tab.texts(css(".timeline time")) == foxes_news
  })
}

test "two families read the same moment, each with their own child's name" {
  play(() => {
    club = small_club()
    club.join(club.foxes, 9, [club.mia, club.leo])
    club.write(club.foxes, 10, "@Mia raced @Leo.")
    club.release()
    anns = open_diary(club.ann, club.mia)
    bobs = open_diary(club.bob, club.leo)
    expect anns.texts(css(".prose")) == ["Mia raced a friend."]
    expect bobs.texts(css(".prose")) == ["A friend raced Leo."]

    bobs.visit(diary_address(club.mia))
    expect bobs.is_visible("There's no such diary.")
    bobs.visit(board_address())
    expect not bobs.screen().contains("Mia")

    club.take_back()
    expect becomes_true(15s, () => not anns.screen().contains("raced"))
  })
}

test "a tag straight after an emoji hides the name" {
  play(() => {
    club = small_club()
    club.join(club.foxes, 9, [club.mia, club.leo])
    club.write(club.foxes, 10, "⛷️@Leo fell over.")
    club.release()
    diary = open_diary(club.ann, club.mia)
    expect diary.texts(css(".chapter .prose")) == ["⛷️A friend fell over."]
  })
}

test "the staff preview a diary, in which a child comes back to their first group" {
  play(() => {
    club = small_club()
    club.join(club.foxes, 9, [club.mia])
    club.join(club.owls, 11, [club.mia])
    club.join(club.foxes, 13, [club.mia])
    tab = open_diary(club.ivo, club.mia)
    expect tab.has_text(
      css(".diary"),
      "This is a preview, which the family can't read yet. It's waiting for Foxes and Owls to be released.",
    )
    expect tab.texts(css(".chapter h2")) == ["With Foxes", "Over to Owls", "Back with Foxes"]
  })
}

test "an instructor finds their own children's diaries, and nobody else's are listed" {
  play(() => {
    (club, (eva, eva_id)) = (small_club(), invited("eva", :instructor))
    tab = eva.open_tab("/diaries")
    expect tab.has_text(css(".empty"), "No child is linked to your account yet.")
    for name in ["Tim", "Tom"] {
      _ = add_child(club.supervisor, name, "Moser", club.owls, [eva_id])
    }

    tab.visit("/")
    tab.click("My family")
    expect tab.texts(css(".shelf h2")) == ["Tim", "Tom"]
  })
}

test "a guardian turns from one day to another, and each has only its own moments" {
  play(() => {
    club = small_club()
    for (date, text) in [(today.plus_days(-2) else never, "Snow."), (today, "Sun.")] {
      club.join(club.foxes, 9, [club.mia], date: date)
      club.write(club.foxes, 10, text, date: date)
      club.release(date)
    }

    tab = open_diary(club.ann, club.mia)
    tab.click("Feb 27")
    expect tab.texts(css(".prose")) == ["Snow."]
    tab.click("Mar 1")
    expect tab.texts(css(".prose")) == ["Sun."]
    tab.click("All days")
    expect tab.texts(css(".tile h3")) == ["Monday, March 1, 2027", "Saturday, February 27, 2027"]
  })
}
