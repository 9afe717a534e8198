// The time that the forms of a group's account offer.
import test_tabs { BrowserTab }
import server/scenarios { becomes_true, move_clock, wait }
import ../../share/clock { clock_text, time_at }
import ../club { Club, small_club, words_read, yesterday }
import ../main { play }
import ./tabs { box, open_group, text_field, time_field }

with scenarios, test_tabs

// Mia and Leo are in Foxes from 09:00, and Ivo opens its account at 09:30.
fn foxes_at_half_past_nine() -> (Club, BrowserTab) {
  club = small_club()
  club.join(club.foxes, 9, [club.mia, club.leo])
  move_clock(30m)
  tab = open_group(club.ivo, club.foxes)
  (club, tab)
}

// The clock moves on, but the page's timers don't.
fn sleep_phone(tab: BrowserTab, time: Duration) {
  tab.hide()
  move_clock(time)
  tab.show()
}

fn write_on(tab: BrowserTab, text: Str) {
  tab.focus(text_field)
  for c in text.chars {
    tab.press(if c == ' ' { "space" } else { "{c}" })
  }
}

fn erase_words(tab: BrowserTab) {
  for _ in tab.value(text_field).chars { tab.press_in(text_field, "backspace") }
}

fn saved_times(club: Club) -> List<Text> {
  club.sheet().moments.map(moment => clock_text(moment.writing.at))
}

test "a moment is timed now while the group is out, and afterward where the account has got to" {
  play(() => {
    club = small_club()
    club.join(club.foxes, 7, [club.mia])
    club.write(club.foxes, 7, "First tracks.")
    tab = open_group(club.ivo, club.foxes)
    expect tab.value(time_field) == "09:00"
    club.leave(club.foxes, 8, [club.mia])
    expect becomes_true(15s, () => tab.value(time_field) == "07:00")
  })
}

type Touch = letter | box | kind | tag

test "a form that was touched and has no words follows the clock, so a child who left is left out" {
  play(() => {
    (club, tab) = foxes_at_half_past_nine()
    match each(Touch.all) {
      :letter => write_on(tab, "x")
      :box => for _ in 0..2 { tab.click(box) }
      :kind => tab.click("Lift")
      :tag => tab.click("Tag Leo")
    }

    erase_words(tab)
    club.join(club.owls, 11, [club.mia])
    move_clock(4h)
    wait(10s)
    expect tab.value(time_field) == "13:30"
    tab.type(text_field, "We did the black run.")
    tab.click("Add moment")
    club.release()
    expect saved_times(club) == ["13:30"]
    expect words_read(club.bob, club.leo) == "We did the black run."
    expect words_read(club.ann, club.mia) == ""
  })
}

test "a moment that's begun as soon as the phone wakes has the present time" {
  play(() => {
    (club, tab) = foxes_at_half_past_nine()
    sleep_phone(tab, 4h)
    tab.type(text_field, "We did the black run.")
    wait(5m)
    tab.click("Add moment")
    expect saved_times(club) == ["13:30"]
  })
}

test "a dialog that's opened as soon as the phone wakes offers the present time" {
  play(() => {
    (_, tab) = foxes_at_half_past_nine()
    sleep_phone(tab, 4h)
    tab.click(each("Children leave", "Children join"))
    expect tab.value("Time") == "13:30"
  })
}

test "the forms have the present time even if the device wakes without saying so" {
  play(() => {
    (_, tab) = foxes_at_half_past_nine()
    move_clock(4h)
    if each(none, some("Children leave"), some("Children join")) is some(dialog) {
      tab.click(dialog)
      expect tab.value("Time") == "13:30"
    } else {
      write_on(tab, "W")
      expect tab.value(time_field) == "13:30"
    }
  })
}

type Begun = nothing | tick | time

test "a dialog that's left open keeps its time, unless the phone wakes with it untouched" {
  play(() => {
    (club, tab) = foxes_at_half_past_nine()
    club.leave(club.foxes, 9, [club.leo], minute: 10)
    tab.reload()
    (dialog, child) = each(("Children leave", "Mia Keller"), ("Children join", "Leo Berg"))
    tab.click(dialog)
    wait(2m)
    expect tab.value("Time") == "09:30"
    (begun, expected) = each((Begun.nothing, "13:32"), (Begun.tick, "09:30"), (Begun.time, "09:15"))
    if begun is :tick { tab.click(child) }
    if begun is :time { tab.type("Time", "09:15") }
    sleep_phone(tab, 4h)
    expect tab.value("Time") == expected
  })
}

test "an earlier day's forms offer its usual hours, or the time of its last moment" {
  play(() => {
    club = small_club()
    club.join(club.foxes, 9, [club.mia, club.leo], date: yesterday)
    move_clock(4h)
    tab = open_group(club.ivo, club.foxes, yesterday)
    for (dialog, expected) in [("Children leave", "15:00"), ("Children join", "09:00")] {
      tab.click(dialog)
      expect tab.value("Time") == expected
      sleep_phone(tab, 1h)
      expect tab.value("Time") == expected
      tab.click("Cancel")
    }

    expect tab.value(time_field) == "09:00"
    tab.type(time_field, "14:15")
    tab.type(text_field, "Cocoa.")
    tab.click("Add moment")
    expect tab.value(text_field) == "" and tab.value(time_field) == "14:15"
  })
}

test "an empty form's time turns with the minute, whenever the page was opened" {
  play(() => {
    (_, tab) = foxes_at_half_past_nine()
    wait(7s)
    tab.reload()
    wait(53s)
    expect tab.value(time_field) == "09:31"
  })
}

test "a moment keeps the time at which its words began, or the one that its writer set" {
  play(() => {
    (club, tab) = foxes_at_half_past_nine()
    write_on(tab, "We rode")
    wait(10m)
    write_on(tab, " up.")
    tab.click("Add moment")
    expect saved_times(club) == ["09:30"]

    tab.type(time_field, "09:15")
    write_on(tab, "x")
    erase_words(tab)
    wait(20m)
    expect tab.value(time_field) == "09:15"
  })
}

test "a time that the writer set lasts through a refusal, and only until the moment is added" {
  play(() => {
    (club, tab) = foxes_at_half_past_nine()
    sleep_phone(tab, 30m)
    tab.type(time_field, "09:15")
    tab.type(text_field, "@Miah fell.")
    tab.click("Add moment")
    expect tab.screen().contains("No child is called Miah.")
    wait(5m)
    expect tab.value(time_field) == "09:15"
    tab.type(text_field, "@Mia fell.")
    tab.click("Add moment")
    expect saved_times(club) == ["09:15"] and tab.value(time_field) == "10:05"
  })
}

test "a form that comes back after a release starts afresh, and follows the clock" {
  play(() => {
    (club, tab) = foxes_at_half_past_nine()
    tab.type(time_field, "09:15")
    club.release()
    wait(1m)
    club.take_back()
    wait(1m)
    tab.click("Lift")
    wait(1m)
    expect tab.value(time_field) == "09:33"
  })
}

type Step =
  | write_letter
  | write_space
  | press_tag
  | erase
  | press_box
  | choose_kind
  | set_time
  | add
  | look_at_dialogs
  | stay_awake
  | sleep

// What the writer has done, as they'd remember it. The times are in minutes since midnight.
type Writer { now: Int = 9 * 60 + 30, began_at: Int? = none, chosen: Int? = none }

fn as_clock(minutes: Int) -> Text { clock_text(time_at(minutes / 60, minutes % 60)) }

test "whatever the writer does, the time is the one they set, or when the words began, or now" (
  steps: [Step; 16],
) {
  set_time_limit(2m)
  play(() => {
    (club, tab) = foxes_at_half_past_nine()
    var writer = Writer {}
    for step in steps {
      match step {
        :write_letter | :press_tag => {
          if step is :press_tag { tab.click("Tag Leo") } else { write_on(tab, "x") }
          writer.began_at = writer.began_at else writer.now
        }
        :write_space => write_on(tab, " ")
        :erase => {
          erase_words(tab)
          writer.began_at = none
        }
        :press_box => for _ in 0..2 { tab.click(box) }
        :choose_kind => tab.click("Lift")
        :set_time => {
          tab.type(time_field, "09:15")
          writer.chosen = 9 * 60 + 15
        }
        :add => if writer.began_at is some(began_at) {
          tab.click("Add moment")
          expect saved_times(club).has(as_clock(writer.chosen else began_at))
          writer = Writer { now: writer.now }
        }
        :look_at_dialogs => for name in ["Children join", "Children leave"] {
          tab.click(name)
          expect tab.value("Time") == as_clock(writer.now)
          tab.click("Cancel")
        }
        :stay_awake => {
          wait(1m)
          writer.now += 1
        }
        :sleep => {
          sleep_phone(tab, 45m)
          writer.now += 45
        }
      }

      expect tab.value(time_field) == as_clock(writer.chosen else writer.began_at else writer.now)
    }
  })
}
