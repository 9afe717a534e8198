// README.md's example, step by step. Change the two together.
import test_tabs { BrowserTab, css, open_tab }
import server/scenarios { checkpoint }
import ../account { mailed_code, sign_in_by_form }
import ../main { play }
import ./tabs { text_field, time_field }

with scenarios, test_tabs

fn set_up_club(tab: BrowserTab) {
  tab.click("Groups")
  for name in ["Foxes", "Owls"] {
    tab.click("Add a group")
    tab.type("Name", name)
    tab.click("Add")
  }

  tab.click("Children")
  for (first_name, last_name) in [("Mia", "Keller"), ("Leo", "Berg")] {
    tab.click("Add a child")
    tab.type("First name", first_name)
    tab.type("Last name", last_name)
    tab.type("Usual group", "Foxes")
    tab.click("Add")
  }

  tab.click("Invite a guardian for Mia Keller")
  tab.type("Their name", "Ann")
  tab.type("Their email", "ann@example.com")
  tab.click("Invite")
}

fn write_up_day(tab: BrowserTab) {
  tab.click("Today")
  tab.click("Foxes")
  tab.click("Children join")
  tab.type("Time", "09:00")
  tab.click("Select all")
  tab.click("Save")
  add_moment(tab, "10:00", "@Mia raced @Leo to the lift.")
  add_moment(tab, "12:00", "We built a snowman.")

  tab.click("Today")
  tab.click("Owls")
  tab.click("Children join")
  tab.type("Time", "11:00")
  tab.type("Another child", "Mia")
  tab.press("enter")
  expect tab.is_visible("Switches from Foxes")
  tab.click("Save")
  add_moment(tab, "11:30", "@Mia landed her first jump!")
}

fn add_moment(tab: BrowserTab, time: Str, text: Str) {
  tab.type(time_field, time)
  tab.type(text_field, text)
  tab.click("Add moment")
}

test "the README's example goes from an empty club to a diary" {
  play(() => {
    (office, since) = (open_tab("/"), checkpoint())
    sign_in_by_form(office, "admin", "a-password")
    set_up_club(office)
    code = mailed_code("ann", since)
    write_up_day(office)

    office.click("Today")
    office.click("Review and release")
    expect office.texts(css(".warning-card h2")) == ["Not noted as leaving"]
    office.click("Release the day")
    office.click("Release")

    home = open_tab("/reset#{code}", browser: "Ann's")
    home.type("Password", "a-password")
    home.click("Set password")
    home.click("Sign in with it")
    sign_in_by_form(home, "ann", "a-password")
    home.click("Monday, March 1, 2027")
    expect home.texts(css(".chapter hgroup, .chapter li")) == [
      "With Foxes 09:00–11:00 · told by Supervisor",
      "10:00 Mia raced a friend to the lift.",
      "Over to Owls from 11:00 · told by Supervisor",
      "11:30 Mia landed her first jump!",
    ]
  })
}
