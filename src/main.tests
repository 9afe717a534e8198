// Scenes run the real main on a simulated network, disk and clock.
import test_tabs { css }
import server/scenarios
import ./screens/sample_day { sample_day }

// Starts the server and runs a scene. Put any settings that the server needs here, as in "LIMIT=5".
pub fn play(scene: fn()) {
  settings: [Str] = [
    "ADMIN_EMAIL=admin@example.com",
    "ADMIN_PASSWORD=a-password",
    "SMTP={scenarios.mail_relay_address("smtp")}",
    "MAIL_FROM=app@example.com",
    "SITE_URL=https://app.example",
  ]

  scenarios.run(main, settings: settings, scene)
}

test "the sample day leaves four children without a mention" with scenarios, test_tabs {
  play(() => {
    tab = sample_day().ivo.open_tab("/")
    expect tab.texts(css(".tile > p")) == [
      "No mention yet: Jonas Frei",
      "No mention yet: Chloé Martin, Noah Lindqvist",
      "No mention yet: Yuki Mori",
      "Nobody has joined.",
    ]
  })
}
