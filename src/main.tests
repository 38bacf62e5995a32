// Scenes run the real main on a simulated network, disk and clock. offers.tests has examples, and
// helpers/ has what they share.
import test_tabs { css, open_tab }
import server/scenarios
import ./helpers/users { join_by_form, joined, sign_in_by_form }  // `joined` is for stet eval.

// Starts the server and runs a scene. Put any settings that the server needs here, as in "LIMIT=5".
pub fn play(scene: fn()) { play_with_relay(scenarios.mail_relay_address("smtp"), scene) }

pub fn play_with_relay(address: Str, scene: fn()) {
  settings: [Str] = [
    "ADMIN_EMAIL=admin@example.com",
    "ADMIN_PASSWORD=a-password",
    "SMTP={address}",
    "MAIL_FROM=app@example.com",
    "SITE_URL=https://app.example",
  ]

  scenarios.run(main, settings: settings, scene)
}

test "the example in README.md, from adding a plot to accepting it" with scenarios, test_tabs {
  play(() => {
    secretary = open_tab("/", browser: "secretary")
    sign_in_by_form(secretary, "admin", "a-password")
    for label in ["Plots", "Add a plot"] { secretary.click(label) }
    secretary.type("Plot name", "Plot 1")
    secretary.click("Add plot")

    ann = open_tab("/", browser: "private")
    join_by_form(ann, "Ann")
    for label in ["Medium", "Full sun", "Open ground", "Join the list"] { ann.click(label) }
    expect ann.is_visible("You're 1st in line")

    for label in ["Offers", "Offer Plot 1 to Ann"] { secretary.click(label) }
    expect scenarios.becomes_true(5s, () => ann.is_visible("Accept"))
    for label in ["Accept", "Yes, accept"] { ann.click(label) }
    expect ann.is_visible("Plot 1 is yours")
    secretary.click(css("nav a", text: "Plots"))
    expect secretary.texts(css("td")).has("Ann")
  })
}
