// Scenes run the real main on a simulated network, disk and clock.
import test_tabs { css }
import server/scenarios
import ./busy_term { busy_term }                       // so that stet eval has it
import ./helpers { joined, signed_in }                 // and these
import ./samples { with_coming_topics, with_reports }  // and these

// Starts the server on an empty disk, and runs a scene.
pub fn play(scene: fn()) { play_with_files([], scene) }

// Put any settings that the server needs here, as in "LIMIT=5".
pub fn play_with_files(files: [(Str, [u8])], scene: fn()) {
  settings: [Str] = [
    "ADMIN_EMAIL=lead@example.com",
    "ADMIN_PASSWORD=a-password",
    "SMTP={scenarios.mail_relay_address("smtp")}",
    "MAIL_FROM=app@example.com",
    "SITE_URL=https://app.example",
  ]

  scenarios.run(main, settings: settings, files: files, scene)
}

test "each link in the header leads to its screen" with scenarios, test_tabs {
  play(() => {
    tab = signed_in("lead").open_tab("/account")
    for (label, address) in [
      ("Gaps", "/"), ("Report", "/report"), ("History", "/reports"), ("Skills", "/skills"),
      ("People", "/people"), ("Plan", "/plan"),
    ] {
      tab.click(label)
      expect tab.address() == address and tab.texts(css("nav [aria-current=page]")) == [label]
    }
  })
}

// A ribbon's count also shows beside its root while its topic has the focus.
test "on each screen, the keyboard can reach whatever has a tooltip" with scenarios, test_tabs {
  set_time_limit(2m)
  play(() => {
    tab = with_reports().0.open_tab("/account")
    for address in ["/", "/plan", "/report", "/reports", "/skills", "/skills/1", "/people"] {
      tab.visit(address)
      out_of_reach = css("[data-tip]:not(a, a *, button, [tabindex='0'], .flows path)")
      expect (address, tab.count(out_of_reach)) == (address, 0)
    }
  })
}
