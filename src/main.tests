import test_tabs { css }
import server/scenarios
import ./helpers/cast { head, housekeeper, laundry, play, usual_settings }
import ./helpers/samples { missing_sheets }

// `stet eval src/main.stet` looks in this file for a way to start a scene, and for its people.
pub fn play_for_eval(scene: fn()) { scenarios.run(main, settings: usual_settings(), scene) }

test "each link in the bar leads to its screen, and no screen has a dead link"
    with scenarios, test_tabs {
  set_time_limit(2m)
  play(() => {
    tab = missing_sheets(5).0.open_tab("/account")
    for (label, address) in [
      ("Overview", "/"), ("Log", "/log"), ("Write-offs", "/write-offs"),
      ("Statement", "/statement"),
    ] {
      tab.click(label)
      expect tab.address() == address and tab.texts(css("nav [aria-current]"))[0] == label
    }

    for address in [
      "/", "/send", "/receive", "/log", "/log/1", "/write-offs", "/statement", "/terms", "/people",
    ] {
      tab.visit(address)
      expect tab.count(css("a:not([href])")) == 0
    }
  })
}
