import test_tabs { BrowserTab, css, wait }
import ./helpers/tabs { build_solution, choose, desktop, open_game }

with test_tabs

// How many times the message appears in the next 40 seconds. Each stays for five.
fn full_bloom_messages(tab: BrowserTab) -> Int {
  var appeared = 0, showing = 0
  for _ in 0..40 {
    wait(1s)
    now = tab.count(css(".toast"), showing: "All seven gardens are in bloom.")
    appeared += max(now - showing, 0)
    showing = now
  }

  appeared
}

test "the whole oasis is cheered each time that it comes into bloom, and only in Free play" {
  set_time_limit(40m)
  tab = open_game(window: desktop)
  tab.click("Example")
  expect full_bloom_messages(tab) == 1

  tab.click("Clear")
  tab.click("Give them up")
  wait(20s)
  tab.click("Undo")
  expect full_bloom_messages(tab) == 1

  // A press at once could be taken for half of a double click.
  choose(tab, "Whole Oasis")
  wait(600ms)
  build_solution(tab, :whole_oasis)
  expect full_bloom_messages(tab) == 0 and tab.is_visible("7 of 7 in bloom")
}
