import test_tabs { BrowserTab, becomes_true, css, wait }
import ./helpers/kept_cliffs { cliff_text, kept_in, ledge_texts, lies_at }
import ./helpers/solutions { spare }
import ./helpers/tabs {
  build_solution, choose, counts_on, desktop, drag, figures_on, hold, open_game, point_at, reload,
  tap,
}

with test_tabs

fn cheers_on(tab: BrowserTab) -> List<Text> { tab.texts(css(".toast[data-kind=success]")) }

// Expects a win within a minute, with this one cheer.
fn expect_win(tab: BrowserTab, cheer: Str) {
  expect becomes_true(60s, () => tab.is_visible("Won"))
  expect tab.is_visible(cheer) and cheers_on(tab).size == 1
}

// From First Water to Whole Oasis.
fn bests_on(tab: BrowserTab) -> List<Text> {
  tab.click("Challenges")
  bests = tab.texts(css(".best"))
  tab.click("Close")
  bests
}

fn wait_until_left(tab: BrowserTab, seconds: Int) {
  expect becomes_true(60s, () => tab.is_visible("Win in {seconds} s"))
}

test "the first game in README.md plays out as it says" {
  set_time_limit(20m)
  tab = open_game(window: desktop)
  choose(tab, "First Water")
  for x in [-15.0, 0.0, 15.0] { hold(tab, x, 17.0) }
  expect becomes_true(25s, () => tab.is_visible("3 of 3 in bloom"))
  expect becomes_true(1s, () => tab.is_visible("Win in 30 s"))
  expect becomes_true(30s, () => tab.is_visible("You won First Water with 0 ledges, a new best!"))
}

test "First Water is won with no ledges, 30 seconds after the dates bloom, and celebrated once" {
  set_time_limit(40m)
  tab = open_game()
  choose(tab, "First Water")
  expect counts_on(tab) == ["0 of 3 in bloom", "0 ledges left"]
  expect tab.is_disabled("Best") and not tab.is_visible("Example")

  for x in [-15.0, 15.0] { hold(tab, x, 17.0) }
  tab.press("e")
  wait(2m)
  expect tab.is_visible("2 of 3 in bloom") and tab.count(css(".countdown, .toast, dialog")) == 0

  hold(tab, 0.0, 17.0)
  expect becomes_true(30s, () => tab.is_visible("3 of 3 in bloom"))
  wait(29500ms)
  expect tab.is_visible("Win in 1 s") and tab.is_disabled("Best") and cheers_on(tab) == []
  wait(700ms)
  expect tab.is_visible("You won First Water with 0 ledges, a new best!") and tab.is_enabled("Best")
  expect kept_in(tab, under: "best.first_water") == kept_in(tab, under: "cliff.first_water")

  // Rebuilding the cliff that's there isn't a change.
  tab.click("Best")
  tab.click("Give them up")
  wait(6s)
  expect not becomes_true(1m, () => cheers_on(tab) != [] or not tab.is_visible("Won"))
  expect bests_on(tab)[..2] == ["Best: 0 ledges", "No best yet"]
}

test "Far Corners' best goes from 5 to 4 and stays there, and Best brings it back exactly" {
  set_time_limit(40m)
  tab = open_game()
  choose(tab, "Far Corners")
  build_solution(tab, :far_corners)
  drag(tab, spare.0, spare.1)
  drag(tab, (-4.0, 45.0), (4.0, 45.0))
  expect kept_in(tab, under: "cliff.far_corners").spans.size == 5
  expect_win(tab, "You won Far Corners with 5 ledges, a new best!")

  tab.click("Mend")
  tap(tab, 0.0, 65.0)
  four = kept_in(tab, under: "cliff.far_corners")
  wait(29500ms)
  expect bests_on(tab)[1] == "Best: 5 ledges"
  wait(700ms)
  expect bests_on(tab)[1] == "Best: 4 ledges"

  tab.click("Shape")
  drag(tab, spare.0, spare.1)
  expect_win(tab, "You won Far Corners with 5 ledges. Your best stands.")

  tab.press("e")
  tab.click("Cancel")
  tab.click("Clear")
  tab.click("Give them up")
  reload(tab)
  expect tab.is_visible("5 ledges left") and bests_on(tab)[1] == "Best: 4 ledges"
  tab.click("Best")
  expect tab.is_visible("1 ledge left") and kept_in(tab, under: "cliff.far_corners") == four
  expect four.spans.size == 4 and four.depths.count(depth => depth == 12) == 2
}

test "only a change starts the countdown over, and leaving with a second to go wins nothing" {
  set_time_limit(20m)
  tab = open_game()
  choose(tab, "Far Corners")
  build_solution(tab, :far_corners)
  drag(tab, spare.0, spare.1)
  wait_until_left(tab, 20)
  tab.click("Air")
  tap(tab, 0.0, 3.0)
  choose(tab, "Far Corners")
  wait(10s)
  expect tab.is_visible("Win in 10 s")

  before = kept_in(tab, under: "cliff.far_corners")
  point_at(tab, 0.0, 65.0)
  tab.pointer_down()
  for y in [68.0, 65.0] { point_at(tab, 0.0, y) }
  tab.pointer_up()
  wait(400ms)
  expect tab.is_visible("Win in 30 s") and kept_in(tab, under: "cliff.far_corners") == before

  wait_until_left(tab, 1)
  choose(tab, "Free play")
  expect counts_on(tab) == ["0 of 7 in bloom", "14 ledges left"]
  wait(2s)
  choose(tab, "Far Corners")
  expect counts_on(tab) == ["0 of 2 in bloom", "0 ledges left"] and figures_on(tab) == [0, 0, 0, 0]
  expect bests_on(tab)[1] == "No best yet" and tab.is_disabled("Best")
}

test "the gale blows a lone notch's water aside, is won with 2, and stays out of Free play" {
  set_time_limit(20m)
  tab = open_game()
  choose(tab, "Gale")
  hold(tab, 0.0, 17.0)
  wait(25s)
  expect tab.texts(css(".blooming")) == ["Sunflowers"] and tab.is_visible("0 of 3 in bloom")
  tab.click("Clear")
  tab.click("Give them up")
  build_solution(tab, :gale)
  expect_win(tab, "You won Gale with 2 ledges, a new best!")

  // That entry is right over the lip, so a press at once would be half of a double click.
  choose(tab, "Free play")
  wait(600ms)
  hold(tab, 0.0, 17.0)
  wait(25s)
  expect tab.texts(css(".blooming")) == ["Dates"]
}

test "Undo takes back Best, and leaves the best as it is" {
  set_time_limit(40m)
  tab = open_game()
  choose(tab, "Gale")
  build_solution(tab, :gale)
  expect_win(tab, "You won Gale with 2 ledges, a new best!")
  tab.click("Clear")
  tab.click("Give them up")
  drag(tab, (0.0, 60.0), (10.0, 62.0))
  tab.click("Best")
  tab.click("Give them up")
  expect tab.is_visible("2 ledges left")

  tab.click("Undo")
  kept = kept_in(tab, under: "cliff.gale")
  expect kept.depths.sum() == 0
    and kept.spans.size == 1
    and lies_at(kept.spans[0], (0, 60), (10, 62))
  expect tab.is_visible("3 ledges left") and bests_on(tab)[2] == "Best: 2 ledges"
  expect kept_in(tab, under: "best.gale").spans.size == 2
}

test "Hard Rock and Whole Oasis are each won with 6, and both bests outlast a reload" {
  set_time_limit(80m)
  tab = open_game()
  for challenge in [Challenge.hard_rock, :whole_oasis] {
    choose(tab, challenge.title)
    build_solution(tab, challenge)
    expect_win(tab, "You won {challenge.title} with 6 ledges, a new best!")
  }

  reload(tab)
  expect bests_on(tab) == List.filled(4, Text("No best yet")) + ["Best: 6 ledges", "Best: 6 ledges"]
}

test "a tab that was opened earlier leaves a better best, and each cliff is kept by itself" {
  set_time_limit(40m)
  first = open_game()
  first.click("Example")
  example = first.stored(:local, "cliff")
  expect first.stored_keys(:local) == ["cliff"]
  reload(first)
  expect first.is_visible("Free play") and first.is_visible("4 ledges left")

  choose(first, "Far Corners")
  second = open_game()
  build_solution(first, :far_corners)
  expect_win(first, "You won Far Corners with 4 ledges, a new best!")
  expect second.is_visible("5 ledges left") and second.is_enabled("Best")
  first.close()

  build_solution(second, :far_corners)
  drag(second, spare.0, spare.1)
  expect_win(second, "You won Far Corners with 5 ledges. Your best stands.")
  choose(second, "Gale")
  tap(second, 0.0, 40.0)

  third = open_game()
  expect third.is_visible("Gale") and third.is_visible("3 ledges left")
  expect bests_on(third)[1] == "Best: 4 ledges" and third.stored(:local, "cliff") == example

  third.store(:local, "cliff.far_corners", cliff_text(0, ledge_texts(6)))
  choose(third, "Far Corners")
  expect third.is_visible("5 ledges left") and third.count(css(".toast")) == 1
  expect bests_on(third)[1] == "Best: 4 ledges"
}

test "a win looks at the kept best even if the tab hasn't heard of it, and a tie leaves it" {
  set_time_limit(20m)
  tab = open_game()
  choose(tab, "Gale")
  build_solution(tab, :gale)
  wait_until_left(tab, 1)
  earlier = cliff_text(3, ledge_texts(2))
  tab.store(:local, "best.gale", earlier, is_heard: false)
  expect_win(tab, "You won Gale with 2 ledges. Your best stands.")
  expect tab.stored(:local, "best.gale") == earlier
}

test "a best that breaks its challenge's limits is reported once, and only that one is lost" {
  set_time_limit(20m)
  tab = open_game()
  tab.store(:local, "best.first_water", cliff_text(12, ledge_texts(1)))
  tab.store(:local, "best.far_corners", cliff_text(12, ledge_texts(5)))
  tab.store(:local, "best.gale", "\{")
  tab.store(:local, "best.hard_rock", cliff_text(1, []))
  tab.store(:local, "cliff.hard_rock", cliff_text(0, ledge_texts(2)))
  reload(tab)
  tab.store(:local, "challenge", "gale")
  for title in ["First Water", "Gale", "Hard Rock"] {
    expect tab.is_visible("The best that was kept for {title} couldn't be read.")
  }

  expect tab.count(css(".toast")) == 3
  tab.press("h")
  expect tab.texts(css(".best"))
    == ["No best yet", "Best: 5 ledges"] + List.filled(4, Text("No best yet"))
  tab.click(css(".challenges strong", text: "Hard Rock"))
  expect tab.is_visible("5 ledges left") and tab.is_disabled("Best")
}

test "a best that the browser refuses lasts for the visit, and is offered again at the next win" {
  set_time_limit(20m)
  tab = open_game()
  choose(tab, "Drought")
  build_solution(tab, :drought)
  tab.set_storage_full(true)
  expect_win(tab, "You won Drought with 4 ledges, a new best!")
  expect tab.is_visible("Your best isn't being kept in this browser.") and tab.is_enabled("Best")

  tab.set_storage_full(false)
  drag(tab, spare.0, spare.1)
  expect_win(tab, "You won Drought with 5 ledges. Your best stands.")
  expect kept_in(tab, under: "best.drought").spans.size == 4
}
