// Choosing a challenge from the list.
import test_tabs { css, wait }
import ./helpers/kept_cliffs { cliff_text, kept_in, ledge_texts, lies_at }
import ./helpers/tabs { choose, counts_on, drag, figures_on, open_game, point_at, reload, tap }

with test_tabs

test "the list has Free play and the six challenges, with their goals, and each can be chosen" {
  set_time_limit(20m)
  tab = open_game()
  tab.press("h")
  titles = tab.texts(css(".challenges strong"))
  expect titles
    == ["Free play", "First Water", "Far Corners", "Gale", "Drought", "Hard Rock", "Whole Oasis"]
  expect tab.texts(css(".goal")) == [
    "All seven gardens, with up to 14 ledges.",
    "Oranges, Dates and Sunflowers, with no ledges.",
    "Almonds and Jacarandas, with up to 5 ledges.",
    "Almonds, Lavender and Oranges, with up to 4 ledges. A steady wind blows to the right at 4 m/s.",
    "Lavender, Oranges, Sunflowers and Roses, with up to 6 ledges. The river brings only 0.6 L/s.",
    "Lavender, Dates and Roses, with up to 7 ledges. The lip can't be chipped.",
    "All seven gardens, with up to 8 ledges.",
  ]

  tab.press("escape")
  starred: List<Text> = [
    "",
    "Oranges Dates Sunflowers",
    "Almonds Jacarandas",
    "Almonds Lavender Oranges",
    "Lavender Oranges Sunflowers Roses",
    "Lavender Dates Roses",
    "Almonds Lavender Oranges Dates Sunflowers Roses Jacarandas",
  ]
  for index, (gardens, ledges) in [(7, 14), (3, 0), (2, 5), (3, 4), (4, 6), (3, 7), (7, 8)] {
    choose(tab, titles[index])
    expect counts_on(tab) == ["0 of {gardens} in bloom", "{ledges} ledges left"]
    expect tab.count(css("dialog")) == 0 and tab.texts(css(".journal h2")) == [titles[index]]
    expect tab.texts(css(".signposts li:has(.star)")).join(" ") == starred[index]
  }
}

test "choosing another opens its own cliff with no water, and choosing the present one does nothing" {
  set_time_limit(20m)
  tab = open_game()
  choose(tab, "Free play")
  expect tab.stored_keys(:local) == []

  choose(tab, "Gale")
  tap(tab, 0.0, 30.0)
  wait(2s)
  figures = figures_on(tab)
  choose(tab, "Gale")
  expect figures_on(tab) == figures and figures[3] > 20

  choose(tab, "Free play")
  expect tab.is_visible("14 ledges left") and figures_on(tab) == [0, 0, 0, 0]
  choose(tab, "Gale")
  expect tab.is_visible("3 ledges left") and figures_on(tab) == [0, 0, 0, 0]
  expect tab.stored_keys(:local) == ["challenge", "cliff.gale"]

  reload(tab)
  expect counts_on(tab) == ["0 of 3 in bloom", "3 ledges left"]
}

test "a gesture that's under way ends, and is kept in the challenge where it began" {
  set_time_limit(20m)
  tab = open_game()
  point_at(tab, 0.0, 40.0)
  tab.pointer_down()
  point_at(tab, 10.0, 42.0)
  tab.press("h")
  tab.press("tab")
  tab.press("tab")
  tab.press("enter")
  expect tab.is_visible("5 ledges left") and lies_at(kept_in(tab).spans[0], (0, 40), (10, 42))

  point_at(tab, 20.0, 50.0)
  tab.pointer_up()
  wait(400ms)
  expect tab.is_visible("5 ledges left") and tab.stored_keys(:local) == ["challenge", "cliff"]

  // The pointer is free for the next gesture.
  drag(tab, (0.0, 60.0), (10.0, 62.0))
  expect lies_at(kept_in(tab, under: "cliff.far_corners").spans[0], (0, 60), (10, 62))
  expect kept_in(tab).spans.size == 1 and lies_at(kept_in(tab).spans[0], (0, 40), (10, 42))
}

test "a cliff that breaks its challenge's limits opens bare and says so, and only that one is lost" {
  set_time_limit(20m)
  tab = open_game()
  tab.store(:local, "cliff.far_corners", cliff_text(0, ledge_texts(6)))
  tab.store(:local, "cliff.hard_rock", cliff_text(1, []))
  tab.store(:local, "cliff.drought", cliff_text(1, ledge_texts(6)))
  for (title, left) in [("Drought", 0), ("Far Corners", 5), ("Hard Rock", 7)] {
    choose(tab, title)
    expect tab.is_visible("{left} ledges left")
    expect tab.is_visible("The cliff that was kept for {title} couldn't be read.") == (left > 0)
  }

  choose(tab, "Far Corners")
  choose(tab, "Hard Rock")
  expect tab.count(css(".toast")) == 2

  // There's nothing to lose, and what's kept waits for a change.
  tab.press("c")
  expect tab.count(css("dialog")) == 0
    and tab.stored(:local, "cliff.hard_rock") == cliff_text(1, [])

  tab.store(:local, "challenge", "no such challenge")
  reload(tab)
  expect tab.is_visible("14 ledges left")
}

test "a cliff that the browser refused outlasts a visit to another challenge" {
  set_time_limit(20m)
  tab = open_game()
  tap(tab, 0.0, 30.0)
  tab.set_storage_full(true)
  tap(tab, 0.0, 40.0)
  choose(tab, "Gale")
  tap(tab, 0.0, 40.0)
  choose(tab, "Free play")
  expect tab.is_visible("12 ledges left") and tab.count(css(".toast")) == 1

  // Once a change has been kept, another tab's later one is opened in its place.
  tab.set_storage_full(false)
  tap(tab, 0.0, 50.0)
  choose(tab, "Gale")
  expect tab.is_visible("3 ledges left")
  tab.store(:local, "cliff", cliff_text(0, ledge_texts(9)))
  choose(tab, "Free play")
  expect tab.is_visible("5 ledges left")
}
