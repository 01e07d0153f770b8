import test_tabs { open_tab, wait }
import ./helpers/tabs { open_game }

with test_tabs

test "a browser without WebGPU is told so" {
  expect open_tab("/").is_visible("This page needs WebGPU.")
}

test "a page that's left running holds no more memory for each frame" {
  set_time_limit(20m)
  tab = open_game(wait_for: 0s)
  tab.set_frame_rate(60)
  wait(15s)
  before = tab.memory()
  wait(20s)
  expect tab.memory() - before < 50_000
}
