import test_tabs { css, wait }
import ./app

with test_tabs

test "a key that's held down does no more than it did when it was pressed" {
  set_time_limit(20m)
  tab = app.open_undrawn()
  wait(200ms)

  // From the last, so that Clear and Example find a bare cliff and ask nothing.
  for command in reverse Command.all {
    tab.key_down(command.keys)
    wait(500ms)
    lit = tab.texts(css("[aria-pressed=true]"))
    for _ in 0..3 {
      tab.key_repeat(command.keys)
      expect tab.texts(css("[aria-pressed=true]")) == lit and tab.count(css("dialog")) == 0
    }

    tab.key_up(command.keys)
  }

  expect tab.is_visible("4 ledges left")
    and tab.texts(css("[aria-pressed=true]")) == ["Shape", "Air"]
}
