import ./flocks
import ./screens { Screen, after, down, escape, selected_after }

const open_ranking = "g{down}\r"

fn flags_after(keys: Str) -> Int { after(keys).count(row => row.contains("OVER LIMIT")) }

fn screen_after(keys: Str) -> Text { screens.frame_after(flocks.station(), keys).text() }

test "a new limit changes the flags at once, and keeps the selection" {
  expect flags_after("{open_ranking}l5\r") == 2
  expect flags_after("{open_ranking}l12.5%\r") == 0
  expect selected_after("{open_ranking}{down}l5\r").starts_with("2 R1")
  expect screen_after("l5\r").contains("limit 5.000%")
}

test "a new limit applies to the pages that Esc goes back to" {
  keys = "{open_ranking}{down}{down}\r\rl5\r"
  expect flags_after(keys) == 1
  expect flags_after("{keys}{escape}") == 3
  expect flags_after("{keys}{escape}{escape}") == 2
}

test "a limit that can't be read is refused, and can be mended" {
  expect screen_after("l101\r").contains("from 0 to 100")
  expect screen_after("l101\r").contains("limit 6.250%")
  expect screen_after("l101\r\x7f\r").contains("limit 10.000%")
}

test "Esc or a blank leaves the limit and the page alone" {
  expect screen_after("{open_ranking}l{each("3{escape}", "\r")}") == screen_after(open_ranking)
}

test "any keys on any size of screen leave it working" (choices: [u8; 40], columns: u8, rows: u8) {
  station = flocks.station()
  var screen = Screen(station, (columns % 100, rows % 30))
  _ = screen.render(station)
  for step, choice in choices {
    events = screen.session.active_events().filter(event => event is not :key(:char('q'), _))
    screen.session.send_event(events[(choice + step) % events.size])
    _ = screen.render(station)
  }

  expect not screen.session.has_quit()
}
