// A Session runs the view with no terminal.
import extra/tui { Frame }
import ./sketches { at, poles_at, sample_puzzle }

fn render(edit session: ui.Session, edit app: App) -> Frame {
  session.render((edit provider) => with ui.View = edit provider { show(edit app) })
}

// In `keys`, the arrows are written as < > ^ and v.
fn press(edit session: ui.Session, keys: Str) {
  session.send_keys(
    keys.replace("<", "\x1b[D").replace(">", "\x1b[C").replace("^", "\x1b[A").replace("v", "\x1b[B")
  )
}

// Types the keys into a game of the sample puzzle, and returns the state and the screen.
fn play(keys: Str) -> (App, Text) {
  var app = App.new(sample_puzzle()), session = ui.Session.new((80, 24))
  _ = render(edit session, edit app)
  press(edit session, keys)
  screen = render(edit session, edit app).text()
  (app, screen)
}

fn app_after(keys: Str) -> App { play(keys).0 }

fn screen_after(keys: Str) -> Text { play(keys).1 }

// The screen as one line, for finding a sentence however it wraps.
fn prose_after(keys: Str) -> Text { screen_after(keys).words().list().join(" ") }

fn ground_after(keys: Str) -> List<Text> {
  screen_after(keys).lines()[1..10].map(line => {
    line.char_list().first_items(plan_width).map(char => "{char}").join("").trim_end()
  })
}

const winning_keys = ">>>4vv<<2>>>>2"

test "the plan shows the poles, the roof, the ring and how each measurement is doing" {
  expect ground_after(">>4") == [
    "    a   b   c   d   e   f",
    "1   2   3 [▲4]  3   2   1",
    "   =1!     =3!     =3",
    "2   1   2 ░ 3░░ 2░  1   ·",
    "          ░░░░░≥3",
    "3   ·   1   2   1   ·   ·",
    "   =1",
    "4   ·   ·   1   ·   ·   ·",
    "   =0✓ =1          =0✓ =1",
  ]
}

test "the cursor stops at the edges" {
  expect app_after("<^").cursor == at("a1") and app_after(">>>>>>>vvvvv").cursor == at("f4")
}

test "Space places the pole in hand or takes one down, and Tab picks another" {
  expect app_after(" >\t ").game.poles == poles_at("4a1 2b1")
  expect app_after(each("  ", "4\x7f")).game.poles.is_empty()
  expect app_after("\t\t").in_hand == 4 and app_after("\x1b[Z").in_hand == 2
  expect app_after("2\t ").in_hand == 2
}

test "the rack shows which poles are up, and which is in hand" {
  expect screen_after("").contains("Poles [▲4] ▲2 ▲2 ")
  expect screen_after("4>2").contains("Poles  △4 [▲2 △2]")
}

test "a refusal is explained until the next key" {
  expect prose_after(">>v4").contains("The ring has to stay clear.")
  expect prose_after("7").contains("no pole of height 7")
  expect prose_after("2>2>2").contains("Every ▲2 is already up")
  expect not prose_after("7>").contains("no pole")
}

test "the tent is up only when the plan is met" {
  expect prose_after("").contains("Roof 2 of 8 Trapeze needs room")
  expect prose_after("4>2>2").contains("doesn't match the plan yet")
  expect prose_after(winning_keys).contains("Roof 8 of 8 Trapeze has room The tent is up!")
}

test "a window of any size can be drawn, and a small one says so" (columns: u8, rows: u8) {
  var app = App.new(sample_puzzle()), session = ui.Session.new((Int(columns), Int(rows)))
  screen = render(edit session, edit app).text()
  expect screen.contains("POLES") == (columns >= 80 and rows >= 24)
}
