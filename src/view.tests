// A Player runs the view with no terminal.
import ./canvas { Pole }
import ./screens { Player, dealt_app, sample_app }
import ./sketches { at, poles_at }

// Types the keys into a game of the sample puzzle, and returns the state and the screen.
fn play(keys: Str) -> (App, Text) {
  var player = Player.new(sample_app())
  _ = player.press("")
  screen = player.frame_after(keys).text()
  (player.app, screen)
}

fn app_after(keys: Str) -> App { play(keys).0 }

fn screen_after(keys: Str) -> Text { play(keys).1 }

// The screen as one line, for finding a sentence however it wraps.
fn prose_after(keys: Str) -> Text { screen_after(keys).words().list().join(" ") }

fn ground_after(keys: Str) -> List<Text> {
  screen_after(keys).lines()[1..10].map(line => {
    line.char_list().first_items(plan_width).map(char => "{char}").join("").trim_end()
  })
}

const winning_keys = ">>>4vv<<2>>>>2"

test "the plan shows the poles, the roof, the ring and how each measurement is doing" {
  expect ground_after(">>4") == [
    "    a   b   c   d   e   f",
    "1   2   3 [▲4]  3   2   1",
    "   =1!     =3!     =3",
    "2   1   2 ░ 3░░ 2░  1   ·",
    "          ░░░░░≥3",
    "3   ·   1   2   1   ·   ·",
    "   =1",
    "4   ·   ·   1   ·   ·   ·",
    "   =0✓ =1          =0✓ =1",
  ]
}

test "the cursor stops at the edges" {
  expect app_after("<^").cursor == at("a1") and app_after(">>>>>>>vvvvv").cursor == at("f4")
}

test "Space places the pole in hand or takes one down, and Tab picks another" {
  expect app_after(" >\t ").game.poles == poles_at("4a1 2b1")
  expect app_after("\r").game.poles == poles_at("4a1")
  expect app_after(each("  ", "\r\r", "4\x7f", "4\x1b[3~")).game.poles.is_empty()
  expect app_after("\t\t").in_hand == 4 and app_after("\x1b[Z").in_hand == 2
  expect app_after("2\t ").in_hand == 2
}

test "Tab steps along the rack, and Shift-Tab steps back" {
  var player = Player.new(dealt_app(:small, 1))
  expect ["\t", "\t", "\t"].map(key => player.press(key).in_hand()) == [4, 3, 6]
  expect ["\x1b[Z", "\x1b[Z", "\x1b[Z"].map(key => player.press(key).in_hand()) == [3, 4, 6]
}

test "Backspace takes a pole down on a terminal that sends it as Ctrl-H" {
  app = app_after("4\x08")
  expect app.game.poles.is_empty() and app.game.hints_shown == 0
}

test "a key does the same, whichever way the terminal sends it" {
  (usual, other) =
    each(("^", "\x1bOA"), ("v", "\x1bOB"), (">", "\x1bOC"), ("<", "\x1bOD"), ("\x7f", "\x08"))

  start = ">v4"
  expect screen_after(start + usual) != screen_after(start)
  expect screen_after(start + other) == screen_after(start + usual)
}

test "the rack shows which poles are up, and which is in hand" {
  expect screen_after("").contains("Poles [▲4] ▲2 ▲2 ")
  expect screen_after("4>2").contains("Poles  △4 [▲2 △2]")
}

test "a refusal is explained until the next key" {
  expect prose_after(">>v4").contains("The ring has to stay clear.")
  expect prose_after("7").contains("no pole of height 7")
  expect prose_after("2>2>2").contains("Every ▲2 is already up")
  expect not prose_after("7>").contains("no pole")
}

test "the tent is up only when the plan is met" {
  expect prose_after("").contains("Roof 2 of 8 Trapeze needs room")
  expect prose_after("4>2>2").contains("doesn't match the plan yet")
  expect prose_after(winning_keys).contains("Roof 8 of 8 Trapeze has room The tent is up!")
}

test "a window of any size can be drawn, and a small one says so" (columns: u8, rows: u8) {
  var player = Player.new(sample_app(), (Int(columns), Int(rows)))
  screen = player.frame_after("").text()
  expect screen.contains("POLES") == (columns >= 80 and rows >= 24)
}

test "in a small window the game waits, and it's as it was when the window grows" {
  var player = Player.new(sample_app())
  before = player.frame_after("2>h").text()

  player.resize(each((79, 24), (80, 23)))
  expect player.frame_after(each("4", " ", "<", "\t", "x", "t", "h", "ns", "?"))
    .text()
    .starts_with("The tent needs a window")
  player.resize((80, 24))
  expect player.frame_after("").text() == before
}

test "q quits from a dialog, and from a window that's too small" {
  var player = Player.new(sample_app())
  _ = player.press(each("", "n", "na", "?"))
  player.resize(each((80, 24), (40, 10)))
  _ = player.press("")
  expect not player.has_quit()

  _ = player.press("q")
  expect player.has_quit()
}

// What's written on the ground plan in the styles that pass the test.
fn styled_after(keys: Str, is_wanted: fn(Style) -> Bool) -> List<Text> {
  var player = Player.new(sample_app())
  runs = player.frame_after(keys).runs()[1..10].flat_map(line => copy line)
  runs.filter(run => is_wanted(run.style)).map(run => "{run.text.trim()}")
}

test "a pole turns red once a hint has ruled out its square, and not before" {
  expect styled_after("4>2", style => style.color == paints.alarm).is_empty()
  expect styled_after("4>2h", style => style.color == paints.alarm) == ["▲4"]
  expect styled_after(">>>4hhhhhh", style => style.color == paints.alarm).is_empty()
}

test "a cross shows under the cursor on a terminal that has 16 colors" {
  var player = Player.new(sample_app())
  expect player.press("hh\t").work_on(at("a1")) == "×"
  expect player.invisible_text(:ansi16) == []
}

test "nothing is drawn in the color of its background" (choices: List<u8>, starts_won: Bool) {
  set_time_limit(120s)
  keys = "<>^v\t 24xth".char_list()
  var player = Player.new(sample_app())
  _ = player.press(if starts_won { winning_keys } else { "" })
  for choice in choices.first_items(20) {
    _ = player.press("{keys[choice % keys.size]}")
    _ = player.wait()
    expect player.invisible_text(:ansi16) == [] and player.invisible_text(:ansi256) == []
  }
}

test "nor is it as a tent of any size goes up, under a sky that turns to dawn" {
  set_time_limit(120s)
  app = dealt_app(each(Tent.all), each(1..=3))
  var player = Player.new(copy app)
  for pole in app.game.puzzle.answer {
    player.put_up([pole])
    _ = player.wait()
    expect player.invisible_text(:ansi16) == [] and player.invisible_text(:ansi256) == []
  }
}

test "the measurements that a hint cites are lit up while it shows" {
  expect styled_after("hhh", style => style.background == paints.chalk) == ["=3"]
  expect styled_after("hhhh", style => style.background == paints.chalk) == ["=1", "=1"]
  expect styled_after("hhh4", style => style.background == paints.chalk).is_empty()
}

test "a hint crosses squares out, and says why" {
  expect ground_after("hh")[1..] == [
    "1 [ ✗]  ·   ·   ·   ·   ·",
    "   =1      =3      =3",
    "2   ·   · ░ ·░░ ·░  ·   ·",
    "          ░░░░░≥3",
    "3   ✗   ·   ·   ·   ✗   ·",
    "   =1",
    "4   ✗   ✗   ·   ✗   ✗   ✗",
    "   =0✓ =1          =0✓ =1",
  ]
  expect prose_after("hh").contains(
    "Hint 2: ▲2 would lift the roof too high unless it stands at least 1 step from a1, 1 from a3, "
      + "2 from a4, 1 from b4, 2 from e4 and 1 from f4. That rules out 8 squares (✗) for ▲2, and "
      + "leaves 14."
  )
}

test "a hint explains that poles are needed elsewhere" {
  expect prose_after("hhh").contains(
    "Only ▲4 can still hold up c1 (=3), so it has to stand exactly 1 step from there. "
      + "That rules out 1 square (✗) for ▲4, and leaves only d1."
  )
  expect prose_after("hhhh").contains(
    "No one pole can still hold up both a3 (=1) and f4 (=1), and only ▲2 and ▲2 can reach them."
  )
}

test "the cursor's square says which hint ruled it out, for the pole in hand or on it" {
  expect not prose_after("").contains("(hint")
  expect prose_after("h>")
    .contains("▲4 on b1 lifts the roof at a1 to 3, but the plan says 1 (hint 1).")
  expect prose_after("hhh>>>>>").contains("▲4 on f1 is too far away to hold up c1 (hint 3).")
  expect prose_after("4hh").contains("▲4 on a1 lifts")
  expect not prose_after("hhh>>>").contains("× ▲4")
}

test "the crosses give way to the roof's heights once their pole is up" {
  expect ground_after("h>>>")[1] == "1   ✗   ✗   ✗ [ ·]  ✗   ·"
  expect ground_after("h>>>4")[1] == "1   1   2   3 [▲4]  3   2"
  expect ground_after("h>>>4 ")[1] == "1   ×   ×   × [ ·]  ×   ·"
}

test "a hint crosses out a square that has a pole on it, and says why" {
  keys = ">>>>>2hhh"
  expect prose_after(keys).contains("That rules out 1 square (✗) for ▲4")
  expect ground_after(keys).join("").count("✗") == 1
  expect prose_after(keys).contains("▲4 on f1 is too far away to hold up c1 (hint 3).")
}

test "once the hints run out, a pole that's in the wrong place is on a cross" {
  // A ▲2 has the square of the ▲4, which is the only one of the 22 that's open to it.
  keys = "4>>>2v>2hhhhhh\t"
  expect prose_after(keys).contains("a square outside the ring that has no ×")
  expect app_after(keys).in_hand == 4 and ground_after(keys).join("").count("×") == 21
}

test "a finished tent takes no hints" { expect app_after(winning_keys + "h").game.hints_shown == 0 }

test "the hints run out" {
  expect prose_after("hhhhhh").contains("nothing more to rule out")
}

test "every hint fits on the screen, and following them wins" {
  set_time_limit(120s)
  var player = Player.new(dealt_app(each(Tent.all), each(1, 2)))
  for _ in 0..player.app.game.puzzle.hints.size {
    screen = player.frame_after("h").text()
    expect screen.words().list().join(" ").contains(words.message(player.app))
  }

  poles = heights_in(player.app.plan()).flat_map(height => {
    player.app.game.squares_left(height).map(square => Pole { square, height })
  })

  player.put_up(poles)
  expect player.press("").has("The tent is up!")
}

// Types the keys, lets the canvas move for this long, and returns the side view.
fn side_after(edit player: Player, keys: Str, time: Duration) -> Text {
  var frame = player.frame_after(keys)
  for _ in 0..time.ms() / winch_period.ms() {
    player.advance(winch_period)
    frame = player.frame_after("")
  }

  frame.text()
    .lines()[1..=plan_height]
    .map(line => {
      chars = line.char_list()
      chars[min(plan_width, chars.size)..].map(char => "{char}").join("")
    })
    .join("\n")
}

test "the side view rises when a pole goes up, and sinks when it comes down" {
  var player = Player.new(sample_app())
  flat = side_after(edit player, "", 0s)
  expect flat.count("█") == 0

  rising = side_after(edit player, "4", 100ms)
  risen = side_after(edit player, "", 1s)
  expect 0 < rising.count("█") < risen.count("█") and risen.contains("▶")
  expect not player.has_timer()

  expect side_after(edit player, " ", 1s) == flat
}

test "the trapeze is hung once it has room, and the artist comes out when the tent is up" {
  var player = Player.new(sample_app())
  expect side_after(edit player, "", 0s).contains("╌╌╌╌")
  expect side_after(edit player, ">>>4", 1s).contains("╰─╯")
  expect side_after(edit player, "vv<<2>>>>2", 1s).contains("│o│")
}

test "x marks a square for the pole in hand, and rubs the mark out again" {
  expect ground_after("x>x>")[1] == "1   x   x [ ·]  ·   ·   ·"
  expect ground_after("x>xx>")[1] == "1   x   · [ ·]  ·   ·   ·"
  expect ground_after("x>x>\t")[1] == "1   ·   · [ ·]  ·   ·   ·"
}

test "a wrong pencil mark doesn't stop a win or change a hint" {
  expect app_after(">>>x<<<" + winning_keys).game.is_won()
  expect app_after(">>>xh").message == app_after("h").message
}

test "n offers a new plan, which starts from nothing" {
  expect prose_after("n").contains("m medium 4 poles on 7 by 7")
  app = app_after("4>xhnm")
  expect app.id.title().starts_with("medium tent, plan ") and app.plan().columns == 7
  expect app.game.poles.is_empty()
    and app.game.pencil_marks.is_empty()
    and app.game.hints_shown == 0
  expect app.dialog is none and app.cursor == at("a1")
}

test "the game is untouched while the offer is open, and Esc goes back to it" {
  app = app_after("4>n2 h\x1b")
  expect app.dialog is none and app.game.poles == poles_at("4a1") and app.game.hints_shown == 0
}

test "? shows all of the rules, until Esc" {
  screen = screen_after("?")
  expect words.rules.lines().all(line => screen.contains(line))
  expect screen.contains("t       on a roof height")
  expect screen_after("?4t\x1b") == screen_after("")
}

test "the list of keys fits" { expect screen_after("").contains(key_list) }

test "no run of keys panics, or loses the cursor or the pole in hand" (choices: List<u8>) {
  keys = "<>^v\t \r\x7f1234xthurc?".char_list()
  app = app_after(choices.first_items(30).map(choice => "{keys[choice % keys.size]}").join(""))
  expect app.plan().squares().has(app.cursor) and app.plan().stock.has(app.in_hand)
}
