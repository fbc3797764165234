// Plays the game with no terminal, and reads the screen as a player would. The reading is written
// from what the screen looks like, and shares no function or constant with the drawing.
import colors { ColorSupport }
import extra/term_ui as ui
import extra/tui { Frame, Run }
import ./app { App }
import ./canvas { Height, Pole, Square }
import ./generate { PlanId, Tent, generate }
import ./plan { Kind, Measurement, Plan }
import ./saves
import ./sketches { sample_puzzle }
import ./view

pub fn dealt_app(tent: Tent, number: Int) -> App {
  App.new(PlanId { tent, number }, generate(tent, number), saves.nowhere())
}

// The sample is never dealt, so its size and number are made up.
pub fn sample_app() -> App {
  App.new(PlanId { tent: :small, number: 0 }, sample_puzzle(), saves.nowhere())
}

// In `keys`, the arrows are written as < > ^ and v.
pub fn with_arrows(keys: Str) -> Text {
  keys.replace("<", "\x1b[D").replace(">", "\x1b[C").replace("^", "\x1b[A").replace("v", "\x1b[B")
}

// This and the next are for both a Player and a Window. `type_keys` returns what the screen then
// shows.
pub fn put_up(poles: [Pole], type_keys: fn(Str) -> Screen) {
  var screen = type_keys("")
  for pole in poles {
    screen = type_keys("{screen.keys_to(pole.square)}{pole.height}")
  }
}

// The marks of each height in turn, from the one in hand, which is in hand again afterwards.
pub fn marks_of_each_height(type_keys: fn(Str) -> Screen) -> List<Text> {
  var screen = type_keys(""), marks = List<Text>()
  for _ in Set.of(screen.plan().stock) {
    marks.push(screen.marks())
    screen = type_keys("\t")
  }

  marks
}

pub type Player { pub readonly app: App, session: ui.Session }

// The usual window is the smallest that the game allows.
pub fn Player.new(take app: App, size: (Int, Int) = (80, 24)) -> Player {
  Player { app, session: ui.Session.new(size) }
}

pub fn Player.resize(edit self, size: (Int, Int)) { @session.resize(size) }

pub fn Player.advance(edit self, time: Duration) { @session.advance(time) }

pub fn Player.has_timer(self) -> Bool { @session.next_timeout() is not none }

pub fn Player.has_quit(self) -> Bool { @session.has_quit() }

// Types the keys, and returns what's then drawn, with its styles.
pub fn Player.frame_after(edit self, keys: Str) -> Frame {
  @session.send_keys(with_arrows(keys))
  @session.render((edit provider) => with ui.View = edit provider { view.show(edit @app) })
}

// Types the keys, and returns what the screen then shows.
pub fn Player.press(edit self, keys: Str) -> Screen { Screen.of(@frame_after(keys)) }

// Moves the cursor to the square, and then types the keys.
pub fn Player.press_on(edit self, square: Square, keys: Str = "") -> Screen {
  @press(@press("").keys_to(square) + keys)
}

pub fn Player.put_up(edit self, poles: [Pole]) { put_up(poles, keys => @press(keys)) }

pub fn Player.marks(edit self) -> List<Text> { marks_of_each_height(keys => @press(keys)) }

// Waits until the side view has caught up with the poles.
pub fn Player.wait(edit self) -> Screen {
  _ = @press("")
  while @session.next_timeout() is some(time) {
    @session.advance(time)
    _ = @press("")
  }

  @press("")
}

// The text that a terminal with these colors would paint in the color of its background. The canvas
// is meant to be solid, so it doesn't count.
pub fn Player.invisible_text(edit self, palette: ColorSupport) -> List<Text> {
  var display = tui.Display.new(tui.Modes { palette }), terminal = tui.Pane.new(80, 24, 0)
  _ = terminal.push(display.draw(@frame_after("")))
  runs = terminal.frame(0).runs().flat_map(line => copy line)
  runs.filter(run => is_invisible(run)).map(run => "{run.text.trim()}")
}

fn is_invisible(run: Run) -> Bool {
  run.style.color is not :usual
    and run.style.color == run.style.background
    and run.text.char_list().any(char => char is not ' ' | '█' | '▒')
}

pub type Screen { lines: List<List<Char>> }

pub fn Screen.of(frame: Frame) -> Screen {
  Screen { lines: frame.text().lines().map(line => line.pad_end(80).char_list()) }
}

pub fn Screen.has(self, text: Str) -> Bool {
  List.filled_by(@lines.size, i => @line(i)).any(line => line.contains(text))
}

fn Screen.text_at(self, line: Int, column: Int, width: Int) -> Text {
  @lines[line][column..column + width].map(char => "{char}").join("")
}

fn Screen.line(self, line: Int) -> Text { "{@text_at(line, 0, 80).trim()}" }

// A square is four characters wide. Its upper line has the player's work, and its lower the plan's.
fn Screen.upper(self, square: Square) -> Text {
  @text_at(2 + 2 * square.row, 2 + 4 * square.column, 4)
}

fn Screen.lower(self, square: Square) -> Text {
  @text_at(3 + 2 * square.row, 2 + 4 * square.column, 4)
}

// The squares that the letters and numbers along the edges name, in reading order.
pub fn Screen.squares(self) -> List<Square> {
  letters = @text_at(1, 0, 38).words().list().join("")
  numbers = List.filled_by(15, i => @text_at(2 + i, 0, 1)).filter(text => text.to_int() is not none)
  expect "abcdefghi".starts_with(letters) and "123456789".starts_with(numbers.join(""))
  List.filled_by(letters.size * numbers.size, i => {
    Square { column: i % letters.size, row: i / letters.size }
  })
}

pub fn Screen.cursor(self) -> Square {
  [square] = @squares().filter(square => @upper(square).starts_with("[")) else panic("one cursor")
  square
}

// The arrows that take the cursor to the square.
pub fn Screen.keys_to(self, square: Square) -> Text {
  cursor = @cursor()
  east = square.column - cursor.column
  south = square.row - cursor.row
  across = if east < 0 { "<".repeat(-east) } else { ">".repeat(east) }
  down = if south < 0 { "^".repeat(-south) } else { "v".repeat(south) }
  across + down
}

// A pole such as "▲4", a cross, or the roof's height.
pub fn Screen.work_on(self, square: Square) -> Text {
  "{@text_at(2 + 2 * square.row, 3 + 4 * square.column, 2).trim()}"
}

// The poles that are up, in reading order, as in "6a1 4b1".
pub fn Screen.poles(self) -> Text {
  standing = @squares().filter(square => @work_on(square).starts_with("▲"))
  standing.map(square => "{@work_on(square).trim_prefix("▲")}{square.name()}").join(" ")
}

// Whether the square has a pencil mark for the picked pole.
pub fn Screen.is_pencilled(self, square: Square) -> Bool {
  (@upper(square) + @lower(square)).has('x')
}

// Those squares in reading order, as in "a1 b1".
pub fn Screen.marks(self) -> Text {
  @squares().filter(square => @is_pencilled(square)).map(square => square.name()).join(" ")
}

// A hint's cross, wherever in the square it is.
pub fn Screen.cross_on(self, square: Square) -> Char? {
  (@upper(square) + @lower(square)).char_list().first_where(char => char is '×' | '✗')
}

pub fn Screen.is_crossed(self, square: Square) -> Bool { @cross_on(square) is not none }

// The sign after a square's measurement.
pub fn Screen.sign_on(self, square: Square) -> Char { @lower(square).char_list()[3] }

fn Screen.measurement_on(self, square: Square) -> Measurement? {
  chars = @lower(square).char_list()
  kind: Kind = match chars[1] {
    '=' => :roof
    '≥' => :trapeze
    else => return none
  }

  Measurement { square, height: chars[2].to_digit(10) else panic("it has a height"), kind }
}

// The height of each pole in this part of the rack, whether it's up or not.
fn heights_on(rack: Str) -> List<Height> {
  rack.bytes.filter(byte => byte.is_digit()).map(digit => Int(digit - '0'))
}

pub fn Screen.in_hand(self) -> Height { heights_on(@rack().cut('[').1 else panic("it has one"))[0] }

// Its ring and its measurements are in reading order.
pub fn Screen.plan(self) -> Plan {
  squares = @squares()
  corner = squares[squares.size - 1]
  Plan {
    columns: corner.column + 1,
    rows: corner.row + 1,
    ring: squares.filter(square => @lower(square).starts_with("░")),
    stock: heights_on(@rack().cut_text("Roof").0),
    measurements: squares.filter_map(square => @measurement_on(square)),
  }
}

// What the side view has above the letter of one of the plan's columns, from the grass up.
pub fn Screen.side_of(self, column: Int) -> List<Char> {
  letter = "abcdefghi".char_list()[column]
  at = 40 + (@lines[15][40..].find(letter) else panic("the side view names each column"))
  List.filled_by(13, level => @lines[13 - level][at])
}

// The size and number, as in "small tent, plan 1".
pub fn Screen.title(self) -> Text { @line(0).words().list().last_items(4).join(" ") }

// The lines of the box that n opens that are about other plans.
pub fn Screen.offers(self) -> List<Text> {
  lines = List.filled_by(@lines.size, i => @text_at(i, 8, 64).words().list().join(" "))
  lines.filter(line => line.contains("poles up"))
}

// The poles, and how much of the plan is met.
pub fn Screen.rack(self) -> Text { @line(17) }

// Why the cursor's square is ruled out.
pub fn Screen.remark(self) -> Text { @line(18) }

// What the foreman says, as one line.
pub fn Screen.message(self) -> Text {
  List.filled_by(4, i => @line(19 + i)).join(" ").words().list().join(" ")
}
