// Plays generated keys, and compares the screen with a plain model that's written from README.md
// and NOTES.md.
import ./exhaustive { roof_over }
import ./generate { Tent }
import ./screens { Player, Screen, dealt_app, sample_app }
import ./sketches { at, poles_at }

// With few squares, the keys often meet a pole. The sample's ring has c2, and its answer the last
// three. The first two have roof heights, which some poles are too tall for at once.
const squares = ["a1", "a3", "b1", "c2", "d1", "b3", "f3"]

type Which = Int where 0 <= it < squares.size
type Digit = Int where 2 <= it <= 4
type Key = digit(Digit) | space | backspace | tab | mark | pencil_in | hint | undo | redo | clear
data Step { square: Which, key: Key }

// All that there was after a move, and the square and the pole that the move was about.
data Snapshot {
  poles: List<Pole> = [],
  marks: List<Pole> = [],
  square: Square? = none,
  height: Height? = none,
}

data Model {
  poles: List<Pole>,
  marks: List<Pole> = [],
  cursor: Square = at("a1"),
  in_hand: Height = 4,
  timeline: List<Snapshot> = [Snapshot {}],
  now: Int = 0,
}

const stock: List<Height> = [4, 2, 2]

fn Model.place(edit self, pole: Pole) {
  given = stock.count(height => height == pole.height)
  is_pair_up = given == 2 and @poles.count(other => other.height == pole.height) == 2
  if given == 0 or pole.square == at("c2") or (is_pair_up and not @poles.has(pole)) { return }

  if given == 1 { @poles.retain(other => other.height != pole.height) }
  @poles.retain(other => other.square != pole.square)
  @poles.push(pole)
  @in_hand = pole.height
}

fn Model.take_down(edit self, square: Square) {
  at_square = @poles.find_where(pole => pole.square == square) else return
  @in_hand = @poles[at_square].height
  @poles.remove(at_square)
}

fn Model.toggle_mark(edit self, mark: Pole) {
  if @marks.has(mark) { @marks.retain(other => other != mark) } else { @marks.push(mark) }
}

fn Model.pencil_in(edit self, screen: Screen, measured: Square) {
  plan = screen.plan()
  printed = plan.measurements.first_where(each => each.square == measured and each.kind is :roof)
    else return expect_excuse(screen, "Press t on a roof height, such as =4.")

  had = @marks.size
  for square in screen.squares() {
    for height in plan.stock {
      pole = Pole { square, height }
      is_too_tall = roof_over([pole], measured) > printed.height
      if is_too_tall and not plan.ring.has(square) { @marks.push_unique(pole) }
    }
  }

  if @marks.size == had { return expect_excuse(screen, "Nothing more to mark here.") }
  expect not screen.has("Nothing") and not screen.has("Press t")
}

fn expect_excuse(screen: Screen, excuse: Str) {
  expect screen.message() == excuse or screen.message().starts_with("The tent is up!")
}

// It was a move if the poles or the marks have changed.
fn Model.note_any_move(edit self, square: Square?, height: Height?) {
  last = @timeline[@now]
  if Set.of(last.poles) == Set.of(@poles) and Set.of(last.marks) == Set.of(@marks) { return }
  @now += 1
  @timeline.truncate(@now)
  @timeline.push(Snapshot { poles: @poles, marks: @marks, square, height })
}

fn Model.travel(edit self, screen: Screen, by: Int, excuse: Str) {
  snapshot = @timeline.get(@now + by) else return expect_excuse(screen, excuse)
  expect not screen.message().starts_with("Nothing")
  (@poles, @marks) = (snapshot.poles, snapshot.marks)
  later = @timeline[max(@now, @now + by)]
  (@cursor, @in_hand) = (later.square else @cursor, later.height else @in_hand)
  @now += by
}

// Presses the key in the game and in the model.
fn Model.take_step(edit self, edit player: Player, square: Square, key: Key) -> Screen {
  screen = player.press_on(square, typed(key))
  @cursor = square
  match key {
    :digit(height) => @place(Pole { square, height })
    :space if @poles.all(pole => pole.square != square) => @place(Pole { square, height: @in_hand })
    :space | :backspace => @take_down(square)
    :tab => @in_hand = if @in_hand == 4 { 2 } else { 4 }
    :mark => @toggle_mark(Pole { square, height: @in_hand })
    :pencil_in => @pencil_in(screen, square)
    :clear => @poles = []
    :undo => @travel(screen, -1, "Nothing to undo.")
    :redo => @travel(screen, 1, "Nothing to redo.")
    :hint => @in_hand = screen.in_hand()  // words.tests checks which pole a hint picks.
  }

  match key {
    :clear => @note_any_move(none, none)
    :pencil_in => @note_any_move(square, none)
    else => @note_any_move(square, @in_hand)
  }

  screen
}

fn typed(key: Key) -> Text {
  match key {
    :digit(height) => "{height}"
    :space => " "
    :backspace => "\x7f"
    :tab => "\t"
    :mark => "x"
    :pencil_in => "t"
    :hint => "h"
    :clear => "c"
    :undo => "u"
    :redo => "r"
  }
}

fn Model.expect_on(self, screen: Screen) {
  answer = poles_at("4d1 2b3 2f3")
  expect screen.in_hand() == @in_hand and screen.rack().count("△") == @poles.size
  expect screen.cursor() == @cursor
  is_won = answer.all(pole => @poles.has(pole))
  for square in screen.squares() {
    is_marked = @marks.has(Pole { square, height: @in_hand })
    expect screen.is_pencilled(square)
      == (is_marked and not is_won and not screen.is_crossed(square))
    roof = roof_over(@poles, square)
    expect not (screen.is_crossed(square) and answer.has(Pole { square, height: @in_hand }))
    if @poles.first_where(pole => pole.square == square) is some(pole) {
      expect screen.work_on(square) == "▲{pole.height}"
    } else if not screen.is_crossed(square) and screen.work_on(square) != "x" {
      expect screen.work_on(square) == if roof == 0 { "·" } else { "{roof}" }
    }
  }

  var roofs_met = 0, has_room = false
  for each in screen.plan().measurements {
    excess = roof_over(@poles, each.square) - each.height
    is_met = excess == 0 or (excess > 0 and each.kind is :trapeze)
    expect screen.sign_on(each.square) == if is_met { '✓' } else if excess > 0 { '!' } else { ' ' }
    if each.kind is :roof { roofs_met += Int(is_met) } else { has_room = is_met }
  }

  trapeze = if has_room { "has room" } else { "needs room" }
  expect screen.rack().ends_with("Roof {roofs_met} of 8   Trapeze {trapeze}")
  expect screen.message().starts_with("The tent is up!") == is_won
}

test "the screen agrees with a plain model after any keys" (steps: List<Step>, starts_won: Bool) {
  var player = Player.new(sample_app()), model = Model { poles: [] }
  for pole in poles_at(if starts_won { "4d1 2b3 2f3" } else { "" }) {
    model.expect_on(model.take_step(edit player, pole.square, :digit(pole.height)))
  }

  for step in steps.first_items(40) {
    model.expect_on(model.take_step(edit player, at(squares[step.square]), step.key))
  }
}

test "any moves can be undone to the start, and then redone" (steps: List<Step>) {
  set_time_limit(120s)
  var player = Player.new(sample_app()), model = Model { poles: [] }
  for step in steps.first_items(15) {
    _ = model.take_step(edit player, at(squares[step.square]), step.key)
  }

  for key in [Key.undo, Key.redo] {
    for _ in 0..model.timeline.size { model.expect_on(model.take_step(edit player, at("f4"), key)) }
  }
}

test "u takes back a pole that moved and the one that it replaced, as one move" {
  var player = Player.new(dealt_app(:small, 1))
  expect player.press("6>46").poles() == "6b1"
  undone = player.press_on(at("f6"), "u")
  expect undone.poles() == "6a1 4b1" and undone.cursor() == at("b1") and undone.in_hand() == 6
  expect player.press("r").poles() == "6b1"
  start = player.press("uuu")
  expect start.poles() == "" and start.cursor() == at("a1")
  expect player.press("u").message() == "Nothing to undo."
  expect player.press(">").message().starts_with("Place every pole")
}

test "only a new move ends what could be redone, and hints stay taken" {
  var player = Player.new(dealt_app(:small, 1))
  _ = player.press("4u9")
  _ = player.press_on(at("c2"), "6")
  expect player.press_on(at("f6"), "\x7fch").message().starts_with("Hint 1:")
  expect player.press("r").poles() == "4a1"
  _ = player.press("u")
  expect player.press_on(at("f1"), "xr").message() == "Nothing to redo."
  expect player.press("h").message().starts_with("Hint 2:")
}

test "placing a pole where it stands is no move" {
  var player = Player.new(sample_app())
  expect player.press("2>2>4u<<2r").poles() == "2a1 2b1 4c1"
  expect player.press("4uuu").poles() == ""
}

test "x on a hint's cross is a move, though the screen doesn't change" {
  var player = Player.new(dealt_app(:small, 1))
  _ = player.press("h>6u")
  before = player.wait()
  expect before.is_crossed(at("b1")) and player.press("x") == before
  expect player.press("r").message() == "Nothing to redo."
}

test "the winning move can be undone, and so can c, which leaves the pencil marks" {
  var player = Player.new(dealt_app(:small, 1))
  _ = player.press("x")
  player.put_up(poles_at("6f2 4d1 3b6"))
  expect player.press("r").message().starts_with("The tent is up!")

  undone = player.press("u")
  expect undone.poles() == "4d1 6f2" and undone.in_hand() == 3
  expect undone.message().starts_with("Place every pole")
  expect player.press("r").message().starts_with("The tent is up!")

  cleared = player.press("c")
  expect cleared.poles() == "" and cleared.cursor() == at("b6") and cleared.in_hand() == 3
  expect player.press("\t>").is_pencilled(at("a1"))
  restored = player.press("u")
  expect restored.poles() == "4d1 6f2 3b6" and restored.message().starts_with("The tent is up!")
  expect restored.cursor() == at("c6") and restored.in_hand() == 6
}

// What t on a1 marks in small 1, for the 6, the 4 and the 3.
const marks_from_a1: List<Text> = [
  "a1 b1 c1 d1 e1 a2 b2 a3 b3 a4 b4 a5",
  "a1 b1 c1 a2 b2 a3",
  "a1 b1 a2",
]

test "t marks where each pole is too tall, and keeps the cursor, the picked pole and the hints" {
  var player = Player.new(dealt_app(:small, 1))
  screen = player.press("t")
  expect screen.cursor() == at("a1") and screen.in_hand() == 6
  expect player.marks() == marks_from_a1
  expect player.press("h").message().starts_with("Hint 1:")
}

test "t is one move, and undoing or redoing it goes to the measurement with the same pole" {
  var player = Player.new(dealt_app(:small, 1))
  _ = player.press("t")
  undone = player.press_on(at("f6"), "\tu")
  expect undone.cursor() == at("a1") and undone.in_hand() == 4 and player.marks() == ["", "", ""]
  expect player.press("u").message() == "Nothing to undo."

  redone = player.press_on(at(each("a1", "f6")), "r")
  expect redone.cursor() == at("a1") and redone.in_hand() == 4
  _ = player.press("\t\t")
  expect player.marks() == marks_from_a1
}

test "u after t leaves a mark that I had made myself" {
  var player = Player.new(dealt_app(:small, 1))
  _ = player.press(">x<t")
  expect player.marks() == marks_from_a1
  _ = player.press("u")
  expect player.marks() == ["b1", "", ""]
}

test "a second t has nothing to mark, and x rubs out what the first one marked" {
  var player = Player.new(dealt_app(:small, 1))
  _ = player.press_on(at("e2"), "t")
  expect player.marks() == ["e2", "", ""]
  expect player.press("t").message() == "Nothing more to mark here."
  expect player.marks() == ["e2", "", ""]
  expect player.press("x").marks() == "" and player.press("t").marks() == "e2"
}

test "t is refused where there's no roof height, and that's no move" {
  var player = Player.new(dealt_app(:small, 1))
  _ = player.press_on(at("b1"), "4u")
  for square in ["b1", "c2"] {
    expect player.press_on(at(square), "t").message() == "Press t on a roof height, such as =4."
    expect player.marks() == ["", "", ""]
  }

  expect player.press("r").poles() == "4b1"
}

test "t's refusals go away as others do" {
  var player = Player.new(dealt_app(:small, 1)), other = Player.new(dealt_app(:small, 1))
  (start, key) = (each("t", "t>"), each("v", "\t", "x", "c", "4", " ", "\x7f", "u", "r", "h"))
  expect player.press(start + "t" + key).message() == other.press(start + "9" + key).message()
}

test "t ends a refusal, but leaves a hint showing, as x does" {
  var player = Player.new(dealt_app(:small, 1))
  expect player.press("9t").message().starts_with("Place every pole")
  expect player.press_on(at("e2"), "ht").message().starts_with("Hint 1:")
}

test "neither of t's refusals shows while the tent is up, or once it's down again" {
  var player = Player.new(dealt_app(:small, 1))
  player.put_up(poles_at("6f2 4d1 3b6"))
  expect player.press_on(at(each("a1", "b1")), "tt").message().starts_with("The tent is up!")
  expect player.press(each("c", "uu", "6\x7f")).message().starts_with("Place every pole")
}

test "nine presses of t make the 173 marks of large 1" {
  var player = Player.new(dealt_app(:large, 1))
  for square in "d1 e1 h2 a3 g5 b6 d6 e6 b7".words() { _ = player.press_on(at(square), "t") }
  expect player.marks().map(marks => marks.words().count()) == [53, 50, 39, 22, 9]

  for (key, expected) in [("", "i7"), ("\t", "i4 i6 h7 i7")] {
    screen = player.press(key)
    ring = screen.plan().ring
    left =
      screen.squares().filter(square => not ring.has(square) and not screen.is_pencilled(square))
    expect left.map(square => square.name()).join(" ") == expected
  }
}

test "t on every square of a dealt plan never marks where a pole belongs" {
  set_time_limit(120s)
  var app = dealt_app(each(Tent.all), each(1..=3))
  for square in app.plan().squares() {
    app.cursor = square
    app.pencil_in()
  }

  expect not app.game.pencil_marks.is_empty() and app.game.poles.is_empty()
  expect app.game.puzzle.answer.all(pole => not app.game.pencil_marks.has(pole))
}
