// Plays generated keys, and compares the screen with a plain model that's written from NOTES.md.
import ./exhaustive { roof_over }
import ./screens { Player, Screen }
import ./sketches { at, poles_at, sample_puzzle }

// With few squares, the keys often meet a pole. The sample's ring has c2, and its answer the last
// three.
const squares = ["a1", "b1", "c2", "d1", "b3", "f3"]

type Which = Int where 0 <= it < squares.size
type Digit = Int where 2 <= it <= 4
type Key = digit(Digit) | space | backspace | tab | mark | hint
data Step { square: Which, key: Key }

data Model { poles: List<Pole>, in_hand: Height = 4 }

const stock: List<Height> = [4, 2, 2]

fn Model.place(edit self, pole: Pole) {
  given = stock.count(height => height == pole.height)
  is_pair_up = given == 2 and @poles.count(other => other.height == pole.height) == 2
  if given == 0 or pole.square == at("c2") or (is_pair_up and not @poles.has(pole)) { return }

  if given == 1 { @poles.retain(other => other.height != pole.height) }
  @poles.retain(other => other.square != pole.square)
  @poles.push(pole)
  @in_hand = pole.height
}

fn Model.take_down(edit self, square: Square) {
  at_square = @poles.find_where(pole => pole.square == square) else return
  @in_hand = @poles[at_square].height
  @poles.remove(at_square)
}

// Presses the key in the game and in the model.
fn Model.take_step(edit self, edit player: Player, square: Square, key: Key) -> Screen {
  screen = player.press_on(square, typed(key))
  match key {
    :digit(height) => @place(Pole { square, height })
    :space if @poles.all(pole => pole.square != square) => @place(Pole { square, height: @in_hand })
    :space | :backspace => @take_down(square)
    :tab => @in_hand = if @in_hand == 4 { 2 } else { 4 }
    :mark => {}
    :hint => @in_hand = screen.in_hand()  // words.tests checks which pole a hint picks.
  }

  screen
}

fn typed(key: Key) -> Text {
  match key {
    :digit(height) => "{height}"
    :space => " "
    :backspace => "\x7f"
    :tab => "\t"
    :mark => "x"
    :hint => "h"
  }
}

fn Model.expect_on(self, screen: Screen) {
  answer = poles_at("4d1 2b3 2f3")
  expect screen.in_hand() == @in_hand and screen.rack().count("△") == @poles.size
  for square in screen.squares() {
    roof = roof_over(@poles, square)
    expect not (screen.is_crossed(square) and answer.has(Pole { square, height: @in_hand }))
    if @poles.first_where(pole => pole.square == square) is some(pole) {
      expect screen.work_on(square) == "▲{pole.height}"
    } else if not screen.is_crossed(square) and screen.work_on(square) != "x" {
      expect screen.work_on(square) == if roof == 0 { "·" } else { "{roof}" }
    }
  }

  var roofs_met = 0, has_room = false
  for each in screen.plan().measurements {
    excess = roof_over(@poles, each.square) - each.height
    is_met = excess == 0 or (excess > 0 and each.kind is :trapeze)
    expect screen.sign_on(each.square) == if is_met { '✓' } else if excess > 0 { '!' } else { ' ' }
    if each.kind is :roof { roofs_met += Int(is_met) } else { has_room = is_met }
  }

  trapeze = if has_room { "has room" } else { "needs room" }
  expect screen.rack().ends_with("Roof {roofs_met} of 8   Trapeze {trapeze}")
  expect screen.message().starts_with("The tent is up!") == answer.all(pole => @poles.has(pole))
}

test "the screen agrees with a plain model after any keys" (steps: List<Step>, starts_won: Bool) {
  var player = Player.new(App.new(sample_puzzle())), model = Model { poles: [] }
  for pole in poles_at(if starts_won { "4d1 2b3 2f3" } else { "" }) {
    model.expect_on(model.take_step(edit player, pole.square, :digit(pole.height)))
  }

  for step in steps.first_items(40) {
    model.expect_on(model.take_step(edit player, at(squares[step.square]), step.key))
  }
}
