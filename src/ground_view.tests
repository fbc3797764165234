// These tests read dealt plans back from the screen.
import ./canvas { Pole, Square }
import ./generate { Tent }
import ./plan { Plan }
import ./screens { Player, dealt_app }

fn in_reading_order(plan: Plan) -> Plan {
  Plan {
    ..copy plan,
    ring: plan.ring.sorted_by(square => (square.row, square.column)),
    measurements: plan.measurements.sorted_by(each => (each.square.row, each.square.column)),
  }
}

// Takes every hint, and then puts each pole where the screen has no cross for it.
fn follow_the_crosses(app: App) {
  dealt = in_reading_order(app.plan())
  var player = Player.new(copy app), screen = player.press("")
  for _ in 0..=app.game.puzzle.hints.size {
    expect screen.plan() == dealt
    screen = player.press("h")
  }

  expect screen.message().starts_with("There's nothing more to rule out.")
  var poles = List<Pole>()
  for _ in Set.of(dealt.stock) {
    screen = player.press("\t")
    left = screen.squares()
      .filter(square => not screen.is_crossed(square) and not dealt.ring.has(square))
    poles.append(left.map(square => Pole { square, height: screen.in_hand() }))
  }

  expect poles.map(pole => pole.height).sorted() == dealt.stock.sorted()
  for pole in poles {
    expect not screen.message().starts_with("The tent is up!")
    screen = player.press_on(pole.square, "{pole.height}")
    expect screen.plan() == dealt and screen.work_on(pole.square) == "▲{pole.height}"
  }

  expect screen.message().starts_with("The tent is up!")
}

test "the screen always shows the whole plan, and its crosses lead to the solution" {
  set_time_limit(120s)
  follow_the_crosses(dealt_app(each(Tent.all), each(1..=4)))
}

test "it does so for a small plan of any number" (number: Int) {
  set_time_limit(120s)
  follow_the_crosses(dealt_app(:small, number))
}

test "neither the cursor, a pole nor a pencil mark hides any of the plan" {
  set_time_limit(120s)
  app = dealt_app(each(Tent.all), 1)
  dealt = in_reading_order(app.plan())
  var player = Player.new(app)
  for square in dealt.squares() {
    screen = player.press_on(square, "x ")
    expect screen.cursor() == square and screen.plan() == dealt
  }
}

type OnSmallGround = Int where 0 <= it <= 5
type Action = pole | next_pole | pencil_mark
data Touch { column: OnSmallGround, row: OnSmallGround, action: Action }

table keys_for(action: Action) -> Str {
  :pole        => " "
  :next_pole   => "\t "
  :pencil_mark => "x"
}

// The other tests check the crosses on a bare plan, and this one that nothing can hide them.
test "the hints show the same crosses, whatever the player has put on the plan" (
  number: Int,
  touches: List<Touch>,
) {
  set_time_limit(120s)
  app = dealt_app(:small, number)
  var bare = Player.new(copy app), busy = Player.new(copy app)
  for touch in touches.first_items(12) {
    _ = busy.press_on(Square { column: touch.column, row: touch.row }, keys_for(touch.action))
  }

  // A finished tent takes no hints.
  if busy.press("").message().starts_with("The tent is up!") { return }

  for _ in 0..=app.game.puzzle.hints.size {
    for key in ["h", "\t", "\t", "\t"] {
      (expected, screen) = (bare.press(key), busy.press(key))
      for square in screen.squares() { expect screen.cross_on(square) == expected.cross_on(square) }
    }
  }

  // Each cross says why its square is out, if only for the pole that stands there.
  for key in ["\t", "\t", "\t"] {
    screen = busy.press(key)
    for square in screen.squares().filter(square => screen.work_on(square).starts_with("▲")) {
      remark = busy.press_on(square).remark()
      is_about_hand = remark.starts_with("× ▲{screen.in_hand()} on {square.name()} ")
      is_about_pole = remark.starts_with("× {screen.work_on(square)} on {square.name()} ")
      expect is_about_pole or is_about_hand == screen.is_crossed(square)
    }
  }
}
