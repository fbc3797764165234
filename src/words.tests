// A doubtful player takes each hint, and checks every number, square and pole in its sentences
// against the plan on the screen. This uses none of the program's own arithmetic.
import ./canvas { Height, Square }
import ./generate { Tent }
import ./plan { Plan }
import ./screens { Player, Screen, dealt_app }
import ./sketches { at }

fn steps_between(one: Square, other: Square) -> Int {
  (one.column - other.column).abs() + (one.row - other.row).abs()
}

fn height_over(pole: Pole, square: Square) -> Int {
  pole.height - steps_between(pole.square, square)
}

fn between(text: Str, start: Str, end: Str) -> Text {
  rest = text.cut_text(start).1 else panic("there's no \"{start}\" in: {text}")
  (part, some(_)) = rest.cut_text(end) else panic("there's no \"{end}\" in: {text}")
  part
}

fn items_in(list: Str) -> List<Text> {
  list.replace(" and ", ", ").split_text(", ").map(item => "{item}")
}

fn number_in(text: Str) -> Int { text.cut(' ').0.to_int() else panic("{text} has no number") }

// `open` is where poles could stand before this hint, and `crossed` is what it has ruled out.
data Doubt { plan: Plan, open: List<Pole>, height: Height, crossed: List<Pole> }

fn Doubt.printed_on(self, name: Str) -> Measurement {
  @plan.measurements.first_where(each => each.square == at(name)) else panic("{name} is bare")
}

// Reads a measurement such as "c1 (=3)".
fn Doubt.cited(self, text: Str) -> Measurement {
  need = @printed_on(text[..2])
  expect text[2..] == " ({if need.kind is :roof { "=" } else { "≥" }}{need.height})"
  expect need.height > 0
  need
}

fn Doubt.expect_to_cross(self, is_out: fn(Pole) -> Bool) {
  expect @crossed == @open.filter(pole => pole.height == @height and is_out(pole))
}

fn held_by(pole: Pole, needs: [Measurement]) -> Int {
  needs.count(need => height_over(pole, need.square) >= need.height)
}

fn Doubt.heights_reaching(self, needs: [Measurement]) -> List<Height> {
  @plan.stock.filter(
    height => @open.any(pole => pole.height == height and held_by(pole, needs) > 0)
  )
}

// Each of these checks one kind of reason, and returns the measurements that it cites.
fn Doubt.check_too_tall(self, reason: Str) -> List<Measurement> {
  start = "▲{@height} would lift the roof too high unless it stands at least "
  limits = items_in(between(reason, start, "."))
    .map(item => { (number_in(item), @printed_on(item.last_bytes(2))) })

  expect limits.all(((away, limit)) => limit.kind is :roof and @height - away == limit.height)
  @expect_to_cross(
    pole => limits.any(((away, limit)) => steps_between(pole.square, limit.square) < away)
  )
  limits.map(((_, limit)) => limit)
}

fn Doubt.check_only_one(self, reason: Str) -> List<Measurement> {
  need = @cited(between(reason, "Only ▲{@height} can still hold up ", ", so it has to stand "))
  expect @heights_reaching([need]) == [@height]

  is_exact = need.kind is :roof
  away = number_in(between(reason, if is_exact { "stand exactly " } else { "stand within " }, "."))
  expect @height - away == need.height
  @expect_to_cross(pole => {
    distance = steps_between(pole.square, need.square)
    if is_exact { distance != away } else { distance > away }
  })

  [need]
}

fn Doubt.check_one_each(self, reason: Str) -> List<Measurement> {
  count = reason.count("(")
  start = "No one pole can still hold up {if count == 2 { "both" } else { "two of" }} "
  needs = items_in(between(reason, start, ", and only ")).map(item => @cited(item))
  expect @open.all(pole => held_by(pole, needs) <= 1)

  reaching = @heights_reaching(needs)
  expect items_in(between(reason, ", and only ", " can reach them."))
    == reaching.map(height => "▲{height}")
  expect reaching.size == needs.size and reaching.has(@height)
  @expect_to_cross(pole => held_by(pole, needs) == 0)
  needs
}

fn Doubt.check_outcome(self, outcome: Str) {
  expect number_in(outcome) == @crossed.size and @crossed.size > 0
  left = @open.filter(pole => pole.height == @height and not @crossed.has(pole))
  rest = between(outcome, " (✗) for ▲{@height}, and leaves ", ".")
  if rest.strip_prefix("only ") is some(names) {
    expect items_in(names).map(name => at(name)) == left.map(pole => pole.square)
  } else {
    expect rest == "{left.size}"
  }
}

// Checks what's said when the cursor is on a cross, apart from the hint's number.
fn check_remark(remark: Str, pole: Pole, cited: [Measurement], is_too_tall: Bool) {
  trouble = between(remark, "× ▲{pole.height} on {pole.square.name()} ", " (hint")
  if is_too_tall {
    expect cited.any(limit => {
      lift = height_over(pole, limit.square)
      lift > limit.height
        and trouble
          == "lifts the roof at {limit.square.name()} to {lift}, but the plan says {limit.height}"
    })
  } else {
    names = trouble.strip_prefix("is too far away to hold up ") else panic("it says: {trouble}")
    expect items_in(names.replace(" or ", ", ")).map(name => at(name))
      == cited.map(need => need.square)
  }
}

fn poles_where(screen: Screen, is_marked: fn(Square) -> Bool) -> List<Pole> {
  screen.squares().filter(is_marked).map(square => Pole { square, height: screen.in_hand() })
}

// Checks all of a plan's hints, and returns their reasons.
fn doubt_every_hint(take app: App) -> List<Text> {
  var player = Player.new(app), open = List<Pole>(), reasons = List<Text>()
  ground = player.press("").plan()
  for height in Set.of(ground.stock) {
    squares = ground.squares().filter(square => not ground.ring.has(square))
    open.append(squares.map(square => Pole { square, height }))
  }

  while open.size > ground.stock.size {
    number = reasons.size + 1
    screen = player.press("h")
    crossed = poles_where(screen, square => screen.work_on(square) == "✗")
    doubt = Doubt { plan: ground, open, height: screen.in_hand(), crossed }
    reason = between(screen.message(), "Hint {number}: ", " That rules out ")
    is_too_tall = reason.starts_with("▲")
    cited = if is_too_tall {
      doubt.check_too_tall(reason)
    } else if reason.starts_with("Only") {
      doubt.check_only_one(reason)
    } else {
      doubt.check_one_each(reason)
    }

    doubt.check_outcome(screen.message().cut_text(" That rules out ").1 else "")
    for pole in crossed {
      remark = player.press_on(pole.square).remark()
      check_remark(remark, pole, cited, is_too_tall)
      expect remark.ends_with(" (hint {number}).")
    }

    // The earlier crosses are still there, and no others.
    open.retain(pole => not crossed.has(pole))
    expect poles_where(
      screen,
      square => not screen.is_crossed(square) and not ground.ring.has(square),
    ) == open.filter(pole => pole.height == doubt.height)
    reasons.push(reason)
  }

  expect player.press("h").message().starts_with("There's nothing more to rule out.")
  reasons
}

test "each hint's sentences are true, and account for just the squares that it crosses out" {
  set_time_limit(120s)
  reasons = Tent.all.flat_map(tent => {
    List.filled_by(3, i => i + 1).flat_map(number => doubt_every_hint(dealt_app(tent, number)))
  })

  // These plans have every kind of sentence between them.
  for kind in ["at least", "stand exactly", "stand within", "hold up both", "hold up two of"] {
    expect reasons.any(reason => reason.contains(kind))
  }
}

test "they're true of a small plan of any number" (number: Int) {
  set_time_limit(120s)
  expect doubt_every_hint(dealt_app(:small, number)).size > 0
}
