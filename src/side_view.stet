// Draws the tent from the south, under a sky that turns from night to dawn as the work goes on.
import extra/tui { Color, Frame, Style }
import ./app { App }
import ./canvas { Pole, column_name }
import ./ground_view { square_width }
import ./paints
import ./skyline { eighths_per_unit }

// The sky's rows are counted up from the ground, as *levels*. The grass and the names of the
// columns are below them.
const levels = 13
const axis_width = 2
const partial_blocks = [" ", "▁", "▂", "▃", "▄", "▅", "▆", "▇"]

// Each is a screen column and a level.
const stars = [(5, 11), (11, 8), (16, 12), (23, 10), (29, 12), (33, 7), (37, 10), (4, 6), (38, 4)]

type Rgb = (Int, Int, Int)
const night_zenith: Rgb = (8, 10, 34)
const night_horizon: Rgb = (30, 30, 78)
const dawn_zenith: Rgb = (70, 120, 200)
const dawn_horizon: Rgb = (215, 170, 90)  // In 16 colors, this is neither stripe's.

// `west` is the screen column where the tent's ground begins, and `dawn` is a percentage.
data Scene { app: read App, west: Int, dawn: Int }

pub fn draw(edit frame: Frame, app: App) {
  width = app.plan().columns * square_width
  scene = Scene {
    app,
    west: axis_width + (frame.columns - axis_width - width) / 2,
    dawn: dawn(app),
  }

  scene.draw_sky(edit frame)
  for x in 0..width { scene.draw_canvas(edit frame, x) }
  for pole in app.game.poles { scene.draw_pole(edit frame, pole) }
  scene.draw_trapeze(edit frame)

  frame.put(0, levels, "▀".repeat(frame.columns), Style { color: paints.grass })
  for column in 0..app.plan().columns {
    style = ground_view.edge_style(column == app.cursor.column)
    frame.put(scene.west + middle_of(column), levels + 1, column_name(column), style)
  }
}

// The sky grays as measurements are met, and the sun only rises on a finished tent.
fn dawn(app: App) -> Int {
  if app.game.is_won() { return 100 }
  raised =
    app.plan().measurements.count(each => each.height > 0 and each.fit(app.game.poles) is :met)
  35 * raised / app.plan().measurements.size
}

fn middle_of(column: Int) -> Int { column * square_width + square_width / 2 }

fn row_of(level: Int) -> Int { levels - 1 - level }

// How many whole levels fit under this height.
fn levels_under(height: Int) -> Int { height * eighths_per_unit / 8 }

fn mix(from: Rgb, to: Rgb, percent: Int) -> Rgb {
  (
    from.0 + (to.0 - from.0) * percent / 100,
    from.1 + (to.1 - from.1) * percent / 100,
    from.2 + (to.2 - from.2) * percent / 100,
  )
}

fn Scene.sky(self, level: Int) -> Color {
  horizon = mix(night_horizon, dawn_horizon, @dawn)
  zenith = mix(night_zenith, dawn_zenith, @dawn)
  (red, green, blue) = mix(horizon, zenith, 100 * level / levels)
  :rgb(u8(red), u8(green), u8(blue))
}

fn Scene.put_in_sky(self, edit frame: Frame, column: Int, level: Int, text: Str, color: Color) {
  frame.put(column, row_of(level), text, Style { color, background: @sky(level) })
}

fn Scene.draw_sky(self, edit frame: Frame) {
  for level in 0..levels {
    @put_in_sky(edit frame, 0, level, " ".repeat(frame.columns), paints.cream)
  }

  for height in 2..=8 by 2 {
    @put_in_sky(edit frame, 0, levels_under(height) - 1, "{height}▔", paints.cream)
  }

  if @dawn < 100 {
    for (column, level) in stars { @put_in_sky(edit frame, column, level, "·", paints.cream) }
  } else {
    @put_in_sky(edit frame, frame.columns - 6, 11, "▗██▖", paints.gold)
    @put_in_sky(edit frame, frame.columns - 6, 10, "▝██▘", paints.gold)
  }
}

// The height of the canvas in eighths, `x` screen columns from the west edge. It runs straight
// between the middles of the squares, and droops past the outer ones.
fn Scene.eighths_at(self, x: Int) -> Int {
  heights = @app.outline
  column = (x - middle_of(0)).floor_div(square_width)
  past = x - middle_of(column)
  before = heights.get(column) else max(heights[0] - eighths_per_unit, 0)
  after = heights.get(column + 1) else max(before - eighths_per_unit, 0)
  before + (after - before) * past / square_width
}

fn is_red_stripe(x: Int) -> Bool { x / 2 % 2 == 0 }

fn stripe(x: Int) -> Color {
  if is_red_stripe(x) { paints.scarlet } else { paints.cream }
}

fn Scene.draw_canvas(self, edit frame: Frame, x: Int) {
  eighths = @eighths_at(x)

  // The two look alike in color, and keep the stripes apart without it.
  cloth = if is_red_stripe(x) { "█" } else { "▒" }
  for level in 0..eighths / 8 {
    frame.put(@west + x, row_of(level), cloth, Style { color: stripe(x), background: stripe(x) })
  }

  if eighths % 8 > 0 {
    @put_in_sky(edit frame, @west + x, eighths / 8, partial_blocks[eighths % 8], stripe(x))
  }
}

// Draws on whatever is behind, which is the canvas or the sky.
fn Scene.put_in_front(self, edit frame: Frame, x: Int, level: Int, text: Str, color: Color) {
  is_on_canvas = @eighths_at(x) >= level * 8 + 4
  background = if is_on_canvas { stripe(x) } else { @sky(level) }
  frame.put(@west + x, row_of(level), text, Style { color, background })
}

fn Scene.draw_pole(self, edit frame: Frame, pole: Pole) {
  x = middle_of(pole.square.column)
  top = (pole.height * eighths_per_unit).ceil_div(8)
  for level in 0..top {
    @put_in_front(edit frame, x, level, "┃", paints.light_sawdust)
  }

  @put_in_front(edit frame, x, top, "▶", paints.pennant)
}

// A door opens on the ring once the trapeze has room. Until then, a line shows the room it needs.
fn Scene.draw_trapeze(self, edit frame: Frame) {
  span = @app.plan().measurements.filter(each => each.kind is :trapeze)
  first = span.first() else return
  west = first.square.column * square_width
  width = span.size * square_width
  top = levels_under(first.height) - 1
  is_open = @app.game.has_room_for_trapeze()
    and span.all(each => @app.outline[each.square.column] >= each.height * eighths_per_unit)
  if not is_open {
    for x in west..west + width { @put_in_front(edit frame, x, top, "╌", paints.pennant) }
    return
  }

  inside = Style { color: paints.gold, background: paints.ink }
  for level in 0..top {
    frame.put(@west + west + 2, row_of(level), " ".repeat(width - 3), inside)
  }

  left = @west + west + width / 2 - 1
  frame.put(left, row_of(top - 1), if @dawn < 100 { "│ │" } else { "│o│" }, inside)
  frame.put(left, row_of(top - 2), if @dawn < 100 { "╰─╯" } else { "╰Λ╯" }, inside)
  frame.put(@west + west + 2, row_of(0), "▂".repeat(width - 3), inside)
}
