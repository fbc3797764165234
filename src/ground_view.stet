// Draws the ground plan. The upper line of a square has the player's work, and the lower line has
// what's printed on the plan, and any cross that a pole has left no room for.
import extra/tui { Color, Frame, Style }
import ./app { App, Cross }
import ./canvas { Square, column_name, roof_height }
import ./paints
import ./plan { Fit, Measurement }

pub const square_width = 4
pub const square_height = 2

// The room for the numbers down the left side.
pub const margin = 2

table mark(fit: Fit) -> (Str, Color) {
  :too_low  => (" ", paints.cream)
  :met      => ("✓", paints.green)
  :too_high => ("!", paints.alarm)
}

table chalked(cross: Cross) -> (Str, Color) {
  :fresh     => ("✗", paints.chalk)
  :earlier   => ("×", paints.old_chalk)
  :pencilled => ("x", paints.gold)
}

pub fn draw(edit frame: Frame, app: App) {
  for column in 0..app.plan().columns {
    style = edge_style(column == app.cursor.column)
    frame.put(margin + column * square_width + 2, 0, column_name(column), style)
  }

  for row in 0..app.plan().rows {
    frame.put(0, 1 + row * square_height, "{row + 1}", edge_style(row == app.cursor.row))
  }

  for square in app.plan().squares() { draw_square(edit frame, app, square) }
}

pub fn edge_style(has_cursor: Bool) -> Style { Style { bold: has_cursor, dim: not has_cursor } }

fn draw_square(edit frame: Frame, app: App, square: Square) {
  left = margin + square.column * square_width
  top = 1 + square.row * square_height
  background = background_of(app, square)
  floor = if app.plan().ring.has(square) { "░░░░" } else { "    " }
  for row in top..top + square_height {
    frame.put(left, row, floor, Style { color: paints.light_sawdust, background })
  }

  (work, work_style) = work_on(app, square)
  frame.put(left + 1, top, work, Style { ..work_style, background })
  printed = app.plan().measurements.first_where(each => each.square == square)
  if printed is some(measurement) {
    (sign, color) = mark(measurement.fit(app.game.poles))
    paper = if is_cited(app, measurement) { paints.chalk } else { color }
    label = Style { color: paints.ink, background: paper, bold: true }
    frame.put(left + 1, top + 1, "{measurement.label()}{sign}", label)
  }

  // A pole has the cross's usual place, so that goes below it, or beside a measurement there.
  if app.game.pole_on(square) is not none and app.cross_on(square) is some(cross) {
    (sign, color) = chalked(cross)
    frame.put(if printed is none { left + 2 } else { left }, top + 1, sign, Style {
      color,
      background,
    })
  }

  if square == app.cursor {
    frame.put(left, top, "[", Style { color: paints.cream, background, bold: true })
    frame.put(left + 3, top, "]", Style { color: paints.cream, background, bold: true })
  }
}

fn background_of(app: App, square: Square) -> Color {
  if square == app.cursor { return paints.cursor }
  if app.plan().ring.has(square) { return paints.sawdust }
  if (square.column + square.row) % 2 == 0 { paints.light_ground } else { paints.dark_ground }
}

// A pole, a cross, or else the height that the roof has now.
fn work_on(app: App, square: Square) -> (Text, Style) {
  if app.game.pole_on(square) is some(pole) {
    color = if app.game.hint_against(pole) is none { paints.gold } else { paints.alarm }
    return ("▲{pole.height}", Style { color, bold: true })
  }

  if app.cross_on(square) is some(cross) {
    (sign, color) = chalked(cross)
    return (" {sign}", Style { color })
  }

  roof = roof_height(app.game.poles, square)
  color = if app.plan().ring.has(square) { paints.cream } else { paints.faint }
  (if roof == 0 { " ·" } else { " {roof}" }, Style { color })
}

// Whether the hint that's showing rests on this measurement.
fn is_cited(app: App, measurement: Measurement) -> Bool {
  :hint(hint) = app.message else return false
  match hint.reason {
    :too_tall(cited) | :needed(cited, _) => cited.has(measurement)
  }
}
