// What the screen shows, and what each key does.
import extra/term_ui as ui
import extra/tui { Run, Style }
import ./app { App, Progress }
import ./deduce { heights_in }
import ./generate { Tent }
import ./ground_view
import ./paints
import ./plan
import ./side_view
import ./visits
import ./words

const min_columns = 80
const min_rows = 24
const winch_period = 25ms

// There's room for the largest tent, so that nothing moves from one plan to the next.
const plan_width = ground_view.margin + 9 * ground_view.square_width
const plan_height = 1 + plan.max_rows * ground_view.square_height

const legend = "▲ pole   =4 roof exactly 4   ≥4 trapeze, roof 4 or more   ░ ring   × ruled out"
const key_list = "←↑↓→  1-9/Space place  Tab pick  x mark  u undo  h hint  n new  ? help  q quit"

// This runs again after every key or timer, so the state changes only inside handlers.
pub fn show(edit app: App) {
  ui.with_size((columns, rows) => {
    if columns < min_columns or rows < min_rows {
      ui.text("The tent needs a window of at least {min_columns} by {min_rows}. Press q to quit.")
    } else {
      ui.column(width: :fixed(min_columns), height: :fixed(min_rows), () => play_screen(app))
      handle_keys(edit app)
      match app.dialog {
        some(:new_plan(others)) => new_plan_dialog(edit app, others)
        some(:start_again) => start_again_dialog(edit app)
        some(:rules) => rules_dialog(edit app)
        none => {}
      }
    }
  })

  if app.is_canvas_moving() and ui.every("winch", winch_period) { app.move_canvas() }
  if ui.is_pressed(:char('q')) { ui.quit() }
}

fn play_screen(app: App) {
  ui.row(() => {
    ui.label("POLES FOR THE BIG TOP", style: Style { bold: true })
    ui.spacer()
    if not app.saves.unsaved().is_empty() {
      ui.label("Not saved   ", style: Style { color: :red, bold: true })
    }

    ui.label(app.id.title())
  })

  ui.row(height: :fixed(plan_height), gap: 2, () => {
    ui.canvas(width: :fixed(plan_width), (edit frame) => ground_view.draw(edit frame, app))
    ui.canvas((edit frame) => side_view.draw(edit frame, app))
  })

  ui.label(legend, style: Style { dim: true })
  ui.row(() => {
    ui.styled_text(rack(app), wraps: false)
    ui.spacer()
    ui.label(progress(app))
  })

  ui.label(words.about_cursor(app), style: Style { color: :cyan })
  ui.column(height: :fill, () => ui.text(words.message(app)))
  ui.label(key_list, style: Style { dim: true })
}

// The poles, with brackets round those in hand. One that's already up is hollow.
fn rack(app: App) -> List<Run> {
  var runs: List<Run> = [Run { text: "Poles " }]
  for height in heights_in(app.plan()) {
    given = plan.count_height(app.plan().stock, height)
    spare = app.game.spare(height)
    poles = List.filled_by(given, i => if i < spare { "▲{height}" } else { "△{height}" }).join(" ")
    runs.push(
      if height == app.in_hand {
        Run { text: "[{poles}]", style: Style { color: paints.ink, background: paints.gold } }
      } else {
        Run { text: " {poles} ", style: Style { bold: spare > 0, dim: spare == 0 } }
      }
    )
  }

  runs
}

fn progress(app: App) -> Text {
  roofs = app.plan().measurements.filter(each => each.kind is :roof)
  met = roofs.count(each => each.fit(app.game.poles) is :met)
  has_room = app.game.has_room_for_trapeze()
  "Roof {met} of {roofs.size}   Trapeze {if has_room { "has room" } else { "needs room" }}"
}

fn handle_keys(edit app: App) {
  if ui.is_pressed(:left) { app.move_cursor(-1, 0) }
  if ui.is_pressed(:right) { app.move_cursor(1, 0) }
  if ui.is_pressed(:up) { app.move_cursor(0, -1) }
  if ui.is_pressed(:down) { app.move_cursor(0, 1) }
  if ui.is_pressed(:tab) { app.pick_next(1) }
  if ui.is_pressed(:tab, mods: :shift) { app.pick_next(-1) }
  if ui.is_pressed(:char(' ')) or ui.is_pressed(:enter) { app.place_or_take_down() }
  if ui.is_pressed(:backspace) or ui.is_pressed(:delete) { app.take_down() }
  if ui.is_pressed(:char('h'), mods: :ctrl) { app.take_down() }  // some terminals' Backspace
  if ui.is_pressed(:char('x')) { app.toggle_pencil_mark() }
  if ui.is_pressed(:char('t')) { app.pencil_in() }
  if ui.is_pressed(:char('c')) { app.take_all_down() }
  if ui.is_pressed(:char('u')) { app.undo() }
  if ui.is_pressed(:char('r')) { app.redo() }
  if ui.is_pressed(:char('h')) { app.ask_for_hint() }
  if ui.is_pressed(:char('n')) { app.dialog = :new_plan(visits.on_offer(app)) }
  if ui.is_pressed(:char('?')) { app.dialog = :rules }
  for height in 1..=9 {
    if ui.is_pressed(digit_key(height)) { app.place(height) }
  }

  visits.save_any_play(edit app)
}

fn digit_key(digit: Int) -> tui.Key { :char(Char(u8('0' + digit))) }

table key_for(tent: Tent) -> Char {
  :small  => 's'
  :medium => 'm'
  :large  => 'l'
}

fn new_plan_dialog(edit app: App, others: [Progress]) {
  ui.dialog("new", "Strike this tent, and take a new plan?", width: :fixed(66), () => {
    for tent in Tent.all {
      ground = "{tent.columns} by {tent.rows}"
      ui.label("  {key_for(tent)}   {tent.name.pad_end(8)}{tent.poles} poles on {ground}")
      if ui.is_pressed(:char(key_for(tent))) { visits.deal(edit app, tent) }
    }

    for index, other in others {
      poles = "{other.poles_up} of {other.id.tent.poles} poles up"
      ui.label("  {index + 1}   {other.id.title()}, {poles}")
      if ui.is_pressed(digit_key(index + 1)) { visits.go_to(edit app, other.id) }
    }

    ui.label("  a   start this one again")
    if ui.is_pressed(:char('a')) { app.dialog = :start_again }
    ui.label(" Esc  stay with this one")
    if ui.is_pressed(:escape) or ui.is_pressed(:char('n')) { app.dialog = none }
    if ui.is_pressed(:char('q')) { ui.quit() }
  })
}

fn start_again_dialog(edit app: App) {
  ui.dialog("again", "Start this plan again?", width: :fixed(66), () => {
    ui.label("  y   wipe all of its work, hints included, for good")
    if ui.is_pressed(:char('y')) { visits.start_again(edit app) }
    ui.label(" Esc  keep it")
    if ui.is_pressed(:escape) or ui.is_pressed(:char('n')) { app.dialog = none }
    if ui.is_pressed(:char('q')) { ui.quit() }
  })
}

fn rules_dialog(edit app: App) {
  ui.dialog("rules", "How to raise the tent", width: :fixed(76), () => {
    ui.text(words.rules)
    if ui.is_pressed(:escape) or ui.is_pressed(:enter) or ui.is_pressed(:char('?')) {
      app.dialog = none
    }

    if ui.is_pressed(:char('q')) { ui.quit() }
  })
}
