// What the screen shows, and what each key does.
import extra/term_ui as ui
import ./canvas { Pole, Square, roof_height }

pub fn show(poles: [Pole]) {
  ui.panel(
    "Poles for the Big Top",
    height: :fill,
    () => for row in 0..7 {
      heights = List.filled_by(9, column => "{roof_height(poles, Square { column, row })}")
      ui.label(heights.join(" "))
    },
  )
  if ui.is_pressed(:char('q'), help: "quit") { ui.quit() }
  ui.key_help()
}
