// A Session runs the view with no terminal.
import ./sketches { poles_at }

test "the screen shows the roof's heights" {
  var session = ui.Session.new((80, 24))
  frame = session.render((edit provider) => with ui.View = edit provider { show(poles_at("3c2")) })
  expect frame.text().contains("1 2 3 2 1 0 0 0 0")
}
