// These tests measure finished tents in the side view, where a unit of height takes a row and a
// half.
import ./canvas { Square }
import ./exhaustive { roof_over }
import ./generate { Tent }
import ./screens { Player, dealt_app }

// How high the canvas reaches, in eighths of a row.
fn canvas_top(side: [Char]) -> Int {
  blocks = "▁▂▃▄▅▆▇█".char_list()
  level = side.find_last_where(char => blocks.has(char) or char == '▒') else return 0
  8 * level + (blocks.find(side[level]) else 7) + 1
}

test "each column shows its tallest pole, or else its highest roof" {
  set_time_limit(120s)
  app = dealt_app(each(Tent.all), each(1..=3))
  poles = app.game.puzzle.answer
  var player = Player.new(copy app)
  player.put_up(poles)

  screen = player.wait()
  for column in 0..app.plan().columns {
    side = screen.side_of(column)
    standing = poles.filter(pole => pole.square.column == column).map(pole => pole.height)
    if standing.max() is some(tallest) {
      expect side.find_last_where(char => char == '▶') == (3 * tallest).ceil_div(2)
    } else {
      roofs = List.filled_by(app.plan().rows, row => roof_over(poles, Square { column, row }))
      expect roofs.map(roof => 12 * roof).max() == canvas_top(side) and not side.has('┃')
    }
  }
}
