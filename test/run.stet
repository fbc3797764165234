// Plays the largest tent to the end in the built program, PROGRAM, on a terminal of its own. It's
// killed on the way, with a pencil mark on every square for every pole.
import exec
import io
import net
import settings
import tasks
import extra/tui

// Plays the program's output on `screen`, which is a terminal emulator, until that shows `text`.
fn wait_for(terminal: net.Conn, edit screen: tui.Pane, text: Str) {
  while not screen.frame(0).text().contains(text) {
    output = tasks.limit_waits(10s, () => terminal.next()) catch _ { none }
    _ = screen.push(output else panic("it didn't show {text}, but {screen.frame(0).text()}"))
  }
}

// `pole` is a height and a square, such as "8i7". The cursor goes there by way of the corner.
fn keys_to_place(pole: Str) -> Text {
  to_corner = "\x1b[D\x1b[A".repeat(8)
  to_square = "\x1b[C".repeat(Int(pole[1] - 'a')) + "\x1b[B".repeat(Int(pole[2] - '1'))
  to_corner + to_square + pole[..1]
}

// Presses the key on all of a large plan's squares, from the corner and back to it.
fn on_every_square(key: Str) -> Text {
  row = "{key}\x1b[C".repeat(9) + "\x1b[D".repeat(8) + "\x1b[B"
  row.repeat(7) + "\x1b[A".repeat(6)
}

// Marks every square for each of a large plan's five heights.
fn keys_to_mark_all() -> Text { (on_every_square("x") + "\t").repeat(5) }

fn start_large_1() -> exec.Child {
  program = settings.program("PROGRAM") else panic("PROGRAM isn't set")
  options = exec.Start {
    input: :terminal,
    output: :terminal,
    rows: 24,
    columns: 80,
    settings: [exec.EnvVar { name: "BIGTOP_SAVES", value: "saves" }],
    input_permit: exec.any_input(),
  }

  :started(child) = exec.start("{program} large 1", options) else panic("it didn't start")
  child
}

fn mark_all_and_kill() {
  child = start_large_1()
  terminal = Exec.stream(child, :input) else panic("it has no terminal")
  var screen = tui.Pane.new(80, 24, 0)
  wait_for(terminal, edit screen, "large tent, plan 1")
  if io.exists("saves") { panic("it made the folder before it was needed") }
  terminal.add("h".bytes)
  wait_for(terminal, edit screen, "Hint 1: ▲8 would lift the roof too high")
  terminal.add((keys_to_mark_all() + "h").bytes)
  wait_for(terminal, edit screen, "Hint 2:")
  _ = exec.stop(child, :kill, 10s)
}

fn main() {
  mark_all_and_kill()
  child = start_large_1()
  terminal = Exec.stream(child, :input) else panic("it has no terminal")
  var screen = tui.Pane.new(80, 24, 0)
  wait_for(terminal, edit screen, "Welcome back.")

  // There are no more than the 315 marks to undo and redo.
  terminal.add("u".repeat(316).bytes)
  wait_for(terminal, edit screen, "Nothing to undo.")
  terminal.add("r".repeat(316).bytes)
  wait_for(terminal, edit screen, "Nothing to redo.")
  if not screen.frame(0).text().contains("[ x]") { panic("the last mark isn't back") }

  // With those undone, press t everywhere. The 6 is the first pole with no hint's crosses over it.
  terminal.add(("u".repeat(315) + on_every_square("t") + "\x1b[C".repeat(3) + "t").bytes)
  wait_for(terminal, edit screen, "Nothing more to mark here.")
  terminal.add(("\x1b[C\x1b[B".repeat(8) + "\t\t").bytes)
  wait_for(terminal, edit screen, "7   x   x   x   x   x   x   ·   · [ ·]")

  for pole in ["8i7", "7i4", "6c3", "5f1", "5d5", "4d7"] { terminal.add(keys_to_place(pole).bytes) }
  wait_for(terminal, edit screen, "The tent is up!")

  // The artist only shows once the canvas has risen.
  wait_for(terminal, edit screen, "│o│")
  terminal.add("nl".bytes)
  wait_for(terminal, edit screen, "Place every pole")
  terminal.add("q".bytes)

  // Read to the end, since it can't end while the terminal's buffer is full.
  while tasks.limit_waits(10s, () => terminal.next()) is not none {}
  if not exec.wait_for_end(child) is :exited(0) { panic("it didn't end cleanly") }
}
