// Helpers for the tests that run the real main, in windows that share a simulated disk.
import file_details
import io
import extra/tui
import server/scenarios { HostProcess, start_command, wait }
import /src/main
import /src/screens { Screen, marks_of_each_height, put_up, with_arrows }
import /src/sketches { at, poles_at }

// Work is kept in the folder saves/, which isn't there at first.
pub fn on_machine(scene: fn()) {
  scenarios.run(main.main, autostart: false, settings: ["BIGTOP_SAVES=saves"], scene)
}

// One run of the game, on a terminal of its own.
pub data Window { process: HostProcess }

pub fn launch(arguments: Str) -> Window {
  window = Window { process: start_command(arguments, has_terminal: true) }
  wait(100ms)
  window
}

pub fn Window.screen(self) -> Screen {
  var pane = tui.Pane.new(80, 24, 0)
  _ = pane.push(@process.terminal_output().bytes)
  Screen.of(pane.frame(0))
}

pub fn Window.press(self, keys: Str) -> Screen {
  @process.type_text(with_arrows(keys))
  wait(100ms)
  @screen()
}

pub fn Window.press_on(self, square: Str, keys: Str = "") -> Screen {
  @press(@screen().keys_to(at(square)) + keys)
}

pub fn Window.put_up(self, sketch: Str) { put_up(poles_at(sketch), keys => @press(keys)) }

pub fn Window.marks(self) -> List<Text> { marks_of_each_height(keys => @press(keys)) }

// Ends the window by q, Ctrl-C or a signal. Returns its exit code and its standard error, which
// has to be all that shows once the terminal has been put back.
pub fn Window.end(self, how: Str = "q") -> (Int?, Text) {
  match how {
    "hup" => @process.signal(:hup)
    "term" => @process.signal(:term)
    else => @process.type_text(how)
  }

  code = @process.wait_for_exit(5s)
  after = @process.terminal_output().cut_text("\x1b[?1049l").1 else panic("it wasn't put back")
  expect after.replace("\r", "") == @process.stderr()
  (code, @process.stderr())
}

pub fn Window.quit(self) { expect @end() == (0, "") }

// Opens a plan, puts up the poles and quits.
pub fn play(arguments: Str, sketch: Str) {
  window = launch(arguments)
  window.put_up(sketch)
  window.quit()
}

pub fn press_and_quit(arguments: Str, keys: Str) {
  window = launch(arguments)
  _ = window.press(keys)
  window.quit()
}

// What a new window shows, which is then quit.
pub fn look_at(arguments: Str) -> Screen {
  window = launch(arguments)
  screen = window.screen()
  window.quit()
  screen
}

pub fn files() -> List<Text> {
  scenarios.main_host().edit_disk(disk => disk.files.keys().sorted())
}

pub fn has_folder() -> Bool {
  scenarios.main_host().edit_disk(disk => disk.is_folder("saves"))
}

pub fn make_folder(path: Path) {
  scenarios.main_host().run_function(() => io.make_folders(path))
}

pub fn remove_folder(path: Path) {
  scenarios.main_host().run_function(() => io.remove_tree(path))
}

pub fn deny(paths: List<Text>) { scenarios.main_host().edit_disk(disk => disk.denied = paths) }

pub fn with_folder_locked(scene: fn()) {
  scenarios.main_host().run_function(() => {
    _lock = io.lock("saves/")
    scene()
  })
}

pub fn make_link(target: Path, path: Path) {
  scenarios.main_host().run_function(() => file_details.make_symlink(target, path))
}

// Makes the folder a link to one called drive.
pub fn link_to_drive() {
  make_folder("drive")
  make_link("drive", "saves")
}

pub fn rename(from: Path, to: Path) {
  scenarios.main_host().run_function(() => io.rename(from, to))
}
