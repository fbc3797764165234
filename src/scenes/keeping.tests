// When and where one window saves its work, and that all of it comes back.
import codec
import server/scenarios { wait, write_file }
import /src/main
import /src/sketches { at }
import ./machine { files, has_folder, launch, look_at, on_machine, play }

with scenarios

test "a killed game comes back with its poles, marks, hints, and all to undo and redo" {
  on_machine(() => {
    killed = launch("medium 1")
    _ = killed.press("x")
    killed.put_up("7e1 5g3")
    _ = killed.press("uhh")
    killed.process.signal(:kill)

    window = launch("medium 1")
    expect window.screen().message().starts_with("Welcome back.")
    expect window.screen().poles() == "7e1" and window.press("r").poles() == "7e1 5g3"
    expect window.press("h").message().starts_with("Hint 3:")
    expect window.press("u").poles() == "7e1" and window.press("u").poles() == ""
    expect window.press("u").cursor() == at("a1") and not window.screen().is_pencilled(at("a1"))
    expect window.press("u").message() == "Nothing to undo."
  })
}

test "t works in the ring and under a pole, and a killed game comes back with its marks" {
  on_machine(() => {
    killed = launch("medium 1")
    killed.put_up("7g7")
    expect killed.press_on("f6", "t").poles() == "7g7"
    marks = killed.marks()
    expect killed.screen().rack().starts_with("Poles [△7] ▲5 ▲5  ▲4 ")
    [sevens, fives, fours] = marks else panic("the plan has three heights")
    expect fours == "g5 g6 e7 f7 g7" and fives == "f3 g4 g5 c6 g6 d7 e7 f7 g7"
    expect sevens.words().count() == 23 and sevens.contains("g7")
    killed.process.signal(:kill)

    window = launch("medium 1")
    expect window.screen().poles() == "7g7" and window.marks() == marks
    expect window.press("<u").cursor() == at("f6") and window.marks().all(left => left == "")
  })
}

test "each way of playing is saved at once" {
  on_machine(() => {
    key = each("r", "u", "3", " ", "x", "c", "h", "<\x7f", "< ")
    killed = launch("small 1")
    before = killed.press("6>4>xu" + key)
    killed.process.signal(:kill)

    window = launch("small 1")
    after = window.screen()
    expect after.poles() == before.poles() and after.in_hand() == before.in_hand()
    expect after.cursor() == before.cursor()
    expect after.is_pencilled(at("c1")) == (key is "r" | "x")
    expect window.press("h").message().starts_with(if key == "h" { "Hint 2:" } else { "Hint 1:" })
  })
}

test "a window that's closed in the middle of a save keeps that move" {
  on_machine(() => {
    window = launch("small 1")
    window.put_up("6a1")
    scenarios.set_disk_fault(:slow(100ms))
    window.process.type_text("4")
    wait(each(50ms, 150ms))
    window.process.signal(:hup)
    expect window.process.wait_for_exit(5s) is not none
    expect look_at("small 1").poles() == "4a1"
  })
}

test "however the game is left, it keeps the cursor and the picked pole" {
  on_machine(() => {
    window = launch("small 1")
    _ = window.press("6")
    _ = window.press_on("e5", "\t")
    match each(0..5) {
      0 => window.process.type_text("q")
      1 => window.process.type_text("\x03")
      2 => window.process.type_text("nsq")
      3 => window.process.signal(:hup)
      else => window.process.signal(:term)
    }

    expect window.process.wait_for_exit(5s) is not none
    screen = look_at("small 1")
    expect screen.poles() == "6a1" and screen.cursor() == at("e5") and screen.in_hand() == 4
  })
}

test "work on another plan leaves this one's as it was" {
  on_machine(() => {
    window = launch("small 1")
    left = window.press("x>6>4>3uv\t")
    expect window.press("nmx> h").title().starts_with("medium tent")
    back = window.press("n1")
    expect back.poles() == left.poles() and back.cursor() == left.cursor()
    expect back.in_hand() == 6 and back.is_pencilled(at("a1"))
    expect window.press("r").poles() == "6b1 4c1 3d1" and window.press("h").has("Hint 1:")
  })
}

test "a plan that was never played isn't saved" {
  on_machine(() => {
    window = launch("small 1")
    _ = window.press("ur9c\x7f\t>>v6t?\r")
    window.quit()
    expect files() == [] and not has_folder()
    expect look_at("small 1").message().starts_with("Place every pole")
  })
}

test "without BIGTOP_SAVES, work goes under the home folder" {
  settings = ["HOME=/home/ann", each("LANG=C.UTF-8", "BIGTOP_SAVES=")]
  scenarios.run(main.main, autostart: false, settings: settings, () => {
    play("small 1", "6f2")
    expect files() == ["/home/ann/.local/state/bigtop/small-1.work"]
    expect look_at("small 1").poles() == "6f2"
  })
}

// An earlier version wrote this for small 1, after t on a1, x on f6, the 6 on f2, the 4 on d1,
// Space on d1, c and u.
const earlier_save = "000000000000008971861c3c883407c60db3518654d85d8ca956d039d166c1c81482df277559"
  + "0000c1da2382ff6ef0a60682df2775590505c12afa82ff6ef0a60682df2775590501c12afa82"
  + "ff6ef0a60482df2775590300c12ba982ff6ef0a60482df2775590300c01966821905b0c81ff6"
  + "eebda86c16d3111ef273e218846406040082766b73e401c04856000182df2775590300"

test "work that an earlier version saved comes back, with every kind of move" {
  on_machine(() => {
    write_file("saves/small-1.work", codec.from_hex(earlier_save) else panic("it's hex"))
    window = launch("small 1")
    opened = window.screen()
    expect opened.message().starts_with("Welcome back.") and opened.poles() == "6f2"
    expect opened.cursor() == at("d1") and opened.in_hand() == 4
    expect opened.marks() == "a1 b1 c1 a2 b2 a3"
    expect window.press("r").poles() == "" and window.press("uu").poles() == "4d1 6f2"

    bare = window.press("uu")
    expect bare.poles() == "" and bare.in_hand() == 6 and bare.marks().words().count() == 13
    _ = window.press("uu")
    expect window.marks() == ["", "", ""] and window.press("u").message() == "Nothing to undo."
  })
}
