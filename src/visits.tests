// These tests run the real main, in windows that share a simulated disk.
import file_details
import server/scenarios { read_file_bytes, wait, write_file }
import ./main
import ./scenes/machine {
  deny, files, has_folder, launch, link_to_drive, look_at, make_folder, on_machine, play,
  remove_folder, rename,
}
import ./sketches { at, poles_at }
import ./work

with scenarios

test "a killed game comes back with its poles, marks, hints, and all to undo and redo" {
  on_machine(() => {
    killed = launch("medium 1")
    _ = killed.press("x")
    killed.put_up("7e1 5g3")
    _ = killed.press("uhh")
    killed.process.signal(:kill)

    window = launch("medium 1")
    expect window.screen().message().starts_with("Welcome back.")
    expect window.screen().poles() == "7e1" and window.press("r").poles() == "7e1 5g3"
    expect window.press("h").message().starts_with("Hint 3:")
    expect window.press("u").poles() == "7e1" and window.press("u").poles() == ""
    expect window.press("u").cursor() == at("a1") and not window.screen().is_pencilled(at("a1"))
    expect window.press("u").message() == "Nothing to undo."
  })
}

test "t works in the ring and under a pole, and a killed game comes back with its marks" {
  on_machine(() => {
    killed = launch("medium 1")
    killed.put_up("7g7")
    expect killed.press_on("f6", "t").poles() == "7g7"
    marks = killed.marks()
    expect marks[4] == "g5 g6 e7 f7 g7" and marks[5] == "f3 g4 g5 c6 g6 d7 e7 f7 g7"
    expect marks[7].words().count() == 23 and marks[7].contains("g7")
    killed.process.signal(:kill)

    window = launch("medium 1")
    expect window.screen().poles() == "7g7" and window.marks() == marks
    expect window.press("<u").cursor() == at("f6") and window.marks().all((_, left) => left == "")
  })
}

test "each way of playing is saved at once" {
  on_machine(() => {
    key = each("r", "u", "3", " ", "x", "c", "h", "<\x7f", "< ")
    killed = launch("small 1")
    before = killed.press("6>4>xu" + key)
    killed.process.signal(:kill)

    window = launch("small 1")
    after = window.screen()
    expect after.poles() == before.poles() and after.in_hand() == before.in_hand()
    expect after.cursor() == before.cursor()
    expect after.is_pencilled(at("c1")) == (key is "r" | "x")
    expect window.press("h").message().starts_with(if key == "h" { "Hint 2:" } else { "Hint 1:" })
  })
}

test "however the game is left, it keeps the cursor and the picked pole" {
  on_machine(() => {
    window = launch("small 1")
    _ = window.press("6")
    _ = window.press_on("e5", "\t")
    match each(0..5) {
      0 => window.process.type_text("q")
      1 => window.process.type_text("\x03")
      2 => window.process.type_text("nsq")
      3 => window.process.signal(:hup)
      else => window.process.signal(:term)
    }

    expect window.process.wait_for_exit(5s) is not none
    screen = look_at("small 1")
    expect screen.poles() == "6a1" and screen.cursor() == at("e5") and screen.in_hand() == 4
  })
}

test "a plan that was never played isn't saved" {
  on_machine(() => {
    window = launch("small 1")
    _ = window.press("ur9c\x7f\t>>v6t?\r")
    window.quit()
    expect files() == [] and not has_folder()
    expect look_at("small 1").message().starts_with("Place every pole")
  })
}

test "without BIGTOP_SAVES, work goes under the home folder" {
  settings = ["HOME=/home/ann", each("LANG=C.UTF-8", "BIGTOP_SAVES=")]
  scenarios.run(main.main, autostart: false, settings: settings, () => {
    play("small 1", "6f2")
    expect files() == ["/home/ann/.local/state/bigtop/small-1.work"]
    expect look_at("small 1").poles() == "6f2"
  })
}

test "a plan whose work is damaged starts afresh, and other plans keep theirs" {
  on_machine(() => {
    play("small 2", "5a1")
    play("small 1", "6a1")
    file = read_file_bytes("saves/small-1.work") else panic("it was saved")
    saved = work.Work.from_file(file) else panic("it can be read")
    write_file(
      "saves/small-1.work",
      each(
        copy file[..file.size / 2],
        [],
        file.reversed(),
        read_file_bytes("saves/small-2.work") else panic("it was saved"),
        work.Work { ..saved, moves: saved.moves + [:place(poles_at("4c2")[0])] }.to_file(),
      ),
    )

    expect look_at("").title() == "small tent, plan 2"
    expect launch("small 3").press("n").offers() == ["1 small tent, plan 2, 1 of 3 poles up"]
    afresh = look_at("small 1")
    expect afresh.poles() == "" and afresh.message().contains("work couldn't be read")
    play("small 1", "6f2")
    expect look_at("small 1").poles() == "6f2" and look_at("small 2").poles() == "5a1"
  })
}

test "if the folder is an ordinary file, play goes on and isn't saved" {
  on_machine(() => {
    write_file("saves", "mine")
    window = launch("small 1")
    expect not window.screen().has("Not saved") and not window.screen().has("couldn't be read")
    window.put_up("6f2")
    expect window.screen().has("Not saved") and window.press(">").has("Not saved")
    window.put_up("4d1 3b6")
    expect window.screen().has("The tent is up!") and window.screen().has("Not saved")
    expect window.end() == (1, "bigtop: small 1 wasn't saved\n")
    expect scenarios.read_file("saves") == "mine" and files() == ["saves"]
  })
}

test "Not saved shows until a save succeeds" {
  on_machine(() => {
    window = launch("small 1")
    expect not window.press("6").has("Not saved")
    scenarios.set_disk_fault(each(:full, :error))
    expect window.press(">4").has("Not saved")
    scenarios.set_disk_fault(:ok)
    expect window.press(">").has("Not saved") and not window.press("3").has("Not saved")
    window.process.signal(:kill)
    expect look_at("small 1").poles() == "6a1 4b1 3c1"
  })
}

test "with no number, the unfinished plan that was played last opens" {
  set_time_limit(120s)
  on_machine(() => {
    expect look_at("").title().starts_with("small tent")
    play("small 1", "6a1")
    play("large 1", "8a1")
    play("small 2", "5a1")

    // Looking at a plan isn't playing it.
    window = launch("small 1")
    _ = window.press_on("e5", "\t")
    window.quit()
    screen = look_at("small 1")
    expect screen.cursor() == at("e5") and screen.in_hand() == 4

    expect look_at("").title() == "small tent, plan 2" and look_at("").has("Welcome back.")
    expect look_at("large").title() == "large tent, plan 1"
    dealt = look_at("medium")
    expect dealt.title().starts_with("medium tent") and not dealt.has("Welcome back.")

    play("small 2", "5e3 4c4 3a3")
    latest = launch("")
    expect latest.screen().title() == "large tent, plan 1"
    expect latest.press("n").offers() == ["1 small tent, plan 1, 1 of 3 poles up"]
    expect latest.press("1").title() == "small tent, plan 1" and latest.screen().poles() == "6a1"
    latest.quit()

    expect look_at("small").title() == "small tent, plan 1"
    finished = look_at("small 2")
    expect finished.has("The tent is up!") and not finished.has("Welcome back.")
  })
}

test "n lists five other plans at most, last played first, and their keys open them" {
  on_machine(() => {
    for number in [1, 2, 3, 4, 5, Int.min_value(), 6] {
      window = launch("small -- {number}")
      _ = window.press(if number == 4 { "h" } else { "x" })
      window.quit()
    }

    play("small 1", "6a1 4b1")
    window = launch("small 6")
    expect window.press("n6").offers() == [
      "1 small tent, plan 1, 2 of 3 poles up",
      "2 small tent, plan -9223372036854775808, 0 of 3 poles up",
      "3 small tent, plan 5, 0 of 3 poles up",
      "4 small tent, plan 4, 0 of 3 poles up",
      "5 small tent, plan 3, 0 of 3 poles up",
    ]
    expect window.press(each("5", "n>n5")).title() == "small tent, plan 3"
    expect window.screen().has("Welcome back.") and window.screen().poles() == ""
    expect window.press("n").offers()[1] == "2 small tent, plan 6, 0 of 3 poles up"
  })
}

test "work on another plan leaves this one's as it was" {
  on_machine(() => {
    window = launch("small 1")
    left = window.press("x>6>4>3uv\t")
    expect window.press("nmx> h").title().starts_with("medium tent")
    back = window.press("n1")
    expect back.poles() == left.poles() and back.cursor() == left.cursor()
    expect back.in_hand() == 6 and back.is_pencilled(at("a1"))
    expect window.press("r").poles() == "6b1 4c1 3d1" and window.press("h").has("Hint 1:")
  })
}

test "starting again wipes all of a plan's work, but only after y" {
  on_machine(() => {
    play("small 2", "5a1")
    window = launch("small 1")
    fresh = window.screen()
    window.put_up("6f2")
    wait(1s)  // for the canvas to rise
    before = window.press("xhh")
    expect window.press("na").has("Start this plan again?")
    expect window.press("1s4\x1b") == before and look_at("small 1").poles() == "6f2"

    expect window.press("nay") == fresh
    _ = window.press(">")
    if each(true, false) { window.quit() } else { window.process.signal(:kill) }
    expect files().size == 1 and look_at("").poles() == "5a1"

    again = launch("small 1")
    expect again.screen() == fresh and again.press("u").message() == "Nothing to undo."
    expect again.press("h").message().starts_with("Hint 1:")
  })
}

test "a window where I haven't played wipes what another has saved" {
  on_machine(() => {
    if each(true, false) { play("small 1", "4a1") }
    idle = launch("small 1")
    play("small 1", "6f2")
    _ = idle.press("nay")
    idle.quit()
    expect files() == [] and look_at("small 1").poles() == ""
  })
}

test "starting again makes no folder, and nothing fails" {
  on_machine(() => {
    expect not launch("small 1").press("nay").has("Not saved")
    expect not has_folder()
  })
}

test "Not saved shows behind each box" {
  on_machine(() => {
    write_file("saves", "mine")
    expect launch("small 1").press("6" + each("?", "n", "na")).has("Not saved")
  })
}

test "windows on different plans both keep their work, and an idle one overwrites none" {
  on_machine(() => {
    first = launch("small 1")
    second = launch("small 1")
    third = launch("large 1")
    first.put_up("6f2")
    third.put_up("8i7")
    _ = second.press(">v")
    for window in [first, third, second] { window.quit() }
    expect look_at("small 1").poles() == "6f2" and look_at("large 1").poles() == "8i7"
  })
}

test "an idle window leaves alone whatever another has played or wiped since it opened" {
  on_machine(() => {
    busy = launch("small 1")
    busy.put_up("6a1")
    idle = launch("small 1")
    last = busy.press(each(">4", "h", "ur", "nay"))
    busy.quit()
    _ = idle.press("vv")
    idle.quit()
    kept = look_at("small 1")
    expect kept.poles() == last.poles() and kept.cursor() == last.cursor()
    expect kept.in_hand() == last.in_hand()
  })
}

test "another window's cursor isn't new work, so the last to leave keeps its own" {
  on_machine(() => {
    busy = launch("small 1")
    busy.put_up("6a1")
    idle = launch("small 1")
    _ = busy.press(each(">>\t", ""))
    busy.quit()
    _ = idle.press("vv")
    idle.quit()
    kept = look_at("small 1")
    expect kept.poles() == "6a1" and kept.cursor() == at("a3") and kept.in_hand() == 6
  })
}

test "of two windows on one plan, the last play wins, whole" {
  on_machine(() => {
    play("small 1", "6a1")
    (first, second) = (launch("small 1"), launch("small 1"))
    are_played = each(true, false)
    _ = first.press(if are_played { ">4" } else { ">" })
    play("small 2", "5a1")
    _ = second.press(if are_played { "v3" } else { "v" })
    second.quit()
    first.quit()

    kept = look_at("small 1")
    expect kept.poles() == if are_played { "6a1 3a2" } else { "6a1" }
    expect kept.cursor() == at(if are_played { "a2" } else { "b1" })
    expect look_at("").title()
      == if are_played { "small tent, plan 1" } else { "small tent, plan 2" }
  })
}

test "however their saves interleave, an idle window never overwrites a played one" {
  set_time_limit(120s)
  on_machine(() => {
    play("small 1", "6a1")
    (idle, busy, other) = (launch("small 1"), launch("small 1"), launch("small 2"))
    _ = idle.press("v")
    scenarios.set_disk_fault(:slow(10ms))
    delay = each(-25, -15, -5, 0, 5, 15, 25)
    (sooner, later) = if delay < 0 { (busy, idle) } else { (idle, busy) }
    other.process.type_text("5")
    sooner.process.type_text(if delay < 0 { "4" } else { "q" })
    wait(1ms * delay.abs())
    later.process.type_text(if delay < 0 { "q" } else { "4" })
    expect idle.process.wait_for_exit(5s) == 0
    wait(1s)
    expect look_at("small 1").poles() == "4a1" and look_at("small 2").poles() == "5a1"
  })
}

test "work that couldn't be saved is there to come back to, and is saved once it can be" {
  on_machine(() => {
    window = launch("small 1")
    window.put_up("6a1")
    scenarios.set_disk_fault(:full)
    window.put_up("4b1")
    expect window.press("nm").has("Not saved")
    expect window.press("n").offers() == ["1 small tent, plan 1, 2 of 3 poles up"]
    expect window.press("1>").poles() == "6a1 4b1" and window.press("nm").has("Not saved")

    scenarios.set_disk_fault(:ok)
    if each(true, false) { window.quit() } else { expect not window.press("x").has("Not saved") }
    kept = look_at("small 1")
    expect kept.poles() == "6a1 4b1" and kept.cursor() == at("c1")
  })
}

test "a save or a wipe that failed is tried again, but not over newer work" {
  on_machine(() => {
    play("small 1", "6a1")
    window = launch("small 1")
    deny(["saves/small-1.work"])
    is_wipe = each(true, false)
    expect window.press(if is_wipe { "naynm" } else { "4nm" }).has("Not saved")

    deny([])
    is_played_since = each(true, false)
    if is_played_since { play("small 1", "3a1") }
    window.quit()
    expected = if is_played_since { "3a1" } else if is_wipe { "" } else { "4a1" }
    expect look_at("small 1").poles() == expected
  })
}

test "with no folder to save in, play goes on" {
  scenarios.run(main.main, autostart: false, () => {
    window = launch("small 1")
    expect window.press("6").has("Not saved") and window.press("nsn1").poles() == "6a1"
    expect window.end() == (1, "bigtop: small 1 wasn't saved\n")
    expect files() == []
  })
}

test "a wipe that finds nothing isn't a save that succeeded" {
  on_machine(() => {
    scenarios.set_disk_fault(:full)
    expect launch("small 1").press("6nsnay").has("Not saved")
  })
}

test "a window that's closed in the middle of a save keeps that move" {
  on_machine(() => {
    window = launch("small 1")
    window.put_up("6a1")
    scenarios.set_disk_fault(:slow(100ms))
    window.process.type_text("4")
    wait(each(50ms, 150ms))
    window.process.signal(:hup)
    expect window.process.wait_for_exit(5s) is not none
    expect look_at("small 1").poles() == "4a1"
  })
}

test "closing an old window leaves another's work, or its wipe, standing" {
  on_machine(() => {
    stale = launch("small 1")
    _ = stale.press("h")
    is_wiped = each(true, false)
    other = launch("small 1")
    if is_wiped { _ = other.press("nay") } else { other.put_up("6f2 4d1") }
    other.quit()

    match each(0..3) {
      0 => stale.quit()
      1 => stale.process.signal(:hup)
      else => stale.process.type_text("nsq")
    }

    expect stale.process.wait_for_exit(5s) is not none
    kept = look_at("small 1")
    expect kept.poles() == if is_wiped { "" } else { "4d1 6f2" }
    expect kept.has("Welcome back.") == not is_wiped
  })
}

test "a move in an old window is saved at once, so the last play wins" {
  on_machine(() => {
    stale = launch("small 1")
    play("small 1", "6f2 4d1")
    _ = stale.press("3")
    stale.quit()
    expect look_at("small 1").poles() == "3a1"
  })
}

test "looking at unsaved work doesn't let it replace another window's" {
  on_machine(() => {
    write_file("saves", "mine")
    stale = launch("small 1")
    expect stale.press("6nsn1").poles() == "6a1"
    scenarios.remove_file("saves")
    other = launch("small 1")
    other.put_up("6f2 4d1")
    _ = other.press("hh")
    other.quit()
    stale.quit()

    kept = launch("small 1")
    expect kept.screen().poles() == "4d1 6f2" and kept.press("h").message().starts_with("Hint 3:")
  })
}

test "work that was out of reach isn't replaced by a move that failed to save" {
  on_machine(() => {
    link_to_drive()
    play("small 1", "6f2 4d1")
    rename("drive", "away")
    window = launch("small 1")
    expect window.press("x").has("Not saved")
    rename("away", "drive")
    window.quit()

    kept = launch("small 1")
    expect kept.screen().poles() == "4d1 6f2" and kept.marks()[6] == ""
  })
}

test "a folder that's out of reach isn't a wipe" {
  on_machine(() => {
    link_to_drive()
    window = launch("small 1")
    _ = window.press("6")
    rename("drive", "away")
    window.put_up("6f2 4d1")
    expect window.press("nsx").has("Not saved")
    rename("away", "drive")
    window.quit()
    expect look_at("small 1").poles() == "4d1 6f2"
  })
}

test "work that failed to save is kept after the clock is set back" {
  on_machine(() => {
    scenarios.move_clock(10m)
    play("small 1", "6a1")
    scenarios.move_clock(-10m)
    window = launch("small 1")
    scenarios.set_disk_fault(:full)
    window.put_up("6f2 4d1")
    back = window.press("nsn1")
    expect back.poles() == "4d1 6f2" and back.has("Not saved")
    scenarios.set_disk_fault(:ok)
    window.quit()
    expect look_at("small 1").poles() == "4d1 6f2"
  })
}

test "work that failed to save doesn't give way to another window's cursor" {
  on_machine(() => {
    first = launch("small 1")
    first.put_up("6a1")
    second = launch("small 1")
    scenarios.set_disk_fault(:full)
    second.put_up("4d1")
    scenarios.set_disk_fault(:ok)
    _ = first.press("v")
    first.quit()
    second.quit()
    expect look_at("small 1").poles() == "6a1 4d1"
  })
}

test "Not saved shows on every plan while one is unsaved, and q says which" {
  on_machine(() => {
    make_folder("saves/small-1.work")
    window = launch("small 1")
    for keys in ["6", "ns", "x"] { expect window.press(keys).has("Not saved") }
    if each(true, false) {
      expect window.press("n1").has("Not saved")
      expect window.end() == (1, "bigtop: small 1 wasn't saved\n")
    } else {
      remove_folder("saves/small-1.work")
      expect not window.press("x").has("Not saved")
      expect window.end() == (0, "")
      expect look_at("small 1").poles() == "6a1"
    }
  })
}

test "however the game ends, it names each plan whose play or wipe wasn't saved, and no other" {
  set_time_limit(120s)
  on_machine(() => {
    for number in 1..=3 { play("small {number}", "xa1") }
    window = launch("small 1")
    scenarios.set_disk_fault(:full)
    expect not window.press(">n1>").has("Not saved") and window.screen().title().ends_with("plan 3")

    (keys, is_wiped, unsaved) = each(
      ("n1", false, ""),
      ("x", false, "bigtop: small 3 wasn't saved\n"),
      ("n1hn2", false, "bigtop: small 2 wasn't saved\n"),
      ("xn1", true, "bigtop: small 2 wasn't saved\nbigtop: small 3 wasn't saved\n"),
    )
    _ = window.press(keys)

    // A full disk doesn't stop a wipe.
    if is_wiped {
      deny(["saves/small-2.work"])
      _ = window.press("nay")
    }

    expect window.screen().has("Not saved") == (unsaved != "")

    (how, code) =
      each(("q", if unsaved == "" { 0 } else { 1 }), ("\x03", 130), ("hup", 129), ("term", 143))
    expect window.end(how) == (code, unsaved)
  })
}

test "a drive that's away and leaves an empty folder in its place isn't a wipe" {
  on_machine(() => {
    play("small 1", "6a1")
    window = launch("small 1")
    deny(["saves/small-1.work"])
    is_wipe = each(true, false)
    expect window.press(if is_wipe { "nay" } else { "4" }).has("Not saved")
    deny([])

    rename("saves", "away")
    make_folder("saves")
    scenarios.set_disk_fault(:full, optional: true)
    expect window.press("ns").has("Not saved")
    scenarios.set_disk_fault(:ok)
    remove_folder("saves")
    rename("away", "saves")
    window.quit()
    expect look_at("small 1").poles() == if is_wipe { "" } else { "4a1" }
  })
}

test "a wipe that failed stays held while its folder is missing" {
  on_machine(() => {
    play("small 1", "6a1")
    window = launch("small 1")
    deny(["saves/small-1.work"])
    _ = window.press("nay")
    deny([])
    rename("saves", "away")
    expect window.press(each("ns", "nsx")).has("Not saved")
    expect window.end() == (1, "bigtop: small 1 wasn't saved\n")
  })
}

test "a wipe that failed is done once it's plain that there was nothing to wipe" {
  on_machine(() => {
    write_file("saves", "mine")
    window = launch("small 1")
    expect window.press("6nay").has("Not saved")
    scenarios.remove_file("saves")
    window.quit()
    expect not has_folder()
  })
}

test "all that's held is saved in a new folder if the old one has been deleted" {
  on_machine(() => {
    play("small 2", "5a1")
    play("small 1", "6a1")
    window = launch("small 1")
    scenarios.set_disk_fault(:full)
    _ = window.press(">4n1>4")
    remove_folder("saves")
    expect window.press(each("", "ns")).has("Not saved")
    scenarios.set_disk_fault(:ok)
    window.quit()
    expect look_at("small 1").poles() == "6a1 4b1" and look_at("small 2").poles() == "5a1 4b1"
  })
}

// Cuts small 1's file short, or gives it a new stamp and a move that's impossible.
fn damage_small_1() {
  file = read_file_bytes("saves/small-1.work") else panic("it was saved")
  saved = work.Work.from_file(file) else panic("it can be read")
  stamp = work.Stamp { ..saved.stamp, edition: -1 }
  impossible = work.Work { ..saved, stamp, moves: [:place(poles_at("4c2")[0])] }
  write_file("saves/small-1.work", each(copy file[..20], impossible.to_file()))
}

test "held work doesn't give way to a damaged file" {
  on_machine(() => {
    play("small 1", "6a1")
    is_damaged_first = each(true, false)
    if is_damaged_first { damage_small_1() }
    window = launch("small 1")
    scenarios.set_disk_fault(:full)
    expect window.press("4").has("Not saved")
    scenarios.set_disk_fault(:ok)
    if not is_damaged_first { damage_small_1() }
    window.quit()
    expect look_at("small 1").poles() == "4a1"
  })
}

test "leaving puts back work that was damaged or went with its folder, if I played it there" {
  on_machine(() => {
    play("small 1", "6a1")
    window = launch("small 1")
    is_played = each(true, false)
    _ = window.press(if is_played { "4>" } else { ">" })
    is_deleted = each(true, false)
    if is_deleted { remove_folder("saves") } else { damage_small_1() }
    window.quit()
    kept = look_at("small 1")
    expect kept.poles() == if is_played { "4a1" } else { "" }
    expect kept.has("couldn't be read") == not (is_played or is_deleted)
  })
}

test "a save or a wipe that failed after it reached the folder isn't taken for another window's" {
  on_machine(() => {
    play("small 1", "6a1")
    window = launch("small 1")
    is_wipe = each(true, false)
    before = read_file_bytes("saves/small-1.work")

    // The last sync is the folder's.
    scenarios.set_disk_fault(if is_wipe { :error } else { :error_after(1) }, checks_next_run: false)
    expect window.press(if is_wipe { "nay" } else { "3" }).has("Not saved")
    expect read_file_bytes("saves/small-1.work") != before
    scenarios.set_disk_fault(:full)
    expect window.press(">4").has("Not saved")
    scenarios.set_disk_fault(:ok)
    window.quit()
    expect look_at("small 1").poles() == if is_wipe { "4b1" } else { "3a1 4b1" }
  })
}

test "however their saves interleave, held work never overwrites a new play" {
  set_time_limit(120s)
  on_machine(() => {
    play("small 1", "6a1")
    (holding, busy) = (launch("small 1"), launch("small 1"))
    scenarios.set_disk_fault(:full)
    _ = holding.press("3")
    scenarios.set_disk_fault(:slow(10ms))
    delay = each(-25, -15, -5, 0, 5, 15, 25)
    (sooner, later) = if delay < 0 { (busy, holding) } else { (holding, busy) }
    sooner.process.type_text(if delay < 0 { "4" } else { "q" })
    wait(1ms * delay.abs())
    later.process.type_text(if delay < 0 { "q" } else { "4" })
    expect holding.process.wait_for_exit(5s) == 0
    wait(1s)
    expect look_at("small 1").poles() == "4a1"
  })
}

test "a new plan has no work that couldn't be read, even in a folder that can't be" {
  on_machine(() => {
    play("small 1", "6a1")
    scenarios.main_host().run_function(() => file_details.chmod("saves", 0))
    window = launch("")
    expect window.screen().message().starts_with("Place every pole")
    expect window.press("ns").message().starts_with("Place every pole")
    window.quit()
  })
}

test "a new plan's work is held, though the last plan's was saved" {
  on_machine(() => {
    window = launch("small 1")
    _ = window.press("6")
    scenarios.set_disk_fault(:full)
    title = window.press("nsx").title()
    scenarios.set_disk_fault(:ok)
    window.quit()
    expect look_at("").title() == title
  })
}
