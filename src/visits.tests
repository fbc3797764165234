// These tests run the real main, in windows that share a simulated disk.
import server/scenarios { read_file_bytes, wait, write_file }
import ./main
import ./sketches { at }
import ./scenes/machine {
  deny, files, has_folder, launch, link_to_drive, look_at, make_folder, on_machine, play,
  remove_folder, rename,
}

with scenarios

test "if the folder is an ordinary file, play goes on and isn't saved" {
  on_machine(() => {
    write_file("saves", "mine")
    window = launch("small 1")
    expect not window.screen().has("Not saved") and not window.screen().has("couldn't be read")
    window.put_up("6f2")
    expect window.screen().has("Not saved") and window.press(">").has("Not saved")
    window.put_up("4d1 3b6")
    expect window.screen().has("The tent is up!") and window.screen().has("Not saved")
    expect window.end() == (1, "bigtop: small 1 wasn't saved\n")
    expect scenarios.read_file("saves") == "mine" and files() == ["saves"]
  })
}

test "Not saved shows until a save succeeds" {
  on_machine(() => {
    window = launch("small 1")
    expect not window.press("6").has("Not saved")
    scenarios.set_disk_fault(each(:full, :error))
    expect window.press(">4").has("Not saved")
    scenarios.set_disk_fault(:ok)
    expect window.press(">").has("Not saved") and not window.press("3").has("Not saved")
    window.process.signal(:kill)
    expect look_at("small 1").poles() == "6a1 4b1 3c1"
  })
}

test "a window where I haven't played wipes what another has saved" {
  on_machine(() => {
    if each(true, false) { play("small 1", "4a1") }
    idle = launch("small 1")
    play("small 1", "6f2")
    _ = idle.press("nay")
    idle.quit()
    expect files() == [] and look_at("small 1").poles() == ""
  })
}

test "Not saved shows behind each box" {
  on_machine(() => {
    write_file("saves", "mine")
    expect launch("small 1").press("6" + each("?", "n", "na")).has("Not saved")
  })
}

test "windows on different plans both keep their work, and an idle one overwrites none" {
  on_machine(() => {
    first = launch("small 1")
    second = launch("small 1")
    third = launch("large 1")
    first.put_up("6f2")
    third.put_up("8i7")
    _ = second.press(">v")
    for window in [first, third, second] { window.quit() }
    expect look_at("small 1").poles() == "6f2" and look_at("large 1").poles() == "8i7"
  })
}

test "an idle window leaves alone whatever another has played or wiped since it opened" {
  on_machine(() => {
    busy = launch("small 1")
    busy.put_up("6a1")
    idle = launch("small 1")
    last = busy.press(each(">4", "h", "ur", "nay"))
    busy.quit()
    _ = idle.press("vv")
    idle.quit()
    kept = look_at("small 1")
    expect kept.poles() == last.poles() and kept.cursor() == last.cursor()
    expect kept.in_hand() == last.in_hand()
  })
}

test "another window's cursor isn't new work, so the last to leave keeps its own" {
  on_machine(() => {
    busy = launch("small 1")
    busy.put_up("6a1")
    idle = launch("small 1")
    _ = busy.press(each(">>\t", ""))
    busy.quit()
    _ = idle.press("vv")
    idle.quit()
    kept = look_at("small 1")
    expect kept.poles() == "6a1" and kept.cursor() == at("a3") and kept.in_hand() == 6
  })
}

test "of two windows on one plan, the last play wins, whole" {
  on_machine(() => {
    play("small 1", "6a1")
    (first, second) = (launch("small 1"), launch("small 1"))
    are_played = each(true, false)
    _ = first.press(if are_played { ">4" } else { ">" })
    play("small 2", "5a1")
    _ = second.press(if are_played { "v3" } else { "v" })
    second.quit()
    first.quit()

    kept = look_at("small 1")
    expect kept.poles() == if are_played { "6a1 3a2" } else { "6a1" }
    expect kept.cursor() == at(if are_played { "a2" } else { "b1" })
    expect look_at("").title()
      == if are_played { "small tent, plan 1" } else { "small tent, plan 2" }
  })
}

test "however their saves interleave, an idle window never overwrites a played one" {
  set_time_limit(120s)
  on_machine(() => {
    play("small 1", "6a1")
    (idle, busy, other) = (launch("small 1"), launch("small 1"), launch("small 2"))
    _ = idle.press("v")
    scenarios.set_disk_fault(:slow(10ms))
    delay = each(-25, -15, -5, 0, 5, 15, 25)
    (sooner, later) = if delay < 0 { (busy, idle) } else { (idle, busy) }
    other.process.type_text("5")
    sooner.process.type_text(if delay < 0 { "4" } else { "q" })
    wait(1ms * delay.abs())
    later.process.type_text(if delay < 0 { "q" } else { "4" })
    expect idle.process.wait_for_exit(5s) == 0
    wait(1s)
    expect look_at("small 1").poles() == "4a1" and look_at("small 2").poles() == "5a1"
  })
}

test "work that couldn't be saved is there to come back to, and is saved once it can be" {
  on_machine(() => {
    window = launch("small 1")
    window.put_up("6a1")
    scenarios.set_disk_fault(:full)
    window.put_up("4b1")
    expect window.press("nm").has("Not saved")
    expect window.press("n").offers() == ["1 small tent, plan 1, 2 of 3 poles up"]
    expect window.press("1>").poles() == "6a1 4b1" and window.press("nm").has("Not saved")

    scenarios.set_disk_fault(:ok)
    if each(true, false) { window.quit() } else { expect not window.press("x").has("Not saved") }
    kept = look_at("small 1")
    expect kept.poles() == "6a1 4b1" and kept.cursor() == at("c1")
  })
}

test "a save or a wipe that failed is tried again, but not over newer work" {
  on_machine(() => {
    play("small 1", "6a1")
    window = launch("small 1")
    deny(["saves/small-1.work"])
    is_wipe = each(true, false)
    expect window.press(if is_wipe { "naynm" } else { "4nm" }).has("Not saved")

    deny([])
    is_played_since = each(true, false)
    if is_played_since { play("small 1", "3a1") }
    window.quit()
    expected = if is_played_since { "3a1" } else if is_wipe { "" } else { "4a1" }
    expect look_at("small 1").poles() == expected
  })
}

test "with no folder to save in, play goes on" {
  scenarios.run(main.main, autostart: false, () => {
    window = launch("small 1")
    expect window.press("6").has("Not saved") and window.press("nsn1").poles() == "6a1"
    expect window.end() == (1, "bigtop: small 1 wasn't saved\n")
    expect files() == []
  })
}

test "a wipe that finds nothing isn't a save that succeeded" {
  on_machine(() => {
    scenarios.set_disk_fault(:full)
    expect launch("small 1").press("6nsnay").has("Not saved")
  })
}

test "closing an old window leaves another's work, or its wipe, standing" {
  on_machine(() => {
    stale = launch("small 1")
    _ = stale.press("h")
    is_wiped = each(true, false)
    other = launch("small 1")
    if is_wiped { _ = other.press("nay") } else { other.put_up("6f2 4d1") }
    other.quit()

    match each(0..3) {
      0 => stale.quit()
      1 => stale.process.signal(:hup)
      else => stale.process.type_text("nsq")
    }

    expect stale.process.wait_for_exit(5s) is not none
    kept = look_at("small 1")
    expect kept.poles() == if is_wiped { "" } else { "4d1 6f2" }
    expect kept.has("Welcome back.") == not is_wiped
  })
}

test "a move in an old window is saved at once, so the last play wins" {
  on_machine(() => {
    stale = launch("small 1")
    play("small 1", "6f2 4d1")
    _ = stale.press("3")
    stale.quit()
    expect look_at("small 1").poles() == "3a1"
  })
}

test "looking at unsaved work doesn't let it replace another window's" {
  on_machine(() => {
    write_file("saves", "mine")
    stale = launch("small 1")
    expect stale.press("6nsn1").poles() == "6a1"
    scenarios.remove_file("saves")
    other = launch("small 1")
    other.put_up("6f2 4d1")
    _ = other.press("hh")
    other.quit()
    stale.quit()

    kept = launch("small 1")
    expect kept.screen().poles() == "4d1 6f2" and kept.press("h").message().starts_with("Hint 3:")
  })
}

test "work that was out of reach isn't replaced by a move that failed to save" {
  on_machine(() => {
    link_to_drive()
    play("small 1", "6f2 4d1")
    rename("drive", "away")
    window = launch("small 1")
    expect window.press("x").has("Not saved")
    rename("away", "drive")
    window.quit()

    kept = launch("small 1")
    expect kept.screen().poles() == "4d1 6f2" and kept.marks()[6] == ""
  })
}

test "a folder that's out of reach isn't a wipe" {
  on_machine(() => {
    link_to_drive()
    window = launch("small 1")
    _ = window.press("6")
    rename("drive", "away")
    window.put_up("6f2 4d1")
    expect window.press("nsx").has("Not saved")
    rename("away", "drive")
    window.quit()
    expect look_at("small 1").poles() == "4d1 6f2"
  })
}

test "work that failed to save is kept after the clock is set back" {
  on_machine(() => {
    scenarios.move_clock(10m)
    play("small 1", "6a1")
    scenarios.move_clock(-10m)
    window = launch("small 1")
    scenarios.set_disk_fault(:full)
    window.put_up("6f2 4d1")
    back = window.press("nsn1")
    expect back.poles() == "4d1 6f2" and back.has("Not saved")
    scenarios.set_disk_fault(:ok)
    window.quit()
    expect look_at("small 1").poles() == "4d1 6f2"
  })
}

test "work that failed to save doesn't give way to another window's cursor" {
  on_machine(() => {
    first = launch("small 1")
    first.put_up("6a1")
    second = launch("small 1")
    scenarios.set_disk_fault(:full)
    second.put_up("4d1")
    scenarios.set_disk_fault(:ok)
    _ = first.press("v")
    first.quit()
    second.quit()
    expect look_at("small 1").poles() == "6a1 4d1"
  })
}

test "Not saved shows on every plan while one is unsaved, and q says which" {
  on_machine(() => {
    make_folder("saves/small-1.work")
    window = launch("small 1")
    for keys in ["6", "ns", "x"] { expect window.press(keys).has("Not saved") }
    if each(true, false) {
      expect window.press("n1").has("Not saved")
      expect window.end() == (1, "bigtop: small 1 wasn't saved\n")
    } else {
      remove_folder("saves/small-1.work")
      expect not window.press("x").has("Not saved")
      expect window.end() == (0, "")
      expect look_at("small 1").poles() == "6a1"
    }
  })
}

test "however the game ends, it names each plan whose play or wipe wasn't saved, and no other" {
  set_time_limit(120s)
  on_machine(() => {
    for number in 1..=3 { play("small {number}", "xa1") }
    window = launch("small 1")
    scenarios.set_disk_fault(:full)
    expect not window.press(">n1>").has("Not saved") and window.screen().title().ends_with("plan 3")

    (keys, is_wiped, unsaved) = each(
      ("n1", false, ""),
      ("x", false, "bigtop: small 3 wasn't saved\n"),
      ("n1hn2", false, "bigtop: small 2 wasn't saved\n"),
      ("xn1", true, "bigtop: small 2 wasn't saved\nbigtop: small 3 wasn't saved\n"),
    )
    _ = window.press(keys)

    // A full disk doesn't stop a wipe.
    if is_wiped {
      deny(["saves/small-2.work"])
      _ = window.press("nay")
    }

    expect window.screen().has("Not saved") == (unsaved != "")

    (how, code) =
      each(("q", if unsaved == "" { 0 } else { 1 }), ("\x03", 130), ("hup", 129), ("term", 143))
    expect window.end(how) == (code, unsaved)
  })
}

test "a drive that's away and leaves an empty folder in its place isn't a wipe" {
  on_machine(() => {
    play("small 1", "6a1")
    window = launch("small 1")
    deny(["saves/small-1.work"])
    is_wipe = each(true, false)
    expect window.press(if is_wipe { "nay" } else { "4" }).has("Not saved")
    deny([])

    rename("saves", "away")
    make_folder("saves")
    scenarios.set_disk_fault(:full, optional: true)
    expect window.press("ns").has("Not saved")
    scenarios.set_disk_fault(:ok)
    remove_folder("saves")
    rename("away", "saves")
    window.quit()
    expect look_at("small 1").poles() == if is_wipe { "" } else { "4a1" }
  })
}

test "a wipe that failed stays held while its folder is missing" {
  on_machine(() => {
    play("small 1", "6a1")
    window = launch("small 1")
    deny(["saves/small-1.work"])
    _ = window.press("nay")
    deny([])
    rename("saves", "away")
    expect window.press(each("ns", "nsx")).has("Not saved")
    expect window.end() == (1, "bigtop: small 1 wasn't saved\n")
  })
}

test "a wipe that failed is done once it's plain that there was nothing to wipe" {
  on_machine(() => {
    write_file("saves", "mine")
    window = launch("small 1")
    expect window.press("6nay").has("Not saved")
    scenarios.remove_file("saves")
    window.quit()
    expect not has_folder()
  })
}

test "all that's held is saved in a new folder if the old one has been deleted" {
  on_machine(() => {
    play("small 2", "5a1")
    play("small 1", "6a1")
    window = launch("small 1")
    scenarios.set_disk_fault(:full)
    _ = window.press(">4n1>4")
    remove_folder("saves")
    expect window.press(each("", "ns")).has("Not saved")
    scenarios.set_disk_fault(:ok)
    window.quit()
    expect look_at("small 1").poles() == "6a1 4b1" and look_at("small 2").poles() == "5a1 4b1"
  })
}

test "a save or a wipe that failed after it reached the folder isn't taken for another window's" {
  on_machine(() => {
    play("small 1", "6a1")
    window = launch("small 1")
    is_wipe = each(true, false)
    before = read_file_bytes("saves/small-1.work")

    // The last sync is the folder's.
    scenarios.set_disk_fault(if is_wipe { :error } else { :error_after(1) }, checks_next_run: false)
    expect window.press(if is_wipe { "nay" } else { "3" }).has("Not saved")
    expect read_file_bytes("saves/small-1.work") != before
    scenarios.set_disk_fault(:full)
    expect window.press(">4").has("Not saved")
    scenarios.set_disk_fault(:ok)
    window.quit()
    expect look_at("small 1").poles() == if is_wipe { "4b1" } else { "3a1 4b1" }
  })
}

test "however their saves interleave, held work never overwrites a new play" {
  set_time_limit(120s)
  on_machine(() => {
    play("small 1", "6a1")
    (holding, busy) = (launch("small 1"), launch("small 1"))
    scenarios.set_disk_fault(:full)
    _ = holding.press("3")
    scenarios.set_disk_fault(:slow(10ms))
    delay = each(-25, -15, -5, 0, 5, 15, 25)
    (sooner, later) = if delay < 0 { (busy, holding) } else { (holding, busy) }
    sooner.process.type_text(if delay < 0 { "4" } else { "q" })
    wait(1ms * delay.abs())
    later.process.type_text(if delay < 0 { "q" } else { "4" })
    expect holding.process.wait_for_exit(5s) == 0
    wait(1s)
    expect look_at("small 1").poles() == "4a1"
  })
}

test "a new plan's work is held, though the last plan's was saved" {
  on_machine(() => {
    window = launch("small 1")
    _ = window.press("6")
    scenarios.set_disk_fault(:full)
    title = window.press("nsx").title()
    scenarios.set_disk_fault(:ok)
    window.quit()
    expect look_at("").title() == title
  })
}
