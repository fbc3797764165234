// Work that fails to save is held until it can be saved, and the game says so meanwhile.
import server/scenarios { read_file_bytes, wait, write_file }
import /src/main
import /src/sketches { at }
import ./machine {
  deny, files, launch, look_at, make_folder, on_machine, play, press_and_quit, remove_folder,
  with_folder_locked,
}

with scenarios

test "if the folder is an ordinary file, play goes on and isn't saved" {
  on_machine(() => {
    write_file("saves", "mine")
    window = launch("small 1")
    expect not window.screen().has("Not saved") and not window.screen().has("couldn't be read")
    window.put_up("6f2")
    expect window.screen().has("Not saved") and window.press(">").has("Not saved")
    window.put_up("4d1 3b6")
    expect window.screen().has("The tent is up!") and window.screen().has("Not saved")
    expect window.end() == (1, "bigtop: small 1 wasn't saved\n")
    expect scenarios.read_file("saves") == "mine" and files() == ["saves"]
  })
}

test "with no folder to save in, play goes on" {
  scenarios.run(main.main, autostart: false, () => {
    window = launch("small 1")
    expect window.press("6").has("Not saved") and window.press("nsn1").poles() == "6a1"
    expect window.end() == (1, "bigtop: small 1 wasn't saved\n")
    expect files() == []
  })
}

test "work that couldn't be saved is there to come back to, and is saved once it can be" {
  on_machine(() => {
    window = launch("small 1")
    window.put_up("6a1")
    scenarios.set_disk_fault(:full)
    window.put_up("4b1")
    expect window.press("nm").has("Not saved")
    expect window.press("n").offers() == ["1 small tent, plan 1, 2 of 3 poles up"]
    expect window.press("1>").poles() == "6a1 4b1" and window.press("nm").has("Not saved")

    scenarios.set_disk_fault(:ok)
    if each(true, false) { window.quit() } else { expect not window.press("x").has("Not saved") }
    kept = look_at("small 1")
    expect kept.poles() == "6a1 4b1" and kept.cursor() == at("c1")
  })
}

test "a play is held if another program keeps the folder locked for two seconds" {
  on_machine(() => {
    make_folder("saves")
    window = launch("small 1")
    with_folder_locked(() => {
      _ = window.press("6")
      wait(1.7s)
      expect window.screen().poles() == ""
      wait(400ms)
      expect window.screen().poles() == "6a1" and window.screen().has("Not saved")
    })

    window.quit()
    expect look_at("small 1").poles() == "6a1"
  })
}

test "a new plan's work is held, though the last plan's was saved" {
  on_machine(() => {
    window = launch("small 1")
    _ = window.press("6")
    scenarios.set_disk_fault(:full)
    title = window.press("nsx").title()
    scenarios.set_disk_fault(:ok)
    window.quit()
    expect look_at("").title() == title
  })
}

test "work that failed to save is kept after the clock is set back" {
  on_machine(() => {
    scenarios.move_clock(10m)
    play("small 1", "6a1")
    scenarios.move_clock(-10m)
    window = launch("small 1")
    scenarios.set_disk_fault(:full)
    window.put_up("6f2 4d1")
    back = window.press("nsn1")
    expect back.poles() == "4d1 6f2" and back.has("Not saved")
    scenarios.set_disk_fault(:ok)
    window.quit()
    expect look_at("small 1").poles() == "4d1 6f2"
  })
}

test "a save or a wipe that failed after it reached the folder isn't taken for another window's" {
  on_machine(() => {
    play("small 1", "6a1")
    window = launch("small 1")
    is_wipe = each(true, false)
    before = read_file_bytes("saves/small-1.work")

    // The last sync is the folder's.
    scenarios.set_disk_fault(if is_wipe { :error } else { :error_after(1) }, checks_next_run: false)
    expect window.press(if is_wipe { "nay" } else { "3" }).has("Not saved")
    expect read_file_bytes("saves/small-1.work") != before
    scenarios.set_disk_fault(:full)
    expect window.press(">4").has("Not saved")
    scenarios.set_disk_fault(:ok)
    window.quit()
    expect look_at("small 1").poles() == if is_wipe { "4b1" } else { "3a1 4b1" }
  })
}

test "Not saved shows while a play is held, though the disk works again, and goes once it's saved" {
  on_machine(() => {
    window = launch("small 1")
    expect not window.press("6").has("Not saved")
    scenarios.set_disk_fault(each(:full, :error))
    expect window.press(">4").has("Not saved")
    scenarios.set_disk_fault(:ok)
    expect window.press(">").has("Not saved") and not window.press("3").has("Not saved")
    window.process.signal(:kill)
    expect look_at("small 1").poles() == "6a1 4b1 3c1"
  })
}

test "Not saved shows behind each box" {
  on_machine(() => {
    write_file("saves", "mine")
    expect launch("small 1").press("6" + each("?", "n", "na")).has("Not saved")
  })
}

test "Not saved shows on every plan while one is unsaved, and q says which" {
  on_machine(() => {
    make_folder("saves/small-1.work")
    window = launch("small 1")
    for keys in ["6", "ns", "x"] { expect window.press(keys).has("Not saved") }
    if each(true, false) {
      expect window.press("n1").has("Not saved")
      expect window.end() == (1, "bigtop: small 1 wasn't saved\n")
    } else {
      remove_folder("saves/small-1.work")
      expect not window.press("x").has("Not saved")
      expect window.end() == (0, "")
      expect look_at("small 1").poles() == "6a1"
    }
  })
}

test "Not saved stays for one plan's held play when another plan is wiped" {
  on_machine(() => {
    scenarios.set_disk_fault(:full)
    expect launch("small 1").press("6nsnay").has("Not saved")
  })
}

test "however the game ends, it names each plan whose play or wipe wasn't saved, and no other" {
  set_time_limit(120s)
  on_machine(() => {
    for number in 1..=3 { press_and_quit("small {number}", "x") }
    window = launch("small 1")
    scenarios.set_disk_fault(:full)
    expect not window.press(">n1>").has("Not saved") and window.screen().title().ends_with("plan 3")

    (keys, is_wiped, unsaved) = each(
      ("n1", false, ""),
      ("x", false, "bigtop: small 3 wasn't saved\n"),
      ("n1hn2", false, "bigtop: small 2 wasn't saved\n"),
      ("xn1", true, "bigtop: small 2 wasn't saved\nbigtop: small 3 wasn't saved\n"),
    )
    _ = window.press(keys)

    // A full disk doesn't stop a wipe.
    if is_wiped {
      deny(["saves/small-2.work"])
      _ = window.press("nay")
    }

    expect window.screen().has("Not saved") == (unsaved != "")

    (how, code) =
      each(("q", if unsaved == "" { 0 } else { 1 }), ("\x03", 130), ("hup", 129), ("term", 143))
    expect window.end(how) == (code, unsaved)
  })
}

test "the unsaved plans are named by size, and then by number" {
  set_time_limit(120s)
  on_machine(() => {
    plans = ["small 2", "small 10", "medium 1", "large 1"]
    for plan in plans { press_and_quit(plan, "x") }
    window = launch("large 1")
    scenarios.set_disk_fault(:full)
    _ = window.press("xn1xn2xn3x")
    expect window.end() == (1, plans.map(plan => "bigtop: {plan} wasn't saved\n").join(""))
  })
}
