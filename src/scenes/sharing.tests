// Whose work stands when several windows share the folder. src/windows.tests has a model of this.
import server/scenarios { wait, write_file }
import /src/sketches { at }
import ./machine { deny, files, launch, look_at, on_machine, play }

with scenarios

test "windows on different plans both keep their work, and an idle one overwrites none" {
  on_machine(() => {
    first = launch("small 1")
    second = launch("small 1")
    third = launch("large 1")
    first.put_up("6f2")
    third.put_up("8i7")
    _ = second.press(">v")
    for window in [first, third, second] { window.quit() }
    expect look_at("small 1").poles() == "6f2" and look_at("large 1").poles() == "8i7"
  })
}

test "an idle window leaves alone whatever another has played or wiped since it opened" {
  on_machine(() => {
    busy = launch("small 1")
    busy.put_up("6a1")
    idle = launch("small 1")
    last = busy.press(each(">4", "h", "ur", "nay"))
    busy.quit()
    _ = idle.press("vv")
    idle.quit()
    kept = look_at("small 1")
    expect kept.poles() == last.poles() and kept.cursor() == last.cursor()
    expect kept.in_hand() == last.in_hand()
  })
}

test "closing an old window leaves another's work, or its wipe, standing" {
  on_machine(() => {
    stale = launch("small 1")
    _ = stale.press("h")
    is_wiped = each(true, false)
    other = launch("small 1")
    if is_wiped { _ = other.press("nay") } else { other.put_up("6f2 4d1") }
    other.quit()

    match each(0..3) {
      0 => stale.quit()
      1 => stale.process.signal(:hup)
      else => stale.process.type_text("nsq")
    }

    expect stale.process.wait_for_exit(5s) is not none
    kept = look_at("small 1")
    expect kept.poles() == if is_wiped { "" } else { "4d1 6f2" }
    expect kept.has("Welcome back.") == not is_wiped
  })
}

test "another window's cursor isn't new work, so the last to leave keeps its own" {
  on_machine(() => {
    busy = launch("small 1")
    busy.put_up("6a1")
    idle = launch("small 1")
    _ = busy.press(each(">>\t", ""))
    busy.quit()
    _ = idle.press("vv")
    idle.quit()
    kept = look_at("small 1")
    expect kept.poles() == "6a1" and kept.cursor() == at("a3") and kept.in_hand() == 6
  })
}

test "of two windows on one plan, the last play wins, whole" {
  on_machine(() => {
    play("small 1", "6a1")
    (first, second) = (launch("small 1"), launch("small 1"))
    are_played = each(true, false)
    _ = first.press(if are_played { ">4" } else { ">" })
    play("small 2", "5a1")
    _ = second.press(if are_played { "v3" } else { "v" })
    second.quit()
    first.quit()

    kept = look_at("small 1")
    expect kept.poles() == if are_played { "6a1 3a2" } else { "6a1" }
    expect kept.cursor() == at(if are_played { "a2" } else { "b1" })
    expect look_at("").title()
      == if are_played { "small tent, plan 1" } else { "small tent, plan 2" }
  })
}

test "a move in an old window is saved at once, so the last play wins" {
  on_machine(() => {
    stale = launch("small 1")
    play("small 1", "6f2 4d1")
    _ = stale.press("3")
    stale.quit()
    expect look_at("small 1").poles() == "3a1"
  })
}

test "a window where I haven't played wipes what another has saved" {
  on_machine(() => {
    if each(true, false) { play("small 1", "4a1") }
    idle = launch("small 1")
    play("small 1", "6f2")
    _ = idle.press("nay")
    idle.quit()
    expect files() == [] and look_at("small 1").poles() == ""
  })
}

test "a save or a wipe that failed is tried again, but not over newer work" {
  on_machine(() => {
    play("small 1", "6a1")
    window = launch("small 1")
    deny(["saves/small-1.work"])
    is_wipe = each(true, false)
    expect window.press(if is_wipe { "naynm" } else { "4nm" }).has("Not saved")

    deny([])
    is_played_since = each(true, false)
    if is_played_since { play("small 1", "3a1") }
    window.quit()
    expected = if is_played_since { "3a1" } else if is_wipe { "" } else { "4a1" }
    expect look_at("small 1").poles() == expected
  })
}

test "looking at unsaved work doesn't let it replace another window's" {
  on_machine(() => {
    write_file("saves", "mine")
    stale = launch("small 1")
    expect stale.press("6nsn1").poles() == "6a1"
    scenarios.remove_file("saves")
    other = launch("small 1")
    other.put_up("6f2 4d1")
    _ = other.press("hh")
    other.quit()
    stale.quit()

    kept = launch("small 1")
    expect kept.screen().poles() == "4d1 6f2" and kept.press("h").message().starts_with("Hint 3:")
  })
}

test "work that failed to save doesn't give way to another window's cursor" {
  on_machine(() => {
    first = launch("small 1")
    first.put_up("6a1")
    second = launch("small 1")
    scenarios.set_disk_fault(:full)
    second.put_up("4d1")
    scenarios.set_disk_fault(:ok)
    _ = first.press("v")
    first.quit()
    second.quit()
    expect look_at("small 1").poles() == "6a1 4d1"
  })
}

test "however their saves interleave, neither an idle window nor held work overwrites a new play" {
  set_time_limit(120s)
  on_machine(() => {
    play("small 1", "6a1")
    (leaving, busy, other) = (launch("small 1"), launch("small 1"), launch("small 2"))
    (is_holding, has_other_play) = each((false, true), (true, false), (true, true))
    if is_holding { scenarios.set_disk_fault(:full) }
    _ = leaving.press(if is_holding { "3" } else { "v" })

    scenarios.set_disk_fault(:slow(10ms))
    delay = each(-25, -15, -5, 0, 5, 15, 25)
    (sooner, later) = if delay < 0 { (busy, leaving) } else { (leaving, busy) }
    if has_other_play { other.process.type_text("5") }
    sooner.process.type_text(if delay < 0 { "4" } else { "q" })
    wait(1ms * delay.abs())
    later.process.type_text(if delay < 0 { "q" } else { "4" })
    expect leaving.process.wait_for_exit(5s) == 0
    wait(1s)
    expect look_at("small 1").poles() == "4a1"
    expect look_at("small 2").poles() == if has_other_play { "5a1" } else { "" }
  })
}
