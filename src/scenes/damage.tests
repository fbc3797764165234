// Saved work that can't be loaded, and when it's replaced.
import server/scenarios { read_file_bytes, write_file }
import /src/game { Move }
import /src/sketches { poles_at }
import /src/work
import ./machine { launch, look_at, make_link, on_machine, play, remove_folder, rename }

with scenarios

fn play_two_plans() {
  play("small 2", "5a1")
  play("small 1", "6a1")
}

// The test is run once for each kind of damage. Impossible work gets a stamp that no window has
// seen, since a window may always replace what it has seen.
fn damage_small_1() {
  file = read_file_bytes("saves/small-1.work") else panic("it was saved")
  saved = work.Work.from_file(file) else panic("it can be read")
  stamp = work.Stamp { ..saved.stamp, edition: -1 }
  into_ring = Move.place(poles_at("4c2")[0])
  write_file(
    "saves/small-1.work",
    each(
      copy file[..file.size / 2],
      copy file[..20],
      [],
      file.reversed(),
      read_file_bytes("saves/small-2.work") else panic("it was saved"),
      work.Work { ..saved, stamp, moves: [into_ring] }.to_file(),
      work.Work { ..saved, stamp, moves: saved.moves + [into_ring] }.to_file(),
    ),
  )
}

test "a plan whose work is damaged starts afresh, and other plans keep theirs" {
  on_machine(() => {
    play_two_plans()
    damage_small_1()

    expect look_at("").title() == "small tent, plan 2"
    expect launch("small 3").press("n").offers() == ["1 small tent, plan 2, 1 of 3 poles up"]
    afresh = look_at("small 1")
    expect afresh.poles() == "" and afresh.message().contains("work couldn't be read")
    play("small 1", "6f2")
    expect look_at("small 1").poles() == "6f2" and look_at("small 2").poles() == "5a1"
  })
}

test "held work doesn't give way to a damaged file" {
  on_machine(() => {
    play_two_plans()
    is_damaged_first = each(true, false)
    if is_damaged_first { damage_small_1() }
    window = launch("small 1")
    scenarios.set_disk_fault(:full)
    expect window.press("4").has("Not saved")
    scenarios.set_disk_fault(:ok)
    if not is_damaged_first { damage_small_1() }
    window.quit()
    expect look_at("small 1").poles() == "4a1"
  })
}

test "leaving puts back work that was damaged or went with its folder, if I played it there" {
  on_machine(() => {
    play_two_plans()
    window = launch("small 1")
    is_played = each(true, false)
    _ = window.press(if is_played { "4>" } else { ">" })
    is_deleted = each(true, false)
    if is_deleted { remove_folder("saves") } else { damage_small_1() }
    window.quit()
    kept = look_at("small 1")
    expect kept.poles() == if is_played { "4a1" } else { "" }
    expect kept.has("couldn't be read") == not (is_played or is_deleted)
  })
}

test "a save that's a symbolic link is neither read nor replaced" {
  on_machine(() => {
    play("small 1", "6f2 4d1")
    rename("saves/small-1.work", "moved.work")
    make_link("../moved.work", "saves/small-1.work")
    moved = read_file_bytes("moved.work") else panic("it was saved")

    window = launch("small 1")
    expect window.screen().poles() == "" and window.screen().has("work couldn't be read")
    expect window.press("6").has("Not saved")
    expect window.end() == (1, "bigtop: small 1 wasn't saved\n")
    expect read_file_bytes("moved.work") == moved
  })
}
