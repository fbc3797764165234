// What becomes of held work when the folder is out of reach, or has been deleted.
import server/scenarios { write_file }
import ./machine {
  deny, has_folder, launch, link_to_drive, look_at, make_folder, on_machine, play, remove_folder,
  rename,
}

with scenarios

test "work that was out of reach isn't replaced by a move that failed to save" {
  on_machine(() => {
    link_to_drive()
    play("small 1", "6f2 4d1")
    rename("drive", "away")
    window = launch("small 1")
    expect window.press("x").has("Not saved")
    rename("away", "drive")
    window.quit()

    kept = launch("small 1")
    expect kept.screen().poles() == "4d1 6f2" and kept.marks() == ["", "", ""]
  })
}

test "a folder that's out of reach isn't a wipe" {
  on_machine(() => {
    link_to_drive()
    window = launch("small 1")
    _ = window.press("6")
    rename("drive", "away")
    window.put_up("6f2 4d1")
    expect window.press("nsx").has("Not saved")
    rename("away", "drive")
    window.quit()
    expect look_at("small 1").poles() == "4d1 6f2"
  })
}

test "a drive that's away and leaves an empty folder in its place isn't a wipe" {
  on_machine(() => {
    play("small 1", "6a1")
    window = launch("small 1")
    deny(["saves/small-1.work"])
    is_wipe = each(true, false)
    expect window.press(if is_wipe { "nay" } else { "4" }).has("Not saved")
    deny([])

    rename("saves", "away")
    make_folder("saves")
    scenarios.set_disk_fault(:full, optional: true)
    expect window.press("ns").has("Not saved")
    scenarios.set_disk_fault(:ok)
    remove_folder("saves")
    rename("away", "saves")
    window.quit()
    expect look_at("small 1").poles() == if is_wipe { "" } else { "4a1" }
  })
}

test "starting again while the folder has been moved away wipes nothing, and gives no warning" {
  on_machine(() => {
    window = launch("small 1")
    window.put_up("6f2 4d1")
    rename("saves", "away")
    wiped = window.press("nay")
    expect wiped.poles() == "" and not wiped.has("Not saved")
    rename("away", "saves")
    window.quit()
    expect look_at("small 1").poles() == "4d1 6f2"
  })
}

test "a wipe that failed stays held while its folder is missing" {
  on_machine(() => {
    play("small 1", "6a1")
    window = launch("small 1")
    deny(["saves/small-1.work"])
    _ = window.press("nay")
    deny([])
    rename("saves", "away")
    expect window.press(each("ns", "nsx")).has("Not saved")
    expect window.end() == (1, "bigtop: small 1 wasn't saved\n")
  })
}

test "a wipe that failed is done once it's plain that there was nothing to wipe" {
  on_machine(() => {
    write_file("saves", "mine")
    window = launch("small 1")
    expect window.press("6nay").has("Not saved")
    scenarios.remove_file("saves")
    window.quit()
    expect not has_folder()
  })
}

test "all that's held is saved in a new folder if the old one has been deleted" {
  on_machine(() => {
    play("small 2", "5a1")
    play("small 1", "6a1")
    window = launch("small 1")
    scenarios.set_disk_fault(:full)
    _ = window.press(">4n1>4")
    remove_folder("saves")
    expect window.press(each("", "ns")).has("Not saved")
    scenarios.set_disk_fault(:ok)
    window.quit()
    expect look_at("small 1").poles() == "6a1 4b1" and look_at("small 2").poles() == "5a1 4b1"
  })
}
