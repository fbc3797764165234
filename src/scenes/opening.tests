// Which plan opens, the list under n, and starting a plan again.
import file_details
import server/scenarios { wait }
import /src/sketches { at }
import ./machine { files, has_folder, launch, look_at, on_machine, play, press_and_quit }

with scenarios

test "with no number, the unfinished plan that was played last opens" {
  set_time_limit(120s)
  on_machine(() => {
    expect look_at("").title().starts_with("small tent")
    play("small 1", "6a1")
    play("large 1", "8a1")
    play("small 2", "5a1")

    // Looking at a plan isn't playing it.
    window = launch("small 1")
    _ = window.press_on("e5", "\t")
    window.quit()
    screen = look_at("small 1")
    expect screen.cursor() == at("e5") and screen.in_hand() == 4

    expect look_at("").title() == "small tent, plan 2" and look_at("").has("Welcome back.")
    expect look_at("large").title() == "large tent, plan 1"
    dealt = look_at("medium")
    expect dealt.title().starts_with("medium tent") and not dealt.has("Welcome back.")

    play("small 2", "5e3 4c4 3a3")
    latest = launch("")
    expect latest.screen().title() == "large tent, plan 1"
    expect latest.press("n").offers() == ["1 small tent, plan 1, 1 of 3 poles up"]
    expect latest.press("1").title() == "small tent, plan 1" and latest.screen().poles() == "6a1"
    latest.quit()

    expect look_at("small").title() == "small tent, plan 1"
    finished = look_at("small 2")
    expect finished.has("The tent is up!") and not finished.has("Welcome back.")
  })
}

test "n lists five other plans at most, last played first, and their keys open them" {
  on_machine(() => {
    for number in [1, 2, 3, 4, 5, Int.min_value(), 6] {
      press_and_quit("small -- {number}", if number == 4 { "h" } else { "x" })
    }

    play("small 1", "6a1 4b1")
    window = launch("small 6")
    expect window.press("n6").offers() == [
      "1 small tent, plan 1, 2 of 3 poles up",
      "2 small tent, plan -9223372036854775808, 0 of 3 poles up",
      "3 small tent, plan 5, 0 of 3 poles up",
      "4 small tent, plan 4, 0 of 3 poles up",
      "5 small tent, plan 3, 0 of 3 poles up",
    ]
    expect window.press(each("5", "n>n5")).title() == "small tent, plan 3"
    expect window.screen().has("Welcome back.") and window.screen().poles() == ""
    expect window.press("n").offers()[1] == "2 small tent, plan 6, 0 of 3 poles up"
  })
}

test "a new plan has no work that couldn't be read, even in a folder that can't be" {
  on_machine(() => {
    play("small 1", "6a1")
    scenarios.main_host().run_function(() => file_details.chmod("saves", 0))
    window = launch("")
    expect window.screen().message().starts_with("Place every pole")
    expect window.press("ns").message().starts_with("Place every pole")
    window.quit()
  })
}

test "Welcome back stays while I look around, until a refusal or a pole placed where it stands" {
  on_machine(() => {
    play("small 1", "6a1")
    window = launch("small 1")
    expect window.press("v\t").message().starts_with("Welcome back.")
    expect window.press("r").message() == "Nothing to redo."
    expect window.press("^").message().starts_with("Place every pole")
    window.quit()

    again = launch("small 1")
    expect again.screen().message().starts_with("Welcome back.")
    placed = again.press("6")
    expect placed.poles() == "6a1" and placed.message().starts_with("Place every pole")
  })
}

test "starting again wipes all of a plan's work, but only after y" {
  on_machine(() => {
    play("small 2", "5a1")
    window = launch("small 1")
    fresh = window.screen()
    window.put_up("6f2")
    wait(1s)  // for the canvas to rise
    before = window.press("xhh")
    expect window.press("na").has("Start this plan again?")
    expect window.press("1s4\x1b") == before and look_at("small 1").poles() == "6f2"

    expect window.press("nay") == fresh
    _ = window.press(">")
    if each(true, false) { window.quit() } else { window.process.signal(:kill) }
    expect files().size == 1 and look_at("").poles() == "5a1"

    again = launch("small 1")
    expect again.screen() == fresh and again.press("u").message() == "Nothing to undo."
    expect again.press("h").message().starts_with("Hint 1:")
  })
}

test "starting again makes no folder, and nothing fails" {
  on_machine(() => {
    expect not launch("small 1").press("nay").has("Not saved")
    expect not has_folder()
  })
}

test "n backs out of starting again, and ? out of the rules, with nothing changed" {
  on_machine(() => {
    window = launch("small 1")
    _ = window.press("6")
    wait(2s)  // for the canvas to rise
    before = window.screen()
    expect window.press("nan") == before and window.press("??") == before
    window.quit()
    expect look_at("small 1").poles() == "6a1"
  })
}
