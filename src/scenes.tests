// These tests run the real main on a simulated machine, which can lose power or run it twice.
import extra/tui
import server/scenarios { HostProcess, becomes_true, power_loss, set_disk_fault, start_command }
import ./main

fn shows(window: HostProcess, text: Str) -> Bool {
  becomes_true(2s, () => {
    var pane = tui.Pane.new(80, 24, 0)
    _ = pane.push(window.terminal_output().bytes)
    pane.frame(0).text().contains(text)
  })
}

fn open_sample() -> HostProcess {
  window = start_command("hall --sample", has_terminal: true)
  expect shows(window, "3 of 4 pairs protected")
  window
}

test "a change that was shown survives a power cut, and --sample doesn't replace it"
    with scenarios {
  scenarios.run(main.main, autostart: false, () => {
    first = open_sample()
    first.type_text("mAcme Trust\r")
    expect shows(first, "Pair 1: Acme Trust")
    power_loss()
    expect shows(open_sample(), "Pair 1: Acme Trust")
  })
}

test "a power cut during a save leaves the old plan or the new one" with scenarios {
  scenarios.run(main.main, autostart: false, () => {
    first = open_sample()
    set_disk_fault(:slow(10ms), optional: true)
    first.type_text("mAcme Trust\r")
    scenarios.wait(5ms * each(0..24))
    power_loss()
    set_disk_fault(:ok)
    second = open_sample()
    expect shows(second, "Pair 1: Acme Bank") or shows(second, "Pair 1: Acme Trust")
  })
}

test "of two windows that open one hall together, only one gets it" with scenarios {
  scenarios.run(main.main, autostart: false, () => {
    windows = [start_command("hall", has_terminal: true), start_command("hall", has_terminal: true)]
    expect becomes_true(2s, () => windows.any(window => window.exit_code() == 1))
    (winner, loser) = if windows[0].exit_code() is none {
      (windows[0], windows[1])
    } else {
      (windows[1], windows[0])
    }

    expect (loser.stderr() + loser.terminal_output()).contains("open in another window")
    winner.type_text("rq")
    expect winner.wait_for_exit(2s) == 0
    expect shows(start_command("hall", has_terminal: true), "Rack 01")
  })
}

test "a hall whose plan is replaced refuses changes until it's reopened" with scenarios {
  scenarios.run(main.main, autostart: false, () => {
    first = open_sample()
    ours = scenarios.read_file("hall/plan.json") else panic("it's saved at the start")
    theirs = ours.replace("Acme Bank", "Acme Trust")
    scenarios.write_file("hall/plan.json", theirs)
    first.type_text("r")
    expect shows(first, "Quit and reopen")
    first.type_text("q")
    expect first.wait_for_exit(2s) == 0 and scenarios.read_file("hall/plan.json") == theirs

    second = open_sample()
    second.type_text("r")
    expect shows(second, "Pair 1: Acme Trust") and shows(second, "is at A1")
  })
}

test "a Left arrow that a slow link splits removes nothing" with scenarios {
  scenarios.run(main.main, autostart: false, () => {
    window = open_sample()
    saved = scenarios.read_file("hall/plan.json")
    window.type_text("N\x1b")
    scenarios.wait(100ms)
    window.type_text("[D")
    expect shows(window, "Remove pair 4, for Delta Freight?")
    window.type_text("nq")
    expect window.wait_for_exit(2s) == 0 and scenarios.read_file("hall/plan.json") == saved
  })
}

// What a window that has ended left on its terminal.
fn left_behind(window: HostProcess) -> Text {
  var pane = tui.Pane.new(200, 24, 0)
  _ = pane.push(window.terminal_output().bytes)
  pane.frame(0).text().trim()
}

test "a failed save is left on the terminal when she quits at once, and a good one isn't"
    with scenarios {
  scenarios.run(main.main, autostart: false, () => {
    first = open_sample()
    ours = scenarios.read_file("hall/plan.json") else panic("it's saved at the start")
    scenarios.write_file("hall/plan.json", "{ours}\n")
    first.type_text("rq")
    expect first.wait_for_exit(2s) == 0
    expect left_behind(first)
      == "Not done, because it couldn't be saved: plan.json was replaced. Quit and reopen."

    second = open_sample()
    second.type_text("rq")
    expect second.wait_for_exit(2s) == 0 and left_behind(second) == ""
    expect shows(open_sample(), "Rack 18, panel")
  })
}

test "however she leaves, a warning that's showing is left on the terminal, and nothing else is"
    with scenarios {
  scenarios.run(main.main, autostart: false, () => {
    window = open_sample()
    (keys, left) = each(
      ("Ns\t\t\t\t2\rl", "Changed the settings. No longer protected: pair 1."),
      ("pNDy", "Removed pair 4. Take back the printed sheet: pair 4."),
      ("pNDy\x1b", ""),
      ("pNDyr", ""),
      ("R", ""),
    )
    window.type_text(keys)
    scenarios.wait(1s)
    status = each(0, 130, 143)
    if status == 143 {
      window.signal(:term)
    } else {
      window.type_text(if status == 0 { "q" } else { "\x03" })
    }

    expect window.wait_for_exit(2s) == status and left_behind(window) == left
  })
}
