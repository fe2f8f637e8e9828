// These tests run whole boards on a simulated machine.
import extra/tui
import server/scenarios { HostProcess, becomes_true, read_file, start_command, write_file }
import ./main
import ./samples { checked, dated, production_json, safe_card }

fn start_board() -> HostProcess { start_command("room", has_terminal: true) }

fn expect_to_show(board: HostProcess, text: Str) {
  expect becomes_true(2s, () => {
    var pane = tui.Pane.new(80, 24, 0)
    _ = pane.push(board.terminal_output().bytes)
    pane.frame(0).text().contains(text)
  })
}

test "two boards each lose a drive at once, and both losses survive a power cut" with scenarios {
  scenarios.run(main.main, autostart: false, () => {
    write_file("room/production.json", production_json)
    write_file("room/day.jsonl", dated(safe_card() + [checked("a1", "/tape")], Moment.epoch()))
    boards = [start_board(), start_board()]
    for board in boards { expect_to_show(board, "SAFE TO WIPE") }

    // The card has a copy to spare, so it takes both to withdraw it.
    boards[0].type_text("3ly")
    boards[1].type_text("3\x1b[Bly")
    for board in boards { expect_to_show(board, "clearance withdrawn: A001") }

    scenarios.power_loss()
    expect_to_show(start_board(), "WITHDRAWN")
    expect read_file("room/board.jsonl").map(text => text.lines().size) == 2
  })
}
