// These tests run whole boards on a simulated machine.
import extra/tui
import server/scenarios {
  HostProcess, becomes_true, consistently, read_file, remove_file, start_command, write_file,
}
import ./main
import ./samples { checked, dated, failed, production_json, safe_card }

fn start_board() -> HostProcess { start_command("room", has_terminal: true) }

fn expect_to_show(board: HostProcess, text: Str) {
  expect becomes_true(2s, () => {
    var pane = tui.Pane.new(80, 24, 0)
    _ = pane.push(board.terminal_output().bytes)
    pane.frame(0).text().contains(text)
  })
}

test "two boards each lose a drive at once, and both losses survive a power cut" with scenarios {
  scenarios.run(main.main, autostart: false, () => {
    write_file("room/production.json", production_json)
    write_file("room/day.jsonl", dated(safe_card() + [checked("a1", "/tape")], Moment.epoch()))
    boards = [start_board(), start_board()]
    for board in boards { expect_to_show(board, "SAFE TO WIPE") }

    // The card has a copy to spare, so it takes both to withdraw it.
    boards[0].type_text("3ly")
    boards[1].type_text("3\x1b[Bly")
    for board in boards { expect_to_show(board, "clearance withdrawn: A001") }

    scenarios.power_loss()
    expect_to_show(start_board(), "WITHDRAWN")
    expect read_file("room/board.jsonl").map(text => samples.count_keys(text)) == 2
  })
}

test "two boards that miss the same log share one problem, and then write nothing" with scenarios {
  scenarios.run(main.main, autostart: false, () => {
    write_file("room/production.json", production_json)
    write_file("room/day.jsonl", dated(safe_card(), Moment.epoch()))
    write_file("room/checks.jsonl", dated([failed("a1", "/raid")], Moment.epoch()))
    boards = [start_board(), start_board()]
    for board in boards { expect_to_show(board, "WITHDRAWN") }
    remove_file("room/checks.jsonl")
    for board in boards { expect_to_show(board, "dealt with 1 problem.") }
    written = read_file("room/board.jsonl")
    expect consistently(3s, () => read_file("room/board.jsonl") == written)

    scenarios.power_loss()
    restarted = [start_board(), start_board()]
    for board in restarted { expect_to_show(board, "ON HOLD") }
    restarted[0].type_text("4dy1")
    for board in restarted { expect_to_show(board, "SAFE TO WIPE") }
  })
}
