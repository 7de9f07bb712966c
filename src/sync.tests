// These tests run the real main as a process that can be paused at any of its file operations.
import sim
import server/scenarios { becomes_true, read_file, start_command, write_file }
import ./main

// Replaces the design twice: before she changes hers and quits, and then at that file operation.
// Returns whether the second file is kept, or none if the program had ended by then.
fn keeps_arrival_at(operation: Int) -> Bool? {
  game = "game{operation}"
  write_file("{game}/cards.csv", "title\nImp\n")
  program = start_command(game, has_terminal: true)
  expect becomes_true(1s, () => read_file("{game}/template.json") is not none)
  write_file("{game}/template.json", "first")
  (_, arrived) = sim.pause_at_file_operation(
    operation,
    1m,
    () => {
      program.type_text("jq")
      program.wait_for_exit(5s)
    },
    _ => write_file("{game}/template.json", "second"),
  )

  if arrived is none { return none }
  ["", "-001"].any(suffix => read_file("{game}/template{suffix}.json") == "second")
}

test "a file that arrives during a save is kept, up to the last instant" with scenarios {
  scenarios.run(main.main, autostart: false, () => {
    var outcomes = List<Bool>()
    while keeps_arrival_at(outcomes.size + 1) is some(is_kept) { outcomes.push(is_kept) }

    // replace_if_unchanged takes five operations from its last look to its rename, and none of them
    // waits for the disk.
    first_lost = outcomes.find(false) else outcomes.size
    expect first_lost > 10 and not outcomes[min(first_lost + 5, outcomes.size)..].has(false)
  })
}
