// Races, kills and power cuts.
import sim
import server/scenarios { check_concurrent, main_host, read_file, run_command }

// The first command is paused for longer than the second waits for a lock, so that one may give up.
pub fn check_together(first: Str, second: Str) {
  check_concurrent(first, second, reads: ["site status"], busy: ["try again"])
}

// The test runs once with each of the two as the command that's paused.
pub fn check_both_ways(one: Str, other: Str) {
  if each(false, true) { check_together(one, other) } else { check_together(other, one) }
}

// Kills the command just before this file operation. Returns false if it ended before that one.
fn kill_at(operation: Int, command: Str) -> Bool {
  (_, killed) = sim.pause_at_file_operation(
    operation,
    1h,
    () => run_command(command),
    caller => sim.kill(caller),
  )

  killed is not none
}

// The test runs once for each of the command's file operations, with a kill just before it. The
// command has to end within `limit` operations, so that none is left out.
pub fn kill_at_each_operation(command: Str, limit: Int) {
  operation = each(1..=limit)
  was_killed = kill_at(operation, command)
  if operation == limit { expect not was_killed }
}

// Kills the command as soon as it has put this file in place, before it can sync the folder.
pub fn kill_before_sync(command: Str, file: Str) {
  before = read_file(file)
  for operation in 1..=500 {
    expect kill_at(operation, command)
    if read_file(file) != before { return }
  }

  panic("the command never saved")
}

// The seed picks which unsynced changes survive. With 0, none does.
pub fn cut_power(seed: Int) { main_host().edit_disk(disk => disk.restart(seed)) }
