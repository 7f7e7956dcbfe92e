// Running commands, and the answers that tests expect of them.
import server/scenarios { CommandResult, main_host, move_clock, run_command }

pub fn set_clock(time: Moment) {
  move_clock(time - main_host().run_function(() => Clock.now()))
}

pub fn run_all(commands: [Text]) {
  for command in commands { expect run_command("site {command}").exit_code == 0 }
}

pub fn status_lines(with_words: Str) -> List<Text> {
  status = run_command("site status")
  expect status.exit_code == 0
  status.stdout.lines().filter(line => line.contains(with_words)).map(line => copy line)
}

pub fn says(text: Str) -> CommandResult { CommandResult { stdout: "{text}\n" } }

pub fn says_lines(lines: [Text]) -> CommandResult { says(lines.join("\n")) }

pub fn refuses(lines: [Text]) -> CommandResult {
  CommandResult { exit_code: 1, stdout: "{lines.join("\n")}\n" }
}

pub fn complains(exit_code: Int, message: Str) -> CommandResult {
  CommandResult { exit_code, stderr: "pileclaim: {message}\n" }
}

pub const opens_ground =
  "The time given would open the ground at once. Check the date, or add --hardened"
