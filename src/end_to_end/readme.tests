// The example in README.md, run as it's written there.
import server/scenarios { run_command }
import ../main { with_files }
import ../samples { noon }
import ./helpers/commands { set_clock }

const readme: Str = embed "../../README.md"
const piles: [u8] = embed "../../example/piles.csv"
const spacing: [u8] = embed "../../example/spacing.csv"

const indent = "    "
const prompt = "$ ./pileclaim "

test "each command in the README gives the answer that's shown below it" with scenarios {
  sessions = readme.split_text("\n\n").filter(block => block.starts_with(indent + prompt))
  expect not sessions.is_empty()
  with_files([("piles.csv", piles), ("spacing.csv", spacing)], () => {
    for session in sessions {
      var printed = List<Text>()
      for line in session.lines() {
        command = line.strip_prefix(indent + prompt) else continue
        set_clock(noon - 500ms)  // A time is printed rounded up.
        printed.push(line)
        for answer in run_command(command).stdout.lines() { printed.push(indent + answer) }
      }

      expect printed.join("\n") == session
    }
  })
}
