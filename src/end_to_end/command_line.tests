// Command lines that are incomplete, or only ask for help.
import server/scenarios { run_command }
import ./helpers/commands { complains }
import ./helpers/sites { with_site }

test "a request has to say one thing" with scenarios {
  with_site(() => {
    for words in ["", "A --near B", "A --within 5", "--within 5"] {
      expect run_command("site claim --rig red {words}")
        == complains(2, "claim takes either a pile, or --near and perhaps --within")
    }

    expect run_command("site claim --rig red --near A --within -1").exit_code == 2
  })
}

test "a claim that only prints its help doesn't tell a crew to drill" with scenarios {
  with_site(() => {
    for words in ["--help", "-h --rig red", "B --rig red -h"] {
      reply = run_command("site claim {words}")
      expect reply.exit_code == 2 and reply.stdout.starts_with("usage: pileclaim SITE claim")
    }

    for words in ["--help", "-h", "site poured --help"] {
      reply = run_command(words)
      expect reply.exit_code == if words.starts_with("site") { 2 } else { 0 }
      expect reply.stdout.starts_with("usage: pileclaim")
    }
  })
}

test "a stray -h doesn't pass for a claim or a report" with scenarios {
  command = each("site -h claim B --rig red", "site poured B --rig red --unclaimed -h")
  with_site(() => { expect run_command(command).exit_code == 2 })
}

test "wherever help is asked for, a command that didn't run doesn't exit with 0" with scenarios {
  command = each(
    "site claim B --rig red",
    "site claim --near B --rig red",
    "site bored B --rig red --unclaimed",
    "site poured B --rig red --unclaimed",
    "site untouched B --rig red",
  )

  var words: List<Text> = command.words().map(word => copy word)
  words.insert(each(0..=words.size), each("-h", "--help", "help"))
  with_site(() => { expect run_command(words.join(" ")).exit_code == 2 })
}
