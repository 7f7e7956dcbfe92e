// What a site's files hold, and what happens when they're damaged.
import server/scenarios { read_file, remove_file, run_command, write_file }
import ./helpers/commands { complains, run_all }
import ./helpers/sites {
  SavedPile, init_command, revise_command, with_revision_ahead, with_saved_site, with_sheets,
  with_site,
}

test "a save changes one pile, and not another at the same place" with scenarios {
  with_sheets(() => {
    write_file("piles.csv", "name,x,y\nA,1,1\nB,1,1\nC,1,1\n")
    expect run_command(init_command).exit_code == 0
    run_all([
      "poured A --rig blue --unclaimed --ended 2027-01-01T00:00:00.000001Z",
      "claim B --rig red",
    ])

    saved = read_file("site/squares/0_0.json") else panic("init made it")
    center = `"center":{"x":1.000000,"y":1.000000}`
    states: List<(Text, Text)> = [
      ("A", `{"is":"poured","rig":"blue","ended":"2027-01-01T00:00:00.000001Z"}`),
      ("B", `{"is":"claimed","rig":"red","since":"2027-01-15T12:00:00.000Z"}`),
      ("C", `{"is":"planned"}`),
    ]

    records = states.map(((name, state)) => {
      "\{\"pile\":\{\"name\":\"{name}\",{center}},\"state\":{state}}"
    })

    expect saved.words().list().join("") == "\{\"positions\":[{records.join(",")}]}"
  })
}

test "a damaged square is never taken for clear ground" with scenarios {
  with_site(() => {
    file = "site/squares/0_0.json"
    write_file(file, read_file("site/squares/1_0.json") else panic("init made it"))
    expect run_command("site status")
      == complains(3, "{file} is damaged: its piles aren't the ones in the plan")
    write_file(file, "")
    expect run_command("site status").stderr.starts_with("pileclaim: {file} is damaged")
    remove_file(file)
    expect run_command("site status") == complains(3, "{file}: no such file or folder")
  })
}

test "a square that has lost its piles stops a claim in the next one" with scenarios {
  piles = [SavedPile { name: "W1", x: 0 }, SavedPile { name: "W2", x: 9 }]
  with_saved_site(piles, last_hours: 87_600, () => {
    file = "site/squares/0_0.json"
    write_file(file, `{"positions": []}`)
    expect run_command("site claim W2 --rig blue")
      == complains(3, "{file} is damaged: its piles aren't the ones in the plan")
  })
}

test "a damaged plan stops every command" with scenarios {
  command = each("status", "claim E --rig red", "poured E --rig red --unclaimed")
  with_site(() => {
    file = "site/plan.json"
    saved = read_file(file) else panic("init made it")
    write_file(file, saved.replace(`"B"`, `"A"`))
    expect run_command("site {command}") == complains(3, "{file} is damaged: it lists A twice")
    write_file(file, saved[..saved.size / 2])
    reply = run_command("site {command}")
    expect reply.exit_code == 3 and reply.stderr.starts_with("pileclaim: {file} is damaged")
  })
}

test "a revised site's missing square is damage" with scenarios {
  command = each("site status", "site claim E --rig blue", revise_command)
  with_revision_ahead(() => {
    expect run_command(revise_command).exit_code == 0
    remove_file("site/squares-rev1/0_0.json")
    expect run_command(command)
      == complains(3, "site/squares-rev1/0_0.json: no such file or folder")
  })
}

test "a command for a folder that isn't a site says so, and makes nothing there" with scenarios {
  with_sheets(() => {
    write_file("site/locks/other", "")
    expect run_command("site claim B --rig red")
      == complains(3, "site/plan.json: no such file or folder")
    expect read_file("site/locks/queue") is none
  })
}
