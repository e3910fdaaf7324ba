// These tests run the real main on a simulated machine.
import server/scenarios { HostProcess, Peers, run_command, start_command, write_file }
import ./scene { World, listing, watch }

with scenarios, Peers = World {}

const valid_config = `
  {
    "opens_at": "2027-07-16T08:00:00+07:00", "demand_per_copy": 100,
    "provinces": [{"name": "hue", "demand": 200}, {"name": "lai-chau", "demand": 0}],
    "mirrors": [
      {"name": "a", "url": "https://a.example", "space_bytes": 1000},
      {"name": "b", "url": "https://b.example", "space_bytes": 1000}
    ]
  }
  `

table Mistake     | right: Str      | wrong: Str                   | message: Str {
  no_offset       | "+07:00"        | ""                           | "opens_at"
  bad_name        | "hue"           | "../hue"                     | "lower-case letters"
  unknown_field   | "\"demand\": 0" | "\"demand\": 0, \"size\": 1" | "isn't allowed here"
  same_province   | "lai-chau"      | "hue"                        | "two provinces are named hue"
  same_mirror     | "\"b\""         | "\"a\""                      | "two mirrors are named a"
  same_address    | "b.example"     | "A.example/"                 | "two mirrors are at"
  too_few_mirrors | "200"           | "201"                        | "needs 3 mirrors, and the fleet has 2"
}

test "a config with a mistake is refused" {
  mistake = each(Mistake.all)
  scenarios.run(main, autostart: false, () => {
    write_file("exam/fleet.json", valid_config.replace(mistake.right, mistake.wrong))
    run = run_command("exam")
    expect run.exit_code == 2 and run.stderr.contains(mistake.message)
  })
}

fn with_keeper(opens_in: Duration, story: fn(HostProcess)) {
  scenarios.run(main, autostart: false, settings: ["MIRROR_TOKEN=placeholder"], () => {
    scene.set_up(opens_in)
    story(start_command("exam --replace-after 5s"))
  })
}

test "files are uploaded sealed, and open at the announced time" {
  with_keeper(10s, process => {
    watch(9.9s)
    expect listing("hue") == "0: " and Peers.mirrors.values().sum(one => one.uploads) == 6

    watch(500ms)
    expect listing("hue") == "1: a c d" and listing("son-la") == "1: a b c"

    process.signal(:term)
    expect process.wait_for_exit(1s) == 0 and listing("hue") == "1: a c d"
  })
}
