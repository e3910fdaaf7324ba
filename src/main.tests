// These tests run the real main on a simulated machine.
import server/scenarios {
  Behavior, HostProcess, Peers, move_clock, run_command, set_peer, set_peer_behavior, start_command,
  wait, write_file,
}
import ./fake_mirrors { FakeMirror }
import ./scene { World, listing, watch }

with scenarios, Peers = World {}

const valid_config = `
  {
    "opens_at": "2027-07-16T08:00:00+07:00", "demand_per_copy": 100,
    "provinces": [{"name": "hue", "demand": 200}, {"name": "lai-chau", "demand": 0}],
    "mirrors": [
      {"name": "a", "url": "https://a.example", "space_bytes": 1000},
      {"name": "b", "url": "https://b.example", "space_bytes": 1000}
    ]
  }
  `

table Mistake     | right: Str      | wrong: Str                   | message: Str {
  no_offset       | "+07:00"        | ""                           | "opens_at"
  bad_name        | "hue"           | "../hue"                     | "lower-case letters"
  unknown_field   | "\"demand\": 0" | "\"demand\": 0, \"size\": 1" | "isn't allowed here"
  same_province   | "lai-chau"      | "hue"                        | "two provinces are named hue"
  same_mirror     | "\"b\""         | "\"a\""                      | "two mirrors are named a"
  same_address    | "b.example"     | "A.example/"                 | "two mirrors are at"
  too_few_mirrors | "200"           | "201"                        | "needs 3 mirrors, and the fleet has 2"
}

test "a config with a mistake is refused" {
  mistake = each(Mistake.all)
  scenarios.run(main, autostart: false, () => {
    write_file("exam/fleet.json", valid_config.replace(mistake.right, mistake.wrong))
    run = run_command("exam")
    expect run.exit_code == 2 and run.stderr.contains(mistake.message)
  })
}

fn with_keeper(opens_in: Duration, story: fn(HostProcess)) {
  scenarios.run(main, autostart: false, settings: ["MIRROR_TOKEN=placeholder"], () => {
    scene.set_up(opens_in)
    story(start_command("exam --replace-after 5s"))
  })
}

test "files are uploaded sealed, and open at the announced time" {
  with_keeper(10s, process => {
    watch(9.9s)
    expect listing("hue") == "0: " and Peers.mirrors.values().sum(one => one.uploads) == 6

    watch(500ms)
    expect listing("hue") == "1: a c d" and listing("son-la") == "1: a b c"

    process.signal(:term)
    expect process.wait_for_exit(1s) == 0 and listing("hue") == "1: a c d"
  })
}

// Starts when both provinces are open: hue on a, c and d, and son-la on a, b and c.
fn with_open_results(story: fn(HostProcess)) {
  with_keeper(0s, process => {
    watch(5s)
    expect listing("hue") == "1: a c d" and listing("son-la") == "1: a b c"
    story(process)
  })
}

test "a clock that's set back holds the opening back too" {
  with_keeper(10s, _ => {
    watch(9s)
    move_clock(-5s)
    watch(5s)
    expect listing("hue") == "0: "
    watch(2s)
    expect listing("hue") == "1: a c d"
  })
}

test "a province stays sealed past the hour until it has enough copies" {
  with_keeper(0s, _ => {
    for name in ["b", "c", "d"] { set_peer(name, :down) }
    watch(15s)
    expect listing("hue") == "0: " and Peers.mirrors["a"].open_edition("hue") is none

    set_peer("b", :ok)
    watch(6s)
    expect listing("hue") == "1: a b"
  })
}

// ## Repairs

test "a restarted mirror is unlisted until its samples have been checked" {
  with_open_results(_ => {
    Peers.mirrors["a"].boots += 1
    set_peer_behavior("a", Behavior { path: "/results", delay: 1s })
    watch(1.2s)
    for _ in 0..15 {
      expect listing("hue") == "1: c d" and listing("son-la") == "1: b c"
      watch(100ms)
    }

    watch(2s)
    expect listing("hue") == "1: a c d" and Peers.mirrors["a"].uploads == 2
    expect scene.saved_table().provinces["hue"].mirrors[0].boot == "boot-2"
  })
}

test "a mirror that comes back empty is loaded again" {
  with_open_results(_ => {
    Peers.mirrors["a"] = FakeMirror { boots: 2 }
    watch(1.2s)
    expect listing("hue") == "1: c d"
    watch(5s)
    expect listing("hue") == "1: a c d" and listing("son-la") == "1: a b c"
  })
}

test "a copy that gives wrong answers is unlisted and replaced" {
  with_open_results(_ => {
    Peers.mirrors["d"].copies[0].content = "1,hue,0\n2,hue,0"
    watch(1.2s)
    expect listing("hue") == "1: a c"
    watch(6s)
    expect listing("hue") == "1: a c d" and Peers.mirrors["d"].uploads == 2
  })
}

test "a lost mirror's copies move, and are cleared from it when it returns" {
  failure: scenarios.PeerResponse = each(:down, :stall, :status(503))
  with_open_results(_ => {
    set_peer("d", failure)
    watch(5.5s)
    expect listing("hue") == "1: a c"
    watch(10s)
    expect listing("hue") == "1: a b c"

    set_peer("d", :ok)
    watch(8s)
    expect listing("hue") == "1: a b c" and Peers.mirrors["d"].copies.is_empty()
  })
}

test "a mirror that's up but keeps no uploads is replaced" {
  status = each(507, 200)
  with_keeper(0s, _ => {
    set_peer_behavior("d", Behavior { path: "/copies", response: :status(status) })
    watch(15s)
    expect listing("hue") == "1: a b c"
  })
}

// ## Corrections

test "a correction reaches every mirror, and the province is never without one" {
  with_open_results(_ => {
    scene.drop_in("hue", 2)
    for _ in 0..150 {
      watch(100ms)
      expect not listing("hue").ends_with(" ")
    }

    expect listing("hue") == "2: a c d" and listing("son-la") == "1: a b c"
    expect Peers.mirrors["d"].copies.size == 1
  })
}

test "a second correction may overtake the first at any point" {
  gap = 1s * each(0..10)
  with_open_results(_ => {
    scene.drop_in("hue", 2)
    watch(gap)
    scene.drop_in("hue", 10)
    for _ in 0..160 {
      watch(100ms)
      expect not listing("hue").ends_with(" ")
    }

    expect listing("hue") == "10: a c d"
  })
}

test "a mirror that missed a correction isn't listed, even when it's the only one left" {
  with_open_results(_ => {
    set_peer("d", :down)
    scene.drop_in("hue", 2)
    watch(15s)

    for name in ["a", "b", "c"] { set_peer(name, :down) }
    watch(1.5s)
    expect listing("hue") == "2: " and Peers.mirrors["d"].open_edition("hue") == 1

    // It gets the province back once the others have been given up on.
    set_peer("d", :ok)
    watch(8s)
    expect listing("hue") == "2: d"
  })
}
