// These tests run the real main on a simulated machine.
import server/scenarios {
  Behavior, FakeResponse, HostProcess, Peers, move_clock, read_file, run_command, set_peer,
  set_peer_behavior, start_command, wait, write_file,
}
import ./fake_mirrors { FakeMirror }
import ./mishaps { Event, Mishap, Ordeal }
import ./scene { Shape, World, listed_mirrors, listing, watch }

with scenarios, Peers = World {}

const valid_config = `
  {
    "opens_at": "2027-07-16T08:00:00+07:00", "demand_per_copy": 100,
    "provinces": [{"name": "hue", "demand": 200}, {"name": "lai-chau", "demand": 0}],
    "mirrors": [
      {"name": "a", "url": "https://a.example", "space_bytes": 1000},
      {"name": "b", "url": "https://b.example", "space_bytes": 1000}
    ]
  }
  `

table Mistake     | right: Str      | wrong: Str                   | message: Str {
  no_offset       | "+07:00"        | ""                           | "opens_at"
  bad_name        | "hue"           | "../hue"                     | "lower-case letters"
  unknown_field   | "\"demand\": 0" | "\"demand\": 0, \"size\": 1" | "isn't allowed here"
  same_province   | "lai-chau"      | "hue"                        | "two provinces are named hue"
  same_mirror     | "\"b\""         | "\"a\""                      | "two mirrors are named a"
  same_address    | "b.example"     | "A.example/"                 | "two mirrors are at"
  too_few_mirrors | "200"           | "201"                        | "needs 3 mirrors, and the fleet has 2"
}

test "a config with a mistake is refused" {
  mistake = each(Mistake.all)
  scenarios.run(main, autostart: false, () => {
    write_file("exam/fleet.json", valid_config.replace(mistake.right, mistake.wrong))
    run = run_command("exam")
    expect run.exit_code == 2 and run.stderr.contains(mistake.message)
  })
}

// ## Opening

const arguments = "exam --replace-after 5s"

// Starts a keeper that has no files yet.
fn with_fleet(shape: Shape, opens_in: Duration, story: fn(HostProcess)) {
  scenarios.run(main, autostart: false, settings: ["MIRROR_TOKEN=placeholder"], () => {
    scene.set_up(shape, opens_in)
    story(start_command(arguments))
  })
}

fn with_keeper(opens_in: Duration, shape: Shape, story: fn(HostProcess)) {
  with_fleet(shape, opens_in, process => {
    scene.drop_in("hue", 1)
    scene.drop_in("son-la", 1)
    story(process)
  })
}

test "files are uploaded sealed, and open at the announced time" {
  with_keeper(10s, :usual, process => {
    watch(9.9s)
    expect listing("hue") == "0: " and Peers.mirrors.values().sum(one => one.uploads) == 6

    watch(500ms)
    expect listing("hue") == "1: a c d" and listing("son-la") == "1: a b c"

    process.signal(:term)
    expect process.wait_for_exit(1s) == 0 and listing("hue") == "1: a c d"
  })
}

// Starts when both provinces are open: hue on a, c and d, and son-la on a, b and c.
fn with_open_results(story: fn(HostProcess)) {
  with_keeper(0s, :usual, process => {
    watch(5s)
    expect listing("hue") == "1: a c d" and listing("son-la") == "1: a b c"
    story(process)
  })
}

test "a clock that's set back holds the opening back too" {
  with_keeper(10s, :usual, _ => {
    watch(9s)
    move_clock(-5s)
    watch(5s)
    expect listing("hue") == "0: "
    watch(2s)
    expect listing("hue") == "1: a c d"
  })
}

test "a province stays sealed past the hour until it has enough copies" {
  with_keeper(0s, :usual, _ => {
    for name in ["b", "c", "d"] { set_peer(name, :down) }
    watch(15s)
    expect listing("hue") == "0: " and Peers.mirrors["a"].open_edition("hue") is none

    set_peer("b", :ok)
    watch(6s)
    expect listing("hue") == "1: a b"
  })
}

test "a mirror that has two addresses counts as one" {
  with_keeper(0s, :usual, process => {
    Peers.aliases["b"] = "a"
    for name in ["c", "d"] { set_peer(name, :down) }
    watch(20s)
    expect listing("hue") == "0: " and Peers.mirrors["a"].open_edition("hue") is none
    expect process.stderr().contains("is the same mirror as")

    // It still does its share, under one of its names.
    set_peer("c", :ok)
    watch(10s)
    expect listed_mirrors("hue").size == 2

    scene.drop_in("hue", 2)
    watch(15s)
    expect listing("hue").starts_with("2:") and listed_mirrors("hue").size == 2
  })
}

// ## Repairs

test "a restarted mirror is unlisted until its samples have been checked" {
  with_open_results(_ => {
    Peers.mirrors["a"].boots += 1
    set_peer_behavior("a", Behavior { path: "/results", delay: 1s })
    watch(1.2s)
    for _ in 0..15 {
      expect listing("hue") == "1: c d" and listing("son-la") == "1: b c"
      watch(100ms)
    }

    watch(2s)
    expect listing("hue") == "1: a c d" and Peers.mirrors["a"].uploads == 2
    expect scene.saved_table().provinces["hue"].mirrors[0].boot == "a-2"
  })
}

test "a mirror that comes back empty is loaded again" {
  with_open_results(_ => {
    Peers.mirrors["a"] = FakeMirror { name: "a", boots: 2 }
    watch(1.2s)
    expect listing("hue") == "1: c d"
    watch(5s)
    expect listing("hue") == "1: a c d" and listing("son-la") == "1: a b c"
  })
}

test "a copy that gives wrong answers is unlisted and replaced" {
  with_open_results(_ => {
    Peers.mirrors["d"].copies[0].content = "1,hue,0\n2,hue,0"
    watch(1.2s)
    expect listing("hue") == "1: a c"
    watch(6s)
    expect listing("hue") == "1: a c d" and Peers.mirrors["d"].uploads == 2
  })
}

test "a wrong copy is unlisted at once, even if the rest of its mirror's check is slow" {
  with_open_results(_ => {
    for edit one in Peers.mirrors["a"].copies {
      if one.held.province == "hue" { one.content = "" }
    }

    set_peer_behavior("a", Behavior { path: "/results/son-la", delay: 1.5s })
    watch(1.2s)
    expect listing("hue") == "1: c d" and listing("son-la") == "1: a b c"
  })
}

test "a mirror that hangs up on one copy's lookups stays listed for its other province" {
  with_open_results(_ => {
    set_peer_behavior("a", Behavior { path: "/results/hue", response: :drop })
    watch(3s)
    expect listing("hue") == "1: c d" and listing("son-la") == "1: a b c"
  })
}

test "however a copy's lookups break down, it alone is unlisted, and it's uploaded again" {
  set_time_limit(120s)
  breakdown = each(
    FakeResponse { status: each(0, 204, 302, 400, 403, 414, 500, 502, 504) },
    FakeResponse { status: each(200, 404), body: each("<html>", "\{\}") },
    FakeResponse { delay_ms: 60_000 },
  )

  // Edition 1 is open, and edition 2 is a correction that's still sealed.
  edition = each(1, 2)
  with_open_results(_ => {
    if edition == 2 { scene.drop_in("hue", 2) }
    while not Peers.mirrors["a"].copies.any(one => one.is_of("hue", edition)) { watch(100ms) }
    for edit one in Peers.mirrors["a"].copies {
      if one.is_of("hue", edition) { one.breakdown = breakdown }
    }

    for _ in 0..300 {
      watch(100ms)
      expect listing("son-la") == "1: a b c"
    }

    expect_fully_served(edition)
    expect Peers.mirrors["a"].copies.all(one => one.breakdown is none)
  })
}

test "a lost mirror's copies move, and are cleared from it when it returns" {
  failure: scenarios.PeerResponse = each(:down, :stall, :status(503))
  with_open_results(_ => {
    set_peer("d", failure)
    watch(5.5s)
    expect listing("hue") == "1: a c"
    watch(10s)
    expect listing("hue") == "1: a b c"

    set_peer("d", :ok)
    watch(8s)
    expect listing("hue") == "1: a b c" and Peers.mirrors["d"].copies.is_empty()
  })
}

test "a mirror that's up but keeps no uploads is replaced" {
  status = each(507, 200)
  with_keeper(0s, :usual, _ => {
    set_peer_behavior("d", Behavior { path: "/copies", response: :status(status) })
    watch(15s)
    expect listing("hue") == "1: a b c"
  })
}

test "two mirrors whose uploads hang don't pass a province back and forth" {
  set_time_limit(120s)
  with_fleet(:single, 0s, _ => {
    for name in ["a", "b"] {
      set_peer_behavior(name, Behavior { path: "/copies", response: :stall })
    }

    // Each takes three uploads of 30 seconds to be given up on.
    scene.drop_in("hue", 1)
    watch(200s)
    expect listing("hue") == "1: c"
  })
}

test "a mirror that reports an absurd list of copies is unlisted, and harms no other" {
  held = `{"province":"hue","edition":9,"sha256":"","bytes":1099511627776,"is_open":false}`
  body = `{"boot":"b","ticket":"t","copies":[` + (held + ",").repeat(70_000) + held + "]\}"
  with_open_results(process => {
    set_peer_behavior("d", Behavior { body })
    watch(2.5s)
    expect listing("hue") == "1: a c" and process.exit_code() is none
  })
}

// ## Corrections

test "a correction reaches every mirror, and the province is never without one" {
  with_open_results(_ => {
    scene.drop_in("hue", 2)
    for _ in 0..150 {
      watch(100ms)
      expect not listing("hue").ends_with(" ")
    }

    expect listing("hue") == "2: a c d" and listing("son-la") == "1: a b c"
    expect Peers.mirrors["d"].copies.size == 1
  })
}

test "a file that's numbered in nanoseconds doesn't block later corrections" {
  with_open_results(process => {
    scene.drop_in("hue", 1_800_000_000_000_000_000)
    watch(2s)
    scene.drop_in("hue", 2)
    watch(15s)
    expect listing("hue") == "2: a c d"
    expect process.stderr().contains("hue.1800000000000000000.csv: refused")
  })
}

test "a second correction may overtake the first at any point" {
  gap = 1s * each(0..10)
  with_open_results(_ => {
    scene.drop_in("hue", 2)
    watch(gap)
    scene.drop_in("hue", 10)
    for _ in 0..160 {
      watch(100ms)
      expect not listing("hue").ends_with(" ")
    }

    expect listing("hue") == "10: a c d"
  })
}

test "a mirror that missed a correction isn't listed, even when it's the only one left" {
  with_open_results(_ => {
    set_peer("d", :down)
    scene.drop_in("hue", 2)
    watch(15s)

    for name in ["a", "b", "c"] { set_peer(name, :down) }
    watch(1.5s)
    expect listing("hue") == "2: " and Peers.mirrors["d"].open_edition("hue") == 1

    // It gets the province back once the others have been given up on.
    set_peer("d", :ok)
    watch(8s)
    expect listing("hue") == "2: d"
  })
}

test "an unseal that arrives late can't change a mirror that's listed again" {
  with_open_results(process => {
    for name in ["a", "c", "d"] {
      late = Behavior { path: "/copies/hue/2/unseal", response: :late(20s) }
      set_peer_behavior(name, late, optional: true)
    }

    scene.drop_in("hue", 2)
    watch(40s)
    expect process.stderr().contains("edition 2: failed") and listing("hue").starts_with("1:")
  })
}

// ## Fleets of other shapes

test "in any fleet, a province opens with its last needed mirror, and no sooner" {
  shape = each(Shape.all.filter(one => one is not :cramped))
  with_keeper(0s, shape, _ => {
    missing = scene.mirror_names[shape.hue - 1..]
    for name in missing { set_peer(name, :down) }
    watch(12s)
    expect listing("hue") == "0: "
    expect Peers.mirrors.all((_, mirror) => mirror.open_edition("hue") is none)

    set_peer(missing[0], :ok)
    watch(8s)
    expect listing("hue") == "1: " + scene.mirror_names[..shape.hue].join(" ")
  })
}

test "in any fleet, a correction is finished while enough mirrors, or half, keep serving" {
  shape = each(Shape.all)
  with_keeper(0s, shape, _ => {
    watch(6s)
    expect_fully_served(1)

    scene.drop_in("hue", 2)
    for _ in 0..150 {
      watch(100ms)
      expect listed_mirrors("hue").size >= min(shape.hue, shape.full_strength("hue") / 2)
    }

    expect_fully_served(2)
  })
}

test "in any fleet with a mirror to spare, a lost mirror's copy is replaced" {
  shape: Shape = each(:single, :single_with_spare, :no_spares)
  with_keeper(0s, shape, _ => {
    watch(6s)
    lost = listed_mirrors("hue")[0]
    set_peer(lost, :down)
    watch(15s)
    expect not listed_mirrors("hue").has(lost)
    expect_fully_served(1)
  })
}

test "in a cramped fleet, a late file takes the place of a spare that's in use" {
  with_fleet(:cramped, 0s, _ => {
    scene.drop_in("hue", 1)
    watch(6s)
    expect listing("hue") == "1: a b c"

    scene.drop_in("son-la", 1)
    for _ in 0..120 {
      watch(100ms)
      expect listed_mirrors("hue").size >= 2
    }

    expect_fully_served(1)
  })
}

// ## The keeper's own failures

test "restarting the keeper neither empties the table nor moves a file" {
  with_open_results(process => {
    _ = restart(process)
    for _ in 0..50 {
      watch(100ms)
      expect listing("hue") == "1: a c d" and listing("son-la") == "1: a b c"
    }

    expect Peers.mirrors.values().sum(one => one.uploads) == 6
  })
}

fn restart(process: HostProcess) -> HostProcess {
  process.signal(:kill)
  _ = process.wait_for_exit(1s)
  start_command(arguments)
}

test "no listed mirror is changed while the table can't be saved" {
  with_open_results(process => {
    // Slow uploads leave time to fill the disk after the correction is accepted, and before any
    // mirror is withdrawn for it.
    for name in ["a", "c", "d"] {
      set_peer_behavior(name, Behavior { path: "/copies", delay: 1s })
    }

    scene.drop_in("hue", 2)
    watch(1.1s)
    scenarios.set_disk_fault(:full)
    watch(15s)
    expect listing("hue") == "1: a c d" and process.stderr().contains("is out of date")

    for name in ["a", "c", "d"] { set_peer(name, :ok) }
    scenarios.set_disk_fault(:ok)
    watch(10s)
    expect listing("hue") == "2: a c d"
  })
}

test "a second keeper refuses to start" {
  with_open_results(_ => {
    second = run_command(arguments)
    expect second.exit_code == 1 and second.stderr.contains("another keeper")
  })
}

test "a keeper with damaged state refuses to start" {
  file = each("routing.json", "editions/hue.1.csv")
  with_open_results(process => {
    write_file("exam/state/{file}", "candidate,")
    next = restart(process)
    expect next.wait_for_exit(1s) == 1 and next.stderr().contains("is damaged")
  })
}

test "a mark that changes in the keeper's saved file doesn't reach the mirrors" {
  with_open_results(process => {
    path = "exam/state/editions/hue.1.csv"
    saved = read_file(path) else panic("it was accepted")
    write_file(path, saved.replace("1.25", "0.25"))
    next = restart(process)
    wait(10s)
    expect Peers.mirrors["a"].copies.all(one => one.is_intact())
    expect next.exit_code() == 1 and next.stderr().contains("is damaged")
  })
}

test "whatever fails around the opening, it isn't early, and it happens" {
  set_time_limit(120s)
  with_keeper(4s, :usual, process => {
    simulate(() => watch(5s))
    _ = restart(process)
    watch(25s)
    expect_fully_served(1)
  })
}

test "whatever fails during a correction, the rules hold, and it's finished" {
  set_time_limit(120s)
  with_open_results(process => {
    scene.drop_in("hue", 2)
    simulate(() => watch(11s))
    _ = restart(process)
    watch(25s)
    expect_fully_served(2)
  })
}

fn expect_fully_served(edition: Int) {
  routes = scene.saved_table()
  expect routes.edition("hue") == edition and routes.edition("son-la") == 1
  for province, route in routes.provinces {
    expect route.mirrors.size == Peers.shape.full_strength(province)
    for entry in route.mirrors {
      mirror = Peers.mirrors[entry.name]
      expect entry.boot == mirror.boot()
      expect mirror.copies.any(one => one.content.contains("{province},{route.edition}.25"))
    }
  }
}

type Story = List<(Event, u8)> where it.size <= 16

test "the rules hold through any run of mishaps, and the fleet recovers" (story: Story) {
  set_time_limit(120s)
  live_through(story, :usual)
}

test "they hold in a fleet of any shape" (story: Story, shape: Shape) {
  set_time_limit(120s)
  live_through(story, shape)
}

test "a listed mirror that restarts or goes wrong is unlisted in time, and comes back" {
  mishap: Mishap = each(:restarts, :is_wiped, :rots, :gives_wrong_marks)
  lead_up: Event = each(:correction, :keeper_killed, :mirror(:a, :is_slow), :mirror(:a, :is_flaky))
  live_through([(:mirror(:a, :recovers), 250), (lead_up, 50), (:mirror(:a, mishap), 250)], :usual)
}

fn live_through(story: Story, shape: Shape) {
  with_keeper(6s, shape, first => {
    var process = first, edition = 1, ordeal = Ordeal()
    for (event, pause) in story {
      match event {
        :mirror(victim, mishap) => ordeal.befall(victim.name, mishap)
        :correction => {
          edition += 1
          scene.drop_in("hue", edition)
        }
        :keeper_killed => {
          process = restart(process)
          ordeal.note_new_keeper()
        }
      }

      ordeal.watch(30ms * Int(pause))
    }

    for name in scene.mirror_names { ordeal.befall(name, :recovers) }
    ordeal.watch(45s)
    expect_fully_served(edition)
  })
}
