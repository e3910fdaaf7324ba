// A keeper with four fake mirrors and two provinces, and the rules that are checked as it runs.
import json
import server/scenarios {
  FakeResponse, PeerRequest, Peers, peer_address, read_file, wait, write_file,
}
import ./fake_mirrors { FakeMirror }
import ./routing { Table }

with scenarios, Peers = World {}

pub const mirror_names: List<Text> = ["a", "b", "c", "d"]
const default_drain = 2s

// The fleets that the tests use. `hue` and `son_la` are the copies that each needs to open.
pub table Shape     | hue: Int | son_la: Int | spares: Int | space_bytes: Size {
  usual             | 2        | 2           | 1           | 999
  single            | 1        | 1           | 0           | 999
  single_with_spare | 1        | 1           | 1           | 999
  no_spares         | 2        | 2           | 0           | 999
  busy              | 3        | 1           | 1           | 999
  everywhere        | 4        | 3           | 0           | 999
  // Each mirror has room for just one province, so no spare fits.
  cramped           | 2        | 2           | 1           | 140
}

pub fn Shape.needed(self, province: Str) -> Int {
  if province == "hue" { @hue } else { @son_la }
}

// How many mirrors the province has when all is well.
pub fn Shape.full_strength(self, province: Str) -> Int {
  @needed(province) + if self is :cramped { 0 } else { @spares }
}

pub shared data World {
  shape: Shape = :usual,
  opens_at: Moment = Moment.epoch(),
  mirrors: Map<Text, FakeMirror> = Map(),
  // The names whose address leads to another name's mirror.
  aliases: Map<Text, Text> = Map(),
  highest_listed: Map<Text, Int> = Map(),
  // When each mirror and province were last seen together in the table.
  last_listed: Map<(Text, Text), Moment> = Map(),
}

fn World.mirror_behind(self, name: Str) -> Text { @aliases.get(name) else name }

pub World is Peers {
  fn respond(edit self, request: PeerRequest) -> FakeResponse {
    if request.route is ["POST", "copies", ..] { expect request.at >= @opens_at }
    is_public = request.route is ["GET", "results", ..]
    expect is_public == (request.header("authorization") != "Bearer placeholder")

    target = @mirror_behind(request.peer)
    earlier = @mirrors[target]
    response = @mirrors[target].respond(request)
    mirror = @mirrors[target]
    expect mirror.copies.sum(one => Int(one.held.bytes)) <= @shape.space_bytes

    // What the public gets from a mirror changes only after the table's readers have left it.
    for (name, province), seen in @last_listed {
      if name == target and mirror.open_edition(province) != earlier.open_edition(province) {
        expect request.at - seen >= default_drain
      }
    }

    response
  }
}

// The demand for hue decides how many copies it needs, and `min_copies` does for son-la.
pub fn set_up(shape: Shape, opens_in: Duration) {
  Peers.shape = shape
  Peers.opens_at = Clock.now() + opens_in
  for name in mirror_names { Peers.mirrors[name] = FakeMirror { name } }
  mirrors = mirror_names.map(name => {
    json.object()
      .put("name", name)
      .put("url", peer_address(name))
      .put("space_bytes", shape.space_bytes)
      .finish()
  })

  provinces = [("hue", 100 * shape.hue), ("son-la", 9)].map(((name, demand)) => {
    json.object().put("name", name).put("demand", demand).finish()
  })

  event = json.object()
    .put("opens_at", Peers.opens_at)
    .put("demand_per_copy", 100)
    .put("min_copies", shape.son_la)
    .put("spare_copies", shape.spares)
    .raw_list("provinces", provinces)
    .raw_list("mirrors", mirrors)
  write_file("exam/fleet.json", event.finish())
}

pub fn drop_in(province: Str, edition: Int) {
  rows = "1,{province},{edition}.25\n2,{province},{edition}.50"
  write_file("exam/results/{province}.{edition}.csv", "candidate,place,maths\n{rows}\ntotal,2\n")
}

pub fn saved_table() -> Table {
  text = read_file("exam/state/routing.json") else return Table()
  json.try_decode<Table>(text) else panic("the table is damaged")
}

pub fn listed_mirrors(province: Str) -> List<Text> {
  routes = saved_table()
  mirror_names.filter(name => routes.lists(province, name))
}

// The province's edition and then its mirrors, as in "1: a b c".
pub fn listing(province: Str) -> Text {
  "{saved_table().edition(province)}: {listed_mirrors(province).join(" ")}"
}

pub fn check_table() {
  routes = saved_table()
  for province, highest in Peers.highest_listed { expect routes.edition(province) >= highest }
  for province, route in routes.provinces {
    Peers.highest_listed[province] = route.edition
    for entry in route.mirrors {
      name = Peers.mirror_behind(entry.name)
      Peers.last_listed[(name, province)] = Clock.now()

      // The keeper may not have heard of a restart yet, but then the entry has the old boot id.
      mirror = Peers.mirrors[name]
      if entry.boot != mirror.boot() { continue }
      expect mirror.open_edition(province) == Int(route.edition)
      expect mirror.open_copy(province) is some(one) and (one.lookups.get(entry.boot) else 0) >= 3
    }
  }
}

// Lets time pass, and checks the table against the mirrors all the while.
pub fn watch(time: Duration) {
  for _ in 0..time.ms() / 100 {
    wait(100ms)
    check_table()
  }
}
