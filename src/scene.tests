// A keeper with four fake mirrors and two provinces, and the rules that are checked as it runs.
import json
import server/scenarios {
  FakeResponse, PeerRequest, Peers, peer_address, read_file, wait, write_file,
}
import ./fake_mirrors { FakeMirror }
import ./routing { Table }

with scenarios, Peers = World {}

pub const mirror_names: List<Text> = ["a", "b", "c", "d"]

pub shared data World {
  opens_at: Moment = Moment.epoch(),
  mirrors: Map<Text, FakeMirror> = Map(),
  highest_listed: Map<Text, Int> = Map(),
}

pub World is Peers {
  fn respond(edit self, request: PeerRequest) -> FakeResponse {
    if request.route is ["POST", "copies", ..] { expect request.at >= @opens_at }
    is_public = request.route is ["GET", "results", ..]
    expect is_public == (request.header("authorization") != "Bearer placeholder")
    @mirrors[request.peer].respond(request)
  }
}

// Each province needs two mirrors, and gets a third as a spare.
pub fn set_up(opens_in: Duration) {
  Peers.opens_at = Clock.now() + opens_in
  for name in mirror_names { Peers.mirrors[name] = FakeMirror {} }
  mirrors = mirror_names.map(name => {
    json.object().put("name", name).put("url", peer_address(name)).put("space_bytes", 999).finish()
  })

  event = json.object()
    .put("opens_at", Peers.opens_at)
    .put("demand_per_copy", 100)
    .raw_list("provinces", [`{"name": "hue", "demand": 200}`, `{"name": "son-la", "demand": 9}`])
    .raw_list("mirrors", mirrors)
  write_file("exam/fleet.json", event.finish())
  drop_in("hue", 1)
  drop_in("son-la", 1)
}

pub fn drop_in(province: Str, edition: Int) {
  rows = "1,{province},{edition}.25\n2,{province},{edition}.50"
  write_file("exam/results/{province}.{edition}.csv", "candidate,place,maths\n{rows}\ntotal,2\n")
}

pub fn saved_table() -> Table {
  text = read_file("exam/state/routing.json") else return Table()
  json.try_decode<Table>(text) else panic("the table is damaged")
}

// The province's edition and then its mirrors, as in "1: a b c".
pub fn listing(province: Str) -> Text {
  routes = saved_table()
  names = mirror_names.filter(name => routes.lists(province, name))
  "{routes.edition(province)}: {names.join(" ")}"
}

pub fn check_table() {
  routes = saved_table()
  for province, highest in Peers.highest_listed { expect routes.edition(province) >= highest }
  for province, route in routes.provinces {
    Peers.highest_listed[province] = route.edition
    for entry in route.mirrors {
      // The keeper may not have heard of a restart yet, but then the entry has the old boot id.
      mirror = Peers.mirrors[entry.name]
      expect entry.boot != mirror.boot() or mirror.open_edition(province) == Int(route.edition)
    }
  }
}

// Lets time pass, and checks the table against the mirrors all the while.
pub fn watch(time: Duration) {
  for _ in 0..time.ms() / 100 {
    wait(100ms)
    check_table()
  }
}
