// Things that befall the fake mirrors, and how soon the table has to show them.
import server/scenarios { Peers, set_peer }
import ./fake_mirrors { FakeMirror }
import ./scene { World }

with scenarios, Peers = World {}

pub type Victim = a | b | c | d

pub type Mishap =
  | restarts
  | is_wiped
  | rots
  | gives_wrong_marks
  | goes_down
  | stalls
  | is_slow
  | is_flaky
  | recovers

pub type Event = mirror(Victim, Mishap) | correction | keeper_killed

// A mirror that answers promptly is checked every second.
const prompt_limit = 1.2s

// The keeper gives a check, or a batch of chores, this long.
const batch_limit = 10s

// At worst, a check just misses the fault, and then come its chores, a pause and the next check.
const slow_limit = batch_limit * 3 + prompt_limit

pub type Ordeal {
  // When each mirror's calls are all prompt again, if any has been held up.
  prompt_from: Map<Text, Moment> = Map(),
  // When each entry of the table, named by its province, mirror and boot id, became untrue.
  untrue_since: Map<(Text, Text, Text), Moment> = Map(),
}

pub fn Ordeal.new() -> Ordeal { Ordeal {} }

pub fn Ordeal.befall(edit self, name: Str, mishap: Mishap) {
  match mishap {
    :restarts => Peers.mirrors[name].boots += 1
    :is_wiped => Peers.mirrors[name] = FakeMirror { name, boots: Peers.mirrors[name].boots + 1 }
    :rots => spoil(name, _ => "")
    :gives_wrong_marks => spoil(name, content => content.replace(".", ".0"))
    :goes_down => @disturb(name, :down)
    :stalls => @disturb(name, :stall)
    :is_slow => @disturb(name, :slow(400ms))
    :is_flaky => @disturb(name, :flaky(30))
    :recovers => {
      set_peer(name, :ok, optional: true)
      if edit @prompt_from.get(name) is some(time) { time = min(time, Clock.now() + batch_limit) }
    }
  }
}

// The checksum that the mirror reports stays as it was, so only a lookup shows the damage.
fn spoil(name: Str, change: fn(Str) -> Text) {
  for index in 0..Peers.mirrors[name].copies.size {
    spoiled = change(copy Peers.mirrors[name].copies[index].content)
    Peers.mirrors[name].copies[index].content = spoiled
  }
}

fn Ordeal.disturb(edit self, name: Str, response: scenarios.PeerResponse) {
  set_peer(name, response, optional: true)
  @prompt_from[name] = Clock.now() + 24h
}

// A new keeper starts its checks afresh, and writes no table until it has tried the slowest mirror.
pub fn Ordeal.note_new_keeper(edit self) {
  now = Clock.now()
  @untrue_since.clear()
  if @prompt_from.all((_, time) => time <= now) { return }
  for name in scene.mirror_names {
    @prompt_from[name] = max(@prompt_from.get(name) else now, now + batch_limit)
  }
}

// Like `scene.watch`, and also checks that no restarted mirror or wrong copy stays listed.
pub fn Ordeal.watch(edit self, time: Duration) {
  for _ in 0..time.ms() / 100 {
    scene.watch(100ms)
    now = Clock.now()
    @untrue_since = Map.of(untrue_entries(), key => (key, @untrue_since.get(key) else now))
    for (_, name, _), since in @untrue_since {
      expect now - since <= slow_limit
      expect now - max(since, @prompt_from.get(name) else since) <= prompt_limit
    }
  }
}

fn untrue_entries() -> List<(Text, Text, Text)> {
  var untrue = List<(Text, Text, Text)>()
  for province, route in scene.saved_table().provinces {
    for entry in route.mirrors {
      mirror = Peers.mirrors[entry.name]
      is_intact = mirror.open_copy(province) is some(one) and one.is_intact()
      if entry.boot != mirror.boot() or not is_intact {
        untrue.push((province, entry.name, entry.boot))
      }
    }
  }

  untrue
}
