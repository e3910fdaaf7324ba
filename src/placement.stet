// Chooses the mirrors for each province, by the size of its file and its expected demand.
import ./config { Positive }

pub data Need {
  province: Text,
  bytes: Size,   // the space that each of its mirrors sets aside
  demand: Size,  // shared evenly among its mirrors
  needed: Positive,
  spares: Size,
  is_for_correction: Bool = false,
}

pub fn Need.wanted(self) -> Int { @needed + @spares }

fn Need.demand_per_mirror(self) -> Int { @demand.ceil_div(@wanted()) }

// What a mirror has to do with a province so far. Earlier cases are preferred, so that files aren't
// moved without a reason.
pub type Tie = assigned | holds_copy | unrelated | barred

pub data Holding {
  tie: Tie = :unrelated,
  times_benched: Int = 0,  // the fewest go first, so that faulty mirrors can't just take turns
  bytes: Size = 0,         // what its copies of the province take up now
  is_ready: Bool = false,  // whether its copy counts toward those that the province needs
}

// A mirror, and the provinces that it has been given.
pub type Host {
  pub readonly provinces: List<Text> = [],
  // The provinces whose spare copies it has to give up, to make room for needed ones.
  pub readonly evicted: List<Text> = [],
  holdings: Map<Text, Holding>,
  // The copies that it holds use up space unless they're evicted, even if they aren't assigned.
  free_bytes: Int,
  demand: i128 = 0,
}

pub fn Host.new(free_bytes: Int, take holdings: Map<Text, Holding>) -> Host {
  Host { holdings, free_bytes }
}

fn Host.holding(self, need: Need) -> Holding { @holdings.get(need.province) else Holding {} }

fn Host.extra_bytes(self, need: Need) -> Int { max(need.bytes - @holding(need).bytes, 0) }

fn Host.used_bytes(self, need: Need) -> Int {
  @holding(need).bytes + if @provinces.has(need.province) { @extra_bytes(need) } else { 0 }
}

fn Host.may_take(self, need: Need) -> Bool {
  @holding(need).tie is not :barred and not @provinces.has(need.province)
}

fn Host.has_room_for(self, need: Need) -> Bool { @extra_bytes(need) <= @free_bytes }

fn Host.assign(edit self, need: Need) {
  @free_bytes -= @extra_bytes(need)
  if @holding(need).tie is not :assigned { @demand += need.demand_per_mirror() }
  @provinces.push(need.province)
}

fn Host.evict(edit self, need: Need) {
  @free_bytes += @used_bytes(need)
  if @provinces.has(need.province) { @demand -= need.demand_per_mirror() }
  @provinces.retain(province => province != need.province)
  @holdings[need.province] = Holding { tie: :barred }
  @evicted.push(need.province)
}

// Gives each province as many of its mirrors as there's room for. The largest files go first, since
// they're the hardest to fit. A needed copy that finds no free room takes the place of spares.
pub fn place(needs: [Need], edit hosts: [Host]) {
  for edit host in hosts {
    for need in needs {
      if host.holding(need).tie is :assigned { host.demand += need.demand_per_mirror() }
    }
  }

  // The copies that stay get their room before any new one does.
  in_order = needs.sorted_by(need => (-need.bytes, -need.demand))
  for need in in_order { top_up(need, need.needed, :assigned, edit hosts) }
  for need in in_order { top_up(need, need.needed, :holds_copy, edit hosts) }
  for need in in_order { top_up(need, need.wanted(), :holds_copy, edit hosts) }

  for need in in_order {
    top_up(need, need.needed, :unrelated, edit hosts)
    displace_spares(need, needs, edit hosts)
  }

  for need in in_order { evict_squeezed_spares(need, edit hosts) }
  for need in in_order { top_up(need, need.wanted(), :unrelated, edit hosts) }
}

pub fn Need.is_short(self, hosts: [Host]) -> Bool { count_assigned(self, hosts) < @needed }

fn count_assigned(need: Need, hosts: [Host]) -> Int {
  hosts.count(host => host.provinces.has(need.province))
}

fn top_up(need: Need, copies: Int, weakest_tie: Tie, edit hosts: [Host]) {
  for _ in count_assigned(need, hosts)..copies {
    best = best_host(need, hosts, host => host.has_room_for(need)) else return
    if Int(hosts[best].holding(need).tie) > Int(weakest_tie) { return }
    hosts[best].assign(need)
  }
}

fn best_host(need: Need, hosts: [Host], fits: fn(Host) -> Bool) -> Int? {
  best = try hosts.find_min_by(host => {
    (is_fit, holding) = (host.may_take(need) and fits(host), host.holding(need))
    (not is_fit, Int(holding.tie), holding.times_benched, host.demand, -host.free_bytes)
  })

  if hosts[best].may_take(need) and fits(hosts[best]) { best } else { none }
}

// ## Making room

// Whether the host uses space for this province, which has all that it needs on the other hosts.
fn Host.has_spare(self, need: Need, hosts: [Host]) -> Bool {
  holding = @holding(need)
  if holding.tie is :barred or @used_bytes(need) == 0 { return false }
  if @provinces.has(need.province) and count_assigned(need, hosts) <= need.needed { return false }

  ready_elsewhere = hosts.count(host => host.holding(need).is_ready) - Int(holding.is_ready)
  holding.bytes == 0 or ready_elsewhere >= need.needed
}

// The spares that the host could give up for this province, the largest first.
fn Host.spares(self, need: Need, needs: [Need], hosts: [Host]) -> List<Need> {
  spares = needs.filter(other => other.province != need.province and @has_spare(other, hosts))
  spares.sorted_by(spare => -@used_bytes(spare))
}

fn displace_spares(need: Need, needs: [Need], edit hosts: [Host]) {
  for _ in count_assigned(need, hosts)..need.needed {
    best = best_host(need, hosts, host => {
      freed = host.spares(need, needs, hosts).sum(spare => host.used_bytes(spare))
      host.extra_bytes(need) <= host.free_bytes + freed
    }) else return

    for spare in hosts[best].spares(need, needs, hosts) {
      if not hosts[best].has_room_for(need) { hosts[best].evict(spare) }
    }

    hosts[best].assign(need)
  }
}

// Until a displaced spare is gone, later plans find it with no room for a correction beside it.
fn evict_squeezed_spares(need: Need, edit hosts: [Host]) {
  for index in 0..hosts.size {
    host = hosts[index]
    is_squeezed = min(host.holding(need).bytes, host.extra_bytes(need)) > host.free_bytes
    if is_squeezed and host.may_take(need) and host.has_spare(need, hosts) {
      hosts[index].evict(need)
    }
  }
}
