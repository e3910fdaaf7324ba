// Chooses the mirrors for each province, by the size of its file and its expected demand.
import ./config { Positive }

pub data Need {
  province: Text,
  bytes: Size,   // the space that each of its mirrors sets aside
  demand: Size,  // shared evenly among its mirrors
  needed: Positive,
  spares: Size,
}

fn Need.demand_per_mirror(self) -> Int { @demand.ceil_div(@needed + @spares) }

// What a mirror has to do with a province so far. Earlier cases are preferred, so that files aren't
// moved without a reason.
pub type Tie = assigned | holds_copy | unrelated | barred

pub data Holding {
  tie: Tie = :unrelated,
  bytes: Size = 0,  // what its copies of the province take up now
}

// A mirror, and the provinces that it has been given.
pub type Host {
  pub readonly provinces: List<Text> = [],
  holdings: Map<Text, Holding>,
  // The copies that it holds use up space until they're removed, even if they aren't assigned.
  free_bytes: Int,
  demand: i128 = 0,
}

pub fn Host.new(free_bytes: Int, take holdings: Map<Text, Holding>) -> Host {
  Host { holdings, free_bytes }
}

fn Host.holding(self, need: Need) -> Holding { @holdings.get(need.province) else Holding {} }

fn Host.extra_bytes(self, need: Need) -> Int { max(need.bytes - @holding(need).bytes, 0) }

fn Host.can_take(self, need: Need) -> Bool {
  @holding(need).tie is not :barred
    and not @provinces.has(need.province)
    and @extra_bytes(need) <= @free_bytes
}

fn Host.assign(edit self, need: Need) {
  @free_bytes -= @extra_bytes(need)
  if @holding(need).tie is not :assigned { @demand += need.demand_per_mirror() }
  @provinces.push(need.province)
}

// Gives each province as many of its mirrors as there's room for. The largest files go first, since
// they're the hardest to fit, and no spare is placed until every needed copy has had its turn.
pub fn place(needs: [Need], edit hosts: [Host]) {
  for edit host in hosts {
    for need in needs {
      if host.holding(need).tie is :assigned { host.demand += need.demand_per_mirror() }
    }
  }

  in_order = needs.sorted_by(need => (-need.bytes, -need.demand))
  for with_spares in [false, true] {
    // The assignments that stay get their room before any new one does.
    for weakest_tie in [Tie.assigned, Tie.unrelated] {
      for need in in_order {
        copies = if with_spares { need.needed + need.spares } else { need.needed }
        top_up(need, copies, weakest_tie, edit hosts)
      }
    }
  }
}

fn top_up(need: Need, copies: Int, weakest_tie: Tie, edit hosts: [Host]) {
  placed = hosts.count(host => host.provinces.has(need.province))
  for _ in placed..copies {
    best = hosts.find_min_by(host => {
      (not host.can_take(need), Int(host.holding(need).tie), host.demand, -host.free_bytes)
    }) else return

    edit chosen = hosts[best]
    if not chosen.can_take(need) or Int(chosen.holding(need).tie) > Int(weakest_tie) { return }
    chosen.assign(need)
  }
}
