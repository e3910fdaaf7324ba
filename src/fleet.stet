// All that the keeper's tasks share. It uses no ports: the tasks tell it what they saw and the
// time, and it tells them what to do.
import ./checks { CheckedCopy }
import ./config { Config, Province }
import ./mirror_state { Chore, Mirror }
import ./placement { Holding, Host, Need, Tie }
import ./result_file { Catalog, FileId, ResultFile }
import ./rollout { Goal }
import ./routing { Table }

type Drains = Map<(Text, Int), MonotonicTime>

// A mirror is named by its position in the config.
pub type Fleet {
  event: Config,
  // How long the table's readers get to stop using a mirror that's no longer listed.
  drain: Duration,
  mirrors: List<Mirror>,
  catalog: Catalog,
  // The latest draft, which may not have been saved yet.
  routes: Table,
  // When each province's readers will have left each mirror. There's no entry while any table that
  // may be on disk lists that mirror.
  drained_at: Drains = Map(),
  // The provinces whose correction has to wait, because too few mirrors have room for it.
  held_back: Set<Text> = Set(),
  has_news: Bool = false,
}
  // The config stays as it was given, and no province or mirror is counted twice.
  claim every method { identical(@event, old @event) and @drain == old @drain }
  claim @event.has_distinct_names() and @mirrors.size == @event.mirrors.size
  claim every index, mirror in @mirrors { mirror.name == @event.mirrors[index].name }

  // No machine is trusted under two names, so no copy is counted twice.
  claim every i, one in @mirrors {
    every j, other in @mirrors {
      i == j or one.checked_boot is none or one.checked_boot != other.checked_boot
    }
  }

  // Only a draft changes the table.
  claim every method except [draft_table] { identical(@routes, old @routes) }

  // A mirror drains only while it's out of the table, and only a save starts that wait.
  claim every key, _ in @drained_at {
    0 <= key.1 < @mirrors.size and not @routes.lists(key.0, @mirrors[key.1].name)
  }
  claim every method except [record_saved] {
    every key, time in @drained_at { (old @drained_at).get(key) == time }
  }

  // A withdrawal lasts until that mirror's next chores are chosen.
  claim every method except [take_chores] {
    every index, mirror in @mirrors { identical(mirror.withdrawn, (old @mirrors)[index].withdrawn) }
  }

  // An edition number never goes down.
  claim every method {
    every province: Text { @routes.edition(province) >= (old @routes).edition(province) }
  }

pub fn Fleet.new(
  take event: Config,
  take routes: Table,
  take catalog: Catalog,
  drain: Duration,
  patience: Duration,
) -> Fleet {
  proved require event.has_distinct_names()
  claim identical(result.routes, old routes) and identical(result.event, old event)
  claim result.drain == drain and result.drained_at.is_empty()

  mirrors = event.mirrors.map(one => Mirror(one.name, one.url.text(), one.space_bytes, patience))
  Fleet { event, drain, mirrors, catalog, routes }
}

// ## Files

pub fn Fleet.files(self) -> Catalog { @catalog }

pub fn Fleet.add_file(edit self, id: FileId, take file: Frozen<ResultFile>) { @catalog[id] = file }

fn Fleet.editions(self, province: Str) -> List<Size> {
  @catalog.filter_map((id, _) => if id.province == province { id.edition } else { none })
}

fn Fleet.bytes_of(self, id: FileId) -> Size? { @catalog.get(id).map(file => file.content.size) }

fn Fleet.goal(self, province: Province) -> Goal {
  claim result.province == province.name and result.listed == @routes.edition(province.name)
  claim result.opens_at == @event.opens_at
  claim every copies: Int {
    @event.is_enough(copies, province) == (copies >= result.needed)
  }

  Goal {
    province: province.name,
    opens_at: @event.opens_at,
    needed: @event.copies_needed(province),
    spares: @event.spare_copies,
    listed: @routes.edition(province.name),
    newest: @editions(province.name).max() else 0,
    is_held_back: @held_back.has(province.name),
  }
}

// ## Assignments and uploads

pub data Assignment { province: Text, mirrors: List<Text>, wanted: Int, is_held_back: Bool }

// Assigns each province that has a file, and replaces the mirrors that are lost or benched.
pub fn Fleet.replan(edit self, now: MonotonicTime) -> List<Assignment> {
  // Where a correction doesn't fit, plan again without it, so that the listed edition is kept up.
  waiting = @held_back.keys()
  var hosts = @plan(now)
  while @stuck_correction(hosts) is some(province) {
    @held_back.add(province)
    hosts = @plan(now)
  }

  // One that's waiting can't push out one that's under way, or the two could take turns forever.
  for province in waiting {
    _ = @held_back.swap_remove(province)
    trial = @plan(now)
    if @stuck_correction(trial) is none { hosts = trial } else { @held_back.add(province) }
  }

  for index, host in hosts {
    @mirrors[index].assigned = host.provinces
    @mirrors[index].evicted = host.evicted
  }

  @needs().map(need => {
    chosen = @mirrors.filter(mirror => mirror.assigned.has(need.province))
    Assignment {
      province: need.province,
      mirrors: chosen.map(mirror => mirror.name),
      wanted: need.wanted(),
      is_held_back: @held_back.has(need.province),
    }
  })
}

fn Fleet.plan(self, now: MonotonicTime) -> List<Host> {
  goals = @event.provinces.map(province => @goal(province))
  var hosts = @mirrors.map(mirror => {
    Host(mirror.free_bytes(), Map.of(goals, goal => (goal.province, holding(mirror, goal, now))))
  })

  placement.place(@needs(), edit hosts)
  hosts
}

fn Fleet.stuck_correction(self, hosts: [Host]) -> Text? {
  (try @needs().first_where(need => need.is_for_correction and need.is_short(hosts))).province
}

fn Fleet.needs(self) -> List<Need> { @event.provinces.filter_map(province => @need(province)) }

fn Fleet.need(self, province: Province) -> Need? {
  goal = @goal(province)
  sizes = goal.editions_to_keep().filter_map(edition => @bytes_of(goal.file(edition)))
  Need {
    province: province.name,
    bytes: config.space_for(try sizes.max()),
    demand: province.demand,
    needed: goal.needed,
    spares: goal.spares,
    is_for_correction: goal.is_correcting(),
  }
}

fn holding(mirror: Mirror, goal: Goal, now: MonotonicTime) -> Holding {
  copies = mirror.copies.filter(held => held.id.province == goal.province)
  is_barred = mirror.is_lost(now) or mirror.is_benched(goal.province) or goal.is_outrun_by(mirror)
  times_benched = mirror.times_benched(goal.province)
  Holding {
    tie: tie(is_barred, mirror.assigned.has(goal.province), times_benched, not copies.is_empty()),
    times_benched,
    bytes: copies.sum(held => Int(held.bytes)),
    is_ready: goal.can_count_on(mirror),
  }
}

// What a mirror kept from before it was benched doesn't win it the province back.
table tie(is_barred: Bool, is_assigned: Bool, times_benched: Int, has_copy: Bool) -> Tie {
  true | _    | _ | _    => :barred
  _    | true | _ | _    => :assigned
  _    | _    | 0 | true => :holds_copy
  _    | _    | _ | _    => :unrelated
}

// The next file to send to this mirror. The busiest province's goes first.
pub fn Fleet.next_upload(self, index: Int) -> (FileId, Frozen<ResultFile>)? {
  mirror = @mirrors[index]
  if mirror.checked_boot is none or mirror.is_making_room() { return none }

  sent = mirror.unconfirmed_uploads()
  free_bytes = mirror.free_bytes() - sent.filter_map(id => @bytes_of(id)).sum()
  for province in @event.provinces.sorted_by(one => -one.demand) {
    if not mirror.assigned.has(province.name) or mirror.is_benched(province.name) { continue }
    for id in @goal(province).missing_files(mirror) {
      file = @catalog.get(id) else panic("the listed and newest editions are in the catalog")
      if not sent.has(id) and file.content.size <= free_bytes { return (id, file) }
    }
  }

  none
}

// ## Checks and chores

pub fn Fleet.has_tried_all(self) -> Bool { @mirrors.all(mirror => mirror.has_been_tried()) }

pub fn Fleet.record_boot(edit self, index: Int, boot: Str) {
  claim @has_news and (@mirrors[index].checked_boot is none or @mirrors[index].checked_boot == boot)

  @mirrors[index].record_boot(boot)
  @has_news = true
}

pub fn Fleet.record_silence(edit self, index: Int, now: MonotonicTime) {
  claim @has_news and @mirrors[index].checked_boot is none

  @mirrors[index].record_silence(now)
  @has_news = true
}

pub fn Fleet.record_damage(edit self, index: Int, id: FileId) {
  claim @has_news and @mirrors[index].newly_damaged.has(id)

  @mirrors[index].record_damage(id)
  @has_news = true
}

// A boot id stays with the name that first passed a check with it, even while that name is silent,
// or the machine could be changed under one name before it had drained under the other. A check
// under another name doesn't count, and the first name is returned.
pub fn Fleet.record_check(
  edit self,
  index: Int,
  boot: Str,
  found: [CheckedCopy],
  began: MonotonicTime,
) -> Text? {
  claim if result is none {
    @has_news
      and @mirrors[index].checked_boot == boot
      and every held in @mirrors[index].copies { held.health is not :sound or found.has(held) }
  } else {
    identical(@mirrors, old @mirrors)
  }

  for at, other in @mirrors {
    if at != index and other.last_boot == boot { return other.name }
  }

  @mirrors[index].record_check(boot, found, began)
  @has_news = true
  none
}

pub fn Fleet.record_attempt(edit self, index: Int, chore: Chore, ended: MonotonicTime) {
  @mirrors[index].record_attempt(chore, ended)
}

// Returns what to unseal and remove in the visit that has just checked this mirror. A chore that
// changes what the public gets first withdraws the mirror, and is held back until it has drained.
// The mirror stays withdrawn until its next check shows what came of that.
pub fn Fleet.take_chores(edit self, index: Int, now: Moment, tick: MonotonicTime) -> List<Chore> {
  claim every chore in result {
    if chore.affects_public(@mirrors[index]) {
      @mirrors[index].withdrawn.has(chore.id.province)
        and not @routes.lists(chore.id.province, @mirrors[index].name)
        and @drained_at.get((chore.id.province, index)) is some(time)
        and tick >= time
    }
  }

  // An unseal waits for the config's hour, and a new edition for the config's number of copies.
  claim every chore in result {
    if chore.action is :unseal { now >= @event.opens_at and @may_be_opened(chore.id) }
  }

  @mirrors[index].withdrawn.clear()

  var chores = List<Chore>()
  for province in @event.provinces {
    chore = @goal(province).next_chore(@mirrors[index], @mirrors, now) else continue
    if chore.action is :unseal or @mirrors[index].has_open(chore.id) {
      @mirrors[index].withdrawn.add(province.name)
      if not @is_drained(province.name, index, tick) { continue }
    }

    chores.push(chore)
  }

  chores
}

spec fn Fleet.may_be_opened(self, id: FileId) -> Bool {
  copies = @mirrors.count(mirror => mirror.has_sound(id))
  id.edition == @routes.edition(id.province) or any province in @event.provinces {
    province.name == id.province and @event.is_enough(copies, province)
  }
}

fn Fleet.is_drained(self, take province: Text, index: Int, now: MonotonicTime) -> Bool {
  @drained_at.get((province, index)) is some(time) and now >= time
}

// ## The table

pub fn Fleet.needs_draft(self) -> Bool { @has_news }

// Brings the table up to date. The caller saves it and calls `record_saved` before the next draft.
pub fn Fleet.draft_table(edit self, now: Moment) -> Table {
  claim identical(result, @routes) and result.is_backed_by(@mirrors)

  claim every province in @event.provinces {
    opens_properly(@event, province, old @routes, result, now)
  }

  // A province that's no longer in the config keeps its edition, and has no mirrors.
  var draft = @routes
  draft.unlist_all()

  for at, province in @event.provinces {
    invariant every index, one in @event.provinces {
      if index < at {
        opens_properly(@event, one, @routes, draft, now)
      } else {
        draft.edition(one.name) == @routes.edition(one.name)
      }
    }

    edition = @goal(province).edition_to_list(@editions(province.name), @mirrors, now)
    draft.relist(province.name, edition, @mirrors)
  }

  @drained_at.retain((key, _) => not draft.lists(key.0, @mirrors[key.1].name))
  @routes = draft
  @catalog.retain((id, _) => id.edition >= @routes.edition(id.province))
  @has_news = false
  @routes
}

// A province opens no sooner than the config says, and on as many mirrors as the config asks for.
spec fn opens_properly(
  event: Config,
  province: Province,
  from: Table,
  to: Table,
  now: Moment,
) -> Bool {
  if from.edition(province.name) == 0 and to.edition(province.name) > 0 {
    now >= event.opens_at and event.is_enough(to.mirror_count(province.name), province)
  }
}

pub fn Fleet.record_saved(edit self, now: MonotonicTime) {
  claim only_adds(old @drained_at, @drained_at, now + @drain)

  for province in @event.provinces {
    for index, mirror in @mirrors {
      if @routes.lists(province.name, mirror.name) { continue }
      _ = @drained_at.get_or_insert((province.name, index), now + @drain)
    }
  }
}

// The drains that had begun are as they were, and any new one lasts until `end`.
spec fn only_adds(from: Drains, to: Drains, end: MonotonicTime) -> Bool {
  every key, time in from { to.get(key) == time }
    and every key, time in to { from.has(key) or time == end }
}
