// What the keeper knows about one mirror, and what it has decided for it.
import ./checks { CheckedCopy }
import ./result_file { FileId }

pub type Action = upload | unseal | remove
pub data Chore { action: Action, id: FileId }

// Each time a mirror has had this many setbacks with a province, it's benched for it: the keeper
// leaves those copies alone for a while, and gives the province to another mirror.
const setbacks_to_bench = 3

pub type Mirror {
  pub readonly name: Text,
  pub readonly url: Text,
  pub readonly space_bytes: Size,
  // How long it may be silent or failing before it's replaced, and how long it's benched for.
  patience: Duration,
  // The boot id that passed the latest check. It's none after a failed check or a restart.
  pub readonly checked_boot: Text? = none,
  // Its boot id, and what it held, at the last check that it passed.
  pub readonly last_boot: Text? = none,
  pub readonly copies: List<CheckedCopy> = [],
  // The copies that were found damaged since the last check that ran to its end.
  pub readonly newly_damaged: Set<FileId> = Set(),
  // The provinces that it should hold.
  pub assigned: List<Text> = [],
  // The provinces whose spare copies it has to give up, to make room for those that it's assigned.
  pub evicted: List<Text> = [],
  // The provinces that it mustn't be listed for, because its open copy is about to change.
  pub withdrawn: Set<Text> = Set(),
  troubles: Troubles = Troubles {},
}
  // Nothing but a check makes a mirror trusted, or changes what it's trusted with.
  claim every method except [record_check] {
    (@checked_boot is none or @checked_boot == old @checked_boot) and @copies == old @copies
  }
  claim every method except [record_check] { @newly_damaged.has_all(old @newly_damaged) }
  claim every method except [record_check] { @last_boot == old @last_boot }
  claim @checked_boot is none or @checked_boot == @last_boot

type Troubles {
  silent_since: MonotonicTime? = none,
  failing_since: Map<FileId, MonotonicTime> = Map(),
  // When each chore ended, until a later check shows whether it worked. Its reply may be lost.
  attempts: Map<Chore, MonotonicTime> = Map(),
  // All that it has had with each province since the keeper started.
  setbacks: Map<Text, Int> = Map(),
  benched_until: Map<Text, MonotonicTime> = Map(),
}

pub fn Mirror.new(name: Str, url: Str, space_bytes: Size, patience: Duration) -> Mirror {
  claim result.checked_boot is none and result.last_boot is none and result.name == name

  Mirror { name, url, space_bytes, patience }
}

pub fn Mirror.holds(self, id: FileId) -> Bool { @copies.any(held => held.id == id) }

pub fn Mirror.has_open(self, id: FileId) -> Bool {
  @copies.any(held => held.id == id and held.is_open)
}

pub fn Mirror.free_bytes(self) -> Int { @space_bytes - @copies.sum(held => Int(held.bytes)) }

pub fn Mirror.is_making_room(self) -> Bool { @copies.any(held => @evicted.has(held.id.province)) }

// Whether it may be listed for this edition.
pub fn Mirror.serves(self, id: FileId) -> Bool {
  @checked_boot is not none
    and not @withdrawn.has(id.province)
    and not @newly_damaged.has(id)
    and @copies.any(held => held.id == id and held.is_open and held.health is :sound)
}

pub fn Mirror.can_unseal(self, id: FileId) -> Bool {
  @checked_boot is not none
    and not @is_benched(id.province)
    and not @newly_damaged.has(id)
    and @copies.any(held => held.id == id and not held.is_open and held.health is :sound)
}

pub fn Mirror.is_ready(self, id: FileId) -> Bool { @serves(id) or @can_unseal(id) }

// Whether its latest check found this copy sound, and nothing has been heard against that since.
pub spec fn Mirror.has_sound(self, id: FileId) -> Bool {
  @checked_boot is not none
    and not @newly_damaged.has(id)
    and any held in @copies { held.id == id and held.health is :sound }
}

// Whether the public can already get a later edition than this one from it.
pub fn Mirror.is_past(self, id: FileId) -> Bool {
  @copies.any(held => {
    held.is_open and held.id.province == id.province and held.id.edition > id.edition
  })
}

pub fn Mirror.is_benched(self, province: Str) -> Bool { @troubles.benched_until.has(province) }

pub fn Mirror.times_benched(self, province: Str) -> Int {
  (@troubles.setbacks.get(province) else 0) / setbacks_to_bench
}

pub fn Mirror.is_lost(self, now: MonotonicTime) -> Bool {
  @troubles.silent_since is some(since) and now - since >= @patience
}

pub fn Mirror.has_been_tried(self) -> Bool {
  @checked_boot is not none or @troubles.silent_since is not none
}

// The files that have been sent to it since its last check began.
pub fn Mirror.unconfirmed_uploads(self) -> List<FileId> {
  @troubles.attempts.keys().filter(chore => chore.action is :upload).map(chore => chore.id)
}

// Takes note of the boot id as a check begins, so that a restart counts before that check ends.
pub fn Mirror.record_boot(edit self, boot: Str) {
  claim if old @checked_boot == boot { @checked_boot == boot } else { @checked_boot is none }

  if @checked_boot != boot { @checked_boot = none }
}

// A mirror that doesn't answer may have restarted, so it's no longer trusted.
pub fn Mirror.record_silence(edit self, now: MonotonicTime) {
  claim @checked_boot is none

  @checked_boot = none
  if @troubles.silent_since is none { @troubles.silent_since = now }
}

// The copy is distrusted at once, since the rest of the check may take a while.
pub fn Mirror.record_damage(edit self, id: FileId) {
  claim @newly_damaged.has(id)

  @newly_damaged.add(id)
}

pub fn Mirror.record_attempt(edit self, chore: Chore, ended: MonotonicTime) {
  @troubles.attempts[chore] = ended
}

pub fn Mirror.record_check(edit self, boot: Str, found: [CheckedCopy], began: MonotonicTime) {
  // Only what this check found sound is trusted. Nothing carries over from an earlier boot.
  claim @checked_boot == boot
  claim every held in @copies { held.health is not :sound or found.has(held) }

  // A copy that was found wrong stays so, for as long as the mirror holds it.
  claim every held in @copies {
    if (old @newly_damaged).has(held.id) or (old self).has_damaged(held.id) {
      held.health is :damaged
    }
  }

  @troubles.silent_since = none
  @troubles.time_failures(found, began)
  judged = found.map(held => {
    if @is_written_off(held.id, began) { CheckedCopy { ..held, health: :damaged } } else { held }
  })

  var set_back = @troubles.settle_attempts(found, began)
  for held in judged {
    if held.health is :damaged and not @has_damaged(held.id) { set_back.add(held.id.province) }
  }

  @troubles.update_bench(set_back, began, @patience)
  @newly_damaged.clear()
  @checked_boot = boot
  @last_boot = boot
  @copies = judged
}

pub fn Mirror.has_damaged(self, id: FileId) -> Bool {
  @copies.any(held => held.id == id and held.health is :damaged)
}

// A copy stays damaged until it's gone, since the next samples may well miss the bad row.
fn Mirror.is_written_off(self, id: FileId, now: MonotonicTime) -> Bool {
  @has_damaged(id)
    or @newly_damaged.has(id)
    or (@troubles.failing_since.get(id) is some(since) and now - since >= @patience)
}

fn Troubles.time_failures(edit self, found: [CheckedCopy], now: MonotonicTime) {
  failing = found.filter(held => held.health is :failing)
  @failing_since = Map.of(failing, held => (held.id, @failing_since.get(held.id) else now))
}

// Returns the provinces with a chore that should have shown in this check, and doesn't.
fn Troubles.settle_attempts(edit self, found: [CheckedCopy], began: MonotonicTime) -> Set<Text> {
  var undone = Set<Text>()
  for chore, ended in @attempts {
    if ended < began and not chore.shows_in(found) { undone.add(chore.id.province) }
  }

  @attempts.retain((chore, ended) => ended >= began and not chore.shows_in(found))
  undone
}

// Whether it would change what the public gets from this mirror, going by the latest check.
pub spec fn Chore.affects_public(self, mirror: Mirror) -> Bool {
  @action is :unseal or any held in mirror.copies { held.id == @id and held.is_open }
}

fn Chore.shows_in(self, found: [CheckedCopy]) -> Bool {
  match @action {
    :upload => found.any(held => held.id == @id)
    :unseal => found.any(held => held.id == @id and held.is_open)
    :remove => not found.any(held => held.id == @id)
  }
}

fn Troubles.update_bench(edit self, set_back: Set<Text>, now: MonotonicTime, rest: Duration) {
  @benched_until.retain((_, until) => now < until)
  for province in set_back {
    edit count = @setbacks.get_or_insert(province, 0)
    count += 1
    if count % setbacks_to_bench == 0 { @benched_until[province] = now + rest }
  }
}
