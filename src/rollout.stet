// Decides which edition of a province to list, and what each mirror should do next about it.
//
// A correction is first uploaded sealed, beside the open edition. When enough copies are ready,
// up to half of the mirrors are withdrawn and switch to it. The table then moves to those mirrors
// in one step, and the others follow. Each decision comes from the latest checks and the table
// alone, so a keeper that restarts carries on from any point.
import ./checks { CheckedCopy }
import ./config { Positive }
import ./mirror_state { Chore, Mirror }
import ./result_file { FileId }

// Where a province stands. An edition of 0 means that there's none yet.
pub data Goal {
  province: Text,
  opens_at: Moment,
  needed: Positive,
  spares: Size,
  listed: Size,
  newest: Size,
  is_held_back: Bool = false,  // whether too few mirrors have room for its correction
}

pub fn Goal.file(self, edition: Size) -> FileId { FileId { province: @province, edition } }

fn Goal.serving(self, edition: Size, mirrors: [Mirror]) -> Int {
  id = @file(edition)
  mirrors.count(mirror => mirror.serves(id))
}

fn Goal.ready(self, edition: Size, mirrors: [Mirror]) -> Int {
  id = @file(edition)
  mirrors.count(mirror => mirror.is_ready(id))
}

pub fn Goal.is_correcting(self) -> Bool { 0 < @listed < @newest and not @is_held_back }

// Whether the mirror serves the province, or is ready to when it opens.
pub fn Goal.can_count_on(self, mirror: Mirror) -> Bool {
  if @listed == 0 { mirror.is_ready(@file(@newest)) } else { mirror.serves(@file(@listed)) }
}

// ## The table's edition

pub fn Goal.edition_to_list(self, editions: [Size], mirrors: [Mirror], now: Moment) -> Size {
  claim result >= @listed

  // A province opens no sooner than announced, and only on enough mirrors.
  claim if @listed == 0 and result > 0 { now >= @opens_at and @serving(result, mirrors) >= @needed }

  // The table never moves to an edition that nobody serves, or stays behind one that enough do.
  claim result == @listed or @serving(result, mirrors) > 0
  claim every edition in editions {
    if now >= @opens_at and @serving(edition, mirrors) >= @needed { result >= edition }
  }

  editions.filter(edition => @can_move_to(edition, mirrors, now)).max() else @listed
}

fn Goal.can_move_to(self, edition: Size, mirrors: [Mirror], now: Moment) -> Bool {
  if edition <= @listed { return false }
  serving = @serving(edition, mirrors)
  if @listed == 0 { return now >= @opens_at and serving >= @needed }
  serving > 0 and serving >= @takeover_size(mirrors)
}

// A correction takes over when it has all the mirrors it needs, or as many as are still listed.
fn Goal.takeover_size(self, mirrors: [Mirror]) -> Int { min(@needed, @serving(@listed, mirrors)) }

// ## A mirror's work

// The listed edition is repaired even while a correction waits, since that may never get enough
// copies.
pub fn Goal.editions_to_keep(self) -> List<Size> {
  if @is_held_back { [@listed] } else { [@listed, @newest] }
}

// The files that an assigned mirror lacks.
pub fn Goal.missing_files(self, mirror: Mirror) -> List<FileId> {
  @editions_to_keep().map(edition => @file(edition)).filter(id => {
    id.edition > 0 and not mirror.holds(id) and not mirror.is_past(id)
  })
}

// Whether the mirror has a later edition than the keeper, as it may if the keeper's state was lost.
// It's left alone, so that a correction is never undone.
pub fn Goal.is_outrun_by(self, mirror: Mirror) -> Bool {
  mirror.copies.any(held => held.id.province == @province and held.id.edition > @newest)
}

pub fn Goal.next_chore(self, mirror: Mirror, mirrors: [Mirror], now: Moment) -> Chore? {
  claim if result is some(chore) { chore.id.province == @province }

  // Nothing is unsealed early, or takes a mirror back, or starts an edition that lacks copies.
  claim if result is some(chore) and chore.action is :unseal {
    now >= @opens_at
      and chore.id.edition >= @listed
      and not mirror.is_past(chore.id)
      and (chore.id.edition == @listed or mirrors.count(one => one.has_sound(chore.id)) >= @needed)
  }

  // A good copy that's in use is removed only while enough others serve without it.
  claim if result is some(chore) and chore.action is :remove and chore.id.edition == @listed {
    @listed == 0
      or mirror.has_damaged(chore.id)
      or mirror.is_past(chore.id)
      or mirrors.count(other => not identical(other, mirror) and other.serves(chore.id)) >= @needed
  }

  if mirror.is_benched(@province) or @is_outrun_by(mirror) { return none }

  unwanted = mirror.copies.first_where(held => @is_unwanted(held, mirror, mirrors, now))
  if unwanted is some(held) { return Chore { action: :remove, id: held.id } }

  if now < @opens_at { return none }
  id = @file(if @may_advance(mirror, mirrors) { @newest } else { @listed })
  if mirror.can_unseal(id) and not mirror.is_past(id) {
    Chore { action: :unseal, id }
  } else {
    none
  }
}

// Whether it's this mirror's turn to open an edition that isn't listed yet.
fn Goal.may_advance(self, mirror: Mirror, mirrors: [Mirror]) -> Bool {
  (listed, newest) = (@file(@listed), @file(@newest))
  if @newest <= @listed or not mirror.can_unseal(newest) { return false }
  if @ready(@newest, mirrors) < @needed { return false }
  if not mirror.serves(listed) { return true }

  // The mirrors that have been benched least go first, or faulty ones could use up every turn.
  rank = mirror.times_benched(@province)
  if mirrors.any(other => other.can_unseal(newest) and other.times_benched(@province) < rank) {
    return false
  }

  starting = mirrors.count(other => {
    other.can_unseal(newest) and not other.serves(listed) and other.times_benched(@province) == rank
  })

  @serving(@newest, mirrors) + starting < @takeover_size(mirrors)
}

fn Goal.is_unwanted(
  self,
  held: CheckedCopy,
  mirror: Mirror,
  mirrors: [Mirror],
  now: Moment,
) -> Bool {
  if held.id.province != @province { return false }

  edition = held.id.edition
  is_overtaken = @listed < edition < @newest or mirror.is_past(held.id)
  is_outdated = edition < @listed or (not held.is_open and is_overtaken)
  is_leaking = held.is_open and @listed == 0 and now < @opens_at
  is_surplus = not mirror.assigned.has(@province) and @is_covered(mirrors)
  is_in_the_way = mirror.evicted.has(@province) and @can_spare_evicted(mirrors)
  is_stranded = @is_stranded(held, mirror, mirrors)
  held.health is :damaged or is_outdated or is_leaking or is_surplus or is_in_the_way or is_stranded
}

// Whether the mirror has this copy in place of the listed edition, and it can't take over.
fn Goal.is_stranded(self, held: CheckedCopy, mirror: Mirror, mirrors: [Mirror]) -> Bool {
  if not @is_held_back or held.id.edition <= @listed { return false }
  if held.is_open and @takeover_size(mirrors) <= 1 { return false }
  not mirror.holds(@file(@listed)) and @ready(@newest, mirrors) < @needed
}

// The plan may be older than the checks, so the copies that stay are counted again.
fn Goal.can_spare_evicted(self, mirrors: [Mirror]) -> Bool {
  mirrors.count(mirror => not mirror.evicted.has(@province) and @can_count_on(mirror)) >= @needed
}

// Whether the assigned mirrors have the province in hand by themselves, spares and all.
fn Goal.is_covered(self, mirrors: [Mirror]) -> Bool {
  in_hand = mirrors.count(mirror => mirror.assigned.has(@province) and @can_count_on(mirror))
  not @is_correcting() and in_hand >= @needed + @spares
}
