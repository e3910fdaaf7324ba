// Follows a nearly full or faulty fleet a second at a time, with no network or disk. The room on
// each mirror is worked out here from what it holds, and not from the keeper's plan.
import system
import ./checks { CheckedCopy, Health }
import ./config { Config, Province }
import ./fleet { Fleet }
import ./mirror_state { Chore }
import ./result_file { Catalog, FileId, ResultFile }
import ./routing { Table }
import ./samples { at, the_hour }

type Place = hue | vinh | hanoi
type Slot = Int where 0 <= it <= 3

// A file of size 1 has `unit` bytes, and a mirror of size 1 has room for it and its correction.
type FileSize = Int where 1 <= it <= 3
type MirrorSize = Int where 1 <= it <= 5
const unit = 30

type Needed = Int where 1 <= it <= 3
type Spares = Int where 0 <= it <= 2

data Layout {
  mirrors: [MirrorSize; 4],
  needed: [Needed; 3],  // for each Place
  spares: Spares,
  opens_in: u8 = 0,  // seconds
}

type Growth = Int where -5 <= it <= 40

type Step =
  | arrives(Place, FileSize)  // its first file, or else a correction of the same size
  | grows(Place, Growth)      // a correction that's larger by so many bytes
  | is_lost(Slot)
  | returns(Slot)
  | is_wiped(Slot)
  | keeper_restarts

type Pause = Int where 0 <= it <= 12

// What can be wrong for good with a mirror that answers every visit.
type Defect = drops_uploads | hangs_on_uploads | spoils_copies | fails_lookups | never_unseals

data Machine {
  space: Int,
  is_up: Bool = true,
  boots: Int = 1,
  copies: List<CheckedCopy> = [],
  defect: Defect? = none,
}

table health_on_arrival(defect: Defect?) -> Health {
  some(:spoils_copies) => :damaged
  some(:fails_lookups) => :failing
  else                 => :sound
}

fn Machine.holds(self, id: FileId) -> Bool { @is_up and @copies.any(held => held.id == id) }

type Day {
  event: Config,
  fleet: Fleet,
  machines: List<Machine>,
  files: Catalog = Map(),
  routes: Table = Table(),
  elapsed: Duration = 0s,
  moves: Int = 0,  // uploads and removals
}

fn Day.new(layout: Layout) -> Day {
  machines = layout.mirrors.map(size => Machine { space: 2 * unit * size })
  event = Config {
    opens_at: the_hour + 1s * Int(layout.opens_in),
    demand_per_copy: 1,
    min_copies: 1,
    spare_copies: layout.spares,
    provinces: Place.all.map(one => Province { name: one.name, demand: layout.needed[Int(one)] }),
    mirrors: List.filled_by(machines.size, slot => {
      url = system.any_setting("https://m{slot}.example")
      config.Mirror { name: "m{slot}", url, space_bytes: machines[slot].space }
    }),
  }

  Day { event, machines, fleet: Fleet(event, Table(), Map(), 2s, 5s) }
}

// ## What happens

fn Day.apply(edit self, step: Step) {
  match step {
    :arrives(place, size) => @add_file(place, unit * size, 0)
    :grows(place, growth) => @add_file(place, unit, growth)
    :is_lost(slot) => @machines[slot].is_up = false
    :returns(slot) => @machines[slot].is_up = true
    :is_wiped(slot) => {
      @machines[slot].boots += 1
      @machines[slot].copies.clear()
    }
    :keeper_restarts => @fleet = Fleet(@event, @routes, @files, 2s, 5s)
  }
}

fn Day.add_file(edit self, place: Place, first_bytes: Int, growth: Int) {
  newest = @newest(place.name)
  bytes = if newest.edition == 0 { first_bytes } else { @bytes(newest) + growth }
  id = FileId { ..newest, edition: newest.edition + 1 }
  rows = "\n7,\ntotal,1"
  file = Frozen.of(ResultFile.parse("candidate,".pad_end(bytes - rows.size) + rows))
  @files[id] = file
  @fleet.add_file(id, file)
}

fn Day.pass(edit self, seconds: Int) {
  for _ in 0..seconds {
    @elapsed += 1s
    for slot in 0..@machines.size { @visit(slot) }
    @routes = @fleet.draft_table(the_hour + @elapsed)
    @fleet.record_saved(at(@elapsed))
    _ = @fleet.replan(at(@elapsed))
    for slot, machine in copy @machines {
      if machine.defect is some(:hangs_on_uploads) and @elapsed.seconds() % 4 != 0 { continue }
      if @fleet.next_upload(slot) is some((id, _)) { @perform(slot, Chore { action: :upload, id }) }
    }
  }
}

fn Day.visit(edit self, slot: Int) {
  if not @machines[slot].is_up { return @fleet.record_silence(slot, at(@elapsed)) }
  boot = "{slot}-{@machines[slot].boots}"
  expect @fleet.record_check(slot, boot, @machines[slot].copies, at(@elapsed)) is none
  for chore in @fleet.take_chores(slot, the_hour + @elapsed, at(@elapsed)) { @perform(slot, chore) }
}

fn Day.perform(edit self, slot: Int, chore: Chore) {
  (id, bytes) = (chore.id, @bytes(chore.id))
  if chore.action is not :unseal { @moves += 1 }
  @fleet.record_attempt(slot, chore, at(@elapsed))

  edit machine = @machines[slot]
  match chore.action {
    :upload if machine.defect is some(:drops_uploads | :hangs_on_uploads) => {}
    :unseal if machine.defect is some(:never_unseals) => {}
    :upload => {
      health = health_on_arrival(machine.defect)
      machine.copies.push(CheckedCopy { id, bytes, is_open: false, health })
    }
    :remove => machine.copies.retain(held => held.id != id)
    :unseal => {
      machine.copies.retain(held => held.id.province != id.province or not held.is_open)
      for edit held in machine.copies {
        if held.id == id { held.is_open = true }
      }
    }
  }

  expect machine.copies.sum(held => Int(held.bytes)) <= machine.space
}

// ## What has to hold

fn Day.newest(self, province: Str) -> FileId {
  FileId { province, edition: @files.count((id, _) => id.province == province) }
}

// The edition that's listed, or that will be when the province opens.
fn Day.current(self, province: Str) -> FileId {
  edition = @routes.edition(province)
  if edition == 0 { @newest(province) } else { FileId { province, edition } }
}

fn Day.bytes(self, id: FileId) -> Int { @files[id].content.size }

fn Day.holders(self, province: Str) -> List<Int> {
  id = @current(province)
  List.filled_by(@machines.size, slot => slot).filter(slot => @machines[slot].holds(id))
}

// What the mirror has left for this province. With `without_spares`, the copies of provinces that
// have more than they need don't count.
fn Day.room(self, machine: Machine, province: Province, without_spares: Bool) -> Int {
  others = @event.provinces.filter(other => {
    is_spare = @holders(other.name).size > other.demand
    other.name != province.name
      and machine.copies.any(held => held.id.province == other.name)
      and not (without_spares and is_spare)
  })

  machine.space - others.sum(other => 2 * @larger_edition(other.name))
}

fn Day.larger_edition(self, province: Str) -> Int {
  max(@bytes(@current(province)), @bytes(@newest(province)))
}

// Lets the keeper finish, and checks that it has done all that there's room for.
fn Day.settle(edit self) {
  @pass(40)
  moves = @moves
  @pass(10)
  expect @moves == moves

  for province in @event.provinces {
    id = @current(province.name)
    if id.edition == 0 { continue }
    copies = @holders(province.name).size
    for machine in @machines.filter(machine => machine.is_up and not machine.holds(id)) {
      if copies < province.demand + @event.spare_copies {
        expect @room(machine, province, copies < province.demand) < 2 * @bytes(id)
      }
    }

    newest = @newest(province.name)
    if newest != id {
      wanted = 2 * @larger_edition(province.name)
      roomy = @machines.filter(machine => @room(machine, province, false) >= wanted)
      expect roomy.count(machine => machine.is_up) < province.demand
    }

    if copies >= province.demand and the_hour + @elapsed >= @event.opens_at + 10s {
      expect @routes.provinces[province.name].mirrors.size == copies
    }
  }
}

// Each Place's mirrors, with a bar between places.
fn Day.picture(self) -> Text {
  Place.all.map(place => @holders(place.name).map(slot => "{slot}").join("")).join("|")
}

// Settles after each step, and returns the picture at the end.
fn after(layout: Layout, steps: [Step]) -> Text {
  var day = Day(layout)
  for step in steps {
    day.apply(step)
    day.settle()
  }

  day.picture()
}

test "a late file takes the place of a spare, before the hour or after it" {
  layout = Layout { mirrors: [1; 4], needed: [2, 2, 1], spares: 1, opens_in: each(0, 200) }
  expect after(layout, [:arrives(:hue, 1)]) == "012||"
  expect after(layout, [:arrives(:hue, 1), :arrives(:vinh, 1)]) == "12|03|"
}

test "a lost copy takes the place of a spare" {
  layout = Layout { mirrors: [1; 4], needed: [1, 1, 1], spares: 1 }
  expect after(layout, [:arrives(:hue, 1), :arrives(:vinh, 1)]) == "01|23|"
  expect after(layout, [:arrives(:hue, 1), :arrives(:vinh, 1), :is_lost(2), :is_lost(3)]) == "1|0|"
}

test "any of a province's copies can be the spare that goes" {
  large = each(0..4)
  var layout = Layout { mirrors: [1; 4], needed: [3, 1, 1], spares: 1 }
  layout.mirrors[large] = 3
  others = "0123".replace("{large}", "")
  expect after(layout, [:arrives(:hue, 1), :arrives(:vinh, 3)]) == "{others}|{large}|"
}

test "no spare goes unless that makes enough room" {
  layout = Layout { mirrors: [2, 1, 1, 1], needed: [1, 1, 1], spares: 2 }
  expect after(layout, [:arrives(:hue, 1), :arrives(:vinh, 3)]) == "012||"
}

test "a keeper that restarts doesn't give away the room for a correction" {
  layout = Layout { mirrors: [4, 1, 1, 1], needed: [1, 1, 1], spares: 0 }
  expect after(layout, [:arrives(:hue, 2), :arrives(:vinh, 3), :keeper_restarts]) == "0||"
}

test "a correction that's too large to place doesn't stop repairs" {
  layout = Layout { mirrors: [2, 1, 1, 1], needed: [1, 1, 1], spares: 0 }
  steps: List<Step> = [:arrives(:vinh, 2), :arrives(:hue, 1), :grows(:hue, 1)]
  expect after(layout, steps + [:is_wiped(1)]) == "1|0|"
  expect after(layout, steps + [:is_lost(1)]) == "2|0|"
}

test "a larger correction takes the place of a spare" {
  layout = Layout { mirrors: [1, 2, 1, 1], needed: [1, 1, 1], spares: 1 }
  steps: List<Step> = [:arrives(:vinh, 1), :arrives(:hue, 1)]
  expect after(layout, steps) == "23|01|"
  expect after(layout, steps + [:grows(:hue, 30)]) == "1|02|"
}

// Takes each step and waits that many seconds, and only settles at the end.
fn after_hurrying(layout: Layout, steps: [(Step, Pause)]) -> Text {
  var day = Day(layout)
  for (step, pause) in steps {
    day.apply(step)
    day.pass(pause)
  }

  day.settle()
  day.picture()
}

test "a spare that was needed again for a moment still goes" {
  layout = Layout { mirrors: [3, 3, 4, 3], needed: [3, 1, 2], spares: 1 }
  steps: List<(Step, Pause)> = [(:arrives(:hue, 3), 1), (:arrives(:hanoi, 2), 1), (:is_wiped(0), 0)]
  expect after_hurrying(layout, steps) == "013||2"
}

test "a full mirror that's wiped between two corrections gets the second" {
  layout = Layout { mirrors: [2, 2, 2, 1], needed: [3, 1, 1], spares: 0 }
  file: Step = :arrives(:hue, 2)
  expect after_hurrying(layout, [(file, 3), (file, 1), (:is_wiped(0), 3), (file, 0)]) == "012||"
}

test "a mirror that's stranded on a correction that has no room is repaired" {
  layout = Layout { mirrors: [1, 1, 1, 1], needed: [3, 1, 1], spares: 0 }
  file: Step = :arrives(:hue, 1)
  steps: List<(Step, Pause)> = [(file, 3), (file, 1), (:is_wiped(0), 3), (:grows(:hue, 1), 0)]
  expect after_hurrying(layout, steps) == "012||"
}

test "a surplus copy is removed while a correction has no room" {
  layout = Layout { mirrors: [1, 1, 1, 1], needed: [1, 1, 1], spares: 0 }
  steps: List<Step> = [:arrives(:hue, 1), :is_lost(0), :grows(:hue, 1), :returns(0)]
  expect after(layout, steps) == "1||"
}

test "two large corrections that want the same room don't keep moving files" {
  layout = Layout { mirrors: [1, 3, 3, 4], needed: [1, 1, 3], spares: 2 }
  _ = after_hurrying(layout, [
    (:arrives(:vinh, 1), 0),
    (:arrives(:hanoi, 1), 0),
    (:arrives(:hue, 1), 3),
    (:grows(:hanoi, 23), 0),
    (:grows(:hanoi, 23), 0),
    (:grows(:hue, 31), 0),
  ])
}

type Steps = List<Step> where it.size <= 12

test "after each step, every copy that there's room for is there" (layout: Layout, steps: Steps) {
  _ = after(layout, steps)
}

type HurriedSteps = List<(Step, Pause)> where it.size <= 24

test "and so it is in the end, if the steps come quickly" (layout: Layout, steps: HurriedSteps) {
  _ = after_hurrying(layout, steps)
}

// ## Faulty mirrors

// The mirrors come down with their defects, and then hue gets its first file or a correction.
data Outbreak { defects: [Defect?; 4], needed: Needed, spares: Spares, is_already_open: Bool }

fn expect_served_despite(outbreak: Outbreak) {
  needed = outbreak.needed
  var day = Day(Layout { mirrors: [5; 4], needed: [needed, 1, 1], spares: outbreak.spares })
  if outbreak.is_already_open {
    day.apply(:arrives(:hue, 1))
    day.settle()
  }

  for slot, defect in outbreak.defects { day.machines[slot].defect = defect }
  day.apply(:arrives(:hue, 1))
  day.pass(150)

  if outbreak.defects.count(defect => defect is none) >= needed {
    route = day.routes.provinces["hue"]
    expect route.edition == day.newest("hue").edition and route.mirrors.size >= needed
  }
}

test "a file is served wherever enough mirrors work, whatever ails the rest" (outbreak: Outbreak) {
  expect_served_despite(outbreak)
}

test "mirrors that can't unseal don't use up a correction's turns" {
  defects: [Defect?; 4] = [:drops_uploads, :never_unseals, :never_unseals, none]
  expect_served_despite(Outbreak { defects, needed: 1, spares: 0, is_already_open: true })
}

test "nor do they when they come back as spares" {
  defects: [Defect?; 4] = [:never_unseals, :never_unseals, none, :never_unseals]
  expect_served_despite(Outbreak { defects, needed: 1, spares: 2, is_already_open: true })
}
