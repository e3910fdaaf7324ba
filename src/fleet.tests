import ./samples { at, hue, open_copy, sealed_copy, small_event, the_hour }

// Each edition has 30 bytes.
fn two_mirrors(newest: Int, space_bytes: Size = 1000) -> Fleet {
  var fleet = Fleet(small_event(space_bytes), Table(), Map(), 2s, 30s)
  for edition in 1..=newest {
    fleet.add_file(hue(edition), Frozen.of(ResultFile.parse("candidate,maths\n7,9.25\ntotal,1")))
  }

  fleet
}

// Mirror a is in the saved table, and b is empty.
fn serving_on_a(newest: Int) -> Fleet {
  var fleet = two_mirrors(newest)
  expect fleet.record_check(0, "first", [open_copy(1)], at(0s)) is none
  expect fleet.record_check(1, "other", [], at(0s)) is none
  expect fleet.draft_table(the_hour).lists("hue", "a")
  fleet.record_saved(at(0s))
  fleet
}

test "a listed mirror changes only after a table without it is saved, and has drained" {
  var fleet = serving_on_a(2)
  found = [open_copy(1, each(:sound, :damaged)), sealed_copy(2)]
  expect fleet.record_check(0, "first", found, at(10s)) is none
  expect fleet.take_chores(0, the_hour, at(10s)).is_empty()
  expect not fleet.draft_table(the_hour).lists("hue", "a")
  expect fleet.take_chores(0, the_hour, at(20s)).is_empty()

  fleet.record_saved(at(20s))
  expect fleet.take_chores(0, the_hour, at(21s)).is_empty()
  expect fleet.take_chores(0, the_hour, at(22s)).size == 1
  expect not fleet.draft_table(the_hour).lists("hue", "a")
}

test "a draft that lists a mirror counts, even if its save seemed to fail" {
  var fleet = serving_on_a(1)
  expect fleet.record_check(1, "other", [open_copy(1)], at(10s)) is none
  expect fleet.draft_table(the_hour).lists("hue", "b")

  expect fleet.record_check(1, "other", [open_copy(1, :damaged)], at(20s)) is none
  expect fleet.take_chores(1, the_hour, at(20s)).is_empty()
}

test "a machine stays with its first name until it restarts, even if that name falls silent" {
  var fleet = serving_on_a(1)
  fleet.record_silence(0, at(1s))
  expect fleet.record_check(1, "first", [open_copy(1)], at(2s)) == "a"
  expect not fleet.draft_table(the_hour).lists("hue", "b")

  expect fleet.record_check(1, "second", [open_copy(1)], at(3s)) is none
  expect fleet.draft_table(the_hour).lists("hue", "b")
}

test "a province that leaves the config keeps its edition, and loses its mirrors" {
  var fleet = serving_on_a(1)
  fleet.event.provinces = []
  routes = fleet.draft_table(the_hour)
  expect routes.edition("hue") == 1 and not routes.lists("hue", "a")
}

fn Fleet.chosen(edit self, elapsed: Duration) -> Text { @replan(at(elapsed))[0].mirrors.join(" ") }

test "a province moves when its mirror has been silent too long, and doesn't move back" {
  var fleet = serving_on_a(1)
  expect fleet.chosen(0s) == "a"
  fleet.record_silence(0, at(1s))
  expect fleet.chosen(30s) == "a" and fleet.next_upload(1) is none
  expect fleet.chosen(31s) == "b" and fleet.next_upload(1) is some((id, _)) and id == hue(1)

  expect fleet.record_check(0, "first", [open_copy(1)], at(40s)) is none
  expect fleet.chosen(40s) == "b"
}

test "a file isn't sent again until a check shows that it didn't arrive" {
  var fleet = serving_on_a(2)
  expect fleet.chosen(0s) == "a"
  fleet.record_attempt(0, Chore { action: :upload, id: hue(2) }, at(1s))
  expect fleet.next_upload(0) is none

  expect fleet.record_check(0, "first", [open_copy(1)], at(2s)) is none
  expect fleet.next_upload(0) is not none
}

test "a correction that has no room is reported, and isn't uploaded" {
  var fleet = serving_on_a(1)
  large = "candidate,".pad_end(490) + "\n7,\ntotal,1"
  fleet.add_file(hue(2), Frozen.of(ResultFile.parse(large)))
  expect fleet.replan(at(0s))[0].is_held_back
  expect fleet.chosen(0s) == "a" and fleet.next_upload(0) is none
}

test "a mirror needs room for a correction too" {
  var tight = two_mirrors(1, space_bytes: 59), roomy = two_mirrors(1, space_bytes: 60)
  expect tight.chosen(0s) == "" and roomy.chosen(0s) == "a"
}
