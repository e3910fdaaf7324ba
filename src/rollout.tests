import ./samples { holding, open_copy, sealed_copy, the_hour }

fn goal(listed: Size, newest: Size, needed: Positive = 2) -> Goal {
  Goal { province: "hue", opens_at: the_hour, needed, spares: 0, listed, newest }
}

// What the first of these mirrors should do.
fn Goal.first_chore(self, mirrors: [Mirror], now: Moment = the_hour) -> Text {
  chore = @next_chore(mirrors[0], mirrors, now) else return "nothing"
  "{chore.action.name} {chore.id.edition}"
}

test "a province is unsealed and listed at the hour, if it has enough copies" {
  (staged, opened) = (holding([sealed_copy(1)]), holding([open_copy(1)]))
  expect goal(0, 1).first_chore([staged, staged], the_hour - 1us) == "nothing"
  expect goal(0, 1).first_chore([staged, holding([sealed_copy(1, :damaged)])]) == "nothing"
  expect goal(0, 1).first_chore([staged, staged]) == "unseal 1"

  expect goal(0, 1).edition_to_list([1], [opened, staged], the_hour) == 0
  expect goal(0, 1).edition_to_list([1], [opened, opened], the_hour) == 1
}

test "damaged, outdated and leaking copies are removed" {
  expect goal(1, 1).first_chore([holding([open_copy(1, :damaged)])]) == "remove 1"
  expect goal(2, 2).first_chore([holding([open_copy(1)])]) == "remove 1"
  expect goal(1, 3).first_chore([holding([open_copy(1), sealed_copy(2)])]) == "remove 2"
  expect goal(0, 1).first_chore([holding([open_copy(1)])], the_hour - 1s) == "remove 1"
}

test "a sealed copy that its mirror has gone past doesn't keep the next correction out" {
  expect goal(1, 3).first_chore([holding([sealed_copy(1), open_copy(2)])]) == "remove 1"
}

test "nothing is removed because a clock went back, or the keeper is behind" {
  expect goal(1, 1).first_chore([holding([open_copy(1)])], the_hour - 1h) == "nothing"
  expect goal(0, 1).first_chore([holding([open_copy(2, :unrecognized)])]) == "nothing"
}

test "a surplus copy stays until its replacements serve" {
  var surplus = holding([open_copy(1)])
  surplus.assigned = []
  opened = holding([open_copy(1)])
  expect goal(1, 1).first_chore([surplus, opened, holding([sealed_copy(1)])]) == "nothing"
  expect goal(1, 1).first_chore([surplus, opened, opened]) == "remove 1"
}

test "an evicted spare stays unless enough others serve, and aren't evicted too" {
  var evicted = holding([open_copy(1)])
  evicted.assigned = []
  evicted.evicted = ["hue"]
  (opened, with_spare) = (holding([open_copy(1)]), Goal { ..goal(1, 1), spares: 1 })
  expect with_spare.first_chore([evicted, opened, holding([sealed_copy(1)])]) == "nothing"
  expect with_spare.first_chore([evicted, opened, evicted]) == "nothing"
  expect with_spare.first_chore([evicted, opened, opened]) == "remove 1"
}

test "the listed edition is repaired while a correction lacks copies" {
  expect goal(1, 2).missing_files(holding([])).map(id => id.edition) == [1, 2]
  expect goal(1, 2).missing_files(holding([open_copy(2)])).is_empty()
  expect goal(1, 2).first_chore([holding([sealed_copy(1), sealed_copy(2)])]) == "unseal 1"
}

test "a mirror goes back to the listed edition only for a correction that can't take over" {
  (ahead, behind) = (holding([open_copy(2)]), holding([open_copy(1)]))
  staged = holding([open_copy(1), sealed_copy(2)])
  held_back = Goal { ..goal(1, 2), is_held_back: true }
  expect goal(1, 2).first_chore([ahead, behind, behind]) == "nothing"
  expect held_back.first_chore([ahead, behind, staged]) == "nothing"
  expect held_back.first_chore([ahead, behind]) == "nothing"
  expect held_back.first_chore([ahead, behind, behind]) == "remove 2"
}

type FleetSize = Int where 1 <= it <= 7

test "in any order, a correction reaches every mirror while enough, or half, keep serving" (
  size: FleetSize,
  quorum: FleetSize,
  turns: List<u8>,
) {
  var mirrors = List.filled(size, holding([open_copy(1), sealed_copy(2)]))
  var current = goal(1, 2, min(quorum, size))

  // After the drawn turns, each mirror gets enough more to finish.
  for turn in turns.map(drawn => Int(drawn)) + List.filled_by(size * 5, i => i) {
    index = turn % size
    if mirrors[index].withdrawn.has("hue") {
      mirrors[index] = holding([open_copy(2)])
    } else if current.next_chore(mirrors[index], mirrors, the_hour) is not none {
      mirrors[index].withdrawn.add("hue")
    }

    current.listed = current.edition_to_list([1, 2], mirrors, the_hour)
    expect current.serving(current.listed, mirrors) >= min(current.needed, size / 2)
  }

  expect current.listed == 2 and current.serving(2, mirrors) == size
}
