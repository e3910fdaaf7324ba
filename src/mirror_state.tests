import ./samples { at, holding, hue, open_copy, sealed_copy }

test "a restarted mirror serves nothing until its next check" {
  var mirror = holding([open_copy(1)])
  mirror.record_boot("first")
  expect mirror.serves(hue(1))

  mirror.record_boot("second")
  expect not mirror.is_ready(hue(1))

  mirror.record_check("second", [open_copy(1)], at(1s))
  expect mirror.serves(hue(1))
}

test "a silent mirror is distrusted at once, and given up on later" {
  var mirror = holding([open_copy(1)])
  mirror.record_silence(at(1s))
  expect not mirror.serves(hue(1))

  mirror.record_silence(at(20s))
  expect not mirror.is_lost(at(30s)) and mirror.is_lost(at(31s))
}

test "lucky samples don't redeem a damaged copy, but a fresh upload does" {
  var mirror = holding([open_copy(1, :damaged)])
  mirror.record_check(each("first", "second"), [open_copy(1)], at(1s))
  expect not mirror.serves(hue(1))

  mirror.record_check("second", [], at(2s))
  mirror.record_check("second", [sealed_copy(1)], at(3s))
  expect mirror.can_unseal(hue(1))
}

test "damage counts at once, and even if the check that found it broke off" {
  var mirror = holding([open_copy(1), sealed_copy(2)])
  mirror.record_damage(hue(1))
  mirror.record_damage(hue(2))
  expect not mirror.is_ready(hue(1)) and not mirror.is_ready(hue(2))

  mirror.record_silence(at(1s))
  mirror.record_check("first", [open_copy(1)], at(2s))
  expect not mirror.serves(hue(1))
}

test "a copy that keeps failing is written off" {
  var mirror = holding([open_copy(1, :failing)])
  mirror.record_check("first", [open_copy(1, :failing)], at(29s))
  expect not mirror.serves(hue(1)) and not mirror.has_damaged(hue(1))

  mirror.record_check("first", [open_copy(1, :failing)], at(30s))
  expect mirror.has_damaged(hue(1))
}

test "three uploads that don't arrive bench a mirror for a while" {
  var mirror = holding([])
  for round in 1..=3 {
    expect not mirror.is_benched("hue")
    mirror.record_attempt(Chore { action: :upload, id: hue(1) }, at(1s * round))

    // This check began before the upload ended, so it says nothing about it.
    mirror.record_check("first", [], at(1s * round - 1ms))
    expect mirror.unconfirmed_uploads() == [hue(1)]
    mirror.record_check("first", [], at(1s * round + 1ms))
  }

  expect mirror.is_benched("hue") and not mirror.is_benched("ha-noi")
  mirror.record_check("first", [], at(34s))
  expect not mirror.is_benched("hue")
}
