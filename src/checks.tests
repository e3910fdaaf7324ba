import web
import ./result_file { ResultFile }

fn hue_file() -> ResultFile { ResultFile.parse("candidate,maths\n7,9.5\ntotal,1") }

fn hue_copy() -> HeldCopy {
  HeldCopy { province: "hue", edition: 2, sha256: hue_file().sha256, bytes: 29, is_open: true }
}

// Checks one copy, on a mirror that responds only at this path.
fn health_of(held: HeldCopy, status: u16, body: Str, path: Str = "results/hue/7") -> Health {
  var files: Catalog = Map(), http = web.FakeHttp {}
  files[hue_copy().id()] = Frozen.of(hue_file())
  http.by_url["https://a.example/{path}"] = web.reply(status, body)
  visit = Visit { boot: "b1", ticket: "t", copies: [held] }
  with Http = edit http {
    check_copies(MirrorApi("https://a.example", none, 1s), visit, files, _ => {})[0].health
  }
}

const right_answer = `{"boot": "b1", "edition": 2, "row": "7,9.5"}`

test "an open copy is checked by the public's address, and a sealed one by the keeper's" {
  expect health_of(hue_copy(), 200, right_answer) == :sound
  sealed_copy = HeldCopy { ..hue_copy(), is_open: false }
  expect health_of(sealed_copy, 200, right_answer, "copies/hue/2/7") == :sound
}

test "a wrong checksum, row or edition is damage, and so is a missing row" {
  expect health_of(HeldCopy { ..hue_copy(), sha256: "00" }, 200, right_answer) == :damaged
  expect health_of(hue_copy(), 200, right_answer.replace(each("9.5", "2"), "1")) == :damaged
  expect health_of(hue_copy(), 404, `{"boot": "b1"}`) == :damaged
}

test "an error or an unknown edition isn't taken for damage" {
  expect health_of(hue_copy(), 500, "") == :failing
  expect health_of(HeldCopy { ..hue_copy(), edition: 3 }, 200, right_answer) == :unrecognized
}

test "a restart, overload or nonsense fails the whole check" {
  expect health_of(hue_copy(), 200, right_answer.replace("b1", "b2")) fails _
  expect health_of(hue_copy(), 404, `{"boot": "b2"}`) fails _
  expect health_of(hue_copy(), 503, "") fails _
  expect health_of(hue_copy(), 404, "<html>") fails _
}

test "a lookup with no answer is blamed on its copy only if the same mirror is up and not busy" {
  (status, boot) = (each(u16(502), 429, 503), each("b1", "b2"))
  var http = web.FakeHttp {}
  http.by_url["https://a.example/results/hue/7"] = web.reply(status)
  http.by_url["https://a.example/results/_/0"] = web.reply(404, `{"boot": "` + boot + `"}`)
  api = MirrorApi("https://a.example", none, 1s)
  with Http = edit http {
    if status == 502 and boot == "b1" {
      expect api.look_up("b1", hue_copy(), "7") is none
    } else {
      expect api.look_up("b1", hue_copy(), "7") fails _
    }
  }
}
