// Mirrors that follow PROTOCOL.md, for the tests that run the real main.
import codec
import json
import sha256
import server/scenarios { FakeResponse, PeerRequest }
import ./mirror_api { Answer, HeldCopy, Visit }

pub data FakeCopy {
  held: HeldCopy,
  content: Text,
  // How many public lookups it has answered under each boot id.
  lookups: Map<Text, Int> = Map(),
  // What every lookup in it gets, if the mirror can't read it.
  breakdown: FakeResponse? = none,
}

pub data FakeMirror {
  name: Text,
  boots: Int = 1,
  visits: Int = 0,
  uploads: Int = 0,
  copies: List<FakeCopy> = [],
}

pub fn FakeMirror.boot(self) -> Text { "{@name}-{@boots}" }

fn FakeMirror.ticket(self) -> Text { "{@boots}-{@visits}" }

pub fn FakeMirror.open_copy(self, province: Str) -> read FakeCopy? {
  @copies.first_where(one => one.held.province == province and one.held.is_open)
}

pub fn FakeMirror.open_edition(self, province: Str) -> Int? {
  Int((try @open_copy(province)).held.edition)
}

// Whether its answers are those of the file that `scene.drop_in` wrote.
pub fn FakeCopy.is_intact(self) -> Bool { @content.contains("{@held.province},{@held.edition}.25") }

pub fn FakeCopy.is_of(self, province: Str, edition: Int?) -> Bool {
  @held.province == province and edition == Int(@held.edition)
}

pub fn FakeMirror.respond(edit self, request: PeerRequest) -> FakeResponse {
  has_ticket = request.query.get("ticket") == @ticket()
  match request.route {
    ["POST", "visits"] => {
      @visits += 1
      visit = Visit { boot: @boot(), ticket: @ticket(), copies: @copies.map(one => one.held) }
      FakeResponse { body: json.encode(visit) }
    }
    ["PUT", "copies", province, edition] => @store(province, edition.to_int(), request.body)
    ["POST", "copies", province, edition, "unseal"] if has_ticket =>
      @unseal(province, edition.to_int())
    ["DELETE", "copies", province, edition] if has_ticket => {
      @copies.retain(one => not one.is_of(province, edition.to_int()))
      FakeResponse {}
    }
    ["GET", "copies", province, edition, number] => @look_up(province, edition.to_int(), number)
    ["GET", "results", province, number] => @look_up_in_public(province, number)
    else => FakeResponse { status: 409 }
  }
}

fn FakeMirror.store(edit self, province: Str, edition: Int?, content: Str) -> FakeResponse {
  @uploads += 1
  held = HeldCopy {
    province,
    edition: edition else panic("an edition is a number"),
    sha256: codec.hex(sha256.sha256(content)),
    bytes: content.size,
    is_open: false,
  }

  if not @copies.any(one => one.is_of(province, edition)) {
    @copies.push(FakeCopy { held, content })
  }

  FakeResponse {}
}

fn FakeMirror.unseal(edit self, province: Str, edition: Int?) -> FakeResponse {
  if not @copies.any(one => one.is_of(province, edition)) { return FakeResponse { status: 404 } }
  was_open = @open_edition(province)
  if was_open != edition { @copies.retain(one => not one.is_of(province, was_open)) }
  for edit one in @copies {
    if one.is_of(province, edition) { one.held.is_open = true }
  }

  FakeResponse {}
}

fn FakeMirror.look_up_in_public(edit self, province: Str, candidate: Str) -> FakeResponse {
  (boot, edition) = (@boot(), @open_edition(province))
  for edit one in @copies {
    if one.is_of(province, edition) and one.is_intact() { one.lookups.increment(boot) }
  }

  @look_up(province, edition, candidate)
}

fn FakeMirror.look_up(self, province: Str, edition: Int?, candidate: Str) -> FakeResponse {
  missing = FakeResponse { status: 404, body: json.encode(Answer { boot: @boot() }) }
  found = @copies.first_where(one => one.is_of(province, edition)) else return missing
  if found.breakdown is some(response) { return response }
  lines = found.content.lines()
  row = lines.first_where(line => line.starts_with("{candidate},")) else return missing
  FakeResponse { body: json.encode(Answer { boot: @boot(), edition, row }) }
}
