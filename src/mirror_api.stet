// The calls that the keeper makes to a mirror, as PROTOCOL.md describes them.
import error
import json { Json }
import streams
import web
import ./config { Positive }
import ./result_file { FileId, ResultFile }

pub type MirrorApi { keeper: web.Client, public: web.Client }

// No file of ours comes near a terabyte, and the bound lets a mirror's sizes be added up.
pub type CopyBytes = Int where 0 <= it <= 1 << 40

pub data HeldCopy {
  province: Text,
  edition: Positive,
  sha256: Text,
  bytes: CopyBytes,
  is_open: Bool,
}

pub fn HeldCopy.id(self) -> FileId { FileId { province: @province, edition: @edition } }

pub data Visit is Json { boot: Text, ticket: Text, copies: List<HeldCopy> }
pub data Answer is Json { boot: Text, edition: Int? = none, row: Text? = none }

pub fn MirrorApi.new(url: Url, take auth: web.Auth?, timeout: Duration) -> MirrorApi {
  retry = web.Retry { max_attempts: 2, statuses: [429, 500, 502, 503, 504] }
  MirrorApi {
    keeper: web.Client { site: web.site(url), timeout, retry, auth },
    public: web.Client { site: web.site(url), timeout, retry },
  }
}

// This has room for thousands of copies, and keeps one broken mirror from swamping the keeper.
const max_visit_bytes = 1 << 20

pub fn MirrorApi.begin_visit(self) -> Visit {
  call = web.Request { method: "POST", effect: :repeatable, max_body: max_visit_bytes }
  @keeper.request("/visits", call).parse_json<Visit>()
}

// An open copy is asked just as the public would ask it. Returns none if the mirror is up, but
// fails on this copy. `boot` is the id that it gave at this visit.
pub fn MirrorApi.look_up(self, boot: Str, held: HeldCopy, candidate: Str) -> Answer? {
  client = if held.is_open { @public } else { @keeper }
  sent = send_lookup(client, held, candidate)
  if sent.status() is some(500) { return none }

  read_answer(sent) catch e {
    is_busy = sent.status() is some(429 | 503)
    if is_busy or not answers_otherwise(client, boot, held) { fail e }
    none
  }
}

// Tells a bad copy from a bad mirror, by one try at the same lookup in a province that can't exist.
fn answers_otherwise(client: web.Client, boot: Str, held: HeldCopy) -> Bool {
  sent = send_lookup(web.Client { ..client, retry: none }, HeldCopy { ..held, province: "_" }, "0")
  (read_answer(sent).boot == boot) catch _ { false }
}

fn send_lookup(client: web.Client, held: HeldCopy, candidate: Str) -> web.SendResult {
  if held.is_open {
    client.send("/results/{held.province}/{candidate}", web.Request {})
  } else {
    client.send("/copies/{held.province}/{held.edition}/{candidate}", web.Request {})
  }
}

fn read_answer(sent: web.SendResult) -> Answer {
  :response(response) = sent else fail error.other("a lookup failed: {sent.describe()}")
  if response.status is not (200 | 404) {
    fail error.other("a lookup got status {response.status}")
  }

  response.parse_json<Answer>()
}

// These allow for a slow link, and for a mirror that indexes a file before it answers.
const upload_silence = 30s
const upload_time_limit = 30m

pub fn MirrorApi.upload(self, id: FileId, file: ResultFile) {
  call = web.Request { method: "PUT", timeout: upload_silence }
  sent = @keeper.upload(
    "/copies/{id.province}/{id.edition}",
    call,
    file.content.size,
    upload_time_limit,
    (edit at) => streams.next_from(file.content, edit at),
  )
  _ = sent.require_success(call)
}

pub fn MirrorApi.unseal(self, id: FileId, ticket: Str) {
  _ = @keeper.post("/copies/{id.province}/{id.edition}/unseal?ticket={ticket}", :empty, :repeatable)
}

pub fn MirrorApi.remove(self, id: FileId, ticket: Str) {
  call = web.Request { method: "DELETE" }
  _ = @keeper.request("/copies/{id.province}/{id.edition}?ticket={ticket}", call)
}
