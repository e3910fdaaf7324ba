// One edition of a province's results. A file has a header, a row for each candidate, and a last
// line that counts the rows, so that a file that's only partly copied is never taken for whole.
//
//     candidate,maths,literature
//     33000001,8.25,7.00
//     total,1
import codec
import sha256
import ./config

// Editions count from 1. Each correction has a higher number.
pub data FileId { province: Text, edition: Size }

pub FileId is Shown {
  fn text(self) -> LogLine { "{@province} edition {@edition}" }
}

pub fn FileId.file_name(self) -> Text { "{@province}.{@edition}.csv" }

pub fn FileId.from_file_name(name: Str) -> FileId? {
  (province, rest) = (try name.strip_suffix(".csv")).cut('.')
  number = try (try rest).to_int()
  id = FileId { province, edition: try Size.of(number) }

  // Comparing the names rules out a second spelling of the number, such as 01.
  if config.is_name(province) and id.edition >= 1 and id.file_name() == name { id } else { none }
}

pub type Flaw =
  | not_utf8
  | no_header
  | no_rows
  | wrong_total
  | bad_row(line: Int)
  | repeated_candidate(line: Int)

pub Flaw is Shown {
  fn text(self) -> LogLine {
    match self {
      :not_utf8 => "it isn't UTF-8"
      :no_header => "its first column isn't named candidate"
      :no_rows => "it has no candidates"
      :wrong_total => "it doesn't end with the total of its rows, so it may be incomplete"
      :bad_row(line) => "line {line} doesn't start with a candidate number and a comma"
      :repeated_candidate(line) => "line {line} repeats a candidate"
    }
  }
}

pub data Row { candidate: Str, line: Str }

pub type ResultFile {
  pub readonly content: Text,
  pub readonly sha256: Text,
  // Where each row starts in `content`.
  row_starts: List<Int>,
}

pub fn ResultFile.parse(bytes: [u8]) -> ResultFile {
  content = bytes.utf8() else fail Flaw.not_utf8
  if not content.trim_prefix("\u{feff}").starts_with("candidate,") { fail Flaw.no_header }
  (body, some(last_line)) = content.trim_end().cut_last('\n') else fail Flaw.wrong_total
  if last_line != "total,{body.count("\n")}" { fail Flaw.wrong_total }
  (header, some(rows)) = body.cut('\n') else fail Flaw.no_rows

  var row_starts = List<Int>(), candidates = Set<Text>(), start = header.size + 1
  for line in rows.split('\n') {
    line_number = row_starts.size + 2
    row = parse_row(line) else fail Flaw.bad_row(line_number)
    if not candidates.add(row.candidate) { fail Flaw.repeated_candidate(line_number) }
    row_starts.push(start)
    start += line.size + 1
  }

  ResultFile { content, sha256: codec.hex(sha256.sha256(bytes)), row_starts }
}

fn parse_row(line: Str) -> Row? {
  (candidate, some(_)) = line.cut(',') else return none
  if candidate.is_empty() or not candidate.bytes.all(byte => byte.is_digit()) { return none }
  Row { candidate, line: line.trim_suffix("\r") }
}

pub fn ResultFile.row_count(self) -> Size { @row_starts.size }

pub fn ResultFile.row(self, index: Int) -> Row {
  (line, _) = @content[@row_starts[index]..].cut('\n')
  parse_row(line) else panic("every row was parsed when the file was read")
}

// The files that the keeper has in hand. Copying a Catalog doesn't copy them.
pub type Catalog = Map<FileId, Frozen<ResultFile>>
