// The operator's log, on standard error.

pub fn log(subject: Str, line: LogLine) { Log.line("{Clock.now()} {subject}: {line}") }

// Logs a line about a subject only when it differs from the last, for loops that see the same thing
// every second.
pub type News { last: Map<Text, Text> }

pub fn News.new() -> News { News { last: Map() } }

pub fn News.report(edit self, subject: Str, line: LogLine) {
  text = line.text()
  if @last.get(subject) == text { return }
  log(subject, line)
  @last[subject] = text
}
