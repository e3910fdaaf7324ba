// The operator's description of the event: when it opens, the provinces and the mirrors.
import json { Json }
import system

// Names end up in file names and addresses, so each has just one spelling.
pub type Name = Text where is_name(it), "must be lower-case letters, digits and dashes"

pub fn is_name(text: Str) -> Bool {
  not text.is_empty() and text.bytes.all(byte => byte is 'a'..='z' | '0'..='9' | '-')
}

pub type Positive = Size where it >= 1

pub data Province {
  name: Name,
  demand: Size,  // the lookups per second that are expected at the peak
}

pub data Mirror { name: Name, url: system.Setting, space_bytes: Size }

pub data Config {
  opens_at: Moment,
  demand_per_copy: Positive,
  min_copies: Positive = 2,
  spare_copies: Size = 1,
  provinces: List<Province>,
  mirrors: List<Mirror>,
}

pub Config is Json

// Whether this many copies meet the minimum, and can take the province's crowd between them.
pub spec fn Config.is_enough(self, copies: Int, province: Province) -> Bool {
  copies >= @min_copies and copies * @demand_per_copy >= province.demand
}

// How many copies have to be ready before an edition of this province is opened.
pub fn Config.copies_needed(self, province: Province) -> Positive {
  // They're enough for the crowd, and no fewer would do.
  claim every copies: Int { @is_enough(copies, province) == (copies >= result) }

  max(@min_copies, province.demand.ceil_div(@demand_per_copy))
}

// The space that a mirror sets aside for a file, which leaves room for a correction beside it.
pub fn space_for(file_bytes: Size) -> Size { 2 * file_bytes }

pub fn Config.has_space_for(self, province: Province, file_bytes: Size) -> Bool {
  @mirrors.count(mirror => mirror.space_bytes >= space_for(file_bytes)) >= @copies_needed(province)
}

pub spec fn Config.has_distinct_names(self) -> Bool {
  every i, one in @provinces {
    every j, other in @provinces { i == j or one.name != other.name }
  }
    and every i, one in @mirrors {
      every j, other in @mirrors { i == j or one.name != other.name }
    }
}

// Returns why the keeper couldn't work with this config, if there's a reason.
pub fn Config.problem(self) -> LogLine? {
  claim if result is none { @has_distinct_names() }

  if first_repeat(@provinces.map(province => "{province.name}")) is some(name) {
    return "two provinces are named {name}"
  }

  if first_repeat(@mirrors.map(mirror => "{mirror.name}")) is some(name) {
    return "two mirrors are named {name}"
  }

  addresses = @mirrors.map(mirror => mirror.url.text().trim_suffix("/").lower_ascii())
  if first_repeat(addresses) is some(url) { return "two mirrors are at {url}" }

  for province in @provinces {
    needed = @copies_needed(province)
    if needed > @mirrors.size {
      return "{province.name} needs {needed} mirrors, and the fleet has {@mirrors.size}"
    }
  }

  none
}

fn first_repeat(texts: [Text]) -> Text? {
  claim if result is none {
    every i, one in texts {
      every j, other in texts { i == j or one != other }
    }
  }

  var seen = Set<Text>()
  for text in texts {
    if not seen.add(text) { return text }
  }

  none
}
