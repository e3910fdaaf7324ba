// Ready-made values for the tests of the rules. They're all about the province of Huế.
import system
import ./checks { CheckedCopy, Health }
import ./config { Config, Province }
import ./mirror_state { Mirror }
import ./result_file { FileId }

pub const the_hour = Moment.from_seconds(1_800_000_000)

pub fn at(elapsed: Duration) -> MonotonicTime { MonotonicTime.distant_past() + elapsed }

pub fn hue(edition: Int) -> FileId { FileId { province: "hue", edition } }

pub fn open_copy(edition: Int, health: Health = :sound) -> CheckedCopy {
  CheckedCopy { id: hue(edition), bytes: 30, is_open: true, health }
}

pub fn sealed_copy(edition: Int, health: Health = :sound) -> CheckedCopy {
  CheckedCopy { id: hue(edition), bytes: 30, is_open: false, health }
}

// A mirror that has just passed a check, with the boot id "first".
pub fn holding(copies: [CheckedCopy], name: Str = "a") -> Mirror {
  var mirror = Mirror(name, "https://{name}.example", 1000, 30s)
  mirror.assigned = ["hue"]
  mirror.record_check("first", copies, at(0s))
  mirror
}

// Huế needs one of the two mirrors, a and b.
pub fn small_event(space_bytes: Size) -> Config {
  mirrors = ["a", "b"].map(name => {
    config.Mirror { name, url: system.any_setting("https://{name}.example"), space_bytes }
  })

  Config {
    opens_at: the_hour,
    demand_per_copy: 10,
    min_copies: 1,
    spare_copies: 0,
    provinces: [Province { name: "hue", demand: 10 }],
    mirrors,
  }
}
