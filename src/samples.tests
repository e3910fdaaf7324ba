// Ready-made values for the tests of the rules. They're all about the province of Huế.
import ./checks { CheckedCopy, Health }
import ./mirror_state { Mirror }
import ./result_file { FileId }

pub fn at(elapsed: Duration) -> MonotonicTime { MonotonicTime.distant_past() + elapsed }

pub fn hue(edition: Int) -> FileId { FileId { province: "hue", edition } }

pub fn open_copy(edition: Int, health: Health = :sound) -> CheckedCopy {
  CheckedCopy { id: hue(edition), bytes: 30, is_open: true, health }
}

pub fn sealed_copy(edition: Int, health: Health = :sound) -> CheckedCopy {
  CheckedCopy { id: hue(edition), bytes: 30, is_open: false, health }
}

// A mirror that has just passed a check, with the boot id "first".
pub fn holding(copies: [CheckedCopy], name: Str = "a") -> Mirror {
  var mirror = Mirror(name, "https://{name}.example", 1000, 30s)
  mirror.assigned = ["hue"]
  mirror.record_check("first", copies, at(0s))
  mirror
}
