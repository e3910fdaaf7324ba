import system { FakeDisk }
import ./samples { hue, small_event }

with Fs, Disk, FileInfo, FileControl = FakeDisk.new()

const results = "candidate,maths\n7,9.25\ntotal,1\n"

fn with_one_edition() -> StateFolder {
  state = StateFolder.create("state")
  state.save_file(hue(1), ResultFile.parse(results))
  state
}

fn StateFolder.load_hue(self) -> Text {
  @load_files(small_event(100).provinces, Table())[hue(1)].content
}

test "whichever saved byte changes, an edition loads as it was accepted or not at all" {
  state = with_one_edition()
  expect state.load_hue() == results

  names = io.list_names("state/editions")
  path: Path = "state/editions/{names[each(0..names.size)]}"
  var bytes = io.read(path)
  bytes[each(0..bytes.size)] = each('0', 'a', ' ', '\n', 0xff)
  io.save(path, bytes)

  loaded = state.load_hue() catch _ { return }
  expect loaded == results
}

test "an edition that was saved with no checksum still loads" {
  state = with_one_edition()
  io.remove(state.checksum_path(hue(1)))
  expect state.load_hue() == results
}
