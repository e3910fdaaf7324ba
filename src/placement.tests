fn file(province: Str, bytes: Size, demand: Size, needed: Positive = 1, spares: Size = 0) -> Need {
  Need { province, bytes, demand, needed, spares }
}

fn empty(free_bytes: Int) -> Host { Host(free_bytes, Map()) }

fn tied(free_bytes: Int, tie: Tie, bytes: Size) -> Host {
  var holdings = Map<Text, Holding>()
  holdings["a"] = Holding { tie, bytes }
  Host(free_bytes, holdings)
}

// Each mirror's provinces, with a bar between mirrors.
fn layout(needs: [Need], take hosts: List<Host>) -> Text {
  place(needs, edit hosts)
  hosts.map(host => host.provinces.sorted().join("")).join("|")
}

test "a busy province gets a mirror to itself" {
  needs = [file("a", 1, 10), file("b", 1, 10), file("c", 1, 90), file("d", 1, 10)]
  expect layout(needs, [empty(9), empty(9)]) == "c|abd"
}

test "a large file goes where it fits" {
  expect layout([file("a", 2, 50), file("b", 9, 1)], [empty(2), empty(9)]) == "a|b"
  expect layout([file("a", 10, 1)], [empty(9), empty(-1)]) == "|"
}

test "a spare doesn't take the room of a needed copy" {
  needs = [file("a", 5, 9, spares: 2), file("b", 4, 1)]
  expect layout(needs, [empty(5), empty(5), empty(5)]) == "a|b|a"
}

test "a file stays where it is, and its own bytes don't count against it" {
  expect layout([file("a", 4, 1)], [empty(9), tied(2, :holds_copy, 2)]) == "|a"
  expect layout([file("a", 4, 1)], [tied(9, :holds_copy, 2), tied(4, :assigned, 0)]) == "|a"
  expect layout([file("a", 4, 1)], [tied(9, :barred, 2), empty(4)]) == "|a"
}

test "a late file avoids a mirror that's busy with a spare" {
  needs = [file("a", 1, 90, spares: 1), file("b", 1, 1)]
  expect layout(needs, [tied(9, :assigned, 1), tied(9, :assigned, 1), empty(1)]) == "a|a|b"
}

type Needed = Int where 1 <= it <= 3
type Spares = Int where 0 <= it <= 2
data DrawnNeed { bytes: u8, demand: u8, needed: Needed, spares: Spares }

test "nothing is overfilled, and a province is short only if no mirror has room" (
  drawn: List<DrawnNeed>,
  spaces: List<u8>,
) {
  var needs = List<Need>(), hosts = spaces.map(space => empty(Int(space) * 3))
  for i, one in drawn {
    needs.push(file("p{i}", one.bytes, one.demand, one.needed, one.spares))
  }

  place(needs, edit hosts)

  for i, host in hosts {
    given = needs.filter(need => host.provinces.has(need.province))
    left = Int(spaces[i]) * 3 - given.sum(need => need.bytes)
    expect left >= 0 and given.size == host.provinces.size

    for need in needs {
      missing = need.needed + need.spares - hosts.count(one => one.provinces.has(need.province))
      expect missing >= 0
      expect missing == 0 or given.has(need) or need.bytes > left
    }
  }
}
