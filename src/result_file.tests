const two_rows = "candidate,name,maths\n01,Nguyễn An,8.25\n02,Lê Bình,7.00\ntotal,2"

test "each row can be looked up, whichever way the lines end" {
  text = each("", "\u{feff}") + (two_rows + each("", "\n")).replace("\n", each("\n", "\r\n"))
  file = ResultFile.parse(text)
  expect file.content == text and file.row_count() == 2
  expect file.row(0) == Row { candidate: "01", line: "01,Nguyễn An,8.25" }
  expect file.row(1) == Row { candidate: "02", line: "02,Lê Bình,7.00" }
}

test "a file that's cut off anywhere is refused" {
  expect ResultFile.parse(two_rows.bytes[..each(0..two_rows.size)]) fails _
}

test "each flaw is reported" {
  expect ResultFile.parse([0xff]) fails :not_utf8
  expect ResultFile.parse("1,9\ntotal,0") fails :no_header
  expect ResultFile.parse("candidate,maths\ntotal,0") fails :no_rows
  expect ResultFile.parse("candidate,maths\n1,9\ntotal,2") fails :wrong_total
  expect ResultFile.parse("candidate,maths\n1,9\n\ntotal,2") fails :bad_row(3)
  expect ResultFile.parse("candidate,maths\n..,9\ntotal,1") fails :bad_row(2)
  expect ResultFile.parse("candidate,maths\n1,9\n1,8\ntotal,2") fails :repeated_candidate(3)
}

test "every row can be read in a damaged file that's accepted" {
  var bytes = copy two_rows.bytes
  bytes[each(0..two_rows.size)] = each('\n', '\r', ',', ' ', '2', 0xc3)
  file = ResultFile.parse(bytes) catch _ { return }
  for index in 0..file.row_count() { expect file.content.contains(file.row(index).line) }
}

test "an edition has just one file name" {
  expect FileId.from_file_name("ha-noi.12.csv") == FileId { province: "ha-noi", edition: 12 }
  name = each("hue.csv", "hue.0.csv", "hue.01.csv", "hue.+1.csv", "Hue.1.csv", ".1.csv", "hue.1")
  expect FileId.from_file_name(name) is none
}

test "an edition goes up to 2^56" {
  expect FileId.from_file_name("hue.{1 << 56}.csv") is not none
  expect FileId.from_file_name("hue.{(1 << 56) + 1}.csv") is none
}
