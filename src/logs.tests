import ./helpers { whole }

fn gps_weeks() -> LegacyClock {
  notation.read_clock("epoch=1980-01-06 rate=1/604800 wrap=1024")
}

fn refusal(line: [u8]) -> Text {
  _ = read_fields(line, gps_weeks()) catch e { return e.message }
  ""
}

test "the last two fields may be empty or absent" {
  expect read_fields(each("0x10", " 0x10\t", "0x10 \t \t ", "0x10\t\t\r"), gps_weeks())
    == Fields { label: "0x10", count: whole(16), name: [], known: Period {} }
}

test "spaces around a field are ignored, and the rest of a name is kept byte for byte" {
  name: List<u8> = [0xa0, ' ', 0, 0xff, 0x0c]
  fields = read_fields(concat(["5\t  ", name, " \t 1999-03-01.. "]), gps_weeks())
  expect fields.name == name
  expect fields.known == notation.read_period("1999-03-01..", gps_weeks().calendar)
}

test "a line is refused for its count, its fields or its known dates" {
  expect refusal("\t5") == "'' isn't a whole number"
  expect refusal("1024\ta") == "1024 doesn't fit a counter that wraps at 1024"
  expect refusal(each("5\t\t\t", "5\ta\t1999-03-01\tb")) == "there are more than three fields"
  expect refusal("5\t\t1999-03-02..1999-03-01") == "1999-03-02 is after 1999-03-01"
}

test "a CR anywhere in a name is blamed on the line's ending, whatever else is wrong" {
  name = each("\r", "\ra", "a\r", " a\r ", "a\rb")
  expect refusal("{each("5", "5\r6")}\t{name}{each("", "\t", "\t1999-03-01", "\tb\r7\tc")}")
    == "the name has a CR in it, and lines must end with LF or CR LF"
}

fn any_entry() -> Text {
  "5{each("", "\t", "\ta", "\t a ", "\t\t", "\ta\t", "\t\t1999-03-01..", "\ta\t1999-03-01")}"
}

test "however its lines end, a log has all its entries or else a refusal" {
  size = each(1..=2)
  var text = ""
  for _ in 0..size {
    text.add("{any_entry()}{each("\n", "\r\n", "\r", "\r\r", "\n\r")}")
  }

  log = read(text.lines().map(line => copy line.bytes), gps_weeks())
  if log.refusals.is_empty() {
    expect log.entries.size == size
  } else {
    expect text.replace("\r\n", "\n").has('\r')
  }

  expect log.entries.all(entry => entry.fields.name == "" or entry.fields.name == "a")
}

test "a refused line takes a place among the entries, and a blank one doesn't" {
  log = read(["", "1", " \t\t\t\t", "x", "2"], gps_weeks())
  expect log.entries.map(entry => (entry.line_number, entry.position)) == [(2, 0), (5, 2)]
  expect log.refusals == [Refusal { line_number: 4, message: "'x' isn't a whole number" }]
}

test "a damaged line is read or refused, without a panic" (position: u8, damage: List<u8>) {
  good = "-0x10\tname\t-4713-11-24T12:00:00.5..1999-03-01".bytes
  at = Int(position) % good.size
  _ = refusal(concat([good[..at], damage, good[at + 1..]]))
}
