import ./chains { Range }
import ./helpers { whole }

type RatePart = Int where it > 0

fn gps_weeks() -> LegacyClock {
  notation.read_clock("epoch=1980-01-06 rate=1/604800 wrap=1024")
}

fn fields_of(line: [u8]) -> Fields { read_fields(line, gps_weeks()) }

fn any_entry() -> Text {
  "5{each("", "\t", "\ta", "\t a ", "\t\t", "\ta\t", "\t\t1999-03-01..", "\ta\t1999-03-01")}"
}

test "the last two fields may be empty or absent" {
  expect fields_of(each("0x10", " 0x10\t", "0x10 \t \t ", "0x10\t\t\r"))
    == Fields { count_text: "0x10", count: whole(16), name: [], known: Period {} }
}

test "spaces around a field are ignored, and the rest of a name is kept byte for byte" {
  name: List<u8> = [0xa0, ' ', 0, 0xff, 0x0c]
  fields = fields_of(concat(["5\t  ", name, " \t 1999-03-01.. "]))
  expect fields.name == name
  expect fields.known == notation.read_period("1999-03-01..", gps_weeks().calendar)
}

test "a line is refused for its count, its fields or its known dates" {
  expect fields_of("\t5") fails Mistake { message: "'' isn't a whole number" }
  expect fields_of("1024\ta") fails Mistake {
    message: "1024 doesn't fit a counter that wraps at 1024",
  }

  expect fields_of(each("5\t\t\t", "5\ta\t1999-03-01\tb")) fails Mistake {
    message: "there are more than three fields",
  }

  expect fields_of("5\t\t1999-03-02..1999-03-01") fails Mistake {
    message: "1999-03-02 is after 1999-03-01",
  }
}

test "a CR anywhere in a name is blamed on the line's ending, whatever else is wrong" {
  name = each("\r", "\ra", "a\r", " a\r ", "a\rb")
  line = "{each("5", "5\r6")}\t{name}{each("", "\t", "\t1999-03-01", "\tb\r7\tc")}"
  expect fields_of(line) fails Mistake {
    message: "the name has a CR in it, and lines must end with LF or CR LF",
  }
}

test "however its lines end, a log has all its entries or else a refusal" {
  size = each(1..=2)
  var text = ""
  for _ in 0..size {
    text.add("{any_entry()}{each("\n", "\r\n", "\r", "\r\r", "\n\r")}")
  }

  log = read(text.lines().map(line => copy line.bytes), gps_weeks())
  if log.refusals.is_empty() {
    expect log.entries.size == size
  } else {
    expect text.replace("\r\n", "\n").has('\r')
  }

  expect log.entries.all(entry => entry.fields.name == "" or entry.fields.name == "a")
}

test "a refused line takes a place among the entries, and a blank one doesn't" {
  log = read(["", "1", " \t\t\t\t", "x", "2"], gps_weeks())
  expect log.entries.map(entry => (entry.line_number, entry.position)) == [(2, 0), (5, 2)]
  expect log.refusals == [Refusal { line_number: 4, message: "'x' isn't a whole number" }]
}

test "a damaged line is read or refused, without a panic" (position: u8, damage: List<u8>) {
  good = "-0x10\tname\t-4713-11-24T12:00:00.5..1999-03-01".bytes
  at = Int(position) % good.size
  _ = fields_of(concat([good[..at], damage, good[at + 1..]])) catch _ { return }
}

test "any time that's shown keeps its tick, as a FIRST, a LAST or both" (
  count: Int,
  ticks: RatePart,
  seconds: RatePart,
) {
  clock =
    notation.read_clock("epoch=1900-03-01 rate={ticks}/{seconds} wrap=none fictitious=1900-02-29")
  tick = Range { first: whole(count), last: whole(count) }
  shown = timestamp(rounding.down_to_nanosecond(clock.instant_at(tick.first)))
  for known in ["{shown}..", "..{shown}", "{shown}..{shown}", shown] {
    expect notation.read_period(known, clock.calendar).narrow(clock, tick) == tick
  }
}
