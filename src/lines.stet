// A line of output: columns with tabs between them, and then the notes.
import ./exact { Fraction }

// Most lines fit in this many bytes, and so are built without growing.
const typical_line_size = 128

// A note on rounding holds the nanoseconds, or the part of a tick, that were dropped or added.
pub type Note =
  | fictitious_day
  | before_the_epoch
  | time_rounded_down(Fraction)
  | time_rounded_up(Fraction)
  | count_rounded(Fraction)
  | no_such_day
  | no_candidate

spec fn has_amount(text: [u8], before: [u8], amount: Fraction, after: [u8]) -> Bool {
  text.size >= before.size + after.size
    and text.starts_with(before)
    and amount.is_written_as(text[before.size..text.size - after.size])
    and text.ends_with(after)
}

fn Note.text(self) -> Text {
  claim match self {
    :fictitious_day => result == "fictitious day"
    :before_the_epoch => result == "before the epoch"
    :time_rounded_down(dropped) =>
      dropped.numerator.value() < 0 or has_amount(result, "time rounded down by ", dropped, " ns")
    :time_rounded_up(added) =>
      added.numerator.value() < 0 or has_amount(result, "time rounded up by ", added, " ns")
    :count_rounded(dropped) => dropped.numerator.value() < 0
      or has_amount(result, "to_count rounded down by ", dropped, " tick")
    :no_such_day => result == "the other clock has no such day"
    :no_candidate => result == "no candidate in these years"
  }

  match self {
    :fictitious_day => "fictitious day"
    :before_the_epoch => "before the epoch"
    :time_rounded_down(dropped) => "time rounded down by {dropped} ns"
    :time_rounded_up(added) => "time rounded up by {added} ns"
    :count_rounded(dropped) => "to_count rounded down by {dropped} tick"
    :no_such_day => "the other clock has no such day"
    :no_candidate => "no candidate in these years"
  }
}

// It's bytes, since an entry's name needn't be UTF-8. One that has nothing to say holds a dash.
pub type Column = List<u8>

// A line, or a part of one. The notes come last.
pub data Line { columns: List<Column>, notes: List<Note> = [] }

pub fn Line.append(edit self, take more: Line) {
  @columns.append(more.columns)
  @notes.append(more.notes)
}

pub fn Line.text(self) -> List<u8> {
  spec notes = if @notes.is_empty() { "-" } else { @notes.map(note => note.text()).join("; ") }
  claim result == @columns.join("\t") + "\t" + notes + "\n"

  var text = List<u8>()
  text.reserve(typical_line_size)
  for at, column in @columns {
    if at > 0 { text.push('\t') }
    text.extend(column)
  }

  text.push('\t')
  if @notes.is_empty() {
    text.push('-')
  } else {
    text.extend(@notes.map(note => note.text()).join("; "))
  }

  text.push('\n')
  text
}

pub fn Line.write_to<E>(self, write: fn([u8]) fails E) {
  claim before Line.text(line) { line == self }
  claim Line.text.calls.size == 1

  write(@text())
}
