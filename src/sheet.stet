// A CSV file for a spreadsheet. Each row begins with names from the export, which the spreadsheet
// mustn't run or change.
import csv { ColumnFormat }
import time

pub type Sheet { text: Text }

// Without a byte-order mark, Excel garbles a name such as Adébáyọ̀.
pub fn Sheet.new(header: Str) -> Sheet { Sheet { text: "\u{feff}{header}\n" } }

pub fn Sheet.add_row(edit self, names: [Text], others: [Text]) {
  @add_rows(names, (edit writer) => writer.write_row(names + others))
}

// Each row that's written has to begin with these names.
pub fn Sheet.add_rows(edit self, names: [Text], write: fn(edit csv.Writer)) {
  csv.Writer.for_people(',', names.map(name => format_for(name)), :lf).append_to(edit @text, write)
}

pub fn Sheet.into_bytes(take self) -> List<u8> { (take @text).into_bytes() }

// The writer leaves MAR12 unmarked among words, but among codes it would mark gym-3 too.
fn format_for(name: Str) -> ColumnFormat {
  if is_like_date(name) { :codes } else { :words }
}

const digits = ascii_set_where(c => c.is_digit())
const letters = ascii_set_where(c => c.is_letter())

// A month and a number, in either order, with at most one separator between them.
fn is_like_date(name: [u8]) -> Bool {
  end = max(name.skip(0, digits), name.skip(0, letters))
  first = name[..end]
  second = if name.get(end) is some(' ' | '-' | '/') { name[end + 1..] } else { name[end..] }
  (is_number(second) and is_month(first)) or (is_number(first) and is_month(second))
}

fn is_number(part: [u8]) -> Bool { not part.is_empty() and part.all(c => c.is_digit()) }

fn is_month(part: [u8]) -> Bool {
  part.equals_no_case_ascii("Sept") or time.month_names.any(month => {
    part.equals_no_case_ascii(month) or part.equals_no_case_ascii(month.first_bytes(3))
  })
}
