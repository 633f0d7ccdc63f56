// What the three lists have in common. Each is a CSV file as a spreadsheet saves it, with a name on
// every row.
import csv
import unicode
import ./folder_names

// `folder` is the name in a form that any file system accepts. It's unique in its list.
pub data Named<T> { name: Text, folder: Text, line: Int, item: T }

pub data Mistake { line: Int, message: Text }

// What sets a list apart, besides the fields of its rows.
pub data Form {
  name_column: Text,
  may_repeat_names: Bool = false,  // whether the very same name may be on several rows
  optional_columns: List<OptionalColumn> = [],
}

// A slip in its heading would turn it off unnoticed. So any other heading is a mistake if its
// letters alone, in lower case, spell one of the `lookalikes`.
pub data OptionalColumn { name: Text, lookalikes: List<Text> }

pub fn Named.holding<T, U>(self, take item: U) -> Named<U> {
  Named { name: @name, folder: @folder, line: @line, item }
}

pub fn each_row<Row: csv.Csv + Owned>(text: Str, form: Form, visit: fn(Named<Row>) fails Mistake) {
  read_rows<Row>(text, form, visit) catch e {
    fail match e {
      Mistake(mistake) => mistake
      csv.ParseError(bad) => Mistake { line: bad.line, message: "{bad.kind.message()}" }
      csv.RecordError(bad) => Mistake { line: bad.line, message: "{bad.column}: {bad.message}" }
    }
  }
}

fn read_rows<Row: csv.Csv + Owned>(text: Str, form: Form, visit: fn(Named<Row>) fails Mistake) {
  column = form.name_column
  wanted = csv.column_names<Row>() + [column]
  header = find_header(text, wanted)
  for optional in form.optional_columns { header.check_for_slips(optional) }

  optional_names = form.optional_columns.map(optional => optional.name[..])
  options = csv.RecordOptions {
    allow_missing: optional_names,
    trim_cells: true,
    // A spreadsheet separates cells by semicolons where numbers have a decimal comma.
    decimal_mark: if header.separator == ';' { :comma } else { :point },
  }

  list = with_other_columns_numbered(text, header, wanted)
  var reader = csv.named_reader(list, header.separator)
  reader.rename_columns(heading => column_name(heading))
  var first_uses = Map<Text, (Text, Int)>()
  while reader.next() {
    if reader.row.all(cell => cell.is_blank()) { continue }
    line = reader.line
    cell = reader.get(column)
      else fail Mistake { line: 1, message: "there's no column called {column}" }
    name = name_in(column, cell, line)

    // Some file systems ignore case, and two items must never share a folder.
    folder = folder_names.folder_for(name)
    key = unicode.name_key(folder)
    if first_uses.get(key) is some((first_name, first_line)) {
      if not (form.may_repeat_names and name == first_name) {
        fail Mistake { line, message: "the {column} is too like the one on line {first_line}" }
      }
    } else {
      first_uses[key] = (name, line)
    }

    visit(Named { name, folder, line, item: reader.decode<Row>(options) })
  }

  if first_uses.is_empty() { fail Mistake { line: 1, message: "the list is empty" } }
}

pub fn name_in(column: Str, cell: Str, line: Int) -> Text {
  name = unicode.trim(cell)
  if name.is_empty() { fail Mistake { line, message: "the {column} is blank" } }
  name
}

fn column_name(heading: Str) -> Text { heading.trim().lower_ascii() }

// The first row of a list. An empty list has no headings.
data Header { separator: csv.Separator, line: Int, row_number: Size, headings: List<Text> }

fn read_header(text: Str, separator: csv.Separator) -> Header {
  var reader = csv.reader(text, separator)
  headings = if reader.next() { reader.row } else { [] }
  Header { separator, line: reader.line, row_number: reader.row_number, headings }
}

// It's read with the separator that finds the most wanted columns, since the text of the others can
// mislead a guess.
fn find_header(text: Str, wanted: [Text]) -> Header {
  choices: [csv.Separator; 4] = [csv.guess_separator(text), ',', ';', '\t']
  best = choices.max_by(separator => {
    header = read_header(text, separator) catch _ { return 0 }
    header.headings.count(heading => wanted.has(column_name(heading)))
  }) else panic("there are four choices")

  read_header(text, best)
}

fn Header.check_for_slips(self, column: OptionalColumn) {
  for at, heading in @headings {
    if column_name(heading) != column.name and column.lookalikes.has(letters_of(heading)) {
      fail Mistake {
        line: @line,
        message: "column {at + 1}'s heading is like {column.name}, but isn't read. "
          + "Retype it as {column.name}, or remove the column",
      }
    }
  }
}

fn letters_of(heading: Str) -> Text {
  var letters = ""
  for c in heading.chars {
    if unicode.is_letter(c) { letters.push_char(c) }
  }

  unicode.fold_simple(letters)
}

// The CSV reader refuses any repeated heading, but columns that aren't read may share one. A number
// in front tells them apart, and keeps a heading's line breaks, so that no line's number changes.
fn with_other_columns_numbered(text: Str, header: Header, wanted: [Text]) -> Text {
  names = header.headings.map(heading => column_name(heading))
  if Set.of(names).size == names.size { return text }

  var changes = List<csv.Change>()
  for at, heading in header.headings {
    if not wanted.has(names[at]) { changes.push(:set(header.row_number, at, "{at} {heading}")) }
  }

  writer = csv.Writer.for_programs(header.separator)
  csv.with_changes(text, writer, changes) catch csv.MissingRow(_) {
    panic("the header was just read")
  }
}
