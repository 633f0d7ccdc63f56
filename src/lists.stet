// What the three lists have in common. Each is a CSV file as a spreadsheet saves it, with a name on
// every row.
import csv
import unicode
import ./folder_names

// `folder` is the name in a form that any file system accepts. It's unique in its list.
pub data Named<T> { name: Text, folder: Text, line: Int, item: T }

pub data Mistake { line: Int, message: Text }

// The column that names a row, and whether the very same name may be on several rows.
pub table Naming | column: Str | may_repeat: Bool {
  by_name        | "name"      | false
  by_order       | "order"     | true
}

pub fn Named.holding<T, U>(self, take item: U) -> Named<U> {
  Named { name: @name, folder: @folder, line: @line, item }
}

pub fn each_row<Row: csv.Csv + Owned>(
  text: Str,
  naming: Naming,
  visit: fn(Named<Row>) fails Mistake,
) {
  read_rows<Row>(text, naming, visit) catch e {
    fail match e {
      Mistake(mistake) => mistake
      csv.ParseError(bad) => Mistake { line: bad.line, message: "{bad.kind.message()}" }
      csv.RecordError(bad) => Mistake { line: bad.line, message: "{bad.column}: {bad.message}" }
    }
  }
}

fn read_rows<Row: csv.Csv + Owned>(text: Str, naming: Naming, visit: fn(Named<Row>) fails Mistake) {
  column = naming.column
  wanted = csv.column_names<Row>() + ["{column}"]
  separator = separator_of(text, wanted)
  if wanted.has("per_pallet") { check_per_pallet_heading(text, separator) }

  options = csv.RecordOptions {
    allow_missing: ["per_pallet"],
    trim_cells: true,
    // A spreadsheet separates cells by semicolons where numbers have a decimal comma.
    decimal_mark: if separator == ';' { :comma } else { :point },
  }

  list = with_other_columns_numbered(text, separator, wanted)
  var reader = csv.named_reader(list, separator)
  reader.rename_columns(heading => column_name(heading))
  var first_uses = Map<Text, (Text, Int)>()
  while reader.next() {
    if reader.row.all(cell => cell.is_blank()) { continue }
    line = reader.line
    cell = reader.get(column)
      else fail Mistake { line: 1, message: "there's no column called {column}" }
    name = name_in(column, cell, line)

    // Some file systems ignore case, and two items must never share a folder.
    folder = folder_names.folder_for(name)
    key = unicode.name_key(folder)
    if first_uses.get(key) is some((first_name, first_line)) {
      if not (naming.may_repeat and name == first_name) {
        fail Mistake { line, message: "the {column} is too like the one on line {first_line}" }
      }
    } else {
      first_uses[key] = (name, line)
    }

    visit(Named { name, folder, line, item: reader.decode<Row>(options) })
  }

  if first_uses.is_empty() { fail Mistake { line: 1, message: "the list is empty" } }
}

pub fn name_in(column: Str, cell: Str, line: Int) -> Text {
  name = unicode.trim(cell)
  if name.is_empty() { fail Mistake { line, message: "the {column} is blank" } }
  name
}

fn column_name(heading: Str) -> Text { heading.trim().lower_ascii() }

// The column may be missing, so a slip in its heading would otherwise turn it off.
fn check_per_pallet_heading(text: Str, separator: csv.Separator) {
  var header = csv.reader(text, separator)
  if not header.next() { return }
  for at, heading in header.row {
    if column_name(heading) != "per_pallet"
        and letters_of(heading) is "perpallet" | "cartonsperpallet" {
      fail Mistake {
        line: header.line,
        message: "column {at + 1}'s heading is like per_pallet, but isn't read. "
          + "Retype it as per_pallet, or remove the column",
      }
    }
  }
}

fn letters_of(heading: Str) -> Text {
  var letters = ""
  for c in heading.chars {
    if unicode.is_letter(c) { letters.push_char(c) }
  }

  unicode.fold_simple(letters)
}

// The one that finds the most wanted columns, since the text of the others can mislead a guess.
fn separator_of(text: Str, wanted: [Text]) -> csv.Separator {
  choices: [csv.Separator; 4] = [csv.guess_separator(text), ',', ';', '\t']
  choices.max_by(separator => {
    var header = csv.reader(text, separator)
    _ = header.next() catch _ { return 0 }
    header.row.count(heading => wanted.has(column_name(heading)))
  }) else panic("there are four choices")
}

// The CSV reader refuses any repeated heading, but columns that aren't read may share one. A number
// in front tells them apart, and keeps a heading's line breaks, so that no line's number changes.
fn with_other_columns_numbered(text: Str, separator: csv.Separator, wanted: [Text]) -> Text {
  var header = csv.reader(text, separator)
  if not header.next() { return text }
  names = header.row.map(heading => column_name(heading))
  if Set.of(names).size == names.size { return text }

  var changes = List<csv.Change>()
  for at, heading in header.row {
    if not wanted.has(names[at]) { changes.push(:set(header.row_number, at, "{at} {heading}")) }
  }

  csv.with_changes(text, csv.Writer.for_programs(separator), changes) catch csv.MissingRow(_) {
    panic("the header was just read")
  }
}
