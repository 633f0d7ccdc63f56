// Reads the staff's lists, which are CSV files as a spreadsheet saves them.
import csv
import unicode
import ./folder_names
import ./goods { Carton, Kilograms, Pallet, max_grams, max_millimeters }

// `folder` is the name in a form that any file system accepts. It's unique in its list.
pub data Named<T> { name: Text, folder: Text, line: Int, item: T }

pub data Mistake { line: Int, message: Text }

type LengthCell = Int where 1 <= it <= max_millimeters, "must be from 1 to 100000"
type DistanceCell = Int where 0 <= it <= max_millimeters, "must be from 0 to 100000"
type PercentCell = Int where 51 <= it <= 100, "must be from 51 to 100"
type WeightCell = Kilograms where 1 <= it.units <= max_grams, "must be from 0.001 to 100000"
type RatingCell = Kilograms where 0 <= it.units <= max_grams, "must be from 0 to 100000"

data CartonRow {
  length_mm: LengthCell,
  width_mm: LengthCell,
  height_mm: LengthCell,
  weight_kg: WeightCell,
  max_load_kg: RatingCell,
}

// Every column has to be there, so that a misspelled heading can't lift a limit.
data CustomerRow {
  pallet_length_mm: LengthCell,
  pallet_width_mm: LengthCell,
  pallet_height_mm: DistanceCell,
  max_height_mm: LengthCell,
  overhang_mm: DistanceCell,
  min_support_percent: PercentCell,
  max_cargo_kg: WeightCell?,
}

CartonRow is csv.Csv
CustomerRow is csv.Csv

// The column that names a row, and whether the very same name may be on several rows.
pub table Naming | column: Str | may_repeat: Bool {
  by_name        | "name"      | false
  by_order       | "order"     | true
}

pub fn read_cartons(text: Str) -> List<Named<Carton>> {
  read_list<CartonRow, Carton>(text, (row, _) => Carton {
    length: row.length_mm,
    width: row.width_mm,
    height: row.height_mm,
    weight: row.weight_kg.units,
    max_load: row.max_load_kg.units,
  })
}

pub fn read_customers(text: Str) -> List<Named<Pallet>> {
  read_list<CustomerRow, Pallet>(text, (row, line) => {
    if row.max_height_mm <= row.pallet_height_mm {
      fail Mistake {
        line,
        message: "max_height_mm includes the pallet, so it must be above pallet_height_mm",
      }
    }

    Pallet {
      length: row.pallet_length_mm,
      width: row.pallet_width_mm,
      deck_height: row.pallet_height_mm,
      max_height: row.max_height_mm,
      overhang: row.overhang_mm,
      min_support: row.min_support_percent,
      max_cargo: if row.max_cargo_kg is some(limit) { limit.units } else { none },
    }
  })
}

fn read_list<Row: csv.Csv + Owned, T: Owned>(
  text: Str,
  convert: fn(Row, Int) -> T fails Mistake,
) -> List<Named<T>> {
  var items = List<Named<T>>()
  each_row<Row>(text, :by_name, row => items.push(row.holding(convert(row.item, row.line))))
  items
}

pub fn Named.holding<T, U>(self, take item: U) -> Named<U> {
  Named { name: @name, folder: @folder, line: @line, item }
}

pub fn each_row<Row: csv.Csv + Owned>(
  text: Str,
  naming: Naming,
  visit: fn(Named<Row>) fails Mistake,
) {
  read_rows<Row>(text, naming, visit) catch e {
    fail match e {
      Mistake(mistake) => mistake
      csv.ParseError(bad) => Mistake { line: bad.line, message: "{bad.kind.message()}" }
      csv.RecordError(bad) => Mistake { line: bad.line, message: "{bad.column}: {bad.message}" }
    }
  }
}

fn read_rows<Row: csv.Csv + Owned>(text: Str, naming: Naming, visit: fn(Named<Row>) fails Mistake) {
  column = naming.column
  wanted = csv.column_names<Row>() + ["{column}"]
  separator = separator_of(text, wanted)
  if wanted.has("per_pallet") { check_per_pallet_heading(text, separator) }

  options = csv.RecordOptions {
    allow_missing: ["per_pallet"],
    trim_cells: true,
    // A spreadsheet separates cells by semicolons where numbers have a decimal comma.
    decimal_mark: if separator == ';' { :comma } else { :point },
  }

  list = with_other_columns_numbered(text, separator, wanted)
  var reader = csv.named_reader(list, separator)
  reader.rename_columns(heading => column_name(heading))
  var first_uses = Map<Text, (Text, Int)>()
  while reader.next() {
    if reader.row.all(cell => cell.is_blank()) { continue }
    line = reader.line
    cell = reader.get(column)
      else fail Mistake { line: 1, message: "there's no column called {column}" }
    name = name_in(column, cell, line)

    // Some file systems ignore case, and two items must never share a folder.
    folder = folder_names.folder_for(name)
    key = unicode.name_key(folder)
    if first_uses.get(key) is some((first_name, first_line)) {
      if not (naming.may_repeat and name == first_name) {
        fail Mistake { line, message: "the {column} is too like the one on line {first_line}" }
      }
    } else {
      first_uses[key] = (name, line)
    }

    visit(Named { name, folder, line, item: reader.decode<Row>(options) })
  }

  if first_uses.is_empty() { fail Mistake { line: 1, message: "the list is empty" } }
}

pub fn name_in(column: Str, cell: Str, line: Int) -> Text {
  name = unicode.trim(cell)
  if name.is_empty() { fail Mistake { line, message: "the {column} is blank" } }
  name
}

fn column_name(heading: Str) -> Text { heading.trim().lower_ascii() }

// The column may be missing, so a slip in its heading would otherwise turn it off.
fn check_per_pallet_heading(text: Str, separator: csv.Separator) {
  var header = csv.reader(text, separator)
  if not header.next() { return }
  for at, heading in header.row {
    if column_name(heading) != "per_pallet"
        and letters_of(heading) is "perpallet" | "cartonsperpallet" {
      fail Mistake {
        line: header.line,
        message: "column {at + 1}'s heading is like per_pallet, but isn't read. "
          + "Retype it as per_pallet, or remove the column",
      }
    }
  }
}

fn letters_of(heading: Str) -> Text {
  var letters = ""
  for c in heading.chars {
    if unicode.is_letter(c) { letters.push_char(c) }
  }

  unicode.fold_simple(letters)
}

// The one that finds the most wanted columns, since the text of the others can mislead a guess.
fn separator_of(text: Str, wanted: [Text]) -> csv.Separator {
  choices: [csv.Separator; 4] = [csv.guess_separator(text), ',', ';', '\t']
  choices.max_by(separator => {
    var header = csv.reader(text, separator)
    _ = header.next() catch _ { return 0 }
    header.row.count(heading => wanted.has(column_name(heading)))
  }) else panic("there are four choices")
}

// The CSV reader refuses any repeated heading, but columns that aren't read may share one. A number
// in front tells them apart, and keeps a heading's line breaks, so that no line's number changes.
fn with_other_columns_numbered(text: Str, separator: csv.Separator, wanted: [Text]) -> Text {
  var header = csv.reader(text, separator)
  if not header.next() { return text }
  names = header.row.map(heading => column_name(heading))
  if Set.of(names).size == names.size { return text }

  var changes = List<csv.Change>()
  for at, heading in header.row {
    if not wanted.has(names[at]) { changes.push(:set(header.row_number, at, "{at} {heading}")) }
  }

  csv.with_changes(text, csv.Writer.for_programs(separator), changes) catch csv.MissingRow(_) {
    panic("the header was just read")
  }
}
