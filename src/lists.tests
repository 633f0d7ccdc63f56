// The list of cartons stands for all three here.
import ./goods { Carton }
import ./goods_lists { carton_mistake, read_cartons, row_mistake }
import ./sample_lists { carton_header }
import ./samples { box }

test "reads what a spreadsheet saves" {
  text = "\u{feff}Width_mm; Name;note;length_mm;height_mm;weight_kg;max_load_kg\r\n"
    + "300; Box ;fragile;400;250;10,25;100\r\n;;;;;;\r\n"
  expect read_cartons(text)
    == [Named { name: "Box", folder: "Box", line: 2, item: Carton { ..box, weight: 10_250 } }]
}

test "other columns may share a heading" {
  text = "name,length_mm,Unit,width_mm,Unit,height_mm,unit,weight_kg,max_load_kg\n"
    + "Box,400,mm,300,mm,250,mm,10,100\n"
  expect read_cartons(text) == [Named { name: "Box", folder: "Box", line: 2, item: box }]
}

test "commas in other columns aren't taken for the separator" {
  text = carton_header.trim().replace(",", ";")
    + ";Store (A, B, C, D, E, F, G, H)\n"
    + "Box;400;300;250;10;100;A, C\n"
  expect read_cartons(text) == [Named { name: "Box", folder: "Box", line: 2, item: box }]
}

// Headings are drawn from a few, so that they often repeat.
table Heading | text: Str {
  blank       | ""
  unit        | "unit"
  loud        | " UNIT "
  numbered    | "1 unit"
  two_lines   | "Notes,\nif any"
  lookalike   | "weight"
}

data OtherColumn { at: u8, heading: Heading, cell: Text }

test "other columns never change what's read, or the line that a mistake is on" (
  others: [OtherColumn; 5],
) {
  separator: csv.Separator = each(',', ';', '\t')
  var header: List<Text> = carton_header.trim().split(',').map(name => "{name}")
  var row: List<Text> = ["Box", "400", "300", "250", "10", "100"]
  for other in others {
    at = Int(other.at) % (header.size + 1)
    header.insert(at, other.heading.text)
    row.insert(at, other.cell)
  }

  var out = csv.Writer.for_programs(separator)
  out.write_row(header)
  out.write_row(row)
  text = out.take_text()
  line = 2 + header.sum(heading => heading.count("\n"))
  expect read_cartons(text) == [Named { name: "Box", folder: "Box", line, item: box }]
  expect carton_mistake("{text}a{Char(separator)}b")
    == "{text.count("\n") + 1}: a row has a different number of cells than the header"
}

test "a column that's read can't be there twice, since either might be meant" {
  heading = each("name", "weight_kg", " Weight_KG")
  expect carton_mistake("unit,unit,{heading},{carton_header}g,g,5,Box,400,300,250,10,100")
    == "1: two columns have the same name"
}

test "a point between semicolons isn't guessed at, since it may mark thousands" {
  expect carton_mistake(carton_header.replace(",", ";") + "A;1;1;1;1.500;1")
    == "2: weight_kg: has a point, but its decimal mark should be a comma"
}

test "a list needs rows, and each needs a name of its own" {
  expect carton_mistake(each("", carton_header)) == "1: the list is empty"
  expect carton_mistake("a,b\n1,2") == "1: there's no column called name"
  expect row_mistake(" ,1,1,1,1,1") == "2: the name is blank"
  expect row_mistake("a/b,1,1,1,1,1\nA:B,1,1,1,1,1") == "3: the name is too like the one on line 2"
}

test "a long name that's cut still needs a folder of its own" {
  start = "a".repeat(254)
  expect row_mistake("{start}b1,1,1,1,1,1\n{start}b2,1,1,1,1,1")
    == "3: the name is too like the one on line 2"
}

test "damaged input is read or refused" (position: u16, byte: u8) {
  var input = copy (carton_header + "\"A\",400,300,250,10.5,100\n").bytes
  input[Int(position) % input.size] = byte
  _ = carton_mistake(input.utf8_lossy())
}
