// Reads the list of cartons and the list of customers.
import csv
import ./goods { Carton, Kilograms, Pallet, max_grams, max_millimeters }
import ./lists { Form, Mistake, Named }

type LengthCell = Int where 1 <= it <= max_millimeters, "must be from 1 to 100000"
type DistanceCell = Int where 0 <= it <= max_millimeters, "must be from 0 to 100000"
type PercentCell = Int where 51 <= it <= 100, "must be from 51 to 100"
type WeightCell = Kilograms where 1 <= it.units <= max_grams, "must be from 0.001 to 100000"
type RatingCell = Kilograms where 0 <= it.units <= max_grams, "must be from 0 to 100000"

data CartonRow {
  length_mm: LengthCell,
  width_mm: LengthCell,
  height_mm: LengthCell,
  weight_kg: WeightCell,
  max_load_kg: RatingCell,
}

// Every column has to be there, so that a misspelled heading can't lift a limit.
data CustomerRow {
  pallet_length_mm: LengthCell,
  pallet_width_mm: LengthCell,
  pallet_height_mm: DistanceCell,
  max_height_mm: LengthCell,
  overhang_mm: DistanceCell,
  min_support_percent: PercentCell,
  max_cargo_kg: WeightCell?,
}

CartonRow is csv.Csv
CustomerRow is csv.Csv

const form = Form { name_column: "name" }

pub fn read_cartons(text: Str) -> List<Named<Carton>> {
  read_list<CartonRow, Carton>(text, (row, _) => Carton {
    length: row.length_mm,
    width: row.width_mm,
    height: row.height_mm,
    weight: row.weight_kg.units,
    max_load: row.max_load_kg.units,
  })
}

pub fn read_customers(text: Str) -> List<Named<Pallet>> {
  read_list<CustomerRow, Pallet>(text, (row, line) => {
    if row.max_height_mm <= row.pallet_height_mm {
      fail Mistake {
        line,
        message: "max_height_mm includes the pallet, so it must be above pallet_height_mm",
      }
    }

    Pallet {
      length: row.pallet_length_mm,
      width: row.pallet_width_mm,
      deck_height: row.pallet_height_mm,
      max_height: row.max_height_mm,
      overhang: row.overhang_mm,
      min_support: row.min_support_percent,
      max_cargo: if row.max_cargo_kg is some(limit) { limit.units } else { none },
    }
  })
}

fn read_list<Row: csv.Csv + Owned, T: Owned>(
  text: Str,
  convert: fn(Row, Int) -> T fails Mistake,
) -> List<Named<T>> {
  var items = List<Named<T>>()
  lists.each_row<Row>(text, form, row => items.push(row.holding(convert(row.item, row.line))))
  items
}
