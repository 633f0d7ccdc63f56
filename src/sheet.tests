import ./goods { Carton, Pallet }
import ./samples { box, euro }

test "a sheet has the finished pallet, its figures and every layer" {
  html = page("Nuts & bolts", planner.plan(box, Pallet { ..euro, width: 1000 })).into_text()
  expect html.contains("<h1>Nuts &amp; bolts</h1>") and html.contains("40 cartons in 4 layers")
  expect html.contains("1150 mm of 1150 mm allowed") and html.contains("<td>400 kg</td>")
  expect html.contains("30 kg of 100 kg rated")
  expect html.count("<polygon") == 3 * 41 and html.count("<figure>") == 4
  expect not html.contains("class='warning'")
}

test "a sheet warns of columns and of a partial layer" {
  html = page("", planner.plan(Carton { ..box, width: 400 }, Pallet { ..euro, max_cargo: 85_000 }))
    .into_text()
  expect html.contains("don&#39;t interlock") and html.contains("The top layer is partial")
  expect html.contains("80 kg of 85 kg allowed")
}
