// An order's packing list: what ships on which pallets, and what was left off.
import markup
import ./goods { kilograms }
import ./pages
import ./sheet
import ./shipments { Item, Numbers, Shipment }

fn weight(item: Item) -> Int { item.carton_count() * item.carton.item.weight }

fn row(item: Item) -> Html {
  numbers = Numbers {
    first: item.lots[0].numbers.first,
    last: item.lots[item.lots.size - 1].numbers.last,
  }

  "<tr><td>{item.carton.name}</td><td>{item.carton_count()}</td><td>{numbers.text()}</td></tr>\n"
}

pub fn page(shipment: Shipment) -> Html {
  var rows = List<Html>(), warnings = List<Html>()
  for item in shipment.items {
    if item.misfit is some(misfit) {
      warnings.push(
        "<p class='warning'>Left off: {item.quantity} of {item.carton.name}, {misfit.reason}.</p>\n"
      )
    } else {
      rows.push(row(item))
    }
  }

  grams = shipment.items.sum(item => weight(item))
  title = "Packing list for order {shipment.order}"
  """
    {pages.opening(title, sheet.style)}
    <h1>{title}</h1>
    <h2>{shipment.customer.name}</h2>
    {warnings}<table>
    <tr><th>Carton</th><th>Quantity</th><th>Pallet numbers</th></tr>
    {rows}</table>
    <h2>Totals that ship</h2>
    <table>
    <tr><th>Pallets</th><td>{shipment.pallet_count()}</td></tr>
    <tr><th>Cartons</th><td>{shipment.carton_count()}</td></tr>
    <tr><th>Weight of cartons</th><td>{kilograms(grams)} kg</td></tr>
    </table>
    </html>

    """
}
