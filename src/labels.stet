// An order's labels, which print as one page for each pallet.
import markup
import ./goods { kilograms }
import ./pages
import ./sheet
import ./shipments { Item, Lot, Shipment }

const style: Html = embed "label-style.html"

// All that a lot's labels have in common.
fn details(shipment: Shipment, item: Item, lot: Lot) -> Html {
  built = lot.plan.stack
  warning: Html = if sheet.wrapping_warning(lot.plan.value) is none {
    ""
  } else {
    "<p class='warning'>Wrap or strap</p>\n"
  }

  """
    <table>
    <tr><th>Order</th><td>{shipment.order}</td></tr>
    <tr><th>Customer</th><td>{shipment.customer.name}</td></tr>
    <tr><th>Carton</th><td>{item.carton.name}</td></tr>
    <tr><th>Cartons</th><td>{built.count()}</td></tr>
    <tr><th>Height with pallet</th><td>{built.height()} mm</td></tr>
    <tr><th>Weight of cartons</th><td>{kilograms(built.weight())} kg</td></tr>
    </table>
    {warning}
    """
}

pub fn page(shipment: Shipment) -> Html {
  total = shipment.pallet_count()
  var labels = List<Html>()
  for item in shipment.items {
    for lot in item.lots {
      common = details(shipment, item, lot)
      for number in lot.numbers.first..=lot.numbers.last {
        labels.push(
          "<section class='label'>\n<h1>Pallet {number} of {total}</h1>\n{common}</section>\n"
        )
      }
    }
  }

  opening = pages.opening("Labels for order {shipment.order}", style)
  "{opening}\n{labels}</html>\n"
}
