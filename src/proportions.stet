// Refuses a carton that's far too small for a pallet, before any time is spent on planning it.
import ./geometry { deck }
import ./goods { Carton, Pallet }
import ./lists { Mistake, Named }

// No deck has more than 2,000 times the area of any carton's base.
pub spec fn are_in_proportion(cartons: [Named<Carton>], customers: [Named<Pallet>]) -> Bool {
  every carton in cartons {
    every customer in customers {
      customer.item.length * customer.item.width <= 2000 * (carton.item.length * carton.item.width)
    }
  }
}

const max_bases_per_deck = 2000

// A carton that's far too small is probably in another unit. The mistake is in the list of cartons.
pub fn check_proportions(cartons: [Named<Carton>], customers: [Named<Pallet>]) {
  claim succeeds == are_in_proportion(cartons, customers)

  for carton in cartons {
    for customer in customers {
      if deck(customer.item).area() > max_bases_per_deck * carton.item.base_area() {
        fail Mistake {
          line: carton.line,
          message: "too small for the pallet of {customer.name}. Are the sizes in millimeters?",
        }
      }
    }
  }
}
