#!/usr/bin/env python3
# Times the built program on flat cartons whose strength limits the stack.
import hashlib
import random
import resource

from harness import Carton, Customer, OrderRow, run


def plan_quickly(carton, customer, most_seconds=2, **options):
    """Returns the printed table. The time is the processor's, so other scripts don't add to it."""
    before = resource.getrusage(resource.RUSAGE_CHILDREN).ru_utime
    table = run([carton], [customer], **options).stdout
    seconds = resource.getrusage(resource.RUSAGE_CHILDREN).ru_utime - before
    assert seconds <= most_seconds, f"{seconds:.1f} s for {carton} {customer} {options}"
    return table


# Each hash is of the placement list from a search that stacked and topped up every pairing.
shop = Customer("N", 1200, 1000, 150, 1800, 25, 70, "")
mailer = Carton("Mailer", 196, 114, 8, "0.05", "9")
for carton, layers, placements in [
    (mailer, "181 x 57", "6267b84c22fa29c7"),
    (mailer._replace(length_mm=190), "181 x 57", "78d739185d7a276a"),
    (Carton("Mailer", 229, 162, 12, "0.12", "12"), "99 x 33 + 11", "20cbfd079ef13289"),
]:
    assert f"  {layers}  " in plan_quickly(carton, shop)
    with open("out/sheets/N/Mailer/placements.csv", "rb") as file:
        assert hashlib.sha256(file.read()).hexdigest().startswith(placements)

assert plan_quickly(mailer, shop, orders=[OrderRow("C-9", "N", "Mailer", 10)]) == (
    "Order  Pallets  Customer  Carton  Cartons  Layers  Pattern  Seams         Limited by\n"
    "C-9    1        N         Mailer       10  1 x 10  rows     single layer  requested count\n"
    "Pallets: 1. Cartons: 10. Left off: 0.\n"
)

# Any flat carton, rated for 30% to 95% of the layers that there's room for. Nearly square ones
# can't interlock, and a short pallet has many stacks that hold the same number. The slowest take
# about a second, and the limit leaves room for a slower machine.
rng = random.Random(3)
for n in range(60):
    length = rng.randint(150, 300)
    width = length - rng.randint(1, 8) if n % 3 == 0 else rng.randint(95, 150)
    height = rng.randint(5, 15)
    customer = Customer("N", *rng.choice([(1200, 1000), (1200, 800), (1219, 1016)]), 150, 1800,
                        rng.choice([0, 25, 50]), rng.choice([51, 60, 70, 80]), "")
    carton = Carton("Mailer", length, width, height, "0.05", f"{0.05 * 1650 / height * rng.uniform(0.3, 0.95):.2f}")
    table = plan_quickly(carton, customer, most_seconds=5)
    assert "carton strength" in table
    takes = int(table.splitlines()[1].split()[2])
    plan_quickly(carton, customer, max_cartons=rng.randint(takes // 2, takes), most_seconds=5)
