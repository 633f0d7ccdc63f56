# A varied catalog, which reaches every kind of result. This isn't a test itself.
import random

from harness import Carton, Customer

rng = random.Random(1)
cartons = [
    Carton(f"carton <{n}>", 10 * rng.randint(15, 65), rng.randint(120, 450), rng.randint(120, 500),
           rng.choice(["0.75", "4", "12.5", "23.456"]), rng.choice(["0", "9.5", "25", "60", "400"]))
    for n in range(60)
]
cartons += [Carton("long", 1250, 90, 200, "3", "50"), Carton("square", 400, 400, 300, "10", "30")]
cartons += [Carton("tall", 400, 300, 1457, "5", "20"), Carton("heavy", 400, 300, 300, "90.001", "500")]
customers = [
    Customer("euro", 1200, 800, 144, 1600, 0, 80, ""),
    Customer("gma", 1219, 1016, 140, 1830, 25, 70, "600"),
    Customer("strict", 1100, 1100, 150, 1300, 10, 100, ""),
    Customer("lax", 800, 601, 0, 1500, 150, 51, "90"),
]
