#!/usr/bin/env python3
# Runs the built program, $PROGRAM, on a varied catalog. Then it checks the files against the spec
# as a customer's inspector would: from the files alone, with loads as exact fractions.
import csv
import glob
import os
import random
import re
import subprocess
import xml.etree.ElementTree as xml
from collections import namedtuple
from fractions import Fraction

Carton = namedtuple("Carton", "name length_mm width_mm height_mm weight_kg max_load_kg")
Customer = namedtuple(
    "Customer",
    "name pallet_length_mm pallet_width_mm pallet_height_mm max_height_mm overhang_mm"
    " min_support_percent max_cargo_kg",
)
Box = namedtuple("Box", "step layer x y z size_x size_y size_z rotation support load")

rng = random.Random(1)
cartons = [
    Carton(f"carton <{n}>", 10 * rng.randint(15, 65), rng.randint(120, 450), rng.randint(120, 500),
           rng.choice(["0.75", "4", "12.5", "23.456"]), rng.choice(["0", "9.5", "25", "60", "400"]))
    for n in range(60)
]
cartons += [Carton("long", 1250, 90, 200, "3", "50"), Carton("square", 400, 400, 300, "10", "30")]
customers = [
    Customer("euro", 1200, 800, 144, 1600, 0, 80, ""),
    Customer("gma", 1219, 1016, 140, 1830, 25, 70, "600"),
    Customer("strict", 1100, 1100, 150, 1300, 10, 100, ""),
    Customer("lax", 800, 601, 0, 1500, 150, 40, "90"),
]


def write_list(path, rows):
    with open(path, "w", newline="") as file:
        csv.writer(file).writerows([rows[0]._fields] + rows)


def shared(a, b):
    along = min(a.x + a.size_x, b.x + b.size_x) - max(a.x, b.x)
    across = min(a.y + a.size_y, b.y + b.size_y) - max(a.y, b.y)
    return max(along, 0) * max(across, 0)


def check_placements(boxes, carton, customer):
    deck = Box(0, 0, 0, 0, 0, customer.pallet_length_mm, customer.pallet_width_mm, 0, 0, 0, 0)
    sides = {0: (carton.length_mm, carton.width_mm), 90: (carton.width_mm, carton.length_mm)}
    weight, overhang = Fraction(carton.weight_kg), customer.overhang_mm
    assert [box.step for box in boxes] == list(range(1, len(boxes) + 1))
    assert not customer.max_cargo_kg or len(boxes) * weight <= Fraction(customer.max_cargo_kg)

    loads = {box.step: Fraction(0) for box in boxes}
    for box in reversed(boxes):
        assert (box.size_x, box.size_y) == sides[box.rotation] and box.size_z == carton.height_mm
        assert -overhang <= box.x and box.x + box.size_x <= deck.size_x + overhang
        assert -overhang <= box.y and box.y + box.size_y <= deck.size_y + overhang
        assert customer.pallet_height_mm + box.z + box.size_z <= customer.max_height_mm

        # Whatever is already in this carton's way down must be wholly beneath it.
        under = [other for other in boxes[: box.step - 1] if shared(box, other) > 0]
        assert all(other.z + other.size_z <= box.z for other in under)

        touching = [other for other in under if other.z + other.size_z == box.z]
        support = sum(shared(box, other) for other in ([deck] if box.z == 0 else touching))
        assert box.support == 100 * support // (box.size_x * box.size_y)
        assert box.support >= customer.min_support_percent

        load = loads[box.step]
        assert load <= box.load <= Fraction(carton.max_load_kg)
        assert box.load - load <= Fraction(1, 1000) + weight / 100
        for other in touching:
            loads[other.step] += (weight + load) * shared(box, other) / support


def check_diagram(text, boxes, customer):
    groups = {group.get("class"): list(group) for group in xml.fromstring(text)}
    left, top, width, height = (float(groups["deck"][0].get(k)) for k in ("x", "y", "width", "height"))
    scale = width / customer.pallet_length_mm
    assert len(groups["cartons"]) == len(groups["steps"]) == len(boxes)
    for rect, label, box in zip(groups["cartons"], groups["steps"], boxes):
        x, y = left + box.x * scale, top + height - (box.y + box.size_y) * scale
        wanted = dict(x=x, y=y, width=box.size_x * scale, height=box.size_y * scale)
        assert all(abs(float(rect.get(k)) - value) < 0.3 for k, value in wanted.items())
        assert label.text == str(box.step)
        assert x < float(label.get("x")) < x + wanted["width"]
        assert y < float(label.get("y")) < y + wanted["height"]


def check_row(row, carton, customer):
    folder = "out/" + row["folder"]
    with open(folder + "/placements.csv") as file:
        lines = list(csv.reader(file))[1:]
    boxes = [Box(*map(int, cells[:-1]), Fraction(cells[-1])) for cells in lines]
    check_placements(boxes, carton, customer)

    layers = boxes[-1].layer
    assert int(row["cartons_per_pallet"]) == len(boxes) and int(row["layers"]) == layers
    assert int(row["height_mm"]) == customer.pallet_height_mm + boxes[-1].z + carton.height_mm
    assert Fraction(row["cargo_kg"]) == len(boxes) * Fraction(carton.weight_kg)

    crossing = 0
    for box in boxes:
        contacts = [shared(box, other) for other in boxes if other.layer == box.layer - 1]
        crossing += 10 * (sum(contacts) - max(contacts, default=0)) >= box.size_x * box.size_y
    upper = sum(box.layer > 1 for box in boxes)
    assert int(row["crossing_percent"]) == (100 * crossing // upper if upper else 0)
    assert (row["seams"] == "interlocked") == (upper > 0 and 2 * crossing >= upper)

    diagrams = [open(path, encoding="utf-8").read() for path in sorted(glob.glob(folder + "/*.svg"))]
    sheet = open(folder + "/sheet.html", encoding="utf-8").read()
    assert len(diagrams) == layers
    assert f"<p class='total'>{len(boxes)} carton" in sheet
    assert f"<th>Limited by</th><td>{row['limited_by']}</td>" in sheet
    assert ("t interlock, so" in sheet) == (row["seams"] == "not interlocked")
    assert re.findall("<figure>(.*?)</figure>", sheet, re.S) == diagrams
    for layer, text in enumerate(diagrams, 1):
        check_diagram(text, [box for box in boxes if box.layer == layer], customer)


def audit(*options):
    """Runs the program, checks all that it wrote, and returns the rows of its table."""
    command = [os.environ["PROGRAM"], "cartons.csv", "customers.csv", "out", *options]
    printed = subprocess.run(command, check=True, stdout=subprocess.PIPE, text=True).stdout
    with open("out/cartons-per-pallet.csv", encoding="utf-8-sig") as file:
        rows = list(csv.DictReader(file))

    pairs = [(carton, customer) for customer in customers for carton in cartons]
    assert [(row["carton"], row["customer"]) for row in rows] == [(a.name, b.name) for a, b in pairs]
    columns = "customer carton cartons_per_pallet cartons_per_layer pattern seams limited_by".split()
    assert [re.split("  +", line) for line in printed.splitlines()[1:]] == [
        [row[column] or "-" for column in columns] for row in rows
    ]
    for row, (carton, customer) in zip(rows, pairs):
        print(carton, customer, *options)
        if carton.name == "long" and customer.name != "gma":
            assert row["cartons_per_pallet"] == "0" and row["limited_by"] == "too large for the pallet"
        else:
            check_row(row, carton, customer)
    return rows


write_list("cartons.csv", cartons)
write_list("customers.csv", customers)
rows = audit()

# The catalog has to reach every kind of result, or the checks above would show little.
assert {"rows", "split blocks", "pinwheel"} <= {row["pattern"] for row in rows}
assert {"height", "weight", "carton strength"} <= {row["limited_by"] for row in rows}

# The end of an order keeps the same rules. It gets all its cartons if the pallet takes that many.
for order in (5, 12, 16, 25, 42):
    for full, short in zip(rows, audit("--max-cartons", str(order))):
        count = int(short["cartons_per_pallet"])
        assert count <= order, (order, short)
        if order <= int(full["cartons_per_pallet"]):
            assert count == order and short["limited_by"] == "requested count", (order, short)
