#!/usr/bin/env python3
# Runs the built program on a varied list of orders. It splits them again by itself, and
# checks every file against that, and against the audited stacks of runs without --orders.
import csv
import functools
import html
import os
import random
import re
from fractions import Fraction

from harness import OrderRow, cartons_per_pallet, read, run
from inspector import check_row, kilograms, misfit
from samples import cartons, customers


def files_in(folder):
    return {name: read(f"{folder}/{name}") for name in os.listdir(folder)}


@functools.cache
def lone_stack(carton, customer, cost, max_cartons=None):
    """The audited row and files that one carton and customer get without --orders."""
    run([carton], [customer], cost=cost, max_cartons=max_cartons)
    [row] = cartons_per_pallet()
    check_row(row, carton, customer, max_cartons)
    return row, files_in("out/" + row["folder"])


def stacks_for(carton, customer, quantity, cost, max_cartons, per_pallet):
    """Loads one pallet at a time, and returns the row and the files of each."""
    whole = lone_stack(carton, customer, cost)
    takes, most = int(whole[0]["cartons_per_pallet"]), int(whole[0]["most_found"])
    size = min(per_pallet or takes, max_cartons or quantity)
    counts = [min(size, quantity - done) for done in range(0, quantity, size)]
    may_join = not per_pallet and len(counts) > 1 and counts[-1] < size
    if may_join and sum(counts[-2:]) <= min(most, max_cartons or most):
        counts[-2:] = [sum(counts[-2:])]
    stacks = [whole if count == takes else lone_stack(carton, customer, 0, count) for count in counts]
    assert [len(files["placements.csv"].splitlines()) - 1 for _, files in stacks] == counts
    assert sum(counts) == quantity
    return stacks


def shortfall(row, rows, max_cartons):
    """The row of the table for the most that was found, if that's too few for a row's per_pallet."""
    if not row.per_pallet or misfit(row.carton, row.customer):
        return None
    quantity = sum(other.quantity for other in rows if (other.order, other.carton) == (row.order, row.carton))
    needed = min(row.per_pallet, quantity, max_cartons or quantity)
    found, _ = lone_stack(row.carton, row.customer, 0, needed)
    assert min(needed, int(lone_stack(row.carton, row.customer, 0)[0]["most_found"])) <= int(found["cartons_per_pallet"])
    return found if int(found["cartons_per_pallet"]) < needed else None


def span(numbers):
    return f"{numbers[0]}-{numbers[-1]}" if numbers[1:] else str(numbers[0])


def words(page):
    """The pieces of text between a page's tags."""
    return [html.unescape(text) for text in re.split("<[^>]*>", page.split("</style>")[-1]) if text.strip()]


def check_order(name, customer, quantities, per_pallet, cost, max_cartons):
    """Checks an order's folder, and returns the rows that it needs in the two tables."""
    stacks = {
        carton: [] if misfit(carton, customer)
        else stacks_for(carton, customer, quantity, cost, max_cartons, per_pallet[carton])
        for carton, quantity in quantities.items()
    }
    total = sum(map(len, stacks.values()))
    printed, listed, labels, shipped, warnings, entries = [], [], [], [], [], {"packing-list.html"}
    for carton, pallets in stacks.items():
        if reason := misfit(carton, customer):
            printed.append([name, "-", customer.name, carton.name, "0", "-", "-", "-", reason])
            warnings.append(f"Left off: {quantities[carton]} of {carton.name}, {reason}.")
            continue

        numbered = dict(enumerate(pallets, len(listed) + 1))
        shipped += [carton.name, str(quantities[carton]), span(list(numbered))]
        for number, (row, files) in numbered.items():
            alike = [other for other in numbered if numbered[other][0] == row]
            folder, count = f"orders/{name}/{span(alike)}", row["cartons_per_pallet"]
            figures = [row[column] for column in ("seams", "height_mm", "cargo_kg")]
            listed.append([name, str(number), customer.name, carton.name, count, *figures, folder])
            labels.append([
                f"Pallet {number} of {total}", "Order", name, "Customer", customer.name, "Carton", carton.name,
                "Cartons", count, "Height with pallet", f"{row['height_mm']} mm",
                "Weight of cartons", kilograms(row["cargo_kg"]),
            ] + ["Wrap or strap"] * ("needs wrapping or strapping" in files["sheet.html"]))
            if number != alike[0]:
                continue

            # Its files are those of the lone stack, with one more line in the sheet and in each diagram.
            line = html.escape(f"Order {name}, pallet{'s' * (len(alike) > 1)} {span(alike)} of {total}")
            written = files_in("shipped/" + folder)
            assert written.keys() == files.keys()
            for file, text in written.items():
                rest, found = re.subn(f"<(h2|text)[^>]*>{re.escape(line)}</\\1>", "", text)
                assert rest == files[file] and found == text.count("<h1>") + text.count("class='steps'")
            shown = [row[column] for column in ("cartons_per_layer", "pattern", "seams", "limited_by")]
            printed.append([name, span(alike), customer.name, carton.name, count, *shown])
            entries |= {span(alike), "labels.html"}

    assert set(os.listdir(f"shipped/orders/{name}")) == entries
    if total:
        pages = read(f"shipped/orders/{name}/labels.html").split("<section class='label'>")[1:]
        assert [words(page) for page in pages] == labels
    assert words(read(f"shipped/orders/{name}/packing-list.html")) == [
        f"Packing list for order {name}", customer.name, *warnings,
        "Carton", "Quantity", "Pallet numbers", *shipped,
        "Totals that ship", "Pallets", str(total), "Cartons", str(sum(int(row[4]) for row in listed)),
        "Weight of cartons", kilograms(sum(Fraction(row[7]) for row in listed)),
    ]
    return printed, listed


def ship(rows, cost, max_cartons, exit_code):
    orders = [row._replace(customer=row.customer.name.upper(), carton=row.carton.name) for row in rows]
    return run(cartons, customers, "shipped", orders=orders, cost=cost, max_cartons=max_cartons, exit_code=exit_code)


def without_mistakes(rows, cost, max_cartons):
    """Checks that each per_pallet that doesn't fit is refused in its turn, and returns the other rows."""
    assert any(shortfall(row, rows, max_cartons) for row in rows)
    for row in rows:
        if row in rows and (found := shortfall(row, rows, max_cartons)):
            answer = ship(rows, cost, max_cartons, exit_code=1)
            assert answer.stdout == ""
            assert answer.stderr == (
                f"pallet-sheets: orders.csv: line {rows.index(row) + 2}: per_pallet: room was found for only "
                f"{found['cartons_per_pallet']} of {row.carton.name} on a pallet, limited by {found['limited_by']}\n"
            )
            rows = [other for other in rows if (other.order, other.carton) != (row.order, row.carton)]
    return rows


def audit_orders(rows, cost, max_cartons=None):
    rows = without_mistakes(rows, cost, max_cartons)
    answer = ship(rows, cost, max_cartons, exit_code=4)

    orders, printed, listed = {}, [], []
    for row in rows:
        quantities = orders.setdefault((row.order, row.customer), {})
        quantities[row.carton] = quantities.get(row.carton, 0) + row.quantity
    for (name, customer), quantities in orders.items():
        print(name, customer, quantities, cost, max_cartons)
        per_pallet = {row.carton: row.per_pallet for row in rows if row.order == name}
        more_printed, more_listed = check_order(name, customer, quantities, per_pallet, cost, max_cartons)
        printed += more_printed
        listed += more_listed

    left_off = sum(row.quantity for row in rows if misfit(row.carton, row.customer))
    loaded = sum(row.quantity for row in rows) - left_off
    *table, totals = answer.stdout.splitlines()[1:]
    assert [re.split("  +", line) for line in table] == printed
    assert totals == f"Pallets: {len(listed)}. Cartons: {loaded}. Left off: {left_off}."
    assert f"left off {left_off} " in answer.stderr
    assert list(csv.reader(read("shipped/pallets.csv").splitlines()))[1:] == listed
    assert sorted(os.listdir("shipped")) == [".written-files", "orders", "pallets.csv"]
    assert sorted(os.listdir("shipped/orders")) == sorted(name for name, _ in orders)


# Orders are mixed up in their list. Each carton that gives something up for crossed seams is also
# ordered in the most that can join a full pallet, and in one more.
rng = random.Random(2)
rows = [OrderRow("all left off", customers[0], cartons[-2], 3)]
for n in rng.choices(range(12), k=70):
    rows.append(OrderRow(f"R&D {n}", customers[n % 4], rng.choice(cartons[-20:]), rng.randint(1, 90)))
for customer in customers:
    for carton in cartons[:30]:
        whole, _ = lone_stack(carton, customer, 20)
        takes, most = int(whole["cartons_per_pallet"]), int(whole["most_found"])
        if takes < most:
            rows += [OrderRow(f"{customer.name} edge {more}", customer, carton, takes + most + more) for more in (0, 1)]
assert any("edge" in row.order for row in rows)

# Half of those rows are ordered again, mostly with a per_pallet. The edges get one on each side of
# the most that fits, and one of M.
for row in rows[::2]:
    per_pallet = random.Random(row.order + row.carton.name).choice([None, 1, 7, 24, 30, 100000])
    rows.append(row._replace(order=f"{row.order} booked", per_pallet=per_pallet))
for row in [row for row in rows if row.order.endswith("edge 1")]:
    whole, _ = lone_stack(row.carton, row.customer, 20)
    takes, most = int(whole["cartons_per_pallet"]), int(whole["most_found"])
    for at, per_pallet in enumerate([takes, most, most + 1]):
        rows.append(row._replace(order=f"{row.order} booked {at}", per_pallet=per_pallet))
rng.shuffle(rows)
for cost, max_cartons in [(20, None), (20, 24), (100, 40)]:
    audit_orders(rows, cost, max_cartons)
