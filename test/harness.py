# How the scripts write their lists and run the built program, $PROGRAM. This isn't a test itself.
import csv
import os
import subprocess
from collections import namedtuple

Carton = namedtuple("Carton", "name length_mm width_mm height_mm weight_kg max_load_kg")
Customer = namedtuple(
    "Customer",
    "name pallet_length_mm pallet_width_mm pallet_height_mm max_height_mm overhang_mm"
    " min_support_percent max_cargo_kg",
)
OrderRow = namedtuple("OrderRow", "order customer carton quantity per_pallet", defaults=[None])


def write_list(path, rows):
    with open(path, "w", newline="") as file:
        csv.writer(file).writerows([rows[0]._fields] + rows)


def run(cartons, customers, out="out", *, orders=None, cost=None, max_cartons=None, exit_code=0):
    """Runs the program on these rows, expects that exit code, and returns the finished process."""
    write_list("cartons.csv", cartons)
    write_list("customers.csv", customers)
    if orders:
        write_list("orders.csv", orders)

    given = {"--orders": "orders.csv" if orders else None, "--interlock-cost": cost, "--max-cartons": max_cartons}
    options = [word for name, value in given.items() if value is not None for word in (name, str(value))]
    command = [os.environ["PROGRAM"], "cartons.csv", "customers.csv", out, *options]
    answer = subprocess.run(command, capture_output=True, text=True)
    assert answer.returncode == exit_code, (options, answer.returncode, answer.stderr)
    return answer


def read(path):
    with open(path, encoding="utf-8-sig") as file:
        return file.read()


def cartons_per_pallet():
    """The rows of the table that the last run without orders wrote."""
    return list(csv.DictReader(read("out/cartons-per-pallet.csv").splitlines()))
