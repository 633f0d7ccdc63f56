#!/usr/bin/env python3
# Runs the built program on a varied catalog, with several sets of options, and inspects every stack.
import glob
import re

from harness import cartons_per_pallet, run
from inspector import check_row, misfit
from samples import cartons, customers


def crosses_seams(row):
    """Both count as interlocked when stacks are chosen."""
    return row["seams"] in ("interlocked", "partly interlocked")


def audit(cost=None, max_cartons=None):
    """Runs the program, checks all that it wrote, and returns the rows of its table."""
    printed = run(cartons, customers, cost=cost, max_cartons=max_cartons).stdout
    rows = cartons_per_pallet()

    pairs = [(carton, customer) for customer in customers for carton in cartons]
    assert [(row["carton"], row["customer"]) for row in rows] == [(a.name, b.name) for a, b in pairs]
    assert sorted(glob.glob("out/sheets/*/*")) == sorted("out/" + row["folder"] for row in rows if row["folder"])
    columns = "customer carton cartons_per_pallet cartons_per_layer pattern seams limited_by".split()
    assert [re.split("  +", line) for line in printed.splitlines()[1:]] == [
        [row[column] or "-" for column in columns] for row in rows
    ]
    for row, (carton, customer) in zip(rows, pairs):
        print(carton, customer, cost, max_cartons)
        if reason := misfit(carton, customer):
            assert [cell for cell in row.values() if cell] == [customer.name, carton.name, "0", reason]
            continue

        check_row(row, carton, customer, max_cartons)

        # Cartons are given up only for crossed seams, and no more of them than is allowed.
        count, most = int(row["cartons_per_pallet"]), int(row["most_found"])
        assert count == most or (count < most and crosses_seams(row))
        assert 100 * count >= (100 - (20 if cost is None else cost)) * most
    return rows


def main():
    full = {cost: audit(cost) for cost in (None, 0, 7, 50, 100)}

    # The catalog has to reach every kind of result, or the checks above would show little.
    assert {"rows", "split blocks", "pinwheel"} <= {row["pattern"] for row in full[None]}
    assert {"interlocked", "partly interlocked", "not interlocked", "single layer"} <= {row["seams"] for row in full[None]}
    assert {"height", "weight", "carton strength"} <= {row["limited_by"] for row in full[None]}
    assert {row["limited_by"] for rows in full.values() for row in rows} == {
        "height", "weight", "carton strength", "support", "too tall", "too heavy", "too large for the pallet",
    }

    # The interlocked stack that's taken at any cost is taken whenever it costs little enough.
    for cost, rows in full.items():
        for row, fullest, tied in zip(rows, full[0], full[100]):
            spared = 100 - (20 if cost is None else cost)
            is_worth_it = 100 * int(tied["cartons_per_pallet"]) >= spared * int(fullest["cartons_per_pallet"])
            assert row == (tied if is_worth_it else fullest), (cost, row)

    # And up to 50, each higher cost interlocks some stack that the one before it didn't.
    interlocked = [sum(map(crosses_seams, full[cost])) for cost in (0, 7, None, 50)]
    assert interlocked == sorted(set(interlocked)), interlocked

    # A short pallet keeps the same rules. It gets all its cartons if the pallet takes that many.
    for cost, max_cartons in [(None, 5), (None, 12), (None, 16), (None, 25), (None, 42), (0, 18), (100, 30)]:
        for whole, short in zip(full[cost], audit(cost, max_cartons)):
            count = int(short["cartons_per_pallet"])
            assert count <= max_cartons, (cost, max_cartons, short)
            if max_cartons <= int(whole["cartons_per_pallet"]):
                assert (count, short["limited_by"]) == (max_cartons, "requested count"), (cost, max_cartons, short)


if __name__ == "__main__":
    main()
