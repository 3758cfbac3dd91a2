#!/usr/bin/env python3
"""Runs the built program on a made-up year of travel, where the truth about each line is known.

An argument sets the number of employees.
"""
import csv
import datetime
import json
import os
import random
import subprocess
import sys

rng = random.Random(1)
charges, receipts = [], []
true_receipt = {}  # for each charge's id, its receipt's id or None
honest_cash, false_cash = set(), set()


def word():
    return "".join(rng.choice("bdfgklmnprstvz") + rng.choice("aeiou") for _ in range(4))


def merchant(category, currency):
    """A third of the merchants have a name on the statement that says nothing."""
    name = word()
    shown = f"SQ *{word()} LLC" if rng.random() < 1 / 3 else f"{name} {rng.randrange(9999)} SPRINGFIELD"
    return {"name": name.title(), "shown": shown.upper(), "category": category, "currency": currency}


def date(day):
    return datetime.date(2026, 1, 1) + datetime.timedelta(day)


def dollars(cents):
    return f"{cents // 100}.{cents % 100:02}"


def add_receipt(employee, day, seller, paid, cents):
    name = f"R{len(receipts)}"
    receipts.append([name, employee, date(day), seller["name"], seller["category"], paid,
                     dollars(cents), seller["currency"]])
    return name


def buy(employee, day, seller):
    is_hotel = seller["category"] == "hotel"
    cents = rng.randrange(20_000, 120_000) if is_hotel else rng.randrange(500, 12_000)
    luck = rng.random()
    if luck < 0.10:
        honest_cash.add(add_receipt(employee, day, seller, "cash", cents))
        return

    # Some receipts are lost, some are wrongly marked as cash, and some are claimed again.
    receipt = None
    if luck > 0.15:
        receipt = add_receipt(employee, day, seller, "cash" if luck < 0.17 else "card", cents)
        if luck < 0.17:
            false_cash.add(receipt)
        elif luck < 0.19:
            false_cash.add(add_receipt(employee, day, seller, "cash", cents))

    if seller["category"] in ("restaurant", "taxi") and rng.random() < 0.7:
        cents += int(cents * rng.uniform(0.1, 0.22))
    if seller["currency"] == "EUR":
        cents = round(cents * 1.1 * rng.uniform(0.99, 1.035))
    pieces = [(day + (rng.randrange(8, 25) if rng.random() < 0.02 else rng.randrange(4)), cents)]
    if is_hotel and rng.random() < 0.6:
        pieces = [(day - rng.randrange(3, 60), cents // 4), (pieces[0][0], cents - cents // 4)]
    for posted, amount in pieces:
        true_receipt[f"C{len(charges)}"] = receipt
        charges.append([f"C{len(charges)}", employee, date(posted), seller["shown"], dollars(amount)])


def travel(employee_count):
    kinds = ["hotel"] * 2 + ["restaurant", "restaurant", "taxi", "train", "supplies"] * 3
    towns = [[merchant(kind, currency) for kind in kinds] for currency in ["USD"] * 8 + ["EUR"] * 2]
    for number in range(employee_count):
        for start in range(rng.randrange(14), 360, 30):
            town = rng.choice(towns)
            for _ in range(8):
                buy(f"Employee {number}", start + rng.randrange(4), rng.choice(town[2:]))
            buy(f"Employee {number}", start + 3, rng.choice(town[:2]))


def write(path, header, rows):
    with open(path, "w", newline="") as file:
        csv.writer(file).writerows([header.split()] + rng.sample(rows, len(rows)))


def run(*options):
    """Writes the files, each time in a new order, and returns the program's output."""
    write("charges.csv", "id employee date merchant amount", charges)
    write("receipts.csv", "id employee date merchant category paid amount currency", receipts)
    write("rates.csv", "date currency rate", [[date(day), "EUR", 1.1] for day in range(0, 390, 30)])
    arguments = ["charges.csv", "receipts.csv", "--rates", "rates.csv", "--json", *options]
    return subprocess.check_output([os.environ["PROGRAM"]] + arguments)


def expect_share(what, outcomes, least):
    share = sum(outcomes) / len(outcomes)
    print(f"{what}: {share:.2%} of {len(outcomes)}")
    assert share >= least, what


travel(int(sys.argv[1]) if len(sys.argv) > 1 else 500)
output = run()
assert output == run(), "the order of the rows changed the answer"

sheets = json.loads(output)
lines = [line for sheet in sheets for line in sheet["charges"]]
paid = {line["id"] for sheet in sheets for line in sheet["receipts"] if line["cash_due"] > 0}
assert len(lines) == len(charges)
assert not paid & {line.get("receipt") for line in lines}

is_right = {line["id"]: line.get("receipt") == true_receipt[line["id"]] for line in lines}
undoubted = [line["id"] for line in lines if "receipt" in line and not line["doubts"]]
expect_share("charges with the right receipt, or rightly none", is_right.values(), 0.97)
expect_share("right among the matches that aren't flagged", [is_right[id] for id in undoubted], 0.99)
expect_share("honest cash claims that are paid", [id in paid for id in honest_cash], 0.95)
expect_share("false cash claims that are stopped", [id not in paid for id in false_cash], 0.99)

# A clerk who knows the truth can put every line right, in any order.
rulings = [["match", receipt, charge] for charge, receipt in true_receipt.items() if receipt]
rulings += [["pay", id, ""] for id in sorted(honest_cash)]
rulings += [["reject", id, ""] for id in sorted(false_cash - set(true_receipt.values()))]
rulings += [["apart", line["receipt"], line["id"]]
            for line in lines if "receipt" in line and not is_right[line["id"]]]
write("decisions.csv", "decision receipt charge", rulings)
sheets = json.loads(run("--decisions", "decisions.csv"))
assert {line["id"]: line.get("receipt") for sheet in sheets for line in sheet["charges"]} == true_receipt
assert {line["id"] for sheet in sheets for line in sheet["receipts"] if line["cash_due"] > 0} == honest_cash
