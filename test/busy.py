#!/usr/bin/env python3
"""Runs the built program on large lists whose lines are all alike, so that every one has rivals."""
import json
import os
import subprocess

count = 1000


def write(path, header, rows):
    with open(path, "w") as file:
        print(header, *rows, sep="\n", file=file)


def run(charges, receipts, *options, timeout=15):
    """Returns the sheets for these rows."""
    write("charges.csv", "id,employee,date,merchant,amount", charges)
    write("receipts.csv", "id,employee,date,merchant,category,paid,amount,number", receipts)
    command = [os.environ["PROGRAM"], "charges.csv", "receipts.csv", "--json", *options]
    return json.loads(subprocess.check_output(command, timeout=timeout))


def fees():
    return [f"C{at},Desk,2026-03-03,EXPO,99" for at in range(count)]


def fee_receipts():
    return [f"R{at},Desk,2026-03-02,Expo,other,card,99,{at + 1}" for at in range(count)]


def recharges():
    """Refunds each fee and charges it again, half the time for an amount that no receipt explains."""
    refunds = [f"F{at},Desk,2026-03-04,EXPO,-99" for at in range(count)]
    return refunds + [f"N{at},Desk,2026-03-20,EXPO,{99 - at % 2}" for at in range(count)]


def check_equal_fees():
    """One card pays the same fee many times, and each has its own receipt."""
    [sheet] = run(fees(), fee_receipts())
    assert len({line["receipt"] for line in sheet["charges"]}) == count


def check_recharged_fees():
    """A receipt only moves to a new charge that it explains."""
    [sheet] = run(fees() + recharges(), fee_receipts())
    assert sum("cancels" in line for line in sheet["refunds"]) == count // 2
    assert sum(line["unsupported"] for line in sheet["charges"]) == 98 * count // 2


def check_decided_fees():
    """The clerk gives one receipt all the first fees, and says that another is apart from every charge."""
    rulings = [f"match,R0,C{at}\napart,R1,C{at}\napart,R1,N{at}" for at in range(count)]
    write("decisions.csv", "decision,receipt,charge", rulings)
    [sheet] = run(fees() + recharges(), fee_receipts(), "--decisions", "decisions.csv")
    pieces = {line["id"]: len(line["charges"]) for line in sheet["receipts"]}
    assert (pieces["R0"], pieces["R1"]) == (count, 0)
    assert sum("cancels" in line for line in sheet["refunds"]) == count - 1


def check_petty_fares():
    """Many colleagues pay one petty fare in cash. Each claims it twice, and ten fares are on Desk's card."""
    charges = [f"C{at},Desk,2026-03-03,METRA,6.75" for at in range(10)]
    receipts = [f"R{at},Employee {at % count},2026-03-02,Metra,train,cash,6.75," for at in range(2 * count)]
    sheets = run(charges, receipts, "--petty", "10")
    paid = [sum(line["cash_due"] > 0 for line in sheet["receipts"]) for sheet in sheets]
    assert (max(paid), sum(paid)) == (1, count - 10)


def check_prepaid_stays():
    """Desk prepays every stay and has the rest refunded. A colleague's copy of each bill comes first."""
    charges, receipts = [], []
    for at in range(count):
        charges.append(f"C{at},Desk,2026-02-10,SEATTLE MARRIOTT,900")
        charges.append(f"F{at},Desk,2026-03-06,SEATTLE MARRIOTT,-87.60")
        receipts.append(f"A{at},Guest {at},2026-03-05,Marriott,hotel,cash,812.40,{at + 1}")
        receipts.append(f"R{at},Desk,2026-03-05,Marriott,hotel,cash,812.40,{at + 1}")

    sheets = run(charges, receipts, timeout=60)
    assert not any(line["cash_due"] for sheet in sheets for line in sheet["receipts"])
    assert [line["unsupported"] for sheet in sheets for line in sheet["charges"]] == [0] * count


check_equal_fees()
check_recharged_fees()
check_decided_fees()
check_petty_fares()
check_prepaid_stays()
