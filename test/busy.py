#!/usr/bin/env python3
"""Runs the built program on a card that pays the same fee many times, where every line has rivals."""
import json
import os
import subprocess

count = 1000

with open("charges.csv", "w") as charges, open("receipts.csv", "w") as receipts:
    print("id,employee,date,merchant,amount", file=charges)
    print("id,employee,date,merchant,category,paid,amount,number", file=receipts)
    for at in range(count):
        print(f"C{at},Desk,2026-03-03,EXPO,99", file=charges)
        print(f"R{at},Desk,2026-03-02,Expo,other,card,99,{at + 1}", file=receipts)

command = [os.environ["PROGRAM"], "charges.csv", "receipts.csv", "--json"]
[sheet] = json.loads(subprocess.check_output(command, timeout=15))
assert len({line["receipt"] for line in sheet["charges"]}) == count

# Every fee is then refunded and charged again, half of them for an amount that no receipt explains.
with open("charges.csv", "a") as charges:
    for at in range(count):
        print(f"F{at},Desk,2026-03-04,EXPO,-99", file=charges)
        print(f"N{at},Desk,2026-03-20,EXPO,{99 - at % 2}", file=charges)

[sheet] = json.loads(subprocess.check_output(command, timeout=15))
assert sum("cancels" in line for line in sheet["refunds"]) == count // 2
assert sum(line["unsupported"] for line in sheet["charges"]) == 98 * count // 2

# The clerk gives one receipt all the first fees, and says that another is apart from every charge.
with open("decisions.csv", "w") as decisions:
    print("decision,receipt,charge", file=decisions)
    for at in range(count):
        print(f"match,R0,C{at}\napart,R1,C{at}\napart,R1,N{at}", file=decisions)

[sheet] = json.loads(subprocess.check_output(command + ["--decisions", "decisions.csv"], timeout=15))
pieces = {line["id"]: len(line["charges"]) for line in sheet["receipts"]}
assert (pieces["R0"], pieces["R1"]) == (count, 0)
assert sum("cancels" in line for line in sheet["refunds"]) == count - 1

# Many colleagues pay one petty fare in cash. Each claims it twice, and ten fares are on Desk's card.
with open("charges.csv", "w") as charges, open("receipts.csv", "w") as receipts:
    print("id,employee,date,merchant,amount", file=charges)
    print("id,employee,date,merchant,category,paid,amount", file=receipts)
    for at in range(10):
        print(f"C{at},Desk,2026-03-03,METRA,6.75", file=charges)
    for at in range(2 * count):
        print(f"R{at},Employee {at % count},2026-03-02,Metra,train,cash,6.75", file=receipts)

sheets = json.loads(subprocess.check_output(command + ["--petty", "10"], timeout=15))
paid = [sum(line["cash_due"] > 0 for line in sheet["receipts"]) for sheet in sheets]
assert (max(paid), sum(paid)) == (1, count - 10)

# Desk prepays every stay and has the rest refunded. A colleague's copy of each bill comes first.
with open("charges.csv", "w") as charges, open("receipts.csv", "w") as receipts:
    print("id,employee,date,merchant,amount", file=charges)
    print("id,employee,date,merchant,category,paid,amount,number", file=receipts)
    for at in range(count):
        print(f"C{at},Desk,2026-02-10,SEATTLE MARRIOTT,900", file=charges)
        print(f"F{at},Desk,2026-03-06,SEATTLE MARRIOTT,-87.60", file=charges)
        print(f"A{at},Guest {at},2026-03-05,Marriott,hotel,cash,812.40,{at + 1}", file=receipts)
        print(f"R{at},Desk,2026-03-05,Marriott,hotel,cash,812.40,{at + 1}", file=receipts)

sheets = json.loads(subprocess.check_output(command, timeout=60))
assert not any(line["cash_due"] for sheet in sheets for line in sheet["receipts"])
assert [line["unsupported"] for sheet in sheets for line in sheet["charges"]] == [0] * count
