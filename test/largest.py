#!/usr/bin/env python3
"""Amends the largest case that the limits allow: 9,000 years, with the largest amounts.

Every year made the largest possible losses, so a cent more in the first changes every later year.
"""
import fcntl
import json
import os
import pty
import select
import struct
import subprocess
import termios
import time

LARGEST = 99_999_999.99
RULES = {
    "bands": [{"above": 0, "percent": 100}],
    "income_rounding": "nearest_cent",
    "tax_rounding": "nearest_cent",
    "credit_rounding": "nearest_cent",
    "interest_allowed_percent": 100,
    "ring_fences_rental_losses": False,
    "donation_percent": 100,
}
EXPENSES = ["other_expenses", "purchases", "business_expenses", "rental_expenses", "mortgage_interest"]
FILED = {"balance": 0, **{line: LARGEST for line in EXPENSES}}

with open("case.json", "w") as file:
    years = [{"year": year, "rules": RULES, "filed": FILED} for year in range(1000, 10000)]
    json.dump({"taxpayer": "Largest", "opening_loss": LARGEST, "years": years}, file)

terminal, child_end = pty.openpty()
fcntl.ioctl(child_end, termios.TIOCSWINSZ, struct.pack("HHHH", 24, 80, 0, 0))
program = subprocess.Popen([os.environ["PROGRAM"], "case.json"], stdin=child_end, stdout=child_end)


def press(keys, word):
    """Types the keys, and waits until the word is drawn."""
    start, output = time.monotonic(), b""
    os.write(terminal, keys.encode())
    while word.encode() not in output:
        assert select.select([terminal], [], [], 60)[0], f"{word} wasn't drawn"
        output += os.read(terminal, 65536)
    print(f"{word}: {time.monotonic() - start:.2f} s")


try:
    press("", "Salary")
    press("0.01\r", "now")
    press("nnnn", "Because")
    press("w", "changed")
    press("qs", "STATEMENT")
    press("\r", "Saved")
    press("qq", "\x1b[?1049l")
    assert program.wait(60) == 0
finally:
    program.kill()

with open("statements/amendment-1.txt", encoding="utf-8") as file:
    statement = file.read()

assert "Loss carried on, 9999: 4,500,099,999,549.99 → 4,500,099,999,549.98 (-0.01)" in statement
assert statement.count("\n    Because  ") == 4 + 2 * 8999
