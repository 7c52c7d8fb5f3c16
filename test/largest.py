#!/usr/bin/env python3
"""Amends the largest case that the limits allow: 9,000 years, with the largest amounts.

Every year made the largest possible losses, so a cent more in the first changes every later year.
It's amended once without interest rates, and once with 100 of them as at the last date there is.
"""
import contextlib
import datetime
import fcntl
import json
import os
import pty
import select
import struct
import subprocess
import termios
import time

LARGEST = 99_999_999.99
RULES = {
    "bands": [{"above": 0, "percent": 100}],
    "income_rounding": "nearest_cent",
    "tax_rounding": "nearest_cent",
    "credit_rounding": "nearest_cent",
    "interest_allowed_percent": 100,
    "ring_fences_rental_losses": False,
    "donation_percent": 100,
}
EXPENSES = ["other_expenses", "purchases", "business_expenses", "rental_expenses", "mortgage_interest"]
FILED = {"balance": 0, **{line: LARGEST for line in EXPENSES}}



@contextlib.contextmanager
def amending(case, *options):
    """Opens the case, and gives a function that types keys and waits until a word is drawn."""
    with open("case.json", "w") as file:
        json.dump({"taxpayer": "Largest", "opening_loss": LARGEST, **case}, file)

    terminal, child_end = pty.openpty()
    fcntl.ioctl(child_end, termios.TIOCSWINSZ, struct.pack("HHHH", 24, 80, 0, 0))
    command = [os.environ["PROGRAM"], "case.json", *options]
    program = subprocess.Popen(command, stdin=child_end, stdout=child_end)

    def press(keys, word):
        start, output = time.monotonic(), b""
        os.write(terminal, keys.encode())
        while word.encode() not in output:
            assert select.select([terminal], [], [], 60)[0], f"{word} wasn't drawn"
            output += os.read(terminal, 65536)
        print(f"{word}: {time.monotonic() - start:.2f} s")

    try:
        press("", "Salary")
        yield press
        press("s", "STATEMENT")
        press("\r", "Saved")
        press("qq", "\x1b[?1049l")
        assert program.wait(60) == 0
    finally:
        program.kill()


def read_statement(number):
    with open(f"statements/amendment-{number}.txt", encoding="utf-8") as file:
        return file.read()


years = [{"year": year, "rules": RULES, "filed": FILED} for year in range(1000, 10000)]
with amending({"years": years}) as press:
    press("0.01\r", "now")
    press("nnnn", "Because")
    press("w", "changed")
    press("q", "Revised")

statement = read_statement(1)
assert "Loss carried on, 9999: 4,500,099,999,549.99 → 4,500,099,999,549.98 (-0.01)" in statement
assert statement.count("\n    Because  ") == 4 + 2 * 8999

# The first year was refunded the largest PAYE, which she corrects to 0 and marks careless.
years[0]["filed"] = {**FILED, "tax_withheld": LARGEST, "balance": -LARGEST}
for year in years:
    year["rules"] = {**RULES, "due": f"{year['year']}-04-01", "penalty_percent": 100}
rates = [
    {"from": f"{year}-01-01", "underpaid_percent": 100, "overpaid_percent": 100}
    for year in range(1000, 10000, 90)
]
with amending({"interest_rates": rates, "years": years}, "--date", "2026-06-30") as press:
    press("0.01\rp", "careless")
    press("\x1b[B" * 8 + "0\rp", "withheld")
    press("d0226-06-30\r", "(check")
    press("r", "Restore")
    press("y", "was")
    press("0\rp", "marked")
    press("d9999-12-31\r", "statement")

statement = read_statement(2)
rise = 9_999_999_999
days = (datetime.date(9999, 12, 31) - datetime.date(1000, 4, 1)).days
total = 2 * rise + (2 * rise * days + 365) // (2 * 365)
assert f"${total // 100:,}.{total % 100:02} more to pay" in statement
assert statement.count(" days at 100%") == 100
