#!/usr/bin/env python3
"""Takes the built program through every page on a triangle of 100 years, and checks the estimates
that it saves, without selections and with them, against ones that are worked out here."""
import fcntl
import json
import os
import pty
import random
import struct
import subprocess
import termios
from decimal import Decimal

YEARS = 100

random.seed(1)
rows = []
for index in range(YEARS):
    row = [random.randrange(10**12, 10**13)]
    for age in range(1, YEARS - index):
        row.append(row[-1] + random.randrange(-10**11, 10**13) // age)
    rows.append(row)

with open("book.json", "w") as file:
    json.dump({"study": {"paid": {"first_year": 1926, "rows": rows}}}, file)

keyboard, terminal = pty.openpty()
fcntl.ioctl(terminal, termios.TIOCSWINSZ, struct.pack("4H", 24, 80, 0, 0))
program = subprocess.Popen([os.environ["PROGRAM"], "book.json"], stdin=terminal, stdout=terminal)
os.close(terminal)

screen = b""
while b"quit" not in screen:
    screen += os.read(keyboard, 4096)

# Correct the first entry, exclude the second year's first ratio, see each page, and save.
os.write(keyboard, b"5000000000000\rvr\x1b[Bxwt?sA century\r")

# Average every column, override the last, give a tail, try to type in Later, and save again.
os.write(keyboard, b"rA60\r\x1b[Fo1.000123\rl1.018\rp\x1b[F5\rwtxsSelected\r")

# Correct the oldest year's first payment, which moves all of its totals, and save that too.
os.write(keyboard, b"p\x1b[5~\x1b[H6000000000000\tsCorrected\r")

# Go back to the first, and save it once more.
os.write(keyboard, b"b1\r")
while b"100 totals, first 1926 at age 0." not in screen:
    screen += os.read(keyboard, 4096)

os.write(keyboard, b"sPlain after all\rq")
rows[0][0] = 5 * 10**12
try:
    while chunk := os.read(keyboard, 4096):
        screen += chunk
except OSError:
    pass  # Linux reports a closed terminal as an error.

assert program.wait() == 0 and b"panic" not in screen


def needed(latest=YEARS, last_factor=None, tail=None):
    cents = [[100 * total for total in row] for row in rows]
    paid = sum(row[-1] for row in cents)

    def grow(some_rows, before, after):
        for row in some_rows:
            row.append((2 * row[-1] * after + before) // (2 * before))

    for age in range(YEARS - 1):
        known = YEARS - age - 1
        usable = [row for index, row in enumerate(cents[:known]) if (index, age) != (1, 0)][-latest:]
        before, after = sum(row[age] for row in usable), sum(row[age + 1] for row in usable)
        if last_factor and age == YEARS - 2:
            before, after = 10**6, last_factor
        grow(cents[known:], before, after)

    if tail:
        grow(cents, 10**6, tail)
    return sum(row[-1] for row in cents) - paid


with open("book.json") as file:
    book = json.load(file, parse_float=Decimal)
assert book["study"]["paid"]["rows"] == rows
saved = [estimate["needed"] * 100 for estimate in book["estimates"]]
selections = {"latest": 60, "last_factor": 1_000_123, "tail": 1_018_000}
plain, selected = needed(), needed(**selections)
rows[0] = [total + 10**12 for total in rows[0]]
assert saved == [plain, selected, needed(**selections), plain], saved
assert book["study"] == book["estimates"][0]["study"]
