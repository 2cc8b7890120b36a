#!/usr/bin/env python3
# Runs the built program on tables with 32 bands of every measure, in the patterns that need the
# most rules or the most searching. The tables are packed here, and not by the program.
import collections
import contextlib
import filecmp
import itertools
import os
import random
import struct
import subprocess
import time
import zlib

rng = random.Random(1)
EDGES = [range(60, 370, 10), range(3, 96, 3), range(0, 155, 5)]
PATTERNS = {
    "noise": lambda w, c, b: rng.randrange(16),
    "coin": lambda w, c, b: rng.randrange(2),
    "checkers": lambda w, c, b: 1 + (w + c + b) % 2,
    "specks": lambda w, c, b: rng.randrange(16) if rng.random() < 0.02 else 1,
    "slopes": lambda w, c, b: (w + c + b) // 6,
    "ball": lambda w, c, b: int((w - 16) ** 2 + (c - 16) ** 2 + (b - 16) ** 2 < 200),
}


def pack(cells):
    body = b"CGT1" + bytes([31, 31, 31]) + struct.pack(">93H", *itertools.chain(*EDGES))
    body += bytes(high << 4 | low for high, low in zip(cells[::2], cells[1::2]))
    return body + struct.pack(">I", zlib.crc32(body))


def run(*arguments, exit_code=0):
    done = subprocess.run([os.environ["PROGRAM"], *arguments], capture_output=True, text=True)
    assert (done.returncode, done.stderr) == (exit_code, ""), (arguments, done.returncode, done.stderr)
    return done.stdout


for name, pattern in PATTERNS.items():
    cells = [pattern(*cell) for cell in itertools.product(range(32), repeat=3)]
    with open(name, "wb") as file:
        file.write(pack(cells))

    started = time.monotonic()
    rules = run("rules", name)
    print(f"{name}: {rules.count('outlet ') - 1} rules in {time.monotonic() - started:.1f} s")

    with open("recovered", "w") as file:
        file.write(rules)
    run("compile", "recovered", f"{name}.again")
    with open(f"{name}.again", "rb") as file:
        assert file.read() == pack(cells), name


# These limits refuse the ten lightest bands, and a part of the next.
with open("buyer", "w") as file:
    file.writelines(f"outlet {outlet}: weight at least 155 g\n" for outlet in range(16))

# A check repeats the recovery, so only the table with the most rules is tried.
report = run("check", "noise", "buyer", exit_code=1)
offenses = [line for line in report.splitlines() if "too light" in line]
assert len(set(offenses)) == len(offenses) == 11 * 32 * 32

# The longest report: one rule sends every band, and every band offends.
with open("uniform", "wb") as file:
    file.write(pack([1] * 32**3))
with open("buyer", "w") as file:
    file.write("outlet 1: color under 1\n")

_, verdict, heading, *offenses = run("check", "uniform", "buyer", exit_code=1).splitlines()
assert verdict == "FAILS: unacceptable fruit in 32,768 of its 32,768 bands."
assert heading == "  Sent by rule 1, outlet 1: any fruit"
assert len(set(offenses)) == len(offenses) == 32**3
assert offenses[-1] == (
    "    weight 360 g or more, color 93 to 100, blemish 15.1% to 100.0%: too orange at 93 to 100"
)


def repair(table, new_table, fallbacks, *options):
    started = time.monotonic()
    lines = run("repair", *options, table, "limits", new_table, *map(str, fallbacks)).splitlines()
    seconds = time.monotonic() - started
    print(f"{table}: repaired in {seconds:.1f} s", *options)
    assert seconds < 10
    return lines


# Repeats a repair with --short, checks that only its bands differ, and returns those.
def short_bands(table, new_table, fallbacks, long):
    short = repair(table, f"{new_table}.short", fallbacks, "--short")
    assert filecmp.cmp(new_table, f"{new_table}.short", shallow=False)
    assert [line for line in short if line[0] != " "] == [line for line in long if line[0] != " "]
    return [line for line in short if line[0] == " "]


# A very long repair. Each outlet accepts a little more than the one before, so every measure gains
# 30 edges and needs none of its old ones. All but the one band that outlet 1 accepts have to move.
with open("limits", "w") as file:
    file.writelines(
        f"outlet {n}: weight over {213 - 10 * n} g and under {197 + 10 * n} g,"
        f" color at least {52 - 3 * n} and at most {46 + 3 * n},"
        f" blemish at least {50 - n}% and at most {50 + n}%\n"
        for n in range(1, 16)
    )

changes = repair("uniform", "nested", [*range(1, 16), 0])
kinds = collections.Counter(line.split()[0] for line in changes)
assert kinds == {"Added": 90, "Dropped": 90, "Moved": 15, "weight": 62**3 - 1}, kinds
assert len(set(changes)) == len(changes)
run("check", "nested", "limits")

# Each heading's bands form a hollow box, which has six sides.
assert len(short_bands("uniform", "nested", [*range(1, 16), 0], changes)) == 15 * 6

# Noise needs all of its edges, so this limit is on one of them.
with open("limits", "w") as file:
    file.writelines(f"outlet {outlet}: weight at least 160 g\n" for outlet in range(1, 16))

changes = repair("noise", "heavy", [0])
with open("noise", "rb") as before, open("heavy", "rb") as after:
    cells = [half for byte in before.read()[7 + 2 * 93 : -4] for half in divmod(byte, 16)]
    assert after.read() == pack([0] * 11 * 32 * 32 + cells[11 * 32 * 32 :])
assert len(short_bands("noise", "heavy", [0], changes)) < sum(line[0] == " " for line in changes)

# Half of the checkers move, and no two of them can be joined.
with open("limits", "w") as file:
    file.write("outlet 2: weight under 60 g, color under 3, blemish at most 0.0%\n")

changes = repair("checkers", "halved", [0])
assert len(changes[1:-1]) == 32**3 // 2
assert short_bands("checkers", "halved", [0], changes) == changes[1:-1]

# Requirements have no size limit. This comment names an outlet a million times, and hides none.
with open("limits", "w") as file:
    file.writelines(f"outlet {outlet}: color at least 0\n" for outlet in reversed(range(16)))
    file.write("#" * 10**6 + " outlet 1" * 10**6 + ", as agreed:\n")

assert repair("uniform", "same", [0]) == ["No fruit moved."] + [
    f"Outlet {outlet} has a line, but gets no fruit." for outlet in range(16) if outlet != 1
]

# These rules are far more than a pipe holds, so a reader that leaves early cuts them short.
with subprocess.Popen(
    [os.environ["PROGRAM"], "rules", "checkers"], stdout=subprocess.PIPE, stderr=subprocess.PIPE
) as cut_short:
    assert cut_short.stdout.readline().startswith(b"weight edges: ")
    cut_short.stdout.close()
    assert cut_short.stderr.read().startswith(b"outlets: the output is incomplete: ")
    assert cut_short.wait() == 3

# An input that goes on and on is refused once it's longer than any table, and the rest isn't read.
# The stream stops at 64 MB, in case the program doesn't.
for command in (["rules", "/dev/stdin"], ["check", "/dev/stdin", "buyer"]):
    with subprocess.Popen(
        [os.environ["PROGRAM"], *command],
        bufsize=0, stdin=subprocess.PIPE, stdout=subprocess.PIPE, stderr=subprocess.PIPE,
    ) as reader:
        with contextlib.suppress(BrokenPipeError):
            reader.stdin.write(pack([1] * 32**3))
            for _ in range(64):
                reader.stdin.write(bytes(2**20))
            raise AssertionError(f"{command[0]} read 64 MB of a table")
        assert reader.communicate() == (b"", b"outlets: /dev/stdin: it's larger than any table\n")
        assert reader.returncode == 2
