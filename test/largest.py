#!/usr/bin/env python3
# Runs the built program on the largest inputs and outputs. Every table has 32 bands of each measure,
# and is packed here, and not by the program. The checks cover:
# - recovering the patterns that need the most rules or the most searching
# - the longest reports of `check`
# - long repairs, with --short and without it, and a repair against ten megabytes of comment
# - a pipe that breaks while the rules are printed
# - an endless input in place of a table
#
# Each check runs in an empty folder of its own, so none relies on another's files.
import collections
import contextlib
import itertools
import os
import random
import struct
import subprocess
import time
import zlib
from pathlib import Path

PROGRAM = os.path.abspath(os.environ["PROGRAM"])
EDGES = [range(60, 370, 10), range(3, 96, 3), range(0, 155, 5)]


# Returns each cell's outlet, in the order that a table packs them.
def cells_by(pattern):
    return [pattern(*cell) for cell in itertools.product(range(32), repeat=3)]


rng = random.Random(1)
PATTERNS = {
    "noise": cells_by(lambda w, c, b: rng.randrange(16)),
    "coin": cells_by(lambda w, c, b: rng.randrange(2)),
    "checkers": cells_by(lambda w, c, b: 1 + (w + c + b) % 2),
    "specks": cells_by(lambda w, c, b: rng.randrange(16) if rng.random() < 0.02 else 1),
    "slopes": cells_by(lambda w, c, b: (w + c + b) // 6),
    "ball": cells_by(lambda w, c, b: int((w - 16) ** 2 + (c - 16) ** 2 + (b - 16) ** 2 < 200)),
}
UNIFORM = [1] * 32**3


def pack(cells):
    body = b"CGT1" + bytes([31, 31, 31]) + struct.pack(">93H", *itertools.chain(*EDGES))
    body += bytes(high << 4 | low for high, low in zip(cells[::2], cells[1::2]))
    return body + struct.pack(">I", zlib.crc32(body))


def write_table(cells):
    Path("table").write_bytes(pack(cells))


def write_buyer(lines):
    Path("buyer").write_text("".join(f"{line}\n" for line in lines))


def run(*arguments, exit_code=0):
    done = subprocess.run([PROGRAM, *arguments], capture_output=True, text=True)
    assert (done.returncode, done.stderr) == (exit_code, ""), (arguments, done.returncode, done.stderr)
    return done.stdout


def repair(new_table, fallbacks, *options):
    started = time.monotonic()
    lines = run("repair", *options, "table", "buyer", new_table, *map(str, fallbacks)).splitlines()
    seconds = time.monotonic() - started
    print(f"  repaired in {seconds:.1f} s", *options)
    assert seconds < 10
    return lines


# Repeats a repair with --short, checks that only its bands differ, and returns those.
def short_bands(new_table, fallbacks, long):
    short = repair("short", fallbacks, "--short")
    assert Path("short").read_bytes() == Path(new_table).read_bytes()
    assert [line for line in short if line[0] != " "] == [line for line in long if line[0] != " "]
    return [line for line in short if line[0] == " "]


def recover_each_pattern():
    for name, cells in PATTERNS.items():
        write_table(cells)
        started = time.monotonic()
        rules = run("rules", "table")
        print(f"  {name}: {rules.count('outlet ') - 1} rules in {time.monotonic() - started:.1f} s")

        Path("recovered").write_text(rules)
        run("compile", "recovered", name)
        assert Path(name).read_bytes() == pack(cells), name


# `check` repeats the recovery, so of the patterns only noise is tried. These limits refuse the ten
# lightest bands, and a part of the next.
def check_noise():
    write_table(PATTERNS["noise"])
    write_buyer(f"outlet {outlet}: weight at least 155 g" for outlet in range(16))

    report = run("check", "table", "buyer", exit_code=1)
    offenses = [line for line in report.splitlines() if "too light" in line]
    assert len(set(offenses)) == len(offenses) == 11 * 32 * 32


# One rule sends every band, and every band offends.
def check_with_the_longest_report():
    write_table(UNIFORM)
    write_buyer(["outlet 1: color under 1"])

    _, verdict, heading, *offenses = run("check", "table", "buyer", exit_code=1).splitlines()
    assert verdict == "FAILS: unacceptable fruit in 32,768 of its 32,768 bands."
    assert heading == "  Sent by rule 1, outlet 1: any fruit"
    assert len(set(offenses)) == len(offenses) == 32**3
    assert offenses[-1] == (
        "    weight 360 g or more, color 93 to 100, blemish 15.1% to 100.0%: too orange at 93 to 100"
    )


# A very long repair. Each outlet accepts a little more than the one before, so every measure gains
# 30 edges and needs none of its old ones. All but the one band that outlet 1 accepts have to move.
def repair_to_nested_limits():
    write_table(UNIFORM)
    write_buyer(
        f"outlet {n}: weight over {213 - 10 * n} g and under {197 + 10 * n} g,"
        f" color at least {52 - 3 * n} and at most {46 + 3 * n},"
        f" blemish at least {50 - n}% and at most {50 + n}%"
        for n in range(1, 16)
    )

    fallbacks = [*range(1, 16), 0]
    changes = repair("new", fallbacks)
    kinds = collections.Counter(line.split()[0] for line in changes)
    assert kinds == {"Added": 90, "Dropped": 90, "Moved": 15, "weight": 62**3 - 1}, kinds
    assert len(set(changes)) == len(changes)
    run("check", "new", "buyer")

    # Each heading's bands form a hollow box, which has six sides.
    assert len(short_bands("new", fallbacks, changes)) == 15 * 6


# Noise needs all of its edges, so this limit is on one of them.
def repair_noise():
    cells = PATTERNS["noise"]
    write_table(cells)
    write_buyer(f"outlet {outlet}: weight at least 160 g" for outlet in range(1, 16))

    changes = repair("new", [0])
    assert Path("new").read_bytes() == pack([0] * 11 * 32 * 32 + cells[11 * 32 * 32 :])
    assert len(short_bands("new", [0], changes)) < sum(line[0] == " " for line in changes)


# Half of the checkers move, and no two of them can be joined.
def repair_checkers():
    write_table(PATTERNS["checkers"])
    write_buyer(["outlet 2: weight under 60 g, color under 3, blemish at most 0.0%"])

    changes = repair("new", [0])
    assert len(changes[1:-1]) == 32**3 // 2
    assert short_bands("new", [0], changes) == changes[1:-1]


# Requirements have no size limit. This comment names an outlet a million times, and hides none.
def repair_with_a_huge_comment():
    comment = "#" * 10**6 + " outlet 1" * 10**6 + ", as agreed:"
    write_table(UNIFORM)
    write_buyer([f"outlet {outlet}: color at least 0" for outlet in reversed(range(16))] + [comment])

    assert repair("new", [0]) == ["No fruit moved."] + [
        f"Outlet {outlet} has a line, but gets no fruit." for outlet in range(16) if outlet != 1
    ]


# These rules are far more than a pipe holds, so a reader that leaves early cuts them short.
def break_the_pipe():
    write_table(PATTERNS["checkers"])

    with subprocess.Popen(
        [PROGRAM, "rules", "table"], stdout=subprocess.PIPE, stderr=subprocess.PIPE
    ) as cut_short:
        assert cut_short.stdout.readline().startswith(b"weight edges: ")
        cut_short.stdout.close()
        assert cut_short.stderr.read().startswith(b"outlets: the output is incomplete: ")
        assert cut_short.wait() == 3


# An input that goes on and on is refused once it's longer than any table, and the rest isn't read.
# The stream stops at 64 MB, in case the program doesn't.
def send_an_endless_table():
    write_buyer(["outlet 1: color under 1"])

    for command in (["rules", "/dev/stdin"], ["check", "/dev/stdin", "buyer"]):
        with subprocess.Popen(
            [PROGRAM, *command],
            bufsize=0, stdin=subprocess.PIPE, stdout=subprocess.PIPE, stderr=subprocess.PIPE,
        ) as reader:
            with contextlib.suppress(BrokenPipeError):
                reader.stdin.write(pack(UNIFORM))
                for _ in range(64):
                    reader.stdin.write(bytes(2**20))
                raise AssertionError(f"{command[0]} read 64 MB of a table")
            assert reader.communicate() == (b"", b"outlets: /dev/stdin: it's larger than any table\n")
            assert reader.returncode == 2


for check in [
    recover_each_pattern,
    check_noise,
    check_with_the_longest_report,
    repair_to_nested_limits,
    repair_noise,
    repair_checkers,
    repair_with_a_huge_comment,
    break_the_pipe,
    send_an_endless_table,
]:
    print(check.__name__)
    os.mkdir(check.__name__)
    os.chdir(check.__name__)
    check()
    os.chdir("..")
