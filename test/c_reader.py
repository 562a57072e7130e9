#!/usr/bin/env python3
"""Packs tables with the built program, compiles each header, and questions the real C reader.

Answers are compared with the input's own text as exact fractions, by code that shares nothing
with the program.
"""
import bisect
import itertools
import math
import os
import platform
import random
import re
import shutil
import subprocess
import sys
from decimal import Decimal
from fractions import Fraction

PROGRAM = os.environ["PROGRAM"]
STRICT = ["-std=c99", "-pedantic", "-Wall", "-Wextra", "-Wshadow", "-Werror"]
UNTOUCHED = 123456789
widths_tried = set()

# Prints the status and the answer for each question on standard input.
DRIVER = """
#include <stdio.h>
#include "t.h"
int main(void) {
  for (;;) {
    int32_t at[T_AXES], answer = %d;
    int i, status;
    for (i = 0; i < T_AXES; i++) {
      long number;
      if (scanf("%%ld", &number) != 1) return 0;
      at[i] = (int32_t)number;
    }
    status = t_lookup(at, &answer);
    printf("%%d %%ld\\n", status, (long)answer);
  }
}
""" % UNTOUCHED

BARE = """
#include "t.h"
int ask(const int32_t *at, int32_t *answer) { return t_lookup(at, answer); }
"""


def run(*command, text=""):
    done = subprocess.run(command, input=text, capture_output=True, text=True)
    assert done.returncode == 0, (command, done.stderr)
    return done.stdout


def ask_c(questions):
    lines = "\n".join(" ".join(map(str, question)) for question in questions)
    replies = [tuple(map(int, line.split())) for line in run("./reader", text=lines).splitlines()]
    assert len(replies) == len(questions)
    return replies


def check_interpolation(header):
    """The proofs are about the command's reader, so this holds the C one to the same claims."""

    def array(name):
        return [int(n) for n in re.search(r"t_%s\[\] = \{(.*?)\}" % name, header, re.S)[1].split(",")[:-1]]

    bits, base, step = (int(re.search(r"#define T_%s \(?(-?\d+)" % name, header)[1]) for name in ["BITS", "BASE", "STEP"])
    breakpoints = iter(array("breakpoints"))
    axes = [list(itertools.islice(breakpoints, size)) for size in array("sizes")]
    cells = int.from_bytes(bytes(array("cells")), "little")
    values = {
        point: base + step * (cells >> (cell * bits) & (2**bits - 1))
        for cell, point in enumerate(itertools.product(*axes))
    }

    def weights_around(axis, x):
        high = bisect.bisect_left(axis, x)
        if axis[high] == x:
            return [(x, 1)]
        along = Fraction(x - axis[high - 1], axis[high] - axis[high - 1])
        return [(axis[high - 1], 1 - along), (axis[high], along)]

    def coordinate_on(axis):
        beside_a_breakpoint = min(max(random.choice(axis) + random.randint(-1, 1), axis[0]), axis[-1])
        return random.choice([beside_a_breakpoint, random.randint(axis[0], axis[-1])])

    rounding = len(axes) * (Fraction(1, 2) + Fraction((2**bits - 1) * step, 2**31))
    questions = [list(map(coordinate_on, axes)) for _ in range(300)]
    for question, (status, answer) in zip(questions, ask_c(questions)):
        corners = [tuple(zip(*corner)) for corner in itertools.product(*map(weights_around, axes, question))]
        around = [values[point] for point, _ in corners]
        exact = sum(values[point] * math.prod(weights) for point, weights in corners)
        assert status == 0 and min(around) <= answer <= max(around), (question, answer)
        assert abs(answer - exact) <= rounding, (question, answer, float(exact))

    widths_tried.add(bits)


def allowance(tolerance, value):
    percent, _, amount = tolerance.rpartition("%")
    return Fraction(percent or 0) / 100 * abs(value) + Fraction(amount or 0)


def covers(ranges, point):
    """Nine digits drop a float's stray ones, and none of these tables has more."""
    return all(Fraction(low) <= Fraction("%.9g" % float(point[i])) <= Fraction(high) for i, (low, high) in ranges.items())


def check_allowances(report, rows, allowances, unit):
    """With a percentage or a zone, the unit follows from the allowances, and the report quotes them."""
    values = [Fraction(row[-1]) for row in rows]

    def is_fine_enough(unit):
        return all(allowed >= 100 * unit if allowed else value % unit == 0 for value, allowed in zip(values, allowances))

    assert is_fine_enough(unit) or max(map(abs, values)) >= 10**8 * unit, unit
    assert unit == 1 or not is_fine_enough(10 * unit), unit

    for reason in report.split(" is kept by ")[1:]:
        ranks = []
        for line, read, allowed in re.findall(r"line (\d+), .* would read (\S+), off by \S+, allowed (\S+)\n", reason):
            row = int(line) - 2
            error = abs(Fraction(read) - values[row])
            assert Fraction(allowed) == allowances[row] // unit * unit < error, (line, read, allowed)
            halfway = Fraction(math.floor(error / unit) + math.ceil(error / unit), 2)
            multiple = halfway / Fraction(allowed) if Fraction(allowed) else math.inf
            ranks.append((-multiple, -halfway, [Fraction(x) for x in rows[row][:-1]]))

        assert ranks and ranks == sorted(ranks), reason


def try_table(axes, value_at, tolerance, zones=()):
    """A zone is its ranges, by the number of each axis, and its tolerance. Returns the size in bytes."""
    rows = [[str(x) for x in point] + [str(value_at(*point))] for point in itertools.product(*axes)]
    random.shuffle(rows)
    names = ["x%d */ ??/ \\" % i for i in range(len(axes))] + ["value"]
    places = [",".join("%s=%s:%s" % (names[i], *ends) for i, ends in ranges.items()) for ranges, _ in zones]
    options = ["--zone=%s,%s" % (place, own) for place, (_, own) in zip(places, zones)]
    report = run(PROGRAM, "pack", "-", "-t", tolerance, *options, "-o", "t.h", text="\n".join(map(",".join, [names] + rows)))
    run("cc", *STRICT, "-fsanitize=undefined", "-fno-sanitize-recover", "driver.c", "-o", "reader")

    header = open("t.h").read()
    assert not re.search(r"\b(float|double)\b", header)
    written_units = re.findall(r'" in units of (\S+)', header)
    *units, answer_unit = map(Fraction, written_units)

    def question_for(point):
        return [round(Fraction(str(x)) / unit) for x, unit in zip(point, units)]

    allowances = [
        min(allowance(own, Fraction(row[-1])) for ranges, own in [({}, tolerance), *zones] if covers(ranges, row))
        for row in rows
    ]

    for row, allowed, (status, answer) in zip(rows, allowances, ask_c([question_for(row[:-1]) for row in rows])):
        assert status == 0, row
        assert abs(answer * answer_unit - Fraction(row[-1])) <= allowed, (row, answer)

    if zones or "%" in tolerance:
        check_allowances(report, rows, allowances, answer_unit)

    for place, (ranges, own), line in zip(places, zones, report.splitlines()[3:]):
        count = sum(covers(ranges, row) for row in rows)
        entries = "1 entry" if count == 1 else "{:,} entries".format(count)
        assert line == "In the zone %s, it answered %s within %s." % (place, entries, own), line

    lows, highs = question_for(map(min, axes)), question_for(map(max, axes))
    for i in range(len(axes)):
        outside = [lows[i] - 1, highs[i] + 1, -(2**31), 2**31 - 1]
        replies = ask_c([lows[:i] + [x] + lows[i + 1 :] for x in outside])
        assert replies == [(i + 1, UNTOUCHED)] * 4, replies

    # Between the grid points too, the reader that the program checked is the same as the C one.
    questions = [list(map(random.randint, lows, highs)) for _ in range(30)]
    for question, (status, answer) in zip(questions, ask_c(questions)):
        words = ["%s=%s" % (name, x * Decimal(unit)) for name, x, unit in zip(names, question, written_units)]
        assert status == 0 and Fraction(run(PROGRAM, "ask", "t.h", *words)) == answer * answer_unit, words

    check_interpolation(header)
    return int(re.search(r"into (\S+) bytes", report)[1].replace(",", ""))


def try_together(readers):
    """Includes a header for each file name in one program, and asks each reader about its own table."""
    includes, calls = ["#include <stdio.h>"], []
    for i, (file, reader) in enumerate(readers.items()):
        run(PROGRAM, "pack", "-", "-t", "0", "-o", file, text="x v\n%d 0\n%d %d" % (2 * i, 2 * i + 2, 2 * i * i))
        includes.append('#include "%s"' % file)
        calls.append('at = %d; if (%s(&at, &answer) == 0) printf("%%ld ", (long)answer);' % (2 * i + 1, reader))

    program = includes + ["int main(void) {", "int32_t at, answer;"] + calls + ["return 0;", "}", ""]
    open("together.c", "w").write("\n".join(program))
    run("cc", *STRICT, "together.c", "-o", "together")
    assert run("./together").split() == [str(i * i) for i in range(len(readers))]


def pump(speed, pressure, heat):
    return speed / 30 * math.sqrt(1 - pressure / (4 + speed / 400)) * (1 - 3e-5 * (heat - 20) ** 2)


def power(speed, pressure, heat):
    return "%.6g" % ((speed / 1000) ** 3 * (1 + 0.1 * pressure - 0.004 * pressure**2) * (1 + 0.3 * math.exp(-heat / 25)))


def main():
    if not shutil.which("cc"):
        open(os.environ["SKIP_FILE"], "w").write("there's no C compiler")
        sys.exit(0)

    random.seed(1)
    open("driver.c", "w").write(DRIVER)
    pump_axes = [range(500, 3601, 100), [i * 0.1 for i in range(41)], range(-20, 91, 10)]
    for tolerance in ["2", "0.05", "0.0001"]:
        try_table(pump_axes, pump, tolerance)

    # The power runs from 0.027 to 97, so an amount that held 1% everywhere would remove nothing.
    power_axes = [range(300, 3601, 50), [i / 4 for i in range(41)], range(0, 121, 4)]
    assert try_table(power_axes, power, "1%") < 12000
    try_table(power_axes, power, "1%+0.05", [({0: ("1400", "1600"), 1: ("2", "4")}, "0.2%")])

    # Zones that overlap, end between grid points, reach past the table or are looser than -t.
    zones = [({1: ("0.25", "0.3")}, "0.01"), ({2: ("-99", "5"), 0: ("2950", "9e9")}, "0.1%+0.002"), ({0: ("0", "700")}, "9")]
    try_table(pump_axes, pump, "2", zones)
    try_table([range(-20, 21), range(9)], lambda x, y: x**3 * (y - 4) / 8, "5%", [({0: ("7", "7"), 1: ("1", "1")}, "0")])

    # The compiler refuses any floating point here, and there's no C library to lean on.
    if platform.machine() in ["x86_64", "aarch64"]:
        open("bare.c", "w").write(BARE)
        run("cc", *STRICT, "-ffreestanding", "-mgeneral-regs-only", "-nostdlib", "-shared", "-Wl,-z,defs", "bare.c")

    # Some of these names are another's with a word that the header itself adds.
    words = ["flow", "lookup", "sizes", "breakpoints", "cells", "height", "blend", "axes", "bits", "base", "step", "thin"]
    try_together(
        {"pump.h": "pump_lookup", "pump-1.1kW.h": "pump_1_1kw_lookup", "pump-1.5kW.h": "pump_1_5kw_lookup"}
        | {"pump.%s.h" % word: "pump_%s_lookup" % word for word in words}
        | {"pump.thin.table.h": "pump_thin_table_lookup", "1.5.h": "table_1_5_lookup"}
    )

    try_table([range(2000)], lambda x: math.sin(x / 100), "1e-3")
    try_table([range(200), [7]], lambda x, _: abs(x - 77) * 0.25, "0")
    try_table([range(4)] * 6, lambda *xs: sum(xs) + random.random(), "0.7")
    try_table([[5]], lambda _: -3, "0")
    try_table([[1e12, 2e12, 4e12], [1e-20, 3e-20]], lambda x, y: x * y, "1e-10")

    # A step so large that the scale's base has to be below the lowest value.
    try_table([range(40)], lambda _: random.choice([-999999999, 0, 999999999]), "0")

    # Cells of many widths, on the widest axis that there can be.
    widest = [-999999999, -5, 0, 1, 77, 4000, 999999998, 999999999]
    for size in [1, 100, 10**4, 10**6, 10**8, 999999999]:
        try_table([widest, widest], lambda *_: random.randint(-size, size), "0")

    # Every width that there is. Three values that share no step make sure of it.
    for bits in range(1, 32):
        low = -min(2 ** (bits - 1), 999999999)
        high = min(low + 2**bits - 1, 999999999)
        fixed = {(-7, 0): low, (-7, 3): low + 1, (-7, 100): high}
        try_table([[-7, 0, 5], [0, 3, 100]], lambda *point: fixed.get(point, random.randint(low, high)), "0")

    assert widths_tried == set(range(1, 32)), widths_tried


main()
