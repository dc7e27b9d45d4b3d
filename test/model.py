#!/usr/bin/env python3
"""Checks every line that $PROGRAM prints for random panels against a plain model.

The model shares nothing with the program: it uses Python's fractions, Gaussian elimination and
brute force.
"""
import itertools
import math
import os
import random
import re
import subprocess
from fractions import Fraction
from typing import NamedTuple, Optional

CHANNELS = ["red", "green", "blue"]
COLORS = {
    "red": (1, 0, 0), "green": (0, 1, 0), "blue": (0, 0, 1),
    "yellow": (1, 1, 0), "cyan": (0, 1, 1), "magenta": (1, 0, 1), "white": (1, 1, 1),
}
BRADFORD = [
    [Fraction(number) for number in row.split()]
    for row in ["0.8951 0.2664 -0.1614", "-0.7502 1.7135 0.0367", "0.0389 -0.0685 1.0296"]
]
CHOICES = ["keep", "adapt", "fit"]


class Case(NamedTuple):
    """One run of the program. A panel is the x and y of its red, green, blue and white."""

    source: list
    target: list
    bits: int
    input_bits: int
    choice: str
    wired_shift: Optional[int] = None

    @property
    def named_panels(self):
        return [("source", self.source), ("target", self.target)]

    @property
    def treatment(self):
        shares_white = list(map(Fraction, self.source[3])) == list(map(Fraction, self.target[3]))
        return "shared white" if shares_white else self.choice

    @property
    def must_keep_gray(self):
        return self.treatment in ["shared white", "adapt"]


class Integers(NamedTuple):
    """An integer matrix, as a chip uses it."""

    rows: list
    shift: int

    @property
    def half(self):
        return 2**self.shift // 2

    @property
    def sums(self):
        return [sum(row) for row in self.rows]

    def outputs(self, pixel):
        half = self.half
        return [(dot(row, pixel) + half) >> self.shift for row in self.rows]

    def changes_gray(self, level):
        return self.outputs([level] * 3) != [level] * 3

    def clips_gray(self, level):
        return not all(0 <= output <= level for output in self.outputs([level] * 3))


# The model.


def dot(a, b):
    return sum(x * y for x, y in zip(a, b))


def solve(columns, goal):
    """The weights that mix the columns into the goal, or None if the columns are dependent."""
    rows = [list(row) for row in zip(*columns, goal)]
    for at in range(3):
        pivot = next((i for i in range(at, 3) if rows[i][at]), None)
        if pivot is None:
            return None
        rows[at], rows[pivot] = rows[pivot], rows[at]
        rows[at] = [x / rows[at][at] for x in rows[at]]
        for i in set(range(3)) - {at}:
            rows[i] = [x - rows[i][at] * y for x, y in zip(rows[i], rows[at])]
    return [row[3] for row in rows]


def lights(points):
    """Each primary's XYZ when white's Y is 1, or some words of the reason for refusing."""
    *primaries, white = [(x, y, 1 - x - y) for x, y in (map(Fraction, p) for p in points)]
    shares = solve(primaries, white)
    if shares is None:
        return "lie on one line"
    if min(shares) < 0:
        return "white is outside"
    if min(shares) == 0:
        return "white is on the"
    if white[1] <= 0:
        return "has no brightness"
    return [[part * share / white[1] for part in p] for p, share in zip(primaries, shares)]


def white_responses(points):
    x, y = map(Fraction, points[3])
    return [dot(row, [x / y, 1, (1 - x - y) / y]) for row in BRADFORD]


def adapted(light, source, target):
    """The light whose responses are this one's, times the target white's and over the source's."""
    gains = [new / old for new, old in zip(white_responses(target), white_responses(source))]
    return solve(list(zip(*BRADFORD)), [dot(row, light) * g for row, g in zip(BRADFORD, gains)])


def exact_matrix(case):
    """The matrix for panels and whites that aren't refused, and its factor for the brightness."""
    goals = lights(case.source)
    if case.treatment == "adapt":
        goals = [adapted(light, case.source, case.target) for light in goals]
    primaries = lights(case.target)
    rows = list(zip(*[solve(primaries, light) for light in goals]))
    factor = 1 / max(sum(row) for row in rows) if case.treatment == "fit" else 1
    return [[x * factor for x in row] for row in rows], factor


def first_out_of_range(points):
    """The line and the letter of the first coordinate that isn't from -2 to 2, or None."""
    for line, point in enumerate(points, 1):
        for letter, number in zip("xy", point):
            if not -2 <= Fraction(number) <= 2:
                return f"line {line}: {letter}"
    return None


def fits(number, bits):
    return bits >= 1 and -(2 ** (bits - 1)) <= number < 2 ** (bits - 1)


def best_row(exact, shift):
    """The closest row with the nearest sum. In a tie, the earlier numbers are the larger."""
    scaled = [x * 2**shift for x in exact]
    total = math.floor(sum(scaled) + Fraction(1, 2))
    rows = itertools.product(*[range(math.floor(x) + 2, math.floor(x) - 2, -1) for x in scaled])
    rows = [list(row) for row in rows if sum(row) == total]
    return min(rows, key=lambda row: sum(abs(c - x) for c, x in zip(row, scaled)))


def all_fit(exact, shift, bits):
    return all(fits(c, bits) for row in exact for c in best_row(row, shift))


def size_needed(exact, shift):
    rounded = [c for row in exact for c in best_row(row, shift)]
    return next(size for size in itertools.count(1) if all(fits(c, size) for c in rounded))


def held_integers(exact, shift, bits):
    ends = [-(2 ** (bits - 1)), 2 ** (bits - 1) - 1]

    def hold(number):
        return number if fits(number, bits) else min(ends, key=lambda end: abs(end - number))

    return Integers([[hold(number) for number in best_row(row, shift)] for row in exact], shift)


def changes_a_valid_gray(chosen, input_bits):
    """Tries every gray of up to 12 bits, and the darkest and brightest of any larger size."""
    count = 2**input_bits
    levels = itertools.chain(range(min(count, 2048)), range(max(count - 2048, 0), count))
    return any(chosen.changes_gray(level) for level in levels)


def harm_to_gray(chosen, case):
    """What the integers do to gray that the case's treatment rules out, or None."""
    if case.must_keep_gray and changes_a_valid_gray(chosen, case.input_bits):
        return "change"
    # For fit, a gray counts even if it's too large for the inputs.
    if case.treatment == "fit" and chosen.clips_gray(2 ** (chosen.shift + 8) - 1):
        return "clip"
    return None


# The report, a part at a time.


def grid(section):
    return [line.split()[2:] for line in section.splitlines()[2:5]]


def is_rounded_up(printed, value):
    """Whether it's the value rounded up to four digits or a whole number, with no spare zeros."""
    places = next(n for n in itertools.count() if value == 0 or value * 10**n >= 1000)
    is_plain = re.fullmatch(r"(0|[1-9]\d*)(\.\d*[1-9])?", printed)
    return is_plain and Fraction(printed) == Fraction(math.ceil(value * 10**places), 10**places)


def six_places(value):
    units = math.floor(abs(value) * 10**6 + Fraction(1, 2))
    return f"{'-' if value < 0 else ''}{units // 10**6}.{units % 10**6:06}"


def check_report(report, case, exact, factor):
    parts = report.split("\n\n")
    whites = None if case.treatment == "shared white" else parts.pop(0)
    fractions, decimals, integers, gray, error, accumulator, gamut = parts

    chosen = read_integers(integers)
    is_held = not all_fit(exact, chosen.shift, case.bits)
    full = 2**case.input_bits - 1
    levels = {0, 1, full // 2, full, random.randint(0, full)}
    pixels = list(itertools.product(levels, repeat=3))

    check_fractions(fractions, exact)
    check_decimals(decimals, exact)
    check_integers(integers, case, exact, chosen)
    check_gray(gray, case, exact, chosen, is_held, levels)
    check_error(error, exact, chosen, pixels)
    check_accumulator(accumulator, case, chosen, pixels)
    check_gamut(gamut, exact)
    if whites is not None:
        check_whites(whites, case, factor, chosen, is_held)


def check_whites(part, case, factor, chosen, is_held):
    caveat = ["  That's the exact matrix, but coefficients are held."] if is_held else []
    if case.treatment == "keep":
        assert part.split("\n") == [
            "The whites differ: kept",
            "  Colors keep their coordinates. See --white for the other choices.",
            *caveat,
        ]
    elif case.treatment == "adapt":
        assert part.split("\n") == [
            "The whites differ: adapted",
            "  The source's white becomes the target's, by the Bradford transform.",
            *caveat,
        ]
    else:
        assert not any(chosen.clips_gray(level) for level in [0, 1, 2, 3, 2**case.input_bits - 1])
        assert part.split("\n") == [
            "The whites differ: fitted",
            f"  Colors keep their coordinates, at {six_places(factor)} times the brightness.",
            *caveat,
            f"  The integer matrix {words_for_white(chosen, case.target)}.",
        ]


def words_for_white(chosen, target):
    light = [dot(parts, chosen.sums) for parts in zip(*lights(target))]
    if not any(light):
        return "turns white to black, which has no x or y"
    return "puts white at x {}, y {}".format(*(six_places(part / sum(light)) for part in light))


def check_fractions(part, exact):
    assert grid(part) == [[str(x) for x in row] for row in exact]  # in lowest terms


def check_decimals(part, exact):
    assert all(
        abs(Fraction(near) - x) <= Fraction(1, 2_000_000)
        for rows in zip(grid(part), exact) for near, x in zip(*rows)
    )


def read_integers(part):
    shift = int(re.search(r"\) >> (\d+)", part)[1])
    return Integers([[int(c) for c in row] for row in grid(part)], shift)


def check_integers(part, case, exact, chosen):
    bits, shift = case.bits, chosen.shift
    assert f"in signed {bits}-bit words" in part and f"plus {chosen.half}) >> {shift}" in part
    assert chosen == held_integers(exact, shift, bits)
    if case.wired_shift is None:
        assert all_fit(exact, shift, bits) and not all_fit(exact, shift + 1, bits)
    else:
        assert shift == case.wired_shift

    assert part.splitlines()[6:] == [
        f"  Held at {c} in place of {rounded}: {row_name} out, {column_name} in"
        for row_name, row, exact_row in zip(CHANNELS, chosen.rows, exact)
        for column_name, c, rounded in zip(CHANNELS, row, best_row(exact_row, shift))
        if not fits(rounded, bits)
    ]


def check_gray(part, case, exact, chosen, is_held, levels):
    one = 2**chosen.shift
    red, green, blue = chosen.sums
    sums_line = f"  The rows add up to {red}, {green} and {blue}, where {one} stands for 1."
    if (case.must_keep_gray and not is_held) or chosen.sums == [one] * 3:
        assert part.startswith("Gray: exact") and f"adds up to {one}," in part
        assert not any(chosen.changes_gray(level) for level in levels)
    elif not changes_a_valid_gray(chosen, case.input_bits):
        assert part.splitlines() == [f"Gray: exact for {case.input_bits}-bit inputs", sums_line]
    elif is_held:
        unheld_sums = [sum(best_row(row, chosen.shift)) for row in exact]
        assert part.splitlines() == [
            "Gray: the whites differ, and coefficients are held",
            sums_line,
            "  With nothing held, they'd add up to {}, {} and {}.".format(*unheld_sums),
        ]
    else:
        nearest = "  Each is the nearest sum to the source's white."
        assert part.splitlines() == ["Gray: the whites differ", sums_line, nearest]


def check_error(part, exact, chosen, pixels):
    one = 2**chosen.shift

    def drift(channel, pixel):
        return abs(Fraction(dot(chosen.rows[channel], pixel), one) - dot(exact[channel], pixel))

    worst = max(drift(channel, pixel) for channel in range(3) for pixel in pixels)
    bound = re.search(r"at most (\S+)", part)[1]
    assert is_rounded_up(bound, worst + Fraction(chosen.half, one))
    errors = [out - dot(row, p) for p in pixels for out, row in zip(chosen.outputs(p), exact)]
    assert max(map(abs, errors)) <= Fraction(bound)
    if worst == 0:
        assert "coefficients are exact" in part
    else:
        named = re.search(r"it's (\S+), in (\w+) out for the input (.*)\.", part)
        size, name, pixel = named.groups()
        assert is_rounded_up(size, worst)
        assert drift(CHANNELS.index(name), [int(level) for level in pixel.split()]) == worst


def check_accumulator(part, case, chosen, pixels):
    sums = [dot(row, pixel) for row in chosen.rows for pixel in pixels]
    running = sums + [total + chosen.half for total in sums]
    width = int(part.split()[1])
    assert all(fits(total, width) for total in running)
    assert not all(fits(total, width - 1) for total in running)
    assert f"With {case.input_bits}-bit in" in part
    assert f"from {min(running)} to {max(running)}." in part


def check_gamut(part, exact):
    listed = dict(re.findall(r"  (\w+) +needs (.*)", part))
    assert part.endswith(": none\n") == (not listed)
    for color, pixel in COLORS.items():
        drives = dict(zip(CHANNELS, (dot(row, pixel) for row in exact)))
        overruns = re.findall(r"(\w+) (\S+)% (below zero|above full)", listed.get(color, ""))
        assert [name for name, _, _ in overruns] == [n for n in drives if not 0 <= drives[n] <= 1]
        for name, size, side in overruns:
            beyond = -drives[name] if side == "below zero" else drives[name] - 1
            assert is_rounded_up(size, 100 * beyond)


# The refusals. Each check_*_refusal returns the kind of refusal that's due, or None if none is.


def check_refused(run, exit_code, message):
    assert (run.returncode, run.stdout, run.stderr) == (exit_code, "", f"keepgray: {message}\n")


def check_edge(message, points):
    """The white has to be beyond the edge that's named, or on it, as the message says."""
    where, *ends = re.search(r"(beyond|on) the (\w+)-(\w+) edge", message).groups()
    corners = dict(zip(CHANNELS + ["white"], ([Fraction(n) for n in p] for p in points)))
    (ax, ay), (bx, by) = (corners.pop(end) for end in ends)
    opposite, white = ((bx - ax) * (y - ay) - (by - ay) * (x - ax) for x, y in corners.values())
    assert white * opposite < 0 if where == "beyond" else white == 0


def check_panel_refusal(run, case):
    for name, points in case.named_panels:
        if place := first_out_of_range(points):
            hint = "for other units, write a fraction such as 32000/50000"
            check_refused(run, 2, f"{name}: {place} has to be from -2 to 2 ({hint})")
            return "out of range"

        reason = lights(points)
        if isinstance(reason, str):
            assert (run.returncode, run.stdout) == (1, "")
            assert run.stderr.startswith(f"keepgray: {name}: ") and reason in run.stderr
            if reason.startswith("white is"):
                check_edge(run.stderr, points)
            return reason
    return None


def check_white_refusal(run, case):
    if case.treatment == "adapt":
        for name, points in case.named_panels:
            if min(white_responses(points)) <= 0:
                reason = "white can't be adapted, since a Bradford response isn't above 0"
                check_refused(run, 1, f"{name}: {reason}")
                return f"{name} can't be adapted"

    if case.treatment == "fit" and lights(case.target[:3] + case.source[3:]) == "white is outside":
        reason = "the source's white is outside the target's triangle, so it can't be fitted"
        check_refused(run, 1, reason)
        return "can't be fitted"
    return None


def check_word_refusal(run, case, exact):
    bits, shift = case.bits, case.wired_shift
    if not all_fit(exact, 0, bits):
        check_refused(run, 1, f"{words_for_need(exact, shift)}, and --bits is {bits}")
        return "word too small"

    if shift is not None and (harm := harm_to_gray(held_integers(exact, shift, bits), case)):
        need = words_for_need(exact, shift)
        check_refused(run, 1, f"{need}, and holding them to {bits} would {harm} gray")
        return f"{case.treatment}, spoiled"
    return None


def words_for_need(exact, shift):
    if shift is None:
        return f"the coefficients need at least {size_needed(exact, 0)} bits"
    return f"at a shift of {shift} the coefficients need {size_needed(exact, shift)} bits"


def check_named_size(run):
    """Whatever a refusal is for, the word size that it names has to give a report."""
    if (named := re.search(r"(\d+) bits", run.stderr)) and int(named[1]) <= 4096:
        assert subprocess.run([*run.args, "--bits", named[1]], capture_output=True).returncode == 0


# Running and drawing the cases.


def run_program(case):
    for name, points in case.named_panels:
        with open(name, "w") as file:
            file.writelines(f"{c} {x} {y}\n" for c, (x, y) in zip(CHANNELS + ["white"], points))
    command = [os.environ["PROGRAM"], "source", "target", "--bits", str(case.bits)]
    command += ["--input-bits", str(case.input_bits), "--white", case.choice]
    if case.wired_shift is not None:
        command += ["--shift", str(case.wired_shift)]
    return subprocess.run(command, capture_output=True, text=True)


def kind_of_report(report, case):
    kind = f"{case.treatment}, held" if "Held at" in report else case.treatment
    return f"{kind}, exact for its inputs" if "Gray: exact for" in report else kind


def check(case):
    """Runs one case, and returns what kind it was."""
    run = run_program(case)
    check_named_size(run)
    if kind := check_panel_refusal(run, case) or check_white_refusal(run, case):
        return kind

    exact, factor = exact_matrix(case)
    if kind := check_word_refusal(run, case, exact):
        return kind

    assert (run.returncode, run.stderr) == (0, "")
    check_report(run.stdout, case, exact, factor)
    return kind_of_report(run.stdout, case)


def measured_panel():
    """A television, to four places."""
    centers = [(0.66, 0.32), (0.26, 0.66), (0.14, 0.06), (0.31, 0.33)]
    return [[f"{c + random.uniform(-0.04, 0.04):.4f}" for c in center] for center in centers]


def coarse_panel():
    """Points on a coarse grid, which makes for ties, edges, lines and negative coordinates."""
    primaries = [[f"{random.randint(-2, 4)}/3" for _ in "xy"] for _ in CHANNELS]
    weights = [random.choice([0, 1, 1, 1, 2, 3]) for _ in range(2)] + [random.choice([1, 1, 2, 5])]
    white = [dot(weights, [Fraction(p[at]) for p in primaries]) / sum(weights) for at in range(2)]
    return primaries + [white]


def stretched_panel():
    """A television with some coordinates moved to an end of the range, near it, or far past it."""
    points = measured_panel()
    for _ in range(random.randint(1, 2)):
        size = 2 + random.choice([0, 0, Fraction(-1, 10**20), Fraction(1, 10**20), 62])
        random.choice(points)[random.randrange(2)] = random.choice([size, -size])
    return points


def random_panels_and_sizes():
    makers = random.choices([measured_panel, coarse_panel, stretched_panel], [2, 2, 1], k=2)
    source, target = [make() for make in makers]
    if random.random() < 0.5:
        target[3] = source[3]
    return source, target, random.choice([1, 2, 3, 4, 8, 12, 16, 70]), random.choice([1, 10, 65])


def close_panels_and_sizes():
    """Nearly the same television twice, so that the inputs' size decides whether gray changes."""
    source = measured_panel()
    target = [[Fraction(n) + Fraction(random.randint(-3, 3), 10**4) for n in p] for p in source]
    if random.random() < 0.3:
        target[3] = source[3]
    return source, target, random.randint(6, 14), random.randint(6, 12)


def check_each_choice(panels_and_sizes, wired_shift=None):
    """Runs a case for each choice of --white, and returns what kinds they were."""
    kinds = set()
    for choice in CHOICES:
        case = Case(*panels_and_sizes, choice, wired_shift)
        try:
            kinds.add(check(case))
        except AssertionError:
            print("failed on", case)
            raise
    return kinds


def check_free_shifts():
    kinds = set()
    for _ in range(1500):
        kinds |= check_each_choice(random_panels_and_sizes())
    wanted = {
        "out of range", "lie on one line", "white is outside", "white is on the",
        "has no brightness", "source can't be adapted", "target can't be adapted",
        "can't be fitted", "word too small", "shared white", "keep", "adapt", "fit",
        "keep, exact for its inputs", "fit, exact for its inputs",
    }
    assert kinds == wanted, f"never came up: {wanted - kinds}, not expected: {kinds - wanted}"


def check_wired_shifts():
    """Most of these shifts are close to where the coefficients stop fitting."""
    kinds = set()
    for _ in range(1000):
        _, _, bits, _ = drawn = random_panels_and_sizes()
        shift = random.choice([0, max(bits - 2, 0), bits - 1, bits - 1, bits, bits + 8])
        kinds |= check_each_choice(drawn, shift)
    wanted = {"keep, held", "fit, held", "shared white, spoiled", "adapt, spoiled", "fit, spoiled"}
    assert wanted <= kinds, f"never came up: {wanted - kinds}"


def check_close_panels():
    """At a shift of one less than its size, the word stops just short of 1."""
    kinds = set()
    for _ in range(300):
        _, _, bits, _ = drawn = close_panels_and_sizes()
        kinds |= check_each_choice(drawn, random.choice([None, bits - 1]))
    exact_kinds = ["keep", "fit"] + [f"{kind}, held" for kind in CHOICES + ["shared white"]]
    wanted = {f"{kind}, exact for its inputs" for kind in exact_kinds}
    wanted |= {"shared white, spoiled", "adapt, spoiled"}
    assert wanted <= kinds, f"never came up: {wanted - kinds}"


def main():
    # Every coefficient is 0 here, so the accumulator is the smallest word that there is.
    source = [["1", "2/3"], ["1", "4/3"], ["0", "1/3"], ["2/3", "7/9"]]
    target = [["-1/3", "0"], ["1", "-1/3"], ["2/3", "4/3"], ["2/3", "1/15"]]
    assert check(Case(source, target, bits=1, input_bits=2, choice="keep")) == "keep"

    random.seed(1)
    for choice in CHOICES:
        assert check(Case(measured_panel(), measured_panel(), 4096, 4096, choice)) == choice

    check_free_shifts()
    check_wired_shifts()
    check_close_panels()
    for bits in [12, 4096]:
        case = Case(measured_panel(), measured_panel(), bits, 4096, "keep", wired_shift=4096)
        assert check(case) == "keep, held"


main()
