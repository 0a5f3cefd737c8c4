#!/usr/bin/env python3
# Runs the built program on a font of 1,500 glyphs. The tests in src/ run vector code a lane at a
# time, so this is what compares the real instructions with a plain calculation.
import hashlib
import os
import random
import subprocess
from dataclasses import dataclass

GLYPHS, PIXEL, CLEARANCE, DEPTH = 1500, 16, 40, 300
LOCKS = {(0, 1): -900, (5, 5): 77}
REFERENCES = [(2, 2), (3, 3)]


def main():
    rng = random.Random(1)
    font = make_font(rng)
    write_font(font)
    measures = run("measure").stdout.splitlines()[1:]
    check_measures(font, measures, rng)

    gaps = [int(line.split()[2]) for line in measures]
    table = Table(run("space", "--proof", "proof.svg").stdout)
    check_table(font, gaps, table)
    check_feature_file(table)
    check_recorded_outputs()
    check_limit_0(font, gaps)

    # Most glyphs are made tabular, in 16-bit lanes and in 32. Some are listed without their bases.
    listed = set(rng.sample(range(GLYPHS), 1200)) | {0, 1, 5}
    for tolerance in [63, 64]:
        check_tabular(font, gaps, listed, tolerance)


# The font and the rules, and running the program on them.


@dataclass
class Font:
    glyphs: list  # each one's width, and the first and last columns of ink for each row that has any
    bases: list


def make_font(rng):
    glyphs, bases = [], []
    for i in range(GLYPHS):
        bases.append(bases[rng.randrange(i)] if i > 10 and rng.random() < 0.4 else i)
        glyphs.append(letter(rng) if bases[i] == i else with_caron(rng, *glyphs[bases[i]]))
    return Font(glyphs, bases)


def letter(rng):
    columns, rows = rng.randint(20, 70), {}
    start, end = 4, columns - 4
    for y in range(rng.choice([0, 0, 0, -25, 55]), rng.choice([66, 66, 96])):
        start = min(max(start + rng.randint(-2, 2), 0), columns // 2)
        end = min(max(end + rng.randint(-2, 2), columns // 2), columns)
        if rng.random() < 0.97:
            rows[y] = (start, end)
    return columns * PIXEL + rng.randint(0, 150), rows


def with_caron(rng, width, rows):
    x = width // PIXEL + rng.randint(-20, 8)
    return width, rows | {y: (rows.get(y, (x,))[0], max(x, rows.get(y, (0, 0))[1])) for y in range(75, 100)}


def write_font(font):
    with open("font", "w") as file:
        print(f"em 2048\npixel {PIXEL}", file=file)
        for i, (width, rows) in enumerate(font.glyphs):
            print(f"glyph {i} width {width} left 0 top {max(rows) + 1} base {font.bases[i]}", file=file)
            for y in range(max(rows), min(rows) - 1, -1):
                start, end = rows.get(y, (0, -1))
                print(("." * start + "#" * (end + 1 - start)).ljust(90, "."), file=file)


def write_rules(more_rules):
    with open("rules", "w") as file:
        print(f"clearance {CLEARANCE}\ndepth {DEPTH}", file=file)
        for first, second in REFERENCES:
            print(f"reference {first} {second}", file=file)
        for (first, second), units in LOCKS.items():
            print(f"lock {first} {second} {units}", file=file)
        for i in range(GLYPHS):
            print(f"name {i} g{i}", file=file)
        print(more_rules, file=file)


def run(command, *options, more_rules=""):
    write_rules(more_rules)
    arguments = [os.environ["PROGRAM"], command, "font", "rules", *options]
    outcome = subprocess.run(arguments, capture_output=True, text=True)
    assert outcome.returncode == 0, outcome.stderr
    return outcome


# Reading what it wrote.


class Table:
    """Reads a table's text as README.md describes it."""

    def __init__(self, text):
        self.firsts, self.seconds, self.classes, self.pairs = {}, {}, {}, {}
        kinds = {"first": self.firsts, "second": self.seconds, "class": self.classes, "pair": self.pairs}
        for line in text.splitlines()[1:]:
            kind, *numbers = line.split()
            numbers = list(map(int, numbers))
            if kind in ("first", "second"):
                kinds[kind].update((glyph, numbers[0]) for glyph in numbers)
            else:
                kinds[kind][numbers[0], numbers[1]] = numbers[2]

    def adjustment(self, first, second):
        shared = self.classes.get((self.firsts[first], self.seconds[second]), 0)
        return self.pairs.get((first, second), shared)


def read_feature_file(text):
    """Returns the classes' members, the single pairs, and each subtable's cells."""
    classes, pairs, subtables = {}, {}, [{}]
    for line in text.splitlines():
        kind, *words = line.rstrip(";").split()
        if kind.startswith("@"):
            classes[kind] = [word.strip("[]") for word in words[1:]]
        elif kind == "subtable":
            subtables.append({})
        elif kind == "pos" and words[0].startswith("@"):
            subtables[-1].setdefault(words[0], {}).setdefault(words[1], int(words[2]))
        elif kind == "pos":
            pairs.setdefault((words[0], words[1]), int(words[2]))
    return classes, pairs, subtables


def every_pair(font, gaps):
    """Yields each pair in the font's order, with its base pair and its gap."""
    for i, gap in enumerate(gaps):
        first, second = divmod(i, GLYPHS)
        yield (first, second), (font.bases[first], font.bases[second]), gap


# The checks.


def plain_measure(font, first, second):
    (width, rights), (_, lefts) = font.glyphs[first], font.glyphs[second]

    def across(y1, y2):
        return width + (lefts[y2][0] - rights[y1][1] - 1) * PIXEL

    near = [dy for dy in range(-9, 10) if (abs(dy) - 1) * PIXEL < CLEARANCE]
    gap = min(across(y, y + dy) for y in rights for dy in near if y + dy in lefts)
    whites = [min(across(y, y), gap + DEPTH) for y in rights if y in lefts]
    return [first, second, gap, len(whites) * PIXEL, sum(whites) * PIXEL]


def check_measures(font, measures, rng):
    assert len(measures) == GLYPHS * GLYPHS
    for i, line in enumerate(measures):
        assert line.startswith(f"{i // GLYPHS}\t{i % GLYPHS}\t"), line

    for first in range(GLYPHS):
        # Every glyph is tried on each side, and so in every lane of every block.
        for second in [first, *rng.sample(range(GLYPHS), 10)]:
            line = measures[first * GLYPHS + second]
            assert list(map(int, line.split())) == plain_measure(font, first, second), line


def check_table(font, gaps, table):
    collisions = 0
    for pair, base_pair, gap in every_pair(font, gaps):
        actual, inherited = table.adjustment(*pair), table.adjustment(*base_pair)
        if pair in LOCKS:
            assert actual == LOCKS[pair], pair
        else:
            assert gap + actual >= CLEARANCE, pair
            assert actual == inherited or gap + inherited < CLEARANCE, pair
            collisions += actual != inherited

    assert collisions > 1000, "the font should have many accents that collide"
    assert len(table.classes) + len(table.pairs) < GLYPHS * GLYPHS / 4


def check_feature_file(table):
    """Read as OpenType reads it, the feature file gives every pair the table's adjustment."""
    classes, pairs, subtables = read_feature_file(run("space", "--format", "features").stdout)
    assert len(subtables) > 1, "the font should need several subtables"

    rows = {}
    for subtable in subtables:
        assert len(subtable) * sum(name.startswith("@second.") for name in classes) <= 16_000
        for name, cells in subtable.items():
            row = {second: units for other, units in cells.items() for second in classes[other]}
            for first in classes[name]:
                rows.setdefault(first, row)

    names = [f"\\g{i}" for i in range(GLYPHS)]
    for first, a in enumerate(names):
        for second, b in enumerate(names):
            assert pairs.get((a, b), rows.get(a, {}).get(b, 0)) == table.adjustment(first, second), (a, b)


def check_recorded_outputs():
    # But for the sheet's titles, the first two came from the program as it was before it was tuned,
    # which went a pair at a time like src/plain.tests. Only a font this large has more classes than
    # the search has keys for. In the rest, classes are merged in several batches.
    for more_rules, expected in [
        ("", "386255f946056efb"),
        ("tolerance 0", "e6bd2f27a2b87b0e"),
        ("tolerance 63", "a1f7048e59f2f2ac"),  # the most that fits in 16-bit lanes
        ("tolerance 64\nlimit 900", "2611e4478cae84d1"),
        ("limit 0", "d9ab61825b608ae7"),
        ("tolerance 900", "12cfb87a01fa14e9"),  # a few huge classes
    ]:
        lines = run("space", "--proof", "proof.svg", more_rules=more_rules).stdout.splitlines()
        with open("proof.svg", "rb") as proof:
            digest = hashlib.sha256("\n".join(lines).encode() + proof.read()).hexdigest()
        assert digest[:16] == expected, more_rules


def check_limit_0(font, gaps):
    """A pair only moves if it or its base pair collides or is locked."""
    table = Table(run("space", more_rules="limit 0").stdout)
    for pair, base_pair, gap in every_pair(font, gaps):
        base_gap = gaps[base_pair[0] * GLYPHS + base_pair[1]]
        if min(gap, base_gap) >= CLEARANCE and pair not in LOCKS and base_pair not in LOCKS:
            assert table.adjustment(*pair) == 0, pair


def check_tabular(font, gaps, listed, tolerance):
    more_rules = f"tolerance {tolerance}\ntabular {' '.join(map(str, listed))}"
    outcome = run("space", "--proof", "proof.svg", more_rules=more_rules)
    table, moved = Table(outcome.stdout), []
    for pair, base_pair, gap in every_pair(font, gaps):
        first, second = pair
        is_tabular = first in listed and second in listed
        actual, inherited = table.adjustment(*pair), table.adjustment(*base_pair)
        if pair in LOCKS:
            assert actual == LOCKS[pair], pair
        elif pair != base_pair and gap + inherited >= CLEARANCE:
            assert actual == inherited, pair
        elif is_tabular:
            assert actual == max(CLEARANCE - gap, 0), pair
        else:
            assert gap + actual >= CLEARANCE, pair
        if actual and is_tabular and pair not in LOCKS and pair not in REFERENCES:
            moved.append(f"warning: the tabular pair {first} {second} is moved by {actual}")

    warnings = [line.split(",")[0] for line in outcome.stderr.splitlines() if "tabular" in line]
    assert warnings == moved


main()
