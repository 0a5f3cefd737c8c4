#!/usr/bin/env python3
# Runs the built program on a font of 1,500 glyphs. The tests in src/ run vector code a lane at a
# time, so this is what compares the real instructions with a plain calculation.
import hashlib
import os
import random
import subprocess

GLYPHS, PIXEL, CLEARANCE, DEPTH = 1500, 16, 40, 300
LOCKS = {(0, 1): -900, (5, 5): 77}
rng = random.Random(1)


def letter():
    """Returns a width, and the first and last columns of ink for each row that has any."""
    columns, rows = rng.randint(20, 70), {}
    start, end = 4, columns - 4
    for y in range(rng.choice([0, 0, 0, -25, 55]), rng.choice([66, 66, 96])):
        start = min(max(start + rng.randint(-2, 2), 0), columns // 2)
        end = min(max(end + rng.randint(-2, 2), columns // 2), columns)
        if rng.random() < 0.97:
            rows[y] = (start, end)
    return columns * PIXEL + rng.randint(0, 150), rows


def with_caron(width, rows):
    x = width // PIXEL + rng.randint(-20, 8)
    return width, rows | {y: (rows.get(y, (x,))[0], max(x, rows.get(y, (0, 0))[1])) for y in range(75, 100)}


glyphs, bases = [], []
for i in range(GLYPHS):
    bases.append(bases[rng.randrange(i)] if i > 10 and rng.random() < 0.4 else i)
    glyphs.append(letter() if bases[i] == i else with_caron(*glyphs[bases[i]]))

with open("font", "w") as font:
    print(f"em 2048\npixel {PIXEL}", file=font)
    for i, (width, rows) in enumerate(glyphs):
        print(f"glyph {i} width {width} left 0 top {max(rows) + 1} base {bases[i]}", file=font)
        for y in range(max(rows), min(rows) - 1, -1):
            start, end = rows.get(y, (0, -1))
            print(("." * start + "#" * (end + 1 - start)).ljust(90, "."), file=font)

with open("rules", "w") as rules:
    print(f"clearance {CLEARANCE}\ndepth {DEPTH}\nreference 2 2\nreference 3 3", file=rules)
    for (first, second), units in LOCKS.items():
        print(f"lock {first} {second} {units}", file=rules)
    for i in range(GLYPHS):
        print(f"name {i} g{i}", file=rules)


def run(*arguments):
    command = [os.environ["PROGRAM"], *arguments]
    return subprocess.run(command, check=True, stdout=subprocess.PIPE, text=True).stdout.splitlines()


def plain_measure(first, second):
    (width, rights), (_, lefts) = glyphs[first], glyphs[second]

    def across(y1, y2):
        return width + (lefts[y2][0] - rights[y1][1] - 1) * PIXEL

    near = [dy for dy in range(-9, 10) if (abs(dy) - 1) * PIXEL < CLEARANCE]
    gap = min(across(y, y + dy) for y in rights for dy in near if y + dy in lefts)
    whites = [min(across(y, y), gap + DEPTH) for y in rights if y in lefts]
    return [first, second, gap, len(whites) * PIXEL, sum(whites) * PIXEL]


measures = run("measure", "font", "rules")[1:]
assert len(measures) == GLYPHS * GLYPHS
for first in range(GLYPHS):
    # Every glyph is tried on each side, and so in every lane of every block.
    for second in [first, *rng.sample(range(GLYPHS), 10)]:
        line = measures[first * GLYPHS + second]
        assert list(map(int, line.split())) == plain_measure(first, second), line


def read_table(lines):
    table = {"first": {}, "second": {}, "class": {}, "pair": {}}
    for line in lines[1:]:
        kind, *numbers = line.split()
        numbers = list(map(int, numbers))
        if kind in ("first", "second"):
            table[kind].update((glyph, numbers[0]) for glyph in numbers)
        else:
            table[kind][numbers[0], numbers[1]] = numbers[2]
    return table


table = read_table(run("space", "font", "rules", "--proof", "proof.svg"))


def adjustment(first, second, table=table):
    shared = table["class"].get((table["first"][first], table["second"][second]), 0)
    return table["pair"].get((first, second), shared)


collisions = 0
for line in measures:
    first, second, gap = map(int, line.split()[:3])
    actual, inherited = adjustment(first, second), adjustment(bases[first], bases[second])
    if (first, second) in LOCKS:
        assert actual == LOCKS[first, second], line
    else:
        assert gap + actual >= CLEARANCE, line
        assert actual == inherited or gap + inherited < CLEARANCE, line
        collisions += actual != inherited

assert collisions > 1000, "the font should have many accents that collide"
assert len(table["class"]) + len(table["pair"]) < GLYPHS * GLYPHS / 4

# Read as OpenType reads it, the feature file gives every pair the table's adjustment.
classes, pairs, subtables = {}, {}, [{}]
for line in run("space", "font", "rules", "--format", "features"):
    kind, *words = line.rstrip(";").split()
    if kind.startswith("@"):
        classes[kind] = [word.strip("[]") for word in words[1:]]
    elif kind == "subtable":
        subtables.append({})
    elif kind == "pos" and words[0].startswith("@"):
        subtables[-1].setdefault(words[0], {}).setdefault(words[1], int(words[2]))
    elif kind == "pos":
        pairs.setdefault((words[0], words[1]), int(words[2]))

rows = {}
for subtable in subtables:
    assert len(subtable) * sum(name.startswith("@second.") for name in classes) <= 16_000
    for name, cells in subtable.items():
        row = {second: units for other, units in cells.items() for second in classes[other]}
        for first in classes[name]:
            rows.setdefault(first, row)

assert len(subtables) > 1, "the font should need several subtables"
names = [f"\\g{i}" for i in range(GLYPHS)]
for first, a in enumerate(names):
    for second, b in enumerate(names):
        assert pairs.get((a, b), rows.get(a, {}).get(b, 0)) == adjustment(first, second), (a, b)


def digest(more_rules):
    with open("rules") as rules, open("other.rules", "w") as other:
        other.write(rules.read() + more_rules)
    lines = run("space", "font", "other.rules", "--proof", "proof.svg")
    with open("proof.svg", "rb") as proof:
        return hashlib.sha256("\n".join(lines).encode() + proof.read()).hexdigest()[:16]


# But for the sheet's titles, the first two came from the program as it was before it was tuned,
# which went a pair at a time like src/plain.tests. Only a font this large has more classes than the
# search has keys for. In the rest, classes are merged in several batches.
for more_rules, expected in [
    ("", "386255f946056efb"),
    ("tolerance 0", "e6bd2f27a2b87b0e"),
    ("tolerance 63", "a1f7048e59f2f2ac"),  # the most that fits in 16-bit lanes
    ("tolerance 64\nlimit 900", "2611e4478cae84d1"),
    ("limit 0", "d9ab61825b608ae7"),
    ("tolerance 900", "12cfb87a01fa14e9"),  # a few huge classes
]:
    assert digest(more_rules) == expected, more_rules

# With `limit 0`, a pair only moves if it or its base pair collides or is locked.
gaps = [int(line.split()[2]) for line in measures]
with open("rules") as rules, open("other.rules", "w") as other:
    other.write(rules.read() + "limit 0")
collisions_only = read_table(run("space", "font", "other.rules"))
for i, gap in enumerate(gaps):
    pair = first, second = divmod(i, GLYPHS)
    base_pair = bases[first], bases[second]
    base_gap = gaps[bases[first] * GLYPHS + bases[second]]
    if min(gap, base_gap) >= CLEARANCE and pair not in LOCKS and base_pair not in LOCKS:
        assert adjustment(*pair, collisions_only) == 0, pair

# Most glyphs are made tabular, in 16-bit lanes and in 32. Some are listed without their bases.
listed = set(rng.sample(range(GLYPHS), 1200)) | {0, 1, 5}
pinned = {*LOCKS, (2, 2), (3, 3)}
for tolerance in [63, 64]:
    with open("rules") as rules, open("other.rules", "w") as other:
        print(rules.read(), f"tolerance {tolerance}\ntabular", *listed, file=other)
    command = [os.environ["PROGRAM"], "space", "font", "other.rules", "--proof", "proof.svg"]
    outcome = subprocess.run(command, check=True, capture_output=True, text=True)
    tabular, moved = read_table(outcome.stdout.splitlines()), []
    for i, gap in enumerate(gaps):
        pair = first, second = divmod(i, GLYPHS)
        base_pair = bases[first], bases[second]
        actual, inherited = adjustment(*pair, tabular), adjustment(*base_pair, tabular)
        if pair in LOCKS:
            assert actual == LOCKS[pair], pair
        elif pair != base_pair and gap + inherited >= CLEARANCE:
            assert actual == inherited, pair
        elif first in listed and second in listed:
            assert actual == max(CLEARANCE - gap, 0), pair
        else:
            assert gap + actual >= CLEARANCE, pair
        if actual and first in listed and second in listed and pair not in pinned:
            moved.append(f"warning: the tabular pair {first} {second} is moved by {actual}")

    warnings = [line.split(",")[0] for line in outcome.stderr.splitlines() if "tabular" in line]
    assert warnings == moved
