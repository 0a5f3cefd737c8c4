#!/usr/bin/env python3
"""Times `space` on the four styles that make_load.py wrote, one after another.

usage: time_load.py LOAD_FOLDER ROUNDS PROGRAM...

The programs take turns, and have to write the same bytes.
"""
import glob
import hashlib
import os
import statistics
import subprocess
import sys
import time


def run(program, font):
    """Returns the seconds, the CPU seconds, the peak KB and a hash of all that was written."""
    command = [program, "space", font, "rules", "--table", "table", "--proof", "proof.svg"]
    with open("messages", "w") as messages:
        start = time.perf_counter()
        _, status, usage = os.wait4(subprocess.Popen(command, stderr=messages).pid, 0)
        seconds = time.perf_counter() - start
    assert status == 0, open("messages").read()

    digest = hashlib.sha256()
    for name in ["table", "proof.svg", "messages"]:
        with open(name, "rb") as file:
            while piece := file.read(1 << 16):
                digest.update(piece)
        os.remove(name)
    return seconds, usage.ru_utime + usage.ru_stime, usage.ru_maxrss, digest.digest()


programs = [os.path.abspath(program) for program in sys.argv[3:]]
os.chdir(sys.argv[1])
rounds = {program: [] for program in programs}
for _ in range(int(sys.argv[2])):
    for program in programs:
        seconds, cpu, peaks, digests = zip(*[run(program, font) for font in sorted(glob.glob("*.font"))])
        rounds[program].append((sum(seconds), sum(cpu), max(peaks), digests))

for program in programs:
    seconds, cpu, peaks, digests = zip(*rounds[program])
    print(
        f"{os.path.basename(program)}: best {min(seconds):.3f} s, median {statistics.median(seconds):.3f} s,"
        f" CPU {statistics.median(cpu):.3f} s, peak {max(peaks) / 1024:.0f} MB"
    )
    assert set(digests) == {rounds[programs[0]][0][3]}, "the outputs differ"
