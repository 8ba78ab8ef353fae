#!/usr/bin/env python3
"""Times the built server's searches on terms that a great many large ratios nearly fit."""
import os
import random
from itertools import accumulate
from operator import mul
from pathlib import Path

from harness import ADDRESS, investigate, server

FIRST = 1_000_000


def mirrored(steps):
    """Terms that end at 0. Their steps are symmetric about 1, so a ratio fits for every other degree of Q."""
    half = [2, *steps]
    return list(accumulate([1, *half, 1, *(2 - step for step in reversed(half))], mul))


def timed_call(process, terms):
    """Returns a call's lines, and the server's time for each search. That's processor time, as other scripts run too."""
    def seconds_used():
        fields = Path(f"/proc/{process.pid}/stat").read_text().rpartition(")")[2].split()
        return (int(fields[11]) + int(fields[12])) / os.sysconf("SC_CLK_TCK")

    lines, marks = [], [seconds_used()]
    explore = 50 if len(terms) > 100 else 0
    for line in investigate(dict(enumerate(terms, FIRST)).get, min(len(terms), 100), FIRST, 1, ADDRESS, explore):
        lines.append(line)
        if line.startswith("need") or len(marks) == 1 and line == "done":
            marks.append(seconds_used())
    return lines, [end - start for start, end in zip(marks, marks[1:])]


with server() as process:
    # Ruling every ratio out may take no longer than finding one did, give or take the noise.
    terms = mirrored(3 + i * i % 7 for i in range(47))
    _, [finding] = timed_call(process, terms)
    lines, [ruling_out] = timed_call(process, terms + [1])
    assert lines == ["done"], lines
    assert ruling_out < 3 * finding, (ruling_out, finding)

    # The same goes for any such terms, wherever they're spoiled.
    rng = random.Random(1)
    for spoiled in [0, 1, 47, 48, 94, 95, 96, 97, 98]:
        terms = [0] * rng.randint(0, 1) + mirrored(rng.randint(3, 10**6) for _ in range(46)) + [0] * 3
        _, [finding] = timed_call(process, terms)
        terms[spoiled] += 1
        _, [ruling_out] = timed_call(process, terms)
        assert ruling_out < 3 * finding, (spoiled, ruling_out, finding)

    terms = mirrored(3 + i * i % 7 for i in range(72)) + [1]
    assert terms[:6] == [1, 2, 6, 24, 168, 840] and len(terms) == 149
    lines, [*earlier, last] = timed_call(process, terms)
    assert [line.split()[2] for line in lines if line.startswith("guess")] == ["term_ratio"]
    assert lines[-3:] == ["retract 1 1000148 0", "need 1000149", "done"], lines[-3:]
    assert last < 3 * max(earlier), (last, earlier)
