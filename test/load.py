#!/usr/bin/env python3
"""Runs the largest sequences through the built server, while hundreds of calls wait for a term."""
import random
from concurrent.futures import ThreadPoolExecutor
from math import comb

from audit import audited_call
from harness import ADDRESS, call_waiting_for_a_term, investigate, server

FIRST = 1_000_000
rng = random.Random(1)
noise = [rng.randrange(10**999, 10**1000) for _ in range(100)]
differences = [rng.randrange(10**900) for _ in range(99)]
weights = [rng.randint(1, 9) for _ in range(49)]
recurrent = [rng.randrange(10**900) for _ in weights]
while len(recurrent) < 101:
    recurrent.append(sum(weight * recurrent[-1 - back] for back, weight in enumerate(weights)))
holonomic = [rng.randrange(10**500) for _ in range(10)]
for n in range(FIRST + 10, FIRST + 101):
    last_weight = sum(c * n**power for power, c in enumerate(weights[:8]))
    holonomic.append(sum(holonomic[-9:]) + last_weight * holonomic[-10])
more_noise = noise + [rng.randrange(10**999, 10**1000) for _ in range(50)]

# Each has 100 terms of up to 1,000 digits, and the formulas are the largest that those can show.
LARGEST = [
    (None, lambda n: noise[n - FIRST]),
    ("tested polynomial", lambda n: sum(d * comb(n - FIRST, j) for j, d in enumerate(differences))),
    ("tested recurrence", lambda n: recurrent[n - FIRST]),
    ("tested interleaving", lambda n: noise[n % 50]),
    ("tested holonomic", lambda n: holonomic[n - FIRST]),
]


def reusing_call():
    """Four methods explain a polynomial of 48 coefficients, but only one has 20 terms left for tests."""
    def term(n):
        return sum(d * comb(n - FIRST, j) for j, d in enumerate(differences[:48]))

    lines = [line.split() for line in investigate(term, 100, FIRST, 20, ADDRESS, reuse=50)]
    assert all(words[0] != "need" for words in lines)
    methods = {words[1]: words[2] for words in lines if words[0] == "guess"}
    assert len(methods) == 4, methods
    return [methods[words[1]] for words in lines if words[0] == "tested"]


with server(), ThreadPoolExecutor(len(LARGEST) + 2) as pool:
    waiting = [call_waiting_for_a_term() for _ in range(500)]

    # Exploring takes a call to 150 terms, which is enough to try every holonomic shape.
    exploring = pool.submit(audited_call, lambda n: more_noise[n - FIRST], 100, FIRST, explore=50)
    reusing = pool.submit(reusing_call)
    searches = [pool.submit(audited_call, term, 100, FIRST) for _, term in LARGEST]
    assert audited_call(lambda n: n * n, 12)[0] == "tested polynomial"
    assert [search.result()[0] for search in searches] == [answer for answer, _ in LARGEST]
    assert exploring.result() == (None, {})
    assert reusing.result() == ["polynomial"]

    for call, lines in reversed(waiting):
        call.sendall(b"term 5 26\n")
        assert lines.readline() == "tested 1\n"
        lines.close()
        call.close()
