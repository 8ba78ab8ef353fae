#!/usr/bin/env python3
"""Asks the built server about known sequences and random ones, and audits every line."""
import random
from concurrent.futures import ThreadPoolExecutor
from math import comb, factorial, prod

from audit import LARGEST_TERM, METHODS, audited_call, opening_guesses
from harness import ADDRESS, investigate, server
from sizes import sizes


def fibonacci(n):
    return sum(comb(n - 1 - k, k) for k in range(n))


KNOWN = [
    ("polynomial", lambda n: 0),
    ("polynomial", lambda n: sum(k**5 for k in range(n + 1))),
    ("polynomial", lambda n: comb(n, 4) + comb(n, 2) + 1),
    ("recurrence", fibonacci),
    ("recurrence", lambda n: fibonacci(n) ** 2),
    ("recurrence", lambda n: 2**n - 1),
    ("recurrence", lambda n: n * (-3) ** n),
    ("term_ratio", factorial),
    ("term_ratio", lambda n: comb(2 * n, n) // (n + 1)),
    ("term_ratio", lambda n: (-1) ** n * factorial(3 * n) // factorial(n) ** 3),
    ("rational_function", lambda n: factorial(60) * n // (n + 3)),
    ("interleaving", lambda n: 3 * n + 1 if n % 2 else n // 2),
    ("interleaving", lambda n: comb(n, n // 2) if n % 2 else factorial(n // 2)),
    ("interleaving", lambda n: [7, n, 2**n][n % 3]),
    ("holonomic", lambda n: comb(n, n // 2)),
    ("holonomic", lambda n: sum(comb(n, 2 * k) * comb(2 * k, k) // (k + 1) for k in range(n + 1))),
    ("holonomic", lambda n: sum((-1) ** k * factorial(n) // factorial(k) for k in range(n + 1))),
    ("holonomic", lambda n: sum(comb(n, k) * comb(n + k, k) for k in range(n + 1))),
]


def check_known(case):
    (method, term), first = case
    answer, predictions = audited_call(term, 12, first)
    assert answer == f"tested {method}", (method, first, answer)
    assert len(predictions) == 10 and all(term(n) == value for n, value in predictions.items())


def check_random(seed, explore=0):
    """Few values and short runs make for coincidences, and so for many retractions."""
    rng = random.Random(seed)
    first, count = rng.choice([0, 1, 5, 999_999]), rng.randint(1, 12)
    if rng.random() < 0.5:
        term = rng.choice(KNOWN)[1]
        values = [term(n) for n in range(20)]
        values[rng.randrange(20)] += rng.choice([-1, 1])
    else:
        choices = rng.choice([[0, 1], [0, 0, 0, 1], [-2, -1, 0, 1, 2], [1, 2, 4, 6, 12]])
        values = rng.choices(choices, k=20)
    terms = dict(enumerate(values[: rng.randint(count, 20)], first))
    return audited_call(terms.get, count, first, rng.randint(1, 3), explore)[0]


def drawn_coefficients(rng, large):
    """Returns up to three, which have any sign and are often 0 or 1."""
    return rng.choices([-12, -2, -1, 0, 1, 1, 3, large], k=rng.randint(1, 3))


def drawn_polynomial(rng, large, count):
    """Returns its first `count` values."""
    coefficients = drawn_coefficients(rng, large)
    return [sum(c * n**power for power, c in enumerate(coefficients)) for n in range(count)]


def drawn_divisor(rng, large, count):
    values = drawn_polynomial(rng, large, count)
    return drawn_divisor(rng, large, count) if 0 in values else values


def hidden_strand(rng, count):
    """Returns the terms of a drawn formula."""
    large = 10**20
    top, bottom = drawn_polynomial(rng, large, count), drawn_divisor(rng, large, count)

    method = rng.choice(METHODS[:4])
    if method == "polynomial":
        return top
    if method == "rational_function":
        return [prod(bottom) * p // q for p, q in zip(top, bottom)]
    if method == "term_ratio":
        return [prod(top[:n]) * prod(bottom[n:]) for n in range(count)]

    terms = drawn_coefficients(rng, large)
    weights = drawn_coefficients(rng, large)[: len(terms)]
    while len(terms) < count:
        terms.append(sum(weight * terms[-1 - back] for back, weight in enumerate(weights)))
    return terms


def check_hidden(seed):
    """Drawn formulas reach the signs, powers and parentheses that known sequences don't."""
    rng = random.Random(seed)
    first, stride = rng.choice([0, 1, 5, 999_999]), rng.choice([1, 1, 2, 3])
    strands = [hidden_strand(rng, 12) for _ in range(stride)]
    terms = dict(enumerate((term for turn in zip(*strands) for term in turn), first))
    return audited_call(terms.get, 7 * stride, first)[0]


def check_holonomic(seed):
    """A drawn recurrence with an irregular start is explored for, alone or as a strand, and predicts truly."""
    rng = random.Random(seed)
    first, stride, count = rng.choice([0, 1, 5, 999_999]), rng.choice([1, 1, 2]), 45

    large = 10**9
    bottom = drawn_divisor(rng, large, count)
    weights = [drawn_polynomial(rng, large, count) for _ in range(rng.randint(1, 3))]
    strand = [prod(bottom) * rng.randint(-9, 9) for _ in range(len(weights) + rng.randint(0, 3))]
    for n in range(len(strand), count):
        strand.append(sum(weight[n] * strand[n - 1 - back] for back, weight in enumerate(weights)) // bottom[n])

    values = [term for n in range(count) for term in [strand[n], n][:stride]]
    terms = {n: value for n, value in enumerate(values, first)}
    answer, predictions = audited_call(terms.get, 8 * stride, first, 4, 50)
    assert answer and all(terms[n] == value for n, value in predictions.items()), (seed, answer)
    return answer


def check_near_limit(seed):
    """Scales a sequence so that its terms run out of digits at the end of the opening, or soon after."""
    rng = random.Random(seed)
    count = rng.randint(3, 10)
    values = rng.choice([hidden_strand(rng, 20), list(map(rng.choice(KNOWN)[1], range(20)))])
    values[rng.randrange(20)] += rng.choice([0, 1])
    peak = max(1, *map(abs, values[: count + rng.randint(0, 3)]))
    scale = LARGEST_TERM // peak * rng.choice([-1, 1])
    terms = {n: scale * value for n, value in enumerate(values) if abs(scale * value) <= LARGEST_TERM}
    return audited_call(terms.get, count, 0, rng.randint(1, 3))[0]


def check_reuse(seed):
    """Reusing terms leaves an opening's guesses as they are, and never adds to the terms that are asked for."""
    rng = random.Random(seed)
    first, stride = rng.choice([0, 1, 5, 999_999]), rng.choice([1, 1, 2, 3])

    def strand():
        known = list(map(rng.choice(KNOWN)[1], range(24)))
        return rng.choice([known, hidden_strand(rng, 24), rng.choices([0, 0, 1, 2], k=24)])

    values = [term for turn in zip(*[strand() for _ in range(stride)]) for term in turn]
    values[rng.randrange(len(values))] += rng.choice([0, 1])
    term, count = dict(enumerate(values, first)).get, rng.randint(1, 12 * stride)
    tests, explore, reuse = rng.randint(1, 3), rng.choice([0, 2]), rng.choice([1, 2, 3, 6, 50])

    def need_count(limit):
        lines = investigate(term, count, first, tests, ADDRESS, explore, limit)
        return sum(line.startswith("need") for line in lines)

    assert opening_guesses(term, count, first, reuse) == opening_guesses(term, count, first), seed
    saved = need_count(0) - need_count(reuse)
    assert saved >= 0, seed
    return audited_call(term, count, first, tests, explore, reuse)[0], saved > 0


# The audit counts sizes as README.md's table does.
derangements = dict(enumerate([1, 0, 1, 2, 9, 44, 265, 1854, 14833]))
assert [
    sizes("a(n) = (n^2 + n)/2", {}),
    sizes("a(0) = 0, a(1) = 1, a(n) = a(n-1) + a(n-2)", {}),
    sizes("a(0) = 1, a(n) = (4*n - 2)*a(n-1)/(n + 1)", {}),
    sizes("a(n) = 60*n/(n + 1)", {}),
    sizes("a(2*n) = n; a(1) = 1, a(2*n+1) = 2*a(2*n-1)", {}),
    sizes("a(0) = 1, a(1) = 0, a(n) = (n - 1)*a(n-1) + (n - 1)*a(n-2)", derangements),
] == [{method: size} for method, size in zip(METHODS, [3, 4, 4, 3, 4, 7])]

with server(), ThreadPoolExecutor(8) as pool:
    list(pool.map(check_known, [(case, first) for case in KNOWN for first in (0, 1, 7)]))
    assert audited_call(lambda n: n**n, 12) == (None, {})

    answers = set(pool.map(check_random, range(2000)))
    assert {None, "tested recurrence", "untested interleaving"} <= answers, answers

    answers = set(pool.map(lambda seed: check_random(seed, [1, 2, 5, 50][seed % 4]), range(2000, 2600)))
    assert {None, "tested recurrence", "untested interleaving"} <= answers, answers
    assert audited_call(lambda n: n**n, 1, explore=50) == (None, {})
    assert audited_call(fibonacci, 1, explore=10)[0] == "tested recurrence"

    answers = set(pool.map(check_hidden, range(300)))
    assert answers == {f"tested {method}" for method in METHODS}, answers

    answers = set(pool.map(check_holonomic, range(200)))
    assert {"tested holonomic", "tested interleaving"} <= answers, answers

    outcomes = set(pool.map(check_reuse, range(1000)))
    assert {(f"tested {method}", True) for method in METHODS} <= outcomes, outcomes
    assert {(None, False), ("tested polynomial", False)} <= outcomes, outcomes

    answers = set(pool.map(check_near_limit, range(300)))
    assert {"tested polynomial", "untested polynomial", "untested term_ratio"} <= answers, answers
