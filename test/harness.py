"""Starts the built server, and audits what it says using only the lines that it sent."""
import contextlib
import functools
import os
import re
import subprocess
import sys
from collections import namedtuple
from fractions import Fraction
from pathlib import Path

sys.dont_write_bytecode = True
sys.set_int_max_str_digits(0)
sys.path.insert(0, str(Path(__file__).resolve().parent.parent / "client"))
from notebook import investigate

ADDRESS = ("127.0.0.1", int(os.environ["PORT"]))

# In the order of README.md's table, which breaks ties.
METHODS = ["polynomial", "recurrence", "term_ratio", "rational_function", "interleaving", "holonomic"]

LARGEST_TERM = 10**1000 - 1

Guess = namedtuple("Guess", "text value method size tested_at")


@contextlib.contextmanager
def server():
    command = [os.environ["PROGRAM"], "--listen", "%s:%d" % ADDRESS]
    process = subprocess.Popen(command, stdout=subprocess.PIPE)
    try:
        assert process.stdout.readline().startswith(b"listening"), "the server didn't start"
        yield process
        process.terminate()
        assert process.wait(10) == 0, "the server didn't stop cleanly"
    finally:
        process.kill()


def stride_and_offset(left):
    stride, offset = re.fullmatch(r"a\((?:(\d+)\*)?n(?:\+(\d+))?\)", left).groups()
    return int(stride or 1), int(offset or 0)


def read_formula(text):
    """Returns a function from an index and the known terms to the integer that `text` gives there."""
    seeds, rules = {}, []
    for equation in re.split("[,;] ", text):
        left, right = equation.split(" = ")
        if seed := re.fullmatch(r"a\((\d+)\)", left):
            seeds[int(seed[1])] = int(right)
        else:
            exact = re.sub(r"\d+", r"F(\g<0>)", right).replace("^", "**")
            rules.append((*stride_and_offset(left), compile(exact, "formula", "eval")))

    def value(index, known):
        if index in seeds:
            return seeds[index]

        def earlier(at):
            assert at < index, text
            return known[at]

        [(stride, code)] = [(k, code) for k, offset, code in rules if index % k == offset]
        try:
            result = eval(code, {"F": Fraction, "a": earlier, "n": Fraction(index // stride)})
        except ZeroDivisionError:
            return None
        return int(result) if result.denominator == 1 else None

    return value


def degree(text):
    return max((int(power or 1) for power in re.findall(r"n(?:\^(\d+))?", text)), default=0)


def rank(rows):
    """The rank modulo a large prime, which is never more than the true one."""
    prime, pivots = 2**127 - 1, []
    for row in rows:
        for at, pivot in pivots:
            multiple = row[at] % prime
            row = [entry - multiple * other for entry, other in zip(row, pivot)]
        at = next((at for at, entry in enumerate(row) if entry % prime), None)
        if at is not None:
            inverse = pow(row[at], -1, prime)
            pivots.append((at, [entry * inverse % prime for entry in row]))
    return len(pivots)


def strand_sizes(text, known):
    """Returns a printed strand's size by each method whose rules allow it, since two may print the same."""
    *seeds, equation = text.split(", ")
    left, right = equation.split(" = ")
    top, _, bottom = re.sub(r"a\(.*?\)", "a", right).partition("/")
    coefficients = degree(top) + 1 + degree(bottom)
    if not seeds:
        return {"rational_function" if degree(bottom) else "polynomial": coefficients}

    stride, offset = stride_and_offset(left)
    shifts = re.findall(r"a\((?:\d+\*)?n(-\d+)\)", right)
    k = max(((offset - int(shift)) // stride for shift in shifts), default=0)
    d, s = max(degree(top), degree(bottom)), len(seeds)

    sizes = {}
    if d == 0:
        sizes["recurrence"] = 2 * s  # Each seed has a weight, which isn't printed if it's 0.
    elif k == 1 and all(seed.endswith(" = 0") for seed in seeds[:-1]):
        sizes["term_ratio"] = s + coefficients

    later = [index for index in known if index % stride == offset][s:]
    size = s + (k + 1) * (d + 1) - 1
    is_allowed = 1 <= k <= 10 and d <= 10 and k <= s <= k + 3 and not (s == k and (k == 1 or d == 0))
    if is_allowed and size + 2 <= s + sum(known[index] != 0 for index in later):
        columns = [(back, power) for back in range(k + 1) for power in range(d + 1)]
        rows = [[(at // stride) ** power * known[at - back * stride] for back, power in columns] for at in later]
        if rank(rows) == len(columns) - 1:
            sizes["holonomic"] = size
    return sizes


def sizes(text, known):
    """Works out from a printed formula and the terms which methods could guess it, and at what size."""
    strands = [strand_sizes(strand, known) for strand in text.split("; ")]
    assert all(strands), text
    return {"interleaving": sum(min(each.values()) for each in strands)} if len(strands) > 1 else strands[0]


def opening_guesses(term, count, first, reuse=0):
    """Returns the method and formula of each guess that an opening gets, and then stops the call."""
    lines = investigate(lambda n: term(n) if n < first + count else None, count, first, 1, ADDRESS, reuse=reuse)
    return {line.split(" ", 2)[2] for line in lines if line.startswith("guess")}


def audited_call(term, count, first=0, tests=1, explore=0, reuse=0):
    """Makes a call and checks each line. Returns the answer's status and method, and its predictions."""
    lines = list(investigate(term, count, first, tests, ADDRESS, explore, reuse))
    known = {n: term(n) for n in range(first, first + count)}
    standing, tested, answer, predictions = {}, set(), None, {}
    used_ids, has_stopped, explored = set(), False, 0

    def number(word):
        return None if word == "none" else int(word)

    @functools.cache
    def guessed_from(shorter):
        return opening_guesses(term, shorter, first)

    def fitted_count(text, size):
        """A term is only reused if a call that opens without it, and without `reuse`, gets the same guess."""
        counts = range(max(count - reuse, size + 1), count) if len(known) == count else []
        return next((shorter for shorter in counts if text in guessed_from(shorter)), len(known))

    def simplest():
        return min(standing, key=lambda id: (standing[id].size, METHODS.index(standing[id].method)))

    def should_ask():
        if has_stopped or len(known) >= count + 50:
            return False
        if not standing:
            return explored < explore
        expected = standing[simplest()].value(first + len(known), known)
        if expected is not None and abs(expected) > LARGEST_TERM:
            return False
        return simplest() not in tested

    for line in lines:
        kind, *words = line.split(" ")
        if kind in ("need", "answer") or line == "done" and not answer:
            for id, guess in standing.items():
                assert all(guess.value(n, known) == known[n] for n in known), guess.text
                assert (id in tested) == (len(known) >= guess.tested_at), lines
            assert should_ask() == (kind == "need"), lines
            assert kind == "need" or bool(standing) == (kind == "answer"), lines

        if kind == "guess":
            id, method, formula = line.split(" ", 3)[1:]
            value, size = read_formula(formula), sizes(formula, known).get(method)
            assert all(value(n, known) == known[n] for n in known), line
            assert size is not None and size < len(known), line
            assert id not in used_ids and all(each.method != method for each in standing.values()), lines
            used_ids.add(id)
            tested_at = fitted_count(f"{method} {formula}", size) + tests * (formula.count(";") + 1)
            standing[id] = Guess(f"{method} {formula}", value, method, size, tested_at)
        elif kind == "need":
            index = int(words[0])
            assert index == first + len(known), line
            explored += not standing
            has_stopped = term(index) is None
            if not has_stopped:
                known[index] = term(index)
        elif kind == "retract":
            index = int(words[1])
            assert index == max(known), line
            assert standing.pop(words[0]).value(index, known) == number(words[2]) != known[index], line
        elif kind == "tested":
            assert len(known) == max(standing[words[0]].tested_at, count) and words[0] not in tested, line
            tested.add(words[0])
        elif kind == "answer":
            assert words[0] == simplest(), lines
            best = standing[words[0]]
            assert words[1] == ("tested" if words[0] in tested else "untested"), line
            assert " ".join(words[2:]) == best.text, line
            answer = f"{words[1]} {words[2]}"
        elif kind == "predict":
            index = int(words[0])
            assert index == first + len(known) + len(predictions), line
            assert None not in predictions.values(), lines
            assert number(words[1]) == best.value(index, known | predictions), line
            predictions[index] = number(words[1])
        else:
            assert kind in ("gave_up", "done"), line

    assert not answer or len(predictions) == 10 or None in predictions.values(), lines
    return answer, predictions
