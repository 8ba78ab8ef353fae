"""Starts the built server, and audits what it says using only the lines that it sent."""
import contextlib
import os
import re
import subprocess
import sys
from collections import namedtuple
from fractions import Fraction
from pathlib import Path

sys.dont_write_bytecode = True
sys.set_int_max_str_digits(0)
sys.path.insert(0, str(Path(__file__).resolve().parent.parent / "client"))
from notebook import investigate

ADDRESS = ("127.0.0.1", int(os.environ["PORT"]))

# In the order of README.md's table, which breaks ties.
METHODS = ["polynomial", "recurrence", "term_ratio", "rational_function", "interleaving"]

LARGEST_TERM = 10**1000 - 1

Guess = namedtuple("Guess", "text value method size tested_at")


@contextlib.contextmanager
def server():
    command = [os.environ["PROGRAM"], "--listen", "%s:%d" % ADDRESS]
    process = subprocess.Popen(command, stdout=subprocess.PIPE)
    try:
        assert process.stdout.readline().startswith(b"listening"), "the server didn't start"
        yield process
        process.terminate()
        assert process.wait(10) == 0, "the server didn't stop cleanly"
    finally:
        process.kill()


def read_formula(text):
    """Returns a function from an index and the known terms to the integer that `text` gives there."""
    seeds, rules = {}, []
    for equation in re.split("[,;] ", text):
        left, right = equation.split(" = ")
        if seed := re.fullmatch(r"a\((\d+)\)", left):
            seeds[int(seed[1])] = int(right)
        else:
            stride, offset = re.fullmatch(r"a\((?:(\d+)\*)?n(?:\+(\d+))?\)", left).groups()
            exact = re.sub(r"\d+", r"F(\g<0>)", right).replace("^", "**")
            rules.append((int(stride or 1), int(offset or 0), compile(exact, "formula", "eval")))

    def value(index, known):
        if index in seeds:
            return seeds[index]

        def earlier(at):
            assert at < index, text
            return known[at]

        [(stride, code)] = [(k, code) for k, offset, code in rules if index % k == offset]
        try:
            result = eval(code, {"F": Fraction, "a": earlier, "n": Fraction(index // stride)})
        except ZeroDivisionError:
            return None
        return int(result) if result.denominator == 1 else None

    return value


def degree(text):
    return max((int(power or 1) for power in re.findall(r"n(?:\^(\d+))?", text)), default=0)


def method_and_size(text):
    """Works out from a printed formula alone which method it belongs to, and how many numbers it has."""
    if "; " in text:
        return "interleaving", sum(method_and_size(strand)[1] for strand in text.split("; "))

    *seeds, equation = text.split(", ")
    top, _, bottom = re.sub(r"a\(.*?\)", "a", equation.split(" = ")[1]).partition("/")
    coefficients = degree(top) + 1 + degree(bottom)
    if not seeds:
        return "rational_function" if degree(bottom) else "polynomial", coefficients
    if coefficients > 1:
        return "term_ratio", len(seeds) + coefficients
    return "recurrence", 2 * len(seeds)  # Each seed has a weight, which isn't printed if it's 0.


def audited_call(term, count, first=0, tests=1, explore=0):
    """Makes a call and checks each line. Returns the answer's status and method, and its predictions."""
    lines = list(investigate(term, count, first, tests, ADDRESS, explore))
    known = {n: term(n) for n in range(first, first + count)}
    standing, tested, answer, predictions = {}, set(), None, {}
    used_ids, has_stopped, explored = set(), False, 0

    def number(word):
        return None if word == "none" else int(word)

    def simplest():
        return min(standing, key=lambda id: (standing[id].size, METHODS.index(standing[id].method)))

    def should_ask():
        if has_stopped or len(known) >= count + 50:
            return False
        if not standing:
            return explored < explore
        expected = standing[simplest()].value(first + len(known), known)
        if expected is not None and abs(expected) > LARGEST_TERM:
            return False
        return simplest() not in tested

    for line in lines:
        kind, *words = line.split(" ")
        if kind in ("need", "answer") or line == "done" and not answer:
            for id, guess in standing.items():
                assert all(guess.value(n, known) == known[n] for n in known), guess.text
                assert (id in tested) == (len(known) >= guess.tested_at), lines
            assert should_ask() == (kind == "need"), lines
            assert kind == "need" or bool(standing) == (kind == "answer"), lines

        if kind == "guess":
            id, method, formula = line.split(" ", 3)[1:]
            value, (form, size) = read_formula(formula), method_and_size(formula)
            assert all(value(n, known) == known[n] for n in known), line
            assert form == method and size < len(known), line
            assert id not in used_ids and all(each.method != method for each in standing.values()), lines
            used_ids.add(id)
            tested_at = len(known) + tests * (formula.count(";") + 1)
            standing[id] = Guess(f"{method} {formula}", value, method, size, tested_at)
        elif kind == "need":
            index = int(words[0])
            assert index == first + len(known), line
            explored += not standing
            has_stopped = term(index) is None
            if not has_stopped:
                known[index] = term(index)
        elif kind == "retract":
            index = int(words[1])
            assert index == max(known), line
            assert standing.pop(words[0]).value(index, known) == number(words[2]) != known[index], line
        elif kind == "tested":
            assert len(known) == standing[words[0]].tested_at and words[0] not in tested, line
            tested.add(words[0])
        elif kind == "answer":
            assert words[0] == simplest(), lines
            best = standing[words[0]]
            assert words[1] == ("tested" if words[0] in tested else "untested"), line
            assert " ".join(words[2:]) == best.text, line
            answer = f"{words[1]} {words[2]}"
        elif kind == "predict":
            index = int(words[0])
            assert index == first + len(known) + len(predictions), line
            assert None not in predictions.values(), lines
            assert number(words[1]) == best.value(index, known | predictions), line
            predictions[index] = number(words[1])
        else:
            assert kind in ("gave_up", "done"), line

    assert not answer or len(predictions) == 10 or None in predictions.values(), lines
    return answer, predictions
