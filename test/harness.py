"""Starts the built server, and audits what it says using only the lines that it sent."""
import contextlib
import os
import re
import subprocess
import sys
from fractions import Fraction
from pathlib import Path

sys.dont_write_bytecode = True
sys.set_int_max_str_digits(0)
sys.path.insert(0, str(Path(__file__).resolve().parent.parent / "client"))
from notebook import investigate

ADDRESS = ("127.0.0.1", int(os.environ["PORT"]))


@contextlib.contextmanager
def server():
    command = [os.environ["PROGRAM"], "--listen", "%s:%d" % ADDRESS]
    process = subprocess.Popen(command, stdout=subprocess.PIPE)
    try:
        assert process.stdout.readline().startswith(b"listening"), "the server didn't start"
        yield process
        process.terminate()
        assert process.wait(10) == 0, "the server didn't stop cleanly"
    finally:
        process.kill()


def read_formula(text):
    """Returns a function from an index and the known terms to the integer that `text` gives there."""
    seeds, rules = {}, []
    for equation in re.split("[,;] ", text):
        left, right = equation.split(" = ")
        if seed := re.fullmatch(r"a\((\d+)\)", left):
            seeds[int(seed[1])] = int(right)
        else:
            stride, offset = re.fullmatch(r"a\((?:(\d+)\*)?n(?:\+(\d+))?\)", left).groups()
            exact = re.sub(r"\d+", r"F(\g<0>)", right).replace("^", "**")
            rules.append((int(stride or 1), int(offset or 0), compile(exact, "formula", "eval")))

    def value(index, known):
        if index in seeds:
            return seeds[index]

        def earlier(at):
            assert at < index, text
            return known[at]

        [(stride, code)] = [(k, code) for k, offset, code in rules if index % k == offset]
        try:
            result = eval(code, {"F": Fraction, "a": earlier, "n": Fraction(index // stride)})
        except ZeroDivisionError:
            return None
        return int(result) if result.denominator == 1 else None

    return value


def audited_call(term, count, first=0, tests=1):
    """Makes a call and checks each line. Returns the answer's status and method, and its predictions."""
    lines = list(investigate(term, count, first, tests, ADDRESS))
    known = {n: term(n) for n in range(first, first + count)}
    standing, tested, answer, predictions = {}, set(), None, {}

    def number(word):
        return None if word == "none" else int(word)

    for line in lines:
        kind, *words = line.split(" ")
        if kind in ("need", "answer") or line == "done" and not answer:
            for text, value, _ in standing.values():
                assert all(value(n, known) == known[n] for n in known), text
            assert bool(standing) == (kind != "done"), lines

        if kind == "guess":
            text = " ".join(words[1:])
            value = read_formula(text.split(" ", 1)[1])
            assert all(value(n, known) == known[n] for n in known), line
            standing[words[0]] = (text, value, len(known))
        elif kind == "need":
            index = int(words[0])
            assert index == first + len(known), line
            if term(index) is not None:
                known[index] = term(index)
        elif kind == "retract":
            _, value, _ = standing.pop(words[0])
            index = int(words[1])
            assert value(index, known) == number(words[2]) != known[index], line
        elif kind == "tested":
            text, _, known_when_guessed = standing[words[0]]
            assert len(known) - known_when_guessed == tests * (text.count(";") + 1), line
            tested.add(words[0])
        elif kind == "answer":
            text, answer_value, _ = standing[words[0]]
            assert words[1] == ("tested" if words[0] in tested else "untested"), line
            assert " ".join(words[2:]) == text, line
            answer = f"{words[1]} {words[2]}"
        elif kind == "predict":
            index = int(words[0])
            assert index == first + len(known) + len(predictions), line
            assert number(words[1]) == answer_value(index, known | predictions), line
            predictions[index] = number(words[1])
        else:
            assert kind in ("gave_up", "done"), line

    return answer, predictions
