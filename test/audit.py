"""Audits what the server says in a call, using only the lines that it sent."""
import functools
from collections import namedtuple

from formulas import read_formula
from harness import ADDRESS, investigate
from sizes import sizes

# In the order of README.md's table, which breaks ties.
METHODS = ["polynomial", "recurrence", "term_ratio", "rational_function", "interleaving", "holonomic"]

LARGEST_TERM = 10**1000 - 1

Guess = namedtuple("Guess", "text value method size tested_at")


def opening_guesses(term, count, first, reuse=0):
    """Returns the method and formula of each guess that an opening gets, and then stops the call."""
    lines = investigate(lambda n: term(n) if n < first + count else None, count, first, 1, ADDRESS, reuse=reuse)
    return {line.split(" ", 2)[2] for line in lines if line.startswith("guess")}


def audited_call(term, count, first=0, tests=1, explore=0, reuse=0):
    """Makes a call and checks each line. Returns the answer's status and method, and its predictions."""
    lines = list(investigate(term, count, first, tests, ADDRESS, explore, reuse))
    known = {n: term(n) for n in range(first, first + count)}
    standing, tested, answer, predictions = {}, set(), None, {}
    used_ids, has_stopped, explored = set(), False, 0

    def number(word):
        return None if word == "none" else int(word)

    @functools.cache
    def guessed_from(shorter):
        return opening_guesses(term, shorter, first)

    def fitted_count(text, size):
        """A term is only reused if a call that opens without it, and without `reuse`, gets the same guess."""
        counts = range(max(count - reuse, size + 1), count) if len(known) == count else []
        return next((shorter for shorter in counts if text in guessed_from(shorter)), len(known))

    def simplest():
        return min(standing, key=lambda id: (standing[id].size, METHODS.index(standing[id].method)))

    def should_ask():
        if has_stopped or len(known) >= count + 50:
            return False
        if not standing:
            return explored < explore
        expected = standing[simplest()].value(first + len(known), known)
        if expected is not None and abs(expected) > LARGEST_TERM:
            return False
        return simplest() not in tested

    for line in lines:
        kind, *words = line.split(" ")
        if kind in ("need", "answer") or line == "done" and not answer:
            for id, guess in standing.items():
                assert all(guess.value(n, known) == known[n] for n in known), guess.text
                assert (id in tested) == (len(known) >= guess.tested_at), lines
            assert should_ask() == (kind == "need"), lines
            assert kind == "need" or bool(standing) == (kind == "answer"), lines

        if kind == "guess":
            id, method, formula = line.split(" ", 3)[1:]
            value, size = read_formula(formula), sizes(formula, known).get(method)
            assert all(value(n, known) == known[n] for n in known), line
            assert size is not None and size < len(known), line
            assert id not in used_ids and all(each.method != method for each in standing.values()), lines
            used_ids.add(id)
            tested_at = fitted_count(f"{method} {formula}", size) + tests * (formula.count(";") + 1)
            standing[id] = Guess(f"{method} {formula}", value, method, size, tested_at)
        elif kind == "need":
            index = int(words[0])
            assert index == first + len(known), line
            explored += not standing
            has_stopped = term(index) is None
            if not has_stopped:
                known[index] = term(index)
        elif kind == "retract":
            index = int(words[1])
            assert index == max(known), line
            assert standing.pop(words[0]).value(index, known) == number(words[2]) != known[index], line
        elif kind == "tested":
            assert len(known) == max(standing[words[0]].tested_at, count) and words[0] not in tested, line
            tested.add(words[0])
        elif kind == "answer":
            assert words[0] == simplest(), lines
            best = standing[words[0]]
            assert words[1] == ("tested" if words[0] in tested else "untested"), line
            assert " ".join(words[2:]) == best.text, line
            answer = f"{words[1]} {words[2]}"
        elif kind == "predict":
            index = int(words[0])
            assert index == first + len(known) + len(predictions), line
            assert None not in predictions.values(), lines
            assert number(words[1]) == best.value(index, known | predictions), line
            predictions[index] = number(words[1])
        else:
            assert kind in ("gave_up", "done"), line

    assert not answer or len(predictions) == 10 or None in predictions.values(), lines
    return answer, predictions
