"""Audits what the server says in a call, using only the lines that it sent."""
import functools
from collections import namedtuple

from formulas import read_formula
from harness import ADDRESS, investigate
from sizes import sizes

# In the order of README.md's table, which breaks ties.
METHODS = ["polynomial", "recurrence", "term_ratio", "rational_function", "interleaving", "holonomic"]

LARGEST_TERM = 10**1000 - 1

Guess = namedtuple("Guess", "text value method size tested_at")


def opening_guesses(term, count, first, reuse=0):
    """Returns the method and formula of each guess that an opening gets, and then stops the call."""
    lines = investigate(lambda n: term(n) if n < first + count else None, count, first, 1, ADDRESS, reuse=reuse)
    return {line.split(" ", 2)[2] for line in lines if line.startswith("guess")}


def audited_call(term, count, first=0, tests=1, explore=0, reuse=0):
    """Makes a call and checks each line. Returns the answer's status and method, and its predictions."""
    lines = list(investigate(term, count, first, tests, ADDRESS, explore, reuse))
    audit = Audit(term, count, first, tests, explore, reuse)
    try:
        for line in lines:
            audit.check(line)
    except AssertionError as error:
        raise AssertionError(line, lines) from error
    return audit.answer, audit.predictions


def number(word):
    return None if word == "none" else int(word)


class Audit:
    """What a call's lines have shown so far. Each kind of line has a method, which takes its words."""

    def __init__(self, term, count, first, tests, explore, reuse):
        self.term, self.count, self.first = term, count, first
        self.tests, self.explore, self.reuse = tests, explore, reuse
        self.guessed_from = functools.cache(lambda shorter: opening_guesses(term, shorter, first))
        self.known = {n: term(n) for n in range(first, first + count)}
        self.standing, self.tested, self.used_ids = {}, set(), set()
        self.explored, self.has_stopped = 0, False
        self.answer, self.predictions = None, {}

    def check(self, line):
        kind, *words = line.split(" ", 3)
        getattr(self, f"on_{kind}")(*words)

    def on_guess(self, id, method, formula):
        value, size = read_formula(formula), sizes(formula, self.known).get(method)
        assert self.reproduces(value)
        assert size is not None and size < len(self.known)
        assert id not in self.used_ids and all(each.method != method for each in self.standing.values())
        self.used_ids.add(id)
        text = f"{method} {formula}"
        tested_at = self.fitted_count(text, size) + self.tests * (formula.count(";") + 1)
        self.standing[id] = Guess(text, value, method, size, tested_at)

    def on_gave_up(self, method):
        pass

    def on_need(self, index):
        self.check_standing()
        assert self.should_ask()
        assert int(index) == self.next_index()
        self.explored += not self.standing
        value = self.term(int(index))
        self.has_stopped = value is None
        if not self.has_stopped:
            self.known[int(index)] = value

    def on_retract(self, id, index, predicted):
        assert int(index) == max(self.known)
        assert self.standing.pop(id).value(int(index), self.known) == number(predicted) != self.known[int(index)]

    def on_tested(self, id):
        assert len(self.known) == max(self.standing[id].tested_at, self.count) and id not in self.tested
        self.tested.add(id)

    def on_answer(self, id, status, text):
        self.check_standing()
        assert not self.should_ask()
        assert self.standing and id == self.simplest()
        assert status == ("tested" if id in self.tested else "untested")
        assert text == self.standing[id].text
        self.answer = f"{status} {self.standing[id].method}"

    def on_predict(self, index, predicted):
        assert self.answer and None not in self.predictions.values()
        assert int(index) == self.next_index() + len(self.predictions)
        best = self.standing[self.simplest()]
        assert number(predicted) == best.value(int(index), self.known | self.predictions)
        self.predictions[int(index)] = number(predicted)

    def on_done(self):
        if self.answer:
            assert len(self.predictions) == 10 or None in self.predictions.values()
        else:
            assert not self.standing and not self.should_ask()

    def check_standing(self):
        """No `retract` or `tested` line may be left to come."""
        for id, guess in self.standing.items():
            assert self.reproduces(guess.value), guess.text
            assert (id in self.tested) == (len(self.known) >= guess.tested_at), guess.text

    def reproduces(self, value):
        return all(value(n, self.known) == self.known[n] for n in self.known)

    def next_index(self):
        return self.first + len(self.known)

    def fitted_count(self, text, size):
        """A term is only reused if a call that opens without it, and without `reuse`, gets the same guess."""
        is_opening = len(self.known) == self.count
        counts = range(max(self.count - self.reuse, size + 1), self.count) if is_opening else []
        return next((shorter for shorter in counts if text in self.guessed_from(shorter)), len(self.known))

    def simplest(self):
        return min(self.standing, key=lambda id: (self.standing[id].size, METHODS.index(self.standing[id].method)))

    def should_ask(self):
        if self.has_stopped or len(self.known) >= self.count + 50:
            return False
        if not self.standing:
            return self.explored < self.explore
        expected = self.standing[self.simplest()].value(self.next_index(), self.known)
        if expected is not None and abs(expected) > LARGEST_TERM:
            return False
        return self.simplest() not in self.tested
