#!/usr/bin/env python3
"""Has the notebook's client compute terms that the built server refuses, or that get an error."""
from harness import ADDRESS, investigate, server

NOT_A_TERM = "a term is an integer of at most 1000 digits"


def failed_call(fourth_term):
    """Returns the lines that the client passed on, the reason that it raised, and the indexes that it computed."""
    lines, computed = [], []

    def term(n):
        computed.append(n)
        return n + 1 if n < 3 else fourth_term

    try:
        for line in investigate(term, 3, address=ADDRESS):
            lines.append(line)
    except RuntimeError as error:
        return lines, str(error), computed
    raise AssertionError(lines)


with server():
    asked = ["guess 1 polynomial a(n) = n + 1", "need 3"]
    answered = ["answer 1 untested polynomial a(n) = n + 1", *(f"predict {n} {n + 1}" for n in range(3, 13)), "done"]
    for value, reason in [(4.0, NOT_A_TERM), ("", "expected: term 3 VALUE, or stop")]:
        lines = asked + [f"refused {reason}", "need 3"] + answered
        assert failed_call(value) == (lines, reason, [0, 1, 2, 3])

    assert failed_call(10**1000) == (asked + [f"error {NOT_A_TERM}"], NOT_A_TERM, [0, 1, 2, 3])

    # A value that prints on three lines is three slips. The first is the one that's raised.
    lines, reason, computed = failed_call("[1\n2\n3]")
    assert lines[-1] == "error expected: term 3 VALUE, or stop", lines
    assert (reason, computed) == (NOT_A_TERM, [0, 1, 2, 3])
