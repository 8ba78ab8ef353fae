"""Evaluates a printed formula in exact fractions. This shares no code with the server."""
import re
from fractions import Fraction


def stride_and_offset(left):
    stride, offset = re.fullmatch(r"a\((?:(\d+)\*)?n(?:\+(\d+))?\)", left).groups()
    return int(stride or 1), int(offset or 0)


def read_formula(text):
    """Returns a function from an index and the known terms to the integer that `text` gives there."""
    seeds, rules = {}, []
    for equation in re.split("[,;] ", text):
        left, right = equation.split(" = ")
        if seed := re.fullmatch(r"a\((\d+)\)", left):
            seeds[int(seed[1])] = int(right)
        else:
            exact = re.sub(r"\d+", r"F(\g<0>)", right).replace("^", "**")
            rules.append((*stride_and_offset(left), compile(exact, "formula", "eval")))

    def value(index, known):
        if index in seeds:
            return seeds[index]

        def earlier(at):
            assert at < index, text
            return known[at]

        [(stride, code)] = [(k, code) for k, offset, code in rules if index % k == offset]
        try:
            result = eval(code, {"F": Fraction, "a": earlier, "n": Fraction(index // stride)})
        except ZeroDivisionError:
            return None
        return int(result) if result.denominator == 1 else None

    return value
