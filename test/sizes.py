"""Counts a printed formula's size by README.md's rules. This shares no code with the server."""
import re

from formulas import stride_and_offset


def degree(text):
    return max((int(power or 1) for power in re.findall(r"n(?:\^(\d+))?", text)), default=0)


def rank(rows):
    """The rank modulo a large prime, which is never more than the true one."""
    prime, pivots = 2**127 - 1, []
    for row in rows:
        for at, pivot in pivots:
            multiple = row[at] % prime
            row = [entry - multiple * other for entry, other in zip(row, pivot)]
        at = next((at for at, entry in enumerate(row) if entry % prime), None)
        if at is not None:
            inverse = pow(row[at], -1, prime)
            pivots.append((at, [entry * inverse % prime for entry in row]))
    return len(pivots)


def strand_sizes(text, known):
    """Returns a printed strand's size by each method whose rules allow it, since two may print the same."""
    *seeds, equation = text.split(", ")
    left, right = equation.split(" = ")
    top, _, bottom = re.sub(r"a\(.*?\)", "a", right).partition("/")
    coefficients = degree(top) + 1 + degree(bottom)
    if not seeds:
        return {"rational_function" if degree(bottom) else "polynomial": coefficients}

    stride, offset = stride_and_offset(left)
    shifts = re.findall(r"a\((?:\d+\*)?n(-\d+)\)", right)
    k = max(((offset - int(shift)) // stride for shift in shifts), default=0)
    d, s = max(degree(top), degree(bottom)), len(seeds)

    sizes = {}
    if d == 0:
        sizes["recurrence"] = 2 * s  # Each seed has a weight, which isn't printed if it's 0.
    elif k == 1 and all(seed.endswith(" = 0") for seed in seeds[:-1]):
        sizes["term_ratio"] = s + coefficients

    later = [index for index in known if index % stride == offset][s:]
    size = s + (k + 1) * (d + 1) - 1
    is_allowed = 1 <= k <= 10 and d <= 10 and k <= s <= k + 3 and not (s == k and (k == 1 or d == 0))
    if is_allowed and size + 2 <= s + sum(known[index] != 0 for index in later):
        columns = [(back, power) for back in range(k + 1) for power in range(d + 1)]
        rows = [[(at // stride) ** power * known[at - back * stride] for back, power in columns] for at in later]
        if rank(rows) == len(columns) - 1:
            sizes["holonomic"] = size
    return sizes


def sizes(text, known):
    """Works out from a printed formula and the terms which methods could guess it, and at what size."""
    strands = [strand_sizes(strand, known) for strand in text.split("; ")]
    assert all(strands), text
    return {"interleaving": sum(min(each.values()) for each in strands)} if len(strands) > 1 else strands[0]
