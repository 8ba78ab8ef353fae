"""A client to import in a notebook. Run by itself, it asks about Moser's circle problem."""
import socket
import sys
from math import comb


def investigate(term, count, first=0, tests=1, address=("127.0.0.1", 9000), explore=0, reuse=0):
    """Sends `count` terms from term(first) on, and yields each line that the server sends.

    When the server needs another term, this calls `term` again. It may return None to stop there.
    The server may ask for up to `explore` terms while it has no guess.
    Up to `reuse` of the last terms that are sent may count as tests, for a guess that didn't need them.
    If the server refuses a term, this stops the call, yields the rest of its lines, and raises the reason.
    """
    options = f"from={first} tests={tests}" + (f" explore={explore}" if explore else "")
    options += f" reuse={reuse}" if reuse else ""
    opening = " ".join(str(term(n)) for n in range(first, first + count))
    refusal = None
    with socket.create_connection(address) as call, call.makefile() as lines:
        call.sendall(f"sequence {options} {opening}\n".encode())
        for line in lines:
            if not line.endswith("\n"):
                break
            line = line[:-1]
            yield line
            kind, _, rest = line.partition(" ")
            if kind == "need":
                value = None if refusal else term(int(rest))
                call.sendall(b"stop\n" if value is None else f"term {rest} {value}\n".encode())
            elif kind == "refused":
                refusal = refusal or rest
            elif kind == "error":
                raise RuntimeError(refusal or rest)
            elif kind == "done":
                if refusal:
                    raise RuntimeError(refusal)
                return
    raise ConnectionError("the call ended early")


if __name__ == "__main__":
    def regions(points):
        return comb(points, 4) + comb(points, 2) + 1

    port = int(sys.argv[1]) if len(sys.argv) > 1 else 9000
    for line in investigate(regions, 5, first=1, address=("127.0.0.1", port)):
        print(line)
