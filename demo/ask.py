#!/usr/bin/env python3
"""Asks the collector one question, for a machine that has no nc: ask.py HOST PORT WORD..."""
import socket
import sys


def ask(host, port, question):
    """Returns the lines of the reply."""
    with socket.create_connection((host, port)) as connection:
        connection.sendall(f"{question}\n".encode())
        lines = []
        for line in connection.makefile():
            if line == ".\n":
                return lines
            lines.append(line.rstrip("\n"))
    raise ConnectionError("the reply was cut short")


if __name__ == "__main__":
    if len(sys.argv) < 4:
        sys.exit(__doc__)
    print("\n".join(ask(sys.argv[1], int(sys.argv[2]), " ".join(sys.argv[3:]))))
