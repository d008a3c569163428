#!/usr/bin/env python3
"""Checks the exit codes of starts that have to fail, and that they leave a running server alone."""
import os
import subprocess
import sys

sys.dont_write_bytecode = True
from harness import HOST, PORT, Server

# The running server has the first two, and the folder named data.
QUERIES, REPORTS, FREE_QUERIES, FREE_REPORTS = (f"{HOST}:{PORT + offset}" for offset in range(4))


def expect_exit(code, *options):
    ended = subprocess.run([os.environ["PROGRAM"], *options], capture_output=True, timeout=120)
    assert ended.returncode == code, ended


with Server() as server:
    expect_exit(2, "--reports", FREE_REPORTS, "--data", "own")
    expect_exit(3, "--reports", FREE_REPORTS, "--queries", FREE_QUERIES, "--data", "data")
    expect_exit(1, "--reports", FREE_REPORTS, "--queries", QUERIES, "--data", "own")
    expect_exit(1, "--reports", REPORTS, "--queries", FREE_QUERIES, "--data", "own")

    server.send(["report m31 1 0 0 1 m0 g0 1000 1000000 0"])
    assert server.summary("m31")[0].startswith("Run m31, steps 0: 1 complete, 0 incomplete.")
