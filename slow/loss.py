#!/usr/bin/env python3
"""Checks that no report is lost while the server writes two long summaries.

It takes a few minutes, 1 GB of disk and 3 GB of memory. After `stet build`, on a quiet machine:

    PROGRAM=$PWD/tmp/main PORT=7700 slow/loss.py [STEPS]
"""
import multiprocessing
import os
import socket
import sys
import tempfile
import time
from pathlib import Path

sys.dont_write_bytecode = True
sys.path.insert(0, str(Path(__file__).resolve().parent.parent / "test"))
from harness import HOST, PORT, Server

WORKERS = 10_000
BURST, PERIOD, MAX_BURSTS = 1_000, 0.025, 24_000


def send_long_run(server, steps):
    """44% of the workers are slow, and one region is costly."""
    for step in range(steps):
        reports = []
        for rank in range(WORKERS):
            region = (rank + 8 * (step // 10)) % WORKERS
            compute = 1_600_000 if rank % 25 < 11 or region == 0 else 1_000_000
            place = f"m{rank // 8} g{region}"
            reports.append(f"report long 1 {step} {rank} {WORKERS} {place} 1000 {compute} {1_600_000 - compute}")
        server.send(reports, per_datagram=1_000, per_burst=2_000)


def send_bursts(should_stop, sent):
    """Keeps its pace whatever the server does, as real workers would."""
    sender = socket.socket(socket.AF_INET, socket.SOCK_DGRAM)
    for step in range(MAX_BURSTS):
        began = time.monotonic()
        for rank in range(BURST):
            report = f"report live 1 {step} {rank} {BURST} m{rank // 8} g{rank} 1000 20000 5000"
            sender.sendto(report.encode(), (HOST, PORT + 1))
        sent.value += BURST
        if should_stop.wait(max(began + PERIOD - time.monotonic(), 0)):
            return


def check_loss(server):
    should_stop, sent = multiprocessing.Event(), multiprocessing.Value("q", 0)
    sender = multiprocessing.Process(target=send_bursts, args=(should_stop, sent), daemon=True)
    sender.start()
    summaries = [server.summary("long") for _ in range(2)]
    should_stop.set()
    sender.join()
    time.sleep(5)

    counts, total = server.counts(), server.sent + sent.value
    print(f"Of {sent.value} reports, {total - counts['received']} never arrived and {counts['dropped']} were dropped.")
    assert summaries[0] == summaries[1] and summaries[0][0].startswith("Run long"), summaries
    assert counts["saved"] == total, counts


if __name__ == "__main__":
    with tempfile.TemporaryDirectory() as folder:
        os.chdir(folder)
        with Server() as server:
            send_long_run(server, int(sys.argv[1]) if len(sys.argv) > 1 else 3_000)
            server.wait_until("saved", server.sent)
            check_loss(server)
