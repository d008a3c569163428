#!/usr/bin/env python3
"""Tries the built server on real sockets: the demo, a kill, and the largest inputs.

The test runner sets PROGRAM and PORT, and starts this in an empty folder. LONG_STEPS sets the
length of the long run, to measure a larger one by hand.
"""
import os
import random
import sys
import time
from pathlib import Path

sys.dont_write_bytecode = True
sys.path.insert(0, str(Path(__file__).resolve().parent.parent / "demo"))
import galaxy
from harness import Server


def stragglers(summary):
    """Returns the name and the cause in each row."""
    first = summary.index("straggler cause waiting share steps evidence") + 1
    return [" ".join(row.split()[:3]) for row in summary[first : summary.index("", first)]]


def check_demo(server):
    for reports in galaxy.steps():
        server.send(reports)
    summary = server.summary("m31")
    assert summary[0].startswith("Run m31, steps 1-200: 198 complete, 2 incomplete."), summary
    expected = ["bulge uneven load", "node07 slow machine", "node07 or bar", "bar costly region"]
    assert stragglers(summary) == expected, summary
    return summary


def check_largest_steps(server):
    run, rng = "r" * 64, random.Random(1)
    for step in range(10**15 - 5, 10**15 + 1):
        numbers = lambda: " ".join(str(rng.choice([0, 1, 10**12, rng.randrange(10**12)])) for _ in range(3))
        reports = [f"report {run} {10**15} {step} {rank} 10000 {rank:064} {rank:064} {numbers()}" for rank in range(10_000)]
        server.send(reports, per_datagram=200, per_burst=200)
    assert "6 complete, 0 incomplete" in server.summary(run)[0]
    assert server.ask(f"noise {run}")[-3].startswith("the rest - ")
    assert len(server.ask(f"step {run} {10**15}")) == 13


def check_most_missing_ranks(server):
    """All but one of 10,000 machines go silent, after 100 steps that all have to be read."""
    line = lambda step, rank: f"report gone 1 {step} {rank} 10000 {step + rank:064} {rank:064} 1000 1000000 0"
    for step in range(100):
        server.send([line(step, rank) for rank in range(10_000)], per_datagram=250, per_burst=250)
    server.send([line(100, 0)])
    server.wait_until("saved", server.sent)
    began = time.monotonic()
    reply = server.ask("step gone 100")
    print(f"{reply[0]} ({time.monotonic() - began:.2f} s)")
    assert reply[2:] == [f"Last seen on {99 + rank:064}: {rank}" for rank in range(1, 10_000)], reply[2:5]


def check_partly_slow_machine(server):
    for step in range(12):
        reports = []
        for rank in range(10_000):
            compute = 1_600_000 if 8 <= rank < 12 else 1_000_000
            place = f"m{rank // 8} g{(rank + 8 * (step // 6)) % 10_000}"
            reports.append(f"report part 1 {step} {rank} 10000 {place} 1000 {compute} {1_600_000 - compute}")
        server.send(reports, per_datagram=500, per_burst=500)
    summary = server.summary("part")
    assert stragglers(summary) == ["m1 slow machine"], summary
    assert any(row.endswith("on 4 of 8 workers in 8 regions, confirmed") for row in summary), summary


def check_dense_core(server):
    """Regions of 16 workers fill 400 machines, and then 400 others. m0 is slow too, while it has one."""
    for step in range(12):
        reports = []
        for rank in range(10_000):
            region = (rank + 3_200 * (step // 6)) % 10_000 // 16
            compute = 1_000_000 * (2 if region < 200 else 1) * (4 if rank < 8 and step < 6 else 1)
            reports.append(f"report core 1 {step} {rank} 10000 m{rank // 8} g{region} 1000 {compute} {8_000_000 - compute}")
        server.send(reports, per_datagram=500, per_burst=500)
    summary = server.summary("core")
    rows = stragglers(summary)
    assert rows[0] == "m0 or g0" and rows[20:] == ["and 181 more"], summary
    assert all(row.endswith("costly region") for row in rows[1:20]), summary


def check_flaring_worker(server):
    """Its region is new in each step, so each of 30,000 has to be left out in turn."""
    reports = []
    for step in range(30_000):
        slowest = 4_000_000 if step % 10 == 0 else 1_000_000
        for rank in range(4):
            compute = slowest if rank == 1 else 1_000_000
            reports.append(f"report flare 1 {step} {rank} 4 m{rank} g{step + rank} 1000 {compute} {slowest - compute}")
    server.send(reports, per_datagram=500, per_burst=500)
    assert "The noise hides suspects, led by m1 with 100.0% of the waiting. Ask noise." in server.summary("flare")
    rows = server.ask("noise flare")[3:-2]
    assert rows == ["m1 machine 7.50 h 100.0% 3000 0 29990 10 2.50 h", "the rest - 0 s 0.0%"], rows


def check_long_run(server, steps):
    rng = random.Random(2)
    for step in range(steps):
        reports = []
        for rank in range(512):
            particles = rng.randrange(90_000, 110_000)
            compute = particles * (15 if rank // 16 == 3 else 10) + rng.randrange(20_000)
            place = f"n{rank // 16} r{(rank + step // 100) % 512}"
            reports.append(f"report long 1 {step} {rank} 512 {place} {particles} {compute} {1_700_000 - compute}")
        server.send(reports, per_datagram=512, per_burst=512)
    summary = server.summary("long")
    assert f"{steps} complete, 0 incomplete" in summary[0], summary
    assert stragglers(summary) == ["n3 slow machine"], summary


with Server() as server:
    shown = check_demo(server)

with Server() as server:
    assert server.summary("m31") == shown, "a kill changed the summary"
    check_largest_steps(server)
    check_most_missing_ranks(server)
    check_partly_slow_machine(server)
    check_dense_core(server)
    check_flaring_worker(server)
    check_long_run(server, int(os.environ.get("LONG_STEPS", 1_000)))
    server.process.terminate()
    assert server.process.wait(20) == 0, "the server didn't stop cleanly"
