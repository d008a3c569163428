#!/usr/bin/env python3
"""Sends the reports of a made-up run named m31: galaxy.py HOST PORT

It has 256 workers on 32 machines, and four things to find:
- node07 takes 1.8 times as long as the other machines.
- The bulge has more than its share of the particles.
- Particles in the bar take 1.5 times as long as those elsewhere.
- The run crashes after step 120, and restarts from step 101.
Two reports are also lost on the way.
"""
import random
import socket
import sys
import time

WORKERS = 256
WORKERS_PER_MACHINE = 8
LOST = {(40, 17), (150, 203)}  # each a step and a rank


def region_of(rank, step):
    # The domains are dealt out afresh every 25 steps.
    domain = (rank + 11 * (step // 25)) % WORKERS
    return {0: "bulge", 20: "bar"}.get(domain // 4, f"disk{domain // 4:02}")


def simulate(step, rng):
    """Returns each worker's machine, region, particles and microseconds of computing."""
    workers = []
    for rank in range(WORKERS):
        machine, region = f"node{rank // WORKERS_PER_MACHINE:02}", region_of(rank, step)
        particles = rng.randint(90_000, 110_000) * (2 + step / 400 if region == "bulge" else 1)
        compute = (20_000 + 10 * particles) * rng.gauss(1, 0.015)
        compute *= (1.8 if machine == "node07" else 1) * (1.5 if region == "bar" else 1)
        workers.append((machine, region, int(particles), int(compute)))
    return workers


def steps():
    """Yields the reports of each step in turn."""
    rng = random.Random(31)
    for attempt, numbers in [(1, range(1, 121)), (2, range(101, 201))]:
        for step in numbers:
            workers = simulate(step, rng)
            end = max(compute for *_, compute in workers) + 8_000
            yield [
                f"report m31 {attempt} {step} {rank} {WORKERS} {machine} {region} {particles} {compute} {end - compute}"
                for rank, (machine, region, particles, compute) in enumerate(workers)
                if (step, rank) not in LOST
            ]


if __name__ == "__main__":
    if len(sys.argv) != 3:
        sys.exit(__doc__)
    sender = socket.socket(socket.AF_INET, socket.SOCK_DGRAM)
    for reports in steps():
        for report in reports:
            sender.sendto(report.encode(), (sys.argv[1], int(sys.argv[2])))
        time.sleep(0.01)
