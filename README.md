# Simulation straggler finder

Collects per-step timings from a parallel simulation over UDP. It separates slow machines from uneven workloads, adds up the waiting that each causes, and estimates what rebalancing could save.

## Try it

    stet build
    tmp/main --reports 127.0.0.1:7700 --queries 127.0.0.1:7701 --data data

Then, in another terminal:

    demo/galaxy.py 127.0.0.1 7700            # sends a made-up run of 256 workers
    demo/ask.py 127.0.0.1 7701 summary m31
