# Simulation straggler finder

Collects per-step timings from a parallel simulation over UDP, and answers questions about them over TCP.
