"""Runs the built server, for the scripts here and in slow/. PROGRAM and PORT say which and where."""
import os
import socket
import subprocess
import sys
import time
from pathlib import Path

sys.path.insert(0, str(Path(__file__).resolve().parent.parent / "demo"))
from ask import ask

HOST = "127.0.0.1"
PORT = int(os.environ["PORT"])


class Server:
    def __enter__(self):
        addresses = ["--queries", f"{HOST}:{PORT}", "--reports", f"{HOST}:{PORT + 1}"]
        self.process = subprocess.Popen([os.environ["PROGRAM"], *addresses], stdout=subprocess.PIPE)
        self.socket = socket.socket(socket.AF_INET, socket.SOCK_DGRAM)
        self.sent = 0
        for _ in range(2):
            assert self.process.stdout.readline(), "the server didn't start"
        return self

    def __exit__(self, *_):
        self.process.kill()
        self.process.wait()

    def ask(self, question):
        return [" ".join(line.split()) for line in ask(HOST, PORT, question)]

    def counts(self):
        return {line.split()[0]: int(line.split()[1]) for line in self.ask("status")}

    def wait_until(self, counter, goal):
        deadline = time.monotonic() + 60
        while True:
            counts = self.counts()
            if counts[counter] >= goal:
                return
            assert time.monotonic() < deadline, f"sent {self.sent}, but {counts}"
            time.sleep(0.001)

    def send(self, reports, per_datagram=1, per_burst=128):
        """Waits after each burst, so that even a busy machine has no reason to drop anything."""
        for start in range(0, len(reports), per_burst):
            burst = reports[start : start + per_burst]
            for at in range(0, len(burst), per_datagram):
                self.socket.sendto("\n".join(burst[at : at + per_datagram]).encode(), (HOST, PORT + 1))
            self.sent += len(burst)
            self.wait_until("received", self.sent)
        self.wait_until("saved", self.sent - 100_000)

    def summary(self, run):
        self.wait_until("saved", self.sent)
        began = time.monotonic()
        lines = self.ask(f"summary {run}")
        print(f"{lines[0][-90:]} ({time.monotonic() - began:.2f} s)")
        return lines
