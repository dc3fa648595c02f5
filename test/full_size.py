#!/usr/bin/env python3
"""Runs the built server over real sockets, with as many items, kinds and readers as it allows."""
import hashlib
import hmac
import os
import socket
import subprocess
import time

PORT = int(os.environ["PORT"])
KEY = "a-key-for-the-readers"
TOKEN = "a-token-for-the-supervisor"
ITEMS, KINDS, READERS, MOVEMENT = 500_000, 200, 2_000, 10_000


def tags(first, end):
    return " ".join(f"E2{number:022X}" for number in range(first, end))


class Server:
    def __enter__(self):
        address = f"127.0.0.1:{PORT}"
        flags = ["--listen", address, "--readers", address, "--min-wash", "1ms", "--overdue", "1ms"]
        self.process = subprocess.Popen(
            [os.environ["PROGRAM"], *flags],
            env={**os.environ, "READER_KEY": KEY, "SUPERVISORS": f"ann:{TOKEN}"},
            stdout=subprocess.PIPE,
        )
        assert self.process.stdout.readline().startswith(b"listening"), "it didn't start"
        self.udp = socket.socket(type=socket.SOCK_DGRAM)
        self.tcp = socket.create_connection(("127.0.0.1", PORT), timeout=60).makefile("rw")
        return self

    def __exit__(self, *_):
        self.process.kill()
        self.process.wait()

    def ask(self, request):
        print(request, file=self.tcp, flush=True)
        return self.tcp.readline().strip()

    def sign_in(self):
        assert self.ask(f"LOGIN {TOKEN}") == "OK hello ann"

    def report(self, request):
        status, count = self.ask(request).split()
        assert status == "OK", count
        return [self.tcp.readline().strip() for _ in range(int(count))]

    def send_largest_movement(self, reader, expected_count):
        """UDP may drop some of it, so it's sent until COUNT shows the expected line."""
        for _ in range(10):
            for first in range(0, MOVEMENT, 320):
                heard = tags(first, min(first + 320, MOVEMENT))
                body = f"{reader} {time.time_ns() // 10**6} {heard}".encode()
                signature = hmac.new(KEY.encode(), body, hashlib.sha256).hexdigest().encode()
                self.udp.sendto(signature + b" " + body, ("127.0.0.1", PORT))
                time.sleep(0.01)
            time.sleep(1.5)
            if expected_count in self.report("COUNT"):
                return
        raise AssertionError(f"no {expected_count!r} in {self.report('COUNT')}")


def fill(server):
    for line, first in enumerate(range(0, ITEMS, 1000)):
        assert server.ask(f"ADD kind-{line % KINDS} {tags(first, first + 1000)}") == "OK added 1000"
    assert server.ask("ADD kind-0 FFFF") == "ERR full"

    places = [f"closet-{n} closet {n % 1000}" for n in range(READERS - 3)]
    for place in places + ["chute chute 0", "out dock-out", "in dock-in"]:
        assert server.ask(f"READER {place}") == "OK installed"
    assert server.ask("READER another dock-in") == "ERR full"


with Server() as server:
    server.sign_in()
    fill(server)
    server.send_largest_movement("closet-0", f"stocked {MOVEMENT}")
    assert "0 kind-0 clean=1000 unconfirmed=0 in-use=0" in server.report("STOCK")
    server.send_largest_movement("chute", f"soiled {MOVEMENT}")
    server.send_largest_movement("out", f"at-laundry {MOVEMENT}")
    server.send_largest_movement("in", f"received {ITEMS}")
    assert server.ask(f"WRITEOFF {tags(0, 1000)}") == "OK written-off 1000"

# That server was killed.
with Server() as server:
    server.sign_in()
    assert " written-off washes=1 " in server.report(f"ITEM {tags(0, 1)}")[0]
    assert len(server.report(f"HISTORY {tags(0, 1)}")) == 6
    assert len(server.report("STOCK")) == 1000 * KINDS
    assert len(server.report("OVERDUE")) == 1000
    assert len(server.report("LOSSES")) == KINDS
    assert len(server.report("READERS")) == READERS
    assert server.ask("ADD sheet " + "A" * 40_000) == "ERR too_long"
    server.process.terminate()
    assert server.process.wait(30) == 0
