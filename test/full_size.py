#!/usr/bin/env python3
"""Runs the built server on sockets, with as much of everything as it allows."""
import hashlib
import hmac
import os
import socket
import subprocess
import time

PORT = int(os.environ["PORT"])
KEY = "a-key-for-the-readers"
TOKEN = "a-token-for-the-supervisor"
ITEMS, KINDS, READERS, MOVEMENT, PARS = 500_000, 200, 2_000, 10_000, 10_000
NEW_TAGS = 100_000


def tag(number):
    return f"E2{number:022X}"


def tags(first, end):
    return " ".join(tag(number) for number in range(first, end))


def connect():
    return socket.create_connection(("127.0.0.1", PORT), timeout=60).makefile("rw")


class Server:
    def __init__(self, *flags):
        self.flags = flags

    def __enter__(self):
        address = f"127.0.0.1:{PORT}"
        flags = ["--listen", address, "--readers", address, "--min-wash", "1ms", *self.flags]
        self.process = subprocess.Popen(
            [os.environ["PROGRAM"], *flags],
            env={**os.environ, "READER_KEY": KEY, "SUPERVISORS": f"ann:{TOKEN}"},
            stdout=subprocess.PIPE,
        )
        assert self.process.stdout.readline().startswith(b"listening"), "it didn't start"
        self.udp = socket.socket(type=socket.SOCK_DGRAM)
        self.tcp = connect()
        return self

    def __exit__(self, *_):
        self.process.kill()
        self.process.wait()

    def ask(self, request):
        print(request, file=self.tcp, flush=True)
        return self.tcp.readline().strip()

    def sign_in(self):
        assert self.ask(f"LOGIN {TOKEN}") == "OK hello ann"

    def report(self, request):
        status, count = self.ask(request).split()
        assert status == "OK", count
        return [self.tcp.readline().strip() for _ in range(int(count))]

    def send_burst(self, reader, heard):
        body = f"{reader} {time.time_ns() // 10**6} {heard}".encode()
        signature = hmac.new(KEY.encode(), body, hashlib.sha256).hexdigest().encode()
        self.udp.sendto(signature + b" " + body, ("127.0.0.1", PORT))

    def send_largest_movement(self, reader, expected_count, offset=0):
        """UDP may drop some of it, so it's sent until COUNT shows the expected line."""
        for _ in range(10):
            for first in range(0, MOVEMENT, 320):
                self.send_burst(reader, tags(offset + first, offset + min(first + 320, MOVEMENT)))
                time.sleep(0.01)
            time.sleep(1.5)
            if expected_count in self.report("COUNT"):
                return
        raise AssertionError(f"no {expected_count!r} in {self.report('COUNT')}")


def fill(server):
    for line, first in enumerate(range(0, ITEMS, 1000)):
        assert server.ask(f"ADD kind-{line % KINDS} {tags(first, first + 1000)}") == "OK added 1000"
    assert server.ask("ADD kind-0 FFFF") == "ERR full"

    places = [f"closet-{n} closet {n % 1000}" for n in range(READERS - 3)]
    for place in places + ["chute chute 0", "out dock-out", "in dock-in"]:
        assert server.ask(f"READER {place}") == "OK installed"
    assert server.ask("READER another dock-in") == "ERR full"


def add_empty_closets(server, floors):
    """Each makes an empty sweep, which is sent until READERS shows it."""
    for number, floor in enumerate(floors):
        assert server.ask(f"READER closet-{number} closet {floor}") == "OK installed"
    for _ in range(200):
        unheard = [line.split()[0] for line in server.report("READERS") if line.endswith("never")]
        if not unheard:
            return
        for reader in unheard[:200]:
            server.send_burst(reader, "")
        time.sleep(0.2)
    raise AssertionError(f"{len(unheard)} readers weren't heard")


def deliver_sheets(server, count):
    for first in range(0, count, 1000):
        end = min(first + 1000, count)
        assert server.ask(f"ADD sheet {tags(first, end)}") == f"OK added {end - first}"


def give_every_new_tag():
    """Many supervisors ask at once, so that they share each write to the disk."""
    supervisors = [connect() for _ in range(50)]
    for supervisor in supervisors:
        print(f"LOGIN {TOKEN}", file=supervisor, flush=True)
        assert supervisor.readline() == "OK hello ann\n"
    for first in range(0, NEW_TAGS, len(supervisors)):
        for number, supervisor in enumerate(supervisors, first):
            print(f"RETAG {tag(number)} {tag(ITEMS + number)}", file=supervisor, flush=True)
        for supervisor in supervisors:
            assert supervisor.readline() == "OK retagged\n"


def quick_restock(server):
    began = time.monotonic()
    lines = server.report("RESTOCK")
    seconds = time.monotonic() - began
    print(f"RESTOCK gave {len(lines)} lines in {seconds:.2f} s")
    assert seconds < 2
    return lines


with Server("--overdue", "1ms") as server:
    server.sign_in()
    fill(server)
    server.send_largest_movement("closet-0", f"stocked {MOVEMENT}")
    assert "0 kind-0 clean=1000 unconfirmed=0 in-use=0" in server.report("STOCK")
    server.send_largest_movement("chute", f"soiled {MOVEMENT}")
    server.send_largest_movement("out", f"at-laundry {MOVEMENT}")
    server.send_largest_movement("in", f"received {ITEMS}")
    assert server.ask(f"WRITEOFF {tags(0, 1000)}") == "OK written-off 1000"

# That server was killed.
with Server("--overdue", "1ms") as server:
    server.sign_in()
    assert " written-off washes=1 " in server.report(f"ITEM {tags(0, 1)}")[0]
    assert len(server.report(f"HISTORY {tags(0, 1)}")) == 6
    assert len(server.report("STOCK")) == 1000 * KINDS
    assert len(server.report("OVERDUE")) == 1000
    assert len(server.report("LOSSES")) == KINDS
    assert len(server.report("READERS")) == READERS
    assert server.ask("ADD sheet " + "A" * 40_000) == "ERR too_long"
    server.process.terminate()
    assert server.process.wait(30) == 0

# The largest movements cross: each reader hears half of the cart before the other does.
with Server("--data", "crossing") as server:
    server.sign_in()
    deliver_sheets(server, MOVEMENT)
    for place in ["upper chute 2", "lower chute 1"]:
        assert server.ask(f"READER {place}") == "OK installed"
    for number, first in enumerate(range(0, MOVEMENT, 250)):
        for reader in ["upper", "lower"] if number % 2 else ["lower", "upper"]:
            server.send_burst(reader, tags(first, first + 250))
        assert server.ask(f"WRITEOFF {tag(first)}") == "OK written-off 1"
    for _ in range(60):
        if f"soiled {MOVEMENT - 40}" in server.report("COUNT"):
            break
        time.sleep(0.5)
    assert server.report("COUNT")[3:] == [f"soiled {MOVEMENT - 40}", "at-laundry 0", "written-off 40"]
    for number, first in enumerate(range(0, MOVEMENT, 250)):
        assert f" soiled:{1 + number % 2} " in server.report(f"ITEM {tag(first + 1)}")[0]

# Every item is shared out, among a thousand floors that are equally short.
with Server("--data", "one-kind") as server:
    server.sign_in()
    floors = range(1000)
    deliver_sheets(server, ITEMS)
    for floor in floors:
        assert server.ask(f"PAR {floor} sheet 100000") == "OK par-set"
    add_empty_closets(server, floors)
    assert quick_restock(server) == [
        *(f"sheet move 500 from=dock to={floor}" for floor in floors),
        *(f"sheet short 99500 floor={floor}" for floor in floors),
        "sheet total short=99500000 dock-left=0 due=0",
    ]

# Nearly as many are shared out with every limit reached.
with Server("--data", "all-kinds") as server:
    server.sign_in()
    floors = range(-99, 1000)
    deliver_sheets(server, ITEMS - KINDS + 1)
    others = [f"{number:032}" for number in range(1, KINDS)]
    for kind in others:
        assert server.ask(f"ADD {kind} {kind}") == "OK added 1"
    for kind, floor in [(kind, floor) for kind in ["sheet", *others] for floor in floors][:PARS]:
        assert server.ask(f"PAR {floor} {kind} {99_000 + floor}") == "OK par-set"
    assert server.ask(f"PAR 0 {others[-1]} 1") == "ERR full"
    assert server.ask("PAR 0 sheet 100000") == "OK par-set"
    assert len(server.report("PARS")) == PARS
    add_empty_closets(server, [*floors, *floors][:READERS])
    moves = [line.split() for line in quick_restock(server) if " move " in line]
    # The pars only reach ten kinds, so the one item of each other kind stays on the dock.
    assert sum(int(move[2]) for move in moves) == ITEMS - (KINDS - 10)

# Every new tag is given, and there's still room for every item.
with Server("--data", "new-tags") as server:
    server.sign_in()
    deliver_sheets(server, ITEMS - 1)
    give_every_new_tag()
    assert server.ask(f"ADD sheet {tag(ITEMS)} FFFF") == "OK added 1"

with Server("--data", "new-tags", "--overdue", "1ms") as server:
    server.sign_in()
    assert server.ask(f"RETAG {tag(0)} EEEE") == "ERR full"
    assert server.ask(f"RETAG {tag(0)} {tag(ITEMS)}") == "OK retagged"
    assert server.ask(f"ADD sheet {tags(ITEMS, ITEMS + 1000)}") == "OK added 0"
    assert server.ask("READER east closet 3") == "OK installed"
    server.send_largest_movement("east", f"stocked {MOVEMENT}", offset=ITEMS)
    latest = [line.split(" new-tag=")[1] for line in server.report("OVERDUE")]
    assert latest == tags(ITEMS, ITEMS + 1000).split()
    assert server.ask(f"WRITEOFF {' '.join(latest)}") == "OK written-off 1000"
