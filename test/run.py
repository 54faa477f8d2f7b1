#!/usr/bin/env python3
"""Runs the built broker under load, with its largest records, in replays and through a kill.

The test runner sets PROGRAM and PORT, and starts this in an empty folder.
"""
import hashlib
import ipaddress
import json
import os
import random
import shutil
import socket
import statistics
import subprocess
import time
from concurrent.futures import ThreadPoolExecutor

PORT = int(os.environ["PORT"])
PUBLISHERS, RECORDS_EACH = 4, 5_000
MAX_RECORD_SIZE = 65_536 - len("PUBLISH ")
REVIEWERS = ["acme", "birch"]
FIELDS = {"user": "account", "from": "address", "file": "path", "note": "text"}
DOMAINS = ["internal", *(f"site{i}.example" for i in range(99))]


def token(name):
    return f"token-of-{name}-0123456789"


def start_broker(domains=()):
    policy = {"id": "keep", **{field: "replace" for field in FIELDS}}
    reviewers = {name: policy for name in REVIEWERS}
    with open("config.json", "w") as file:
        json.dump({"fields": FIELDS, "reviewers": reviewers, "domains": domains}, file)

    environment = {
        **os.environ,
        "PUBLISHER_TOKENS": f"billing:{token('billing')}",
        "REVIEWER_TOKENS": ",".join(f"{name}:{token(name)}" for name in REVIEWERS),
        "TEAM_TOKENS": f"tess:{token('tess')}",
    }
    command = [os.environ["PROGRAM"], "--listen", f"127.0.0.1:{PORT}", "--config", "config.json"]
    broker = subprocess.Popen(command, env=environment, stdout=subprocess.PIPE)
    assert broker.stdout.readline().startswith(b"listening"), "the broker didn't start"
    return broker


class Client:
    def __init__(self, role, name):
        self.socket = socket.create_connection(("127.0.0.1", PORT), timeout=60)
        self.lines = self.socket.makefile(encoding="utf-8", newline="\n")
        assert self.ask(f"AUTH {role} {token(name)}") == "OK"

    def read(self):
        return self.lines.readline().rstrip("\n")

    def ask(self, line):
        self.socket.sendall(f"{line}\n".encode())
        return self.read()

    def read_record(self, number):
        word, given, record = self.read().split(" ", 2)
        assert (word, int(given)) == ("RECORD", number)
        return json.loads(record)


def watch(reviewer, start):
    client = Client("reviewer", reviewer)
    assert client.ask(f"WATCH {start}") == f"OK {start}"
    return client


def compact(record):
    return json.dumps(record, separators=(",", ":"))


def publish(records):
    client = Client("publisher", "billing")
    for start in range(0, len(records), 200):
        batch = records[start:start + 200]
        client.socket.sendall("".join(f"PUBLISH {compact(record)}\n" for record in batch).encode())
        assert all(client.read().startswith("OK ") for _ in batch)


def sample_record(number):
    rng = random.Random(number)
    user = f"staff{rng.randrange(2_000)}"
    address = rng.choice([
        str(ipaddress.IPv4Address((10 << 24) + rng.getrandbits(rng.randint(1, 24)))),
        str(ipaddress.IPv6Address((0xFD << 120) + rng.getrandbits(rng.randint(1, 120)))),
    ])
    file = f"/srv/team{rng.randrange(20)}/{user}/report{number}.txt"
    note = f"{user} at {address} opened {file} today"
    return {"id": number, "user": user, "from": address, "file": file, "note": note, "pin": 1234}


def shared_bits(a, b):
    a, b = ("".join(f"{byte:08b}" for byte in ipaddress.ip_address(x).packed) for x in (a, b))
    return len(os.path.commonprefix([a, b]))


def check_feed(feed, records):
    assert sorted(seen["id"] for seen in feed) == list(range(len(records)))
    for field in ["user", "from", "file"]:
        pairs = {(records[seen["id"]][field], seen[field]) for seen in feed}
        originals, stand_ins = ({pair[side] for pair in pairs} for side in (0, 1))
        assert len(originals) == len(stand_ins) == len(pairs)
        assert not any("staff" in stand_in for stand_in in stand_ins)

    for seen, other in zip(feed, feed[1:]):
        assert list(seen) == ["id", *FIELDS]
        assert seen["note"] == f"{seen['user']} at {seen['from']} opened {seen['file']} today"
        expected = shared_bits(records[seen["id"]]["from"], records[other["id"]]["from"])
        assert shared_bits(seen["from"], other["from"]) == expected


def check_load():
    """Returns the first reviewer's feed."""
    count = PUBLISHERS * RECORDS_EACH
    records = [sample_record(number) for number in range(count)]

    def read_feed(client):
        return [client.read_record(number + 1) for number in range(count)]

    began = time.monotonic()
    with ThreadPoolExecutor(PUBLISHERS + len(REVIEWERS)) as pool:
        readers = [pool.submit(read_feed, watch(name, 1)) for name in REVIEWERS]
        list(pool.map(publish, [records[i::PUBLISHERS] for i in range(PUBLISHERS)]))
        feeds = [reader.result() for reader in readers]

    print(f"{count} records: {time.monotonic() - began:.2f} s")
    for feed in feeds:
        check_feed(feed, records)
    return feeds[0]


# Each unit is repeated to fill a record.
SLOW_VALUES = [
    ("one name", "user", "x"),
    ("a deep path", "file", "/a"),
    ("a path of addresses", "file", "/::"),
    ("a path of addresses that grow", "file", "/f::"),
    ("a path of loopback addresses", "file", "/127.0.0.1/::1"),
    ("many addresses", "note", "::1 "),
    ("many addresses that grow", "note", "f:: "),
    ("near addresses", "note", "1:1."),
    ("names that begin alike", "note", "q-"),
    ("names that overlap", "note", "w-"),
    ("plain words", "note", "b "),
    ("a list of addresses", "from", "::,"),
    ("a list of addresses that grow", "from", "f::,"),
    ("escaped addresses", "note", "%31%3A"),
    ("escaped names that begin alike", "note", "q%2D"),
    ("many URLs", "note", "x://a@[::1]?b "),
    ("control sequences", "note", "\\e[?1A::1"),
    ("quoted names that begin alike", "note", "q\\-q&#45;"),
    ("apostrophes", "note", "'"),
    ("addresses beside backslashes", "note", "1:1::1\\61"),
]
SLOW_INTERNAL_VALUES = [
    ("a host of many labels", "from", "a."),
    ("a path of hosts", "file", "a.internal/"),
    ("many labels", "note", "a."),
    ("many places for a host to end", "note", "a.internal-"),
    ("many email addresses", "note", "a@b.internal "),
    ("email addresses that overlap", "note", "a@b.internal+"),
    ("escaped email addresses", "note", "a%40b%2Einternal%20"),
    ("hosts in control sequences", "note", "\\e(a.internal\\x64"),
    ("many internal URLs", "note", "x://u:p@a%2Einternal?b "),
]


def check_largest(number, values, ending=""):
    """Each record is as long as a line may be, and is made to be slow."""
    reviewer, team = watch("acme", number), Client("team", "tess")
    for label, field, unit in values:
        decoys = ["q-" * i + "!" for i in range(1, 128)] + ["w-" * 127 + "w"]
        room = MAX_RECORD_SIZE - len(compact({field: ending}))
        value = (unit * room)[:room * len(unit) // (len(compact(unit)) - 2)]
        while len(compact(value)) - 2 > room:  # JSON doubles a backslash.
            value = value[:-1]
        if ending:
            value = value.rstrip(".") + ending
        elif field == "from":
            value = value[:value.rindex(",")]
        began = time.monotonic()
        publish([{"user": decoys}, {field: value}])
        reviewer.read_record(number)
        stand_in = reviewer.read_record(number + 1)[field]
        print(f"{label}: {time.monotonic() - began:.2f} s")
        assert "internal" not in stand_in
        if field != "note":
            assert team.ask(f"LOOKUP acme {stand_in}") == f"OK {json.dumps(value)}"
        number += 2

    reviewer.socket.shutdown(socket.SHUT_RDWR)
    too_long = "PUBLISH " + "x" * (MAX_RECORD_SIZE + 1)
    assert Client("publisher", "billing").ask(too_long) == "ERR too_long"


def replay(reviewer, start, count):
    """Returns a digest of the feed. It does little else, so as not to slow the other threads."""
    reviewer.socket.sendall(f"WATCH {start}\n".encode())
    digest, lines_left = hashlib.sha256(), count + 1
    while lines_left > 0:
        data = reviewer.socket.recv(1 << 16)
        assert data, "the feed was closed"
        if data.count(b"\n") >= lines_left:
            data = b"\n".join(data.split(b"\n")[:lines_left]) + b"\n"
        digest.update(data)
        lines_left -= data.count(b"\n")
    reviewer.socket.shutdown(socket.SHUT_RDWR)
    return digest.digest()


def check_replays():
    """A reviewer's eight replays delay a publisher about as little as one does."""
    count = 100_000
    publisher = Client("publisher", "billing")
    start = int(publisher.ask("PUBLISH {}").removeprefix("OK ")) + 1
    note = "signed in and looked at the reports for last month"
    publish([
        {"user": f"staff{i % 2_000}", "from": f"10.{i % 200}.{i % 251}.7", "note": note}
        for i in range(count)
    ])

    reviewer = watch("acme", start)
    lines = [reviewer.read() for _ in range(count)]
    reviewer.socket.shutdown(socket.SHUT_RDWR)
    assert all(line.startswith(f"RECORD {start + i} ") for i, line in enumerate(lines))
    expected = hashlib.sha256("\n".join([f"OK {start}", *lines, ""]).encode()).digest()

    def typical_wait(connections):
        time.sleep(0.5)  # The broker has to notice that the last feeds have ended.
        reviewers, waits = [Client("reviewer", "acme") for _ in range(connections)], []
        with ThreadPoolExecutor(connections) as pool:
            replays = [pool.submit(replay, reviewer, start, count) for reviewer in reviewers]
            while not any(each.done() for each in replays):
                began = time.monotonic()
                assert publisher.ask("PUBLISH {}").startswith("OK ")
                waits.append(time.monotonic() - began)
        assert all(each.result() == expected for each in replays)
        print(f"{connections} replaying: {statistics.median(waits) * 1000:.1f} ms for each OK")
        return statistics.median(waits)

    during_one = typical_wait(1)
    assert typical_wait(8) <= 2 * during_one, "eight replays hold up a publisher"


def send_later_names():
    """Returns the longest text and its stand-in, all of whose parts the feed had to save."""
    path = "later/" + "/".join(f"{i:x}" for i in range(MAX_RECORD_SIZE))
    path = path[:MAX_RECORD_SIZE - len(compact({"note": ""}))]
    publisher = Client("publisher", "billing")
    number = int(publisher.ask(f"PUBLISH {compact({'note': path})}").removeprefix("OK "))
    publish([{"user": "later"}])
    return path, watch("birch", number).read_record(number)["note"]


def processor_time(broker):
    """Unlike the clock, this doesn't depend on the disk or on the client."""
    with open(f"/proc/{broker.pid}/stat") as file:
        fields = file.read().split()
    return (int(fields[13]) + int(fields[14])) / os.sysconf("SC_CLK_TCK")


def time_internal_records(domains):
    """Returns the broker's time to publish and to replay, on an empty data folder."""
    def record(i):
        domain = DOMAINS[i % len(DOMAINS)]
        note = f"staff{i % 2_000}@{domain} signed in to web{i % 300}.eu.{domain} and read the report"
        return {"from": f"db{i % 5_000}.eu.{domain}", "note": note.ljust(80, ".")[:80]}

    count = 100_000
    shutil.rmtree("data")
    broker = start_broker(domains)
    try:
        began = processor_time(broker)
        publish([record(i) for i in range(count)])
        published = processor_time(broker)
        replay(Client("reviewer", "acme"), 1, count)
        times = published - began, processor_time(broker) - published
        print(f"{len(domains)} domains: {times[0]:.2f} s to publish, {times[1]:.2f} s to replay")
        if domains:
            check_largest(count + 1, SLOW_INTERNAL_VALUES, ".internal")
        return times
    finally:
        broker.kill()
        broker.wait()


def check_domains():
    """A hundred domains make publishing and replays take no more than about twice as long."""
    for without, with_domains in zip(time_internal_records([]), time_internal_records(DOMAINS)):
        assert with_domains <= 2.5 * without, "domains make the broker much slower"


def main():
    broker = start_broker()
    try:
        feed = check_load()
        path, stand_in = send_later_names()
        broker.kill()
        broker.wait()
        broker = start_broker()
        assert Client("team", "tess").ask(f"LOOKUP birch {stand_in}") == f"OK {json.dumps(path)}"
        again = watch("acme", 1)
        assert [again.read_record(number + 1) for number in range(len(feed))] == feed
        again.socket.shutdown(socket.SHUT_RDWR)

        check_largest(len(feed) + 3, SLOW_VALUES)
        check_replays()
        broker.terminate()
        assert broker.wait(10) == 0
    finally:
        broker.kill()

    check_domains()


main()
