#!/usr/bin/env python3
"""Fills a backlog of 4 GiB, lowers it to the default, and publishes while it shrinks.

It takes some minutes, and about 8 GB of memory and of disk. Run it from the project's top:

    stet build && slow/shrink.py tmp/main
"""
import json
import os
import socket
import subprocess
import sys
import tempfile
import time

PROGRAM = os.path.abspath(sys.argv[1])
LARGE_BACKLOG, DEFAULT_BACKLOG, ROW_OVERHEAD = 4 << 30, 64 << 20, 100
COUNT, RECORD = 14_316_000, '{"id":"' + "x" * 191 + '"}'
MAX_WAIT, MAX_SHRINK_TIME = 10, 600


def token(role):
    return f"token-of-{role}-0123456789"


class Broker:
    def __init__(self, **settings):
        with open("config.json", "w") as file:
            json.dump({"fields": {}, "reviewers": {"acme": {"id": "keep"}}, **settings}, file)

        environment = {
            **os.environ,
            "PUBLISHER_TOKENS": f"billing:{token('publisher')}",
            "REVIEWER_TOKENS": f"acme:{token('reviewer')}",
            "TEAM_TOKENS": "{}",
        }
        command = [PROGRAM, "--listen", "127.0.0.1:0", "--config", "config.json"]
        self.process = subprocess.Popen(command, env=environment, stdout=subprocess.PIPE)
        self.port = int(self.process.stdout.readline().rsplit(b":", 1)[1])

    def __enter__(self):
        return self

    def __exit__(self, *_):
        self.process.kill()
        self.process.wait()

    def connect(self, role, timeout=MAX_WAIT):
        connection = socket.create_connection(("127.0.0.1", self.port), timeout=timeout)
        client = connection.makefile("rw", encoding="utf-8", newline="\n")
        assert ask(client, f"AUTH {role} {token(role)}") == "OK"
        return client


def ask(client, line):
    client.write(f"{line}\n")
    client.flush()
    return client.readline().rstrip("\n")


def fill():
    with Broker(backlog_bytes=LARGE_BACKLOG) as broker:
        publisher, batch = broker.connect("publisher", timeout=120), 2_000
        for start in range(0, COUNT, batch):
            publisher.write(f"PUBLISH {RECORD}\n" * batch)
            publisher.flush()
            for number in range(start + 1, start + batch + 1):
                assert publisher.readline() == f"OK {number}\n"

        broker.process.terminate()
        assert broker.process.wait(120) == 0


def first_kept(broker):
    with broker.connect("reviewer") as reviewer:
        assert ask(reviewer, "WATCH 1") == "OK 1"
        word, _, rest = reviewer.readline().split(" ", 2)
        return int(rest) + 1 if word == "LOST" else 1


def first_that_fits(last):
    room = DEFAULT_BACKLOG - (last - COUNT) * (len("{}") + ROW_OVERHEAD)
    return COUNT + 1 - room // (len(RECORD) + ROW_OVERHEAD)


def publish_until(broker, last, is_done):
    """Returns the number of the last record."""
    publisher, began, longest = broker.connect("publisher"), time.monotonic(), 0
    while True:
        sent, last = time.monotonic(), last + 1
        assert ask(publisher, "PUBLISH {}") == f"OK {last}"
        longest = max(longest, time.monotonic() - sent)
        if is_done(last):
            print(f"{time.monotonic() - began:.0f} s, and at most {longest:.2f} s for an OK")
            return last

        assert time.monotonic() - began < MAX_SHRINK_TIME, "the backlog doesn't shrink"
        time.sleep(0.2)


def main():
    fill()
    with Broker() as broker:  # This one is killed partway.
        last = publish_until(broker, COUNT, lambda _: first_kept(broker) > COUNT // 4)

    with Broker() as broker:
        last = publish_until(broker, last, lambda last: first_kept(broker) >= first_that_fits(last))
        reviewer, first = broker.connect("reviewer"), first_that_fits(last)
        assert ask(reviewer, "WATCH 1") == "OK 1"
        assert reviewer.readline() == f"LOST 1 {first - 1}\n"
        for number in range(first, last + 1):
            assert reviewer.readline() == f"RECORD {number} {RECORD if number <= COUNT else '{}'}\n"


with tempfile.TemporaryDirectory() as folder:
    os.chdir(folder)
    main()
