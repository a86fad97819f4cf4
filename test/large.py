#!/usr/bin/env python3
"""A large collection and a long recording, through each command of the built program.

The collection's journal is written here, which also checks the format that README.md gives.
"""
import hashlib
import json
import os
import subprocess
import sys
import time

RECORDINGS = int(sys.argv[1]) if len(sys.argv) > 1 else 1000
LONG_MEGABYTES = int(sys.argv[2]) if len(sys.argv) > 2 else 100
DRIVES = ["school", "hall", "archive"]


def stories(*arguments):
    started = time.monotonic()
    done = subprocess.run([os.environ["PROGRAM"], *arguments], capture_output=True, text=True)
    assert done.returncode == 0, (arguments, done.stderr, done.stdout[:500])
    print(f"{time.monotonic() - started:6.2f} s  {' '.join(arguments)}")
    return done.stdout


def line(fact, replaces=()):
    body = json.dumps({"at": "2027-01-07T00:00:00Z", "fact": fact, "replaces": replaces})
    return f"{hashlib.sha256(body.encode()).hexdigest()[:32]} {body}\n"


def counts():
    return [len(os.listdir(f"{drive}/recordings")) for drive in DRIVES]


stories("init", "school", "--place", "school", "--space", "1T")
for drive in DRIVES[1:]:
    stories("join", drive, "--from", "school", "--place", drive, "--space", "1T")

os.makedirs("school/recordings", exist_ok=True)
wishes = {}
with open("school/journal", "a") as journal:
    for number in range(RECORDINGS):
        sound = f"story {number}".ljust(1000).encode()
        name = hashlib.sha256(sound).hexdigest()
        with open(f"school/recordings/{name}", "wb") as file:
            file.write(sound)
        details = {"id": name, "title": f"Story {number}", "storyteller": "Aana", "size": 1000}
        wishes[name] = line({"wish": {"recording": name, "places": DRIVES}})
        journal.write(wishes[name])
        journal.write(line({"recording": details}))

stories("meet", "school", "hall")
stories("space", "school", "0")
assert "help make room" in stories("status", "school")
stories("meet", *DRIVES)
assert counts() == [0, RECORDINGS, RECORDINGS]
assert len(stories("list", "hall").splitlines()) == RECORDINGS + 1

# Every recording is withdrawn from the school, which no longer has any.
with open("hall/journal", "a") as journal:
    for name, wish in wishes.items():
        journal.write(line({"wish": {"recording": name, "places": DRIVES[1:]}}, [wish[:32]]))
assert stories("meet", "hall").count("waiting for archive") == RECORDINGS
assert f"to confirm {RECORDINGS:,} withdrawals" in stories("status", "hall")
assert "Unfinished" not in stories("meet", "hall", "archive")

# One limit leaves them all with no place, another moves them, and a lift lets them spread again.
assert f"({RECORDINGS:,} known)" in stories("limit", "hall", "Aana", "school")
assert stories("meet", *DRIVES).count("once a place is allowed") == RECORDINGS
stories("limit", "hall", "Aana", "hall")
assert f"to confirm {RECORDINGS + 1:,} withdrawals" in stories("meet", "hall")
assert "Aana  hall  finished" in stories("meet", *DRIVES)
assert counts() == [0, RECORDINGS, 0]
assert len(stories("list", "hall", "--storyteller", "aana").splitlines()) == RECORDINGS + 1
stories("limit", "hall", "Aana", "--lift")
stories("meet", *DRIVES)

with open("long.wav", "wb") as file:
    for _ in range(LONG_MEGABYTES):
        file.write(os.urandom(1_000_000))
stories("add", "hall", "long.wav", "--title", "Long", "--storyteller", "Aana",
        "--allow", "hall", "--allow", "archive")
stories("meet", *DRIVES, "--verify")
stories("get", "archive", "Long", "again.wav")
subprocess.run(["cmp", "long.wav", "again.wav"], check=True)
stories("withdraw", "archive", "Long")
assert "Unfinished" not in stories("meet", *DRIVES)
assert counts() == [0, RECORDINGS, RECORDINGS]

# The hall's drive dies with every recording on it, and is replaced. Then it turns up after all.
stories("lost", "archive", "hall")
assert stories("retire", "archive", "hall") == "hall is retired.\n"
assert "(lost)" not in stories("list", "archive")
assert stories("status", "archive").count("1 of 2") == RECORDINGS
stories("join", "new", "--from", "archive", "--place", "hall", "--space", "1T")
assert stories("meet", "archive", "new").count("from archive to hall") == RECORDINGS
assert stories("meet", "archive", "hall").count("at hall") == 2
assert stories("list", "archive").count("hall (") == 2 * RECORDINGS
assert counts() == [0, RECORDINGS, RECORDINGS]

# The archive's label is damaged, and is replaced as README.md says.
with open("archive/journal") as journal:
    moved = journal.read().replace("project", "prXject", 1)
os.remove("archive/journal")
stories("join", "archive", "--from", "school", "--name", "vault", "--place", "archive", "--space", "1T")
with open("archive/journal", "a") as journal:
    journal.write(moved)
stories("meet", "archive", "school", "--accept-damage")
assert stories("list", "school").count("vault") == RECORDINGS
