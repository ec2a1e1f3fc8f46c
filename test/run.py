#!/usr/bin/env python3
"""Runs the built server: a kill, a web page's request, and the largest weeks that it allows."""
import os
import socket
import subprocess
import time
from datetime import date, timedelta

PORT = int(os.environ["PORT"])


def start(folder="data"):
    server = subprocess.Popen(
        [os.environ["PROGRAM"], "--port", str(PORT), "--data", folder], stdout=subprocess.PIPE
    )
    assert server.stdout.readline().startswith(b"listening on")
    return server, socket.create_connection(("127.0.0.1", PORT), 60).makefile("rw", encoding="utf8")


def send(line, ending="OK"):
    """Expects the reply's last line to begin with `ending`, and returns all of its lines."""
    console.write(line + "\n")
    console.flush()
    reply = [console.readline()]
    while reply[-1].startswith(" "):
        reply.append(console.readline())
    assert reply[-1].startswith(ending), (line, reply[-1])
    return reply


def timed(line, ending="OK"):
    began = time.monotonic()
    reply = send(line, ending)
    print(f"{time.monotonic() - began:.2f} s for {line}")
    return reply


def move_last_turn(day):
    """The week's start has no valve or no water for it, but its own hours have both."""
    turns = [line for line in send("PLAN") if line.startswith("  s")]
    sector, _, last_day, hours = turns[-1].split()[:4]
    start = f"{last_day} {hours[:5]}"
    timed(f"MOVE {sector} {start} TO {day} 06:00", "ERR bad")
    timed(f"MOVE {sector} {start} TO {start}")
    assert send("CHANGES") == ["OK 0 sectors\n"]


def largest_week(day, longest, level, inflow, least_turns):
    send(f"LONGEST {longest}")
    draft = timed(f"DRAFT {day} {level} {inflow}")[-1].split()[-1]
    timed(f"APPROVE {draft}")
    assert int(timed("PLAN")[-1].split()[1]) >= least_turns
    move_last_turn(day)
    assert "revised" not in timed(f"NOW {day} 06:00")[0]
    turn = timed(f"OPEN s0 {day} 06:01")[-1].split()[-1]
    timed(f"CLOSE s0 {day} 06:30")
    timed(f"DRY {turn} 1")
    timed("NOTICE")
    timed("CHANGES")
    timed("POST")

    # Posted turns lose their water, get it back, and then half of them are missed.
    timed(f"READING 0 {inflow // 2} {day} 06:30")
    timed(f"READING {level} {inflow} {day} 06:30")
    timed(f"NOW {date.fromisoformat(day) + timedelta(3)} 18:01")
    timed("CHANGES")
    timed(f"NOW {day} 06:30")
    timed("REPLAN")
    assert send("CHANGES") == ["OK 0 sectors\n"]
    timed(f"FINISH {day}")


server, console = start()
try:
    send("TANK 1000000000 1000")
    send("VALVES 16")
    for number in range(200):
        send(f"SECTOR s{number} {100_000 - number} {5_000 + number} 0")
    for number in range(200):
        send(f"CLASH s{number} s{(number + 1) % 200}")

    largest_week("2027-01-11", 15, 1_000_000_000, 100_000, 10_000)
    largest_week("2027-01-18", 720, 1_000_000_000, 100_000, 200)

    # The week's inflow is 40 million liters, and the longest turn takes 3.6 million.
    send("TANK 1000000 1000")
    largest_week("2027-01-25", 720, 0, 4_000, 11)

    # Only a tank that can't hold the last night's inflow has turns right up to the week's end.
    send("TANK 40000000 1000")
    largest_week("2027-02-01", 15, 40_000_000, 100_000, 10_752)

    # The longest search for an empty tank: a valve is left open until the last time allowed.
    timed("REOPEN 2027-02-01")
    send("READING 11400000 4001 2027-02-01 07:00")
    send("OPEN s1 2027-02-01 07:00")
    assert "may have been empty from Tue 2027-02-09" in timed("CLOSE s1 2027-02-09 06:00")[0]

    # What was confirmed survives a kill.
    before = send("NOTICE") + send("CHANGES")
    server.kill()
    server.wait()
    server, console = start()
    assert send("NOTICE") + send("CHANGES") == before

    # MOVE is also one of HTTP's methods, but it may be an operator's first word.
    console = socket.create_connection(("127.0.0.1", PORT), 60).makefile("rw", encoding="utf8")
    send("MOVE s0 2027-02-01 06:00 TO 2027-02-01 07:00", "ERR missing")

    # A web page can post to a local port, but its body isn't run as commands.
    with socket.create_connection(("127.0.0.1", PORT), 60) as browser:
        browser.sendall(b"POST / HTTP/1.1\r\nHost: a\r\n\r\nVALVES 1\n")
        try:
            while browser.recv(4096):
                pass
        except ConnectionResetError:
            pass
    assert "16 at a time" in send("SECTORS")[1]

    server.terminate()
    assert server.wait(20) == 0

    # The longest search for a share. One sector is 900,000 L ahead, so it picks last, when there's
    # too little water to fill its pipes. Each share that's tried is a week of up to 10,000 turns.
    server, console = start("skimped")
    for line in ["TANK 1000000000 1000", "VALVES 16", "LONGEST 15", "SECTOR last 1 100000 240"]:
        send(line)
    for number in range(199):
        send(f"SECTOR s{number} 1 {1_200 + number % 7} 0")
    send("DRAFT 2027-01-04 0 0 0")
    send("APPROVE 1")
    send("OPEN last 2027-01-04 06:00")
    send("CLOSE last 2027-01-04 10:09")
    send("FINISH 2027-01-04")
    assert ": 900000 L per household" in timed("DRAFT 2027-01-11 185000000 0")[0]
finally:
    server.kill()
