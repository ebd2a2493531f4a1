#!/usr/bin/env python3
"""Runs the demo client against a stand-in for the server, which answers as each test says."""
import concurrent.futures
import dataclasses
import pathlib
import runpy
import socket
import subprocess
import sys
import time

CLIENT = pathlib.Path(__file__).resolve().parent.parent / "demo" / "client.py"

# demo.sh checks the client's tags against the real server's.
client = runpy.run_path(str(CLIENT))
BODY, tagged = client["BODY"], client["tagged"]
SECRETS = {1: range(0, 16), 2: range(32, 48), 9: range(144, 160), 100: range(16, 32)}
OUTCOMES = ["accepted", "try_again", "forbidden", "unknown_subscriber", "old_counter", "future_sequence"]


@dataclasses.dataclass
class Run:
    code: int
    printed: str
    sent: list
    times: list


def datagram_for(request, answer):
    sender = int.from_bytes(request[2:6], "big")
    tag = int.from_bytes(request[30:], "big")
    if answer == "forgery":
        return BODY.pack(1, 129, sender, tag, 0, 0) + bytes(8)
    if answer == "notice":
        body = BODY.pack(1, 130, sender, 1, 0, 1 << 5 | 1 << 7)
    elif answer == "stray_reply":
        body = BODY.pack(1, 129, sender, tag ^ 1, 0, 0)
    else:
        body = BODY.pack(1, 129, sender, tag, OUTCOMES.index(answer), 0)
    return tagged(bytes(SECRETS[sender]), body)


def run(arguments, answers=(), address="127.0.0.1:{port}"):
    """Each of `answers` names the datagrams that are sent back for one of the client's."""
    with socket.socket(type=socket.SOCK_DGRAM) as server:
        server.bind(("127.0.0.1", 0))
        server.settimeout(0.05)
        address = address.format(port=server.getsockname()[1])
        command = [sys.executable, CLIENT, address, *arguments.split()]
        process = subprocess.Popen(command, stdout=subprocess.PIPE, stderr=subprocess.STDOUT, text=True)
        sent, times, answers = [], [], iter(answers)
        while True:
            code = process.poll()
            try:
                request, peer = server.recvfrom(1024)
            except socket.timeout:
                if code is None:
                    continue
                return Run(code, process.communicate()[0].strip(), sent, times)
            sent.append(request)
            times.append(time.monotonic())
            for answer in next(answers, "").split():
                server.sendto(datagram_for(request, answer), peer)


def expect(arguments, answers, sends, code, printed):
    ran = run(arguments, answers)
    assert (len(ran.sent), ran.code, ran.printed) == (sends, code, printed), (arguments, answers, ran)
    assert len(set(ran.sent)) == 1, ran
    assert all(later - earlier >= 1 for earlier, later in zip(ran.times, ran.times[1:])), ran


def expect_nothing_sent(arguments, message, address="127.0.0.1:{port}"):
    ran = run(arguments, ["accepted"], address)
    assert (ran.sent, ran.code) == ([], 1), (arguments, address, ran)
    assert message in ran.printed and "Traceback" not in ran.printed, (arguments, address, ran)


UNSURE = "there was no final answer, so the request may still take effect"

TESTS = [
    (expect, "100 post 1 3", ["try_again", "try_again", "accepted"], 3, 0, "accepted"),
    (expect, "100 post 1 3", ["try_again"] * 5, 5, 1, UNSURE),
    (expect, "100 post 1 3", [], 5, 1, UNSURE),
    (expect, "100 post 1 3", ["forbidden"], 1, 1, "forbidden"),
    (expect, "9 overdue", [], 5, 1, "there was no final answer"),
]

# It goes on until a final answer, whichever that is and whatever came before, and no longer.
NOT_FINAL = ["try_again", "", "try_again " * 6, "forgery stray_reply notice"]
for outcome in OUTCOMES:
    if outcome != "try_again":
        for earlier in range(5):
            answers = NOT_FINAL[:earlier] + [outcome]
            TESTS.append((expect, "100 post 1 3", answers, earlier + 1, int(outcome != "accepted"), outcome))
for arguments in ["1 mask 5", "1 unmask 5", "1 ack 1 5", "1 subscribe"]:
    TESTS.append((expect, arguments, NOT_FINAL, 5, 1, UNSURE))

    # What was accepted ends with 0, whether or not a notice follows.
    TESTS.append((expect, arguments, ["accepted notice"], 1, 0, "sequence 1, pending [], masked [5, 7]"))
    TESTS.append((expect, arguments, ["accepted"], 1, 0, "accepted"))
    TESTS.append((expect, arguments, ["accepted try_again forgery"], 1, 0, "accepted"))

# Each place that takes a number takes its highest one, and refuses anything else with a message.
for arguments, highest, message in [
    ("2 mask {}", 63, "a bit is"),
    ("2 unmask 1 {}", 63, "a bit is"),
    ("2 ack 1 {}", 63, "a bit is"),
    ("100 post 1 {}", 63, "a bit is"),
    ("2 ack {} 1", 2**64 - 1, "a sequence is"),
    ("100 post {} 1", 2**32 - 1, "an id is"),
    ("2 mask 1 for {}", 86400, "a limit is"),
]:
    TESTS.append((expect, arguments.format(highest), ["accepted"], 1, 0, "accepted"))
    for bad in [highest + 1, -1, "x", "1.5", "²", "9" * 5000]:
        TESTS.append((expect_nothing_sent, arguments.format(bad), message))
for arguments in ["2", "2 poke", "2 ack", "100 post", "2 subscribe 1", "9 overdue 1", "2 mask 1 for", "2 unmask 1 for 5"]:
    TESTS.append((expect_nothing_sent, arguments, "client.py HOST:PORT"))
TESTS.append((expect_nothing_sent, "77 subscribe", "client 77 isn't listed"))
TESTS.append((expect_nothing_sent, "x subscribe", "an id is"))
for address in ["", "127.0.0.1", "{port}", "127.0.0.1:", "127.0.0.1:x", "127.0.0.1:0", "127.0.0.1:65536", "[::1]"]:
    TESTS.append((expect_nothing_sent, "2 subscribe", "HOST:PORT", address))
for address in ["[::1::]:{port}", "::1:{port}", "é..:{port}"]:
    TESTS.append((expect_nothing_sent, "2 subscribe", "can't reach", address))

# Nothing listens there. Whether that's "can't reach" or "no final answer" depends on the machine.
TESTS.append((expect_nothing_sent, "2 subscribe", "", "[::1]:{port}"))

# They spend their time waiting, so they run side by side.
with concurrent.futures.ThreadPoolExecutor(16) as pool:
    for test in [pool.submit(*test) for test in TESTS]:
        test.result()
