#!/usr/bin/env python3
"""A small client, for trying the server by hand. It takes its secret from clients.json beside it.

client.py HOST:PORT ID post SUBSCRIBER BIT...
client.py HOST:PORT ID subscribe | ack SEQUENCE BIT... | overdue
client.py HOST:PORT ID mask BIT... [for SECONDS] | unmask BIT...
"""
import contextlib
import json
import pathlib
import socket
import struct
import sys
import time

BODY = struct.Struct(">BBIQQQ")
KINDS = {"subscribe": 1, "post": 2, "ack": 3, "mask": 4, "unmask": 5, "overdue": 6}
REPLY, NOTICE, REPORT = 129, 130, 131
OUTCOMES = ["accepted", "try_again", "forbidden", "unknown_subscriber", "old_counter", "future_sequence"]
WORD = 2**64 - 1


def siphash(key, data):
    k0, k1 = struct.unpack("<QQ", key)
    v = [k0 ^ 0x736F6D6570736575, k1 ^ 0x646F72616E646F6D, k0 ^ 0x6C7967656E657261, k1 ^ 0x7465646279746573]

    def rotate(x, n):
        return (x << n | x >> 64 - n) & WORD

    def rounds(count):
        for a, b, n in [(0, 1, 13), (2, 3, 16), (2, 1, 17), (0, 3, 21)] * count:
            v[a] = (v[a] + v[b]) & WORD
            v[b] = rotate(v[b], n) ^ v[a]
            if b == 1:
                v[a] = rotate(v[a], 32)

    padded = data + bytes(7 - len(data) % 8) + bytes([len(data) % 256])
    for (word,) in struct.iter_unpack("<Q", padded):
        v[3] ^= word
        rounds(2)
        v[0] ^= word
    v[2] ^= 0xFF
    rounds(4)
    return v[0] ^ v[1] ^ v[2] ^ v[3]


# The example in the SipHash paper.
assert siphash(bytes(range(16)), bytes(range(15))) == 0xA129CA6149BE45E5


def tagged(secret, body):
    return body + siphash(secret, body).to_bytes(8, "big")


def listen(server, secret):
    """For two seconds, yields the kind and the words of each datagram whose tag matches."""
    deadline = time.monotonic() + 2
    while True:
        left = deadline - time.monotonic()
        if left <= 0:
            return
        server.settimeout(left)
        try:
            datagram = server.recv(1024)
        except OSError:  # The time is up, or the network has reported a lost datagram.
            continue
        body = datagram[: BODY.size]
        if len(body) == BODY.size and datagram == tagged(secret, body):
            _, kind, _, *words = BODY.unpack(body)
            yield kind, words


def ask(server, secret, request):
    """Sends the same bytes until there's a final answer, and returns its last two words.

    If the request is refused, or five tries bring no final answer, this exits with the reason.
    """
    for _ in range(5):
        with contextlib.suppress(OSError):  # That's like any other lost datagram.
            server.send(request)
        for kind, (tag, *words) in listen(server, secret):
            if kind not in (REPLY, REPORT) or tag.to_bytes(8, "big") != request[BODY.size :]:
                continue
            if kind == REPORT or OUTCOMES[words[0]] == "accepted":
                return words
            if OUTCOMES[words[0]] != "try_again":
                sys.exit(OUTCOMES[words[0]])
    if request[1] == KINDS["overdue"]:  # A question has no effect.
        sys.exit("there was no final answer")
    sys.exit("there was no final answer, so the request may still take effect")


def numbers_in(bits):
    return [bit for bit in range(64) if bits >> bit & 1]


def list_overdue(send):
    lowest = 0
    while True:
        subscriber, bits = send(lowest, 0)
        if bits == 0:
            break
        print(f"subscriber {subscriber}, overdue {numbers_in(bits)}")
        lowest = subscriber + 1
    if lowest == 0:
        print("nothing is overdue")


def number(word, lowest, highest, message):
    """Returns the word's number, or exits with the message unless it's in that range."""
    with contextlib.suppress(ValueError):
        if word.isdecimal() and lowest <= int(word) <= highest:
            return int(word)
    sys.exit(message)


def read_id(word):
    return number(word, 0, 2**32 - 1, f"an id is from 0 to {2**32 - 1}")


def read_request(command, words):
    """Returns the request's second and third words."""
    subject = 0
    if (command in ("subscribe", "overdue") and words) or (command in ("post", "ack") and not words):
        sys.exit(__doc__)
    if command == "post":
        subject, words = read_id(words[0]), words[1:]
    elif command == "ack":
        subject, words = number(words[0], 0, WORD, f"a sequence is from 0 to {WORD}"), words[1:]
    elif command == "mask" and words[-2:-1] == ["for"]:
        subject, words = number(words[-1], 1, 86400, "a limit is from 1 to 86400 seconds"), words[:-2]
    if "for" in words:
        sys.exit(__doc__)
    bits = {number(word, 0, 63, "a bit is from 0 to 63") for word in words}
    return subject, sum(1 << bit for bit in bits)


def read_secret(client):
    path = pathlib.Path(__file__).with_name("clients.json")
    try:
        listed = json.loads(path.read_text())
        secrets = {entry["id"]: bytes.fromhex(entry["secret"]) for entry in listed["subscribers"] + listed["publishers"]}
    except (OSError, ValueError, KeyError, TypeError):
        sys.exit(f"can't read a list of clients from {path}")
    if len(secrets.get(client, b"")) != 16:
        sys.exit(f"client {client} isn't listed in {path} with a secret of 32 hex digits")
    return secrets[client]


def connect(address):
    host, colon, port = address.rpartition(":")
    message = "the server's address is HOST:PORT, with a port from 1 to 65535"
    if not colon:
        sys.exit(message)
    port = number(port, 1, 65535, message)
    is_ipv6 = host.startswith("[") and host.endswith("]")
    try:
        server = socket.socket(socket.AF_INET6 if is_ipv6 else socket.AF_INET, socket.SOCK_DGRAM)
        server.connect((host[1:-1] if is_ipv6 else host, port))
    except (OSError, TypeError) as error:  # It's a TypeError if the name can't be encoded.
        sys.exit(f"can't reach {address}: {error}")
    return server


def describe_notice(server, secret):
    """Returns None if none comes, as when the subscriber's notices go to a fixed address."""
    for kind, (sequence, shown, masked) in listen(server, secret):
        if kind == NOTICE:
            return f"sequence {sequence}, pending {numbers_in(shown)}, masked {numbers_in(masked)}"
    return None


def main():
    if len(sys.argv) < 4 or sys.argv[3] not in KINDS:
        sys.exit(__doc__)
    address, client, command, *rest = sys.argv[1:]
    client = read_id(client)
    subject, bits = read_request(command, rest)
    secret = read_secret(client)
    server = connect(address)

    def send(second_word, third_word):
        # The time makes a counter that keeps rising from one run to the next.
        body = BODY.pack(1, KINDS[command], client, time.time_ns(), second_word, third_word)
        return ask(server, secret, tagged(secret, body))

    if command == "overdue":
        return list_overdue(send)
    send(subject, bits)
    if command == "post":
        print("accepted")
    else:
        print(describe_notice(server, secret) or "accepted")


if __name__ == "__main__":
    main()
