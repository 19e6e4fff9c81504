#!/usr/bin/env python3
"""Drives the built relay over real sockets. The test runner sets PROGRAM and PORT."""
import contextlib
import os
import resource
import socket
import subprocess
import threading
import time

PORT = int(os.environ["PORT"])


@contextlib.contextmanager
def running_server():
    command = [os.environ["PROGRAM"], "--listen", f"127.0.0.1:{PORT}"]
    with subprocess.Popen(command, stdout=subprocess.PIPE, text=True) as server:
        try:
            assert server.stdout.readline() == f"listening on 127.0.0.1:{PORT}\n"
            yield server
        finally:
            server.kill()


class Client:
    def __init__(self):
        self.socket = socket.create_connection(("127.0.0.1", PORT), timeout=60)
        self.lines = self.socket.makefile("rb")

    def send(self, line):
        self.socket.sendall(line.encode() + b"\n")

    def read(self):
        return self.lines.readline().decode().removesuffix("\n")

    def expect(self, *lines):
        for line in lines:
            got = self.read()
            assert got == line, f"expected {line[:200]!r}, got {got[:200]!r}"

    def read_through(self, is_last):
        """Returns the lines up to and including the first that passes the test."""
        lines = []
        while not is_last(line := self.read()):
            assert line, f"the connection closed after {lines[-1:]}"
            lines.append(line)
        return lines + [line]

    def read_until(self, last):
        """Returns the lines that come before that one. The end of the connection reads as ""."""
        return self.read_through(lambda line: line == last)[:-1]

    def close(self):
        self.lines.close()
        self.socket.close()


def dial_in(role, name, details):
    client = Client()
    client.send(f"{role} {name} {details}")
    client.expect(f"OK {name}")
    return client


def dial_in_pair():
    """Ivo and Mia, who join English and French by way of Spanish."""
    return dial_in("INTERPRETER", "ivo", "en>es es>en"), dial_in("INTERPRETER", "mia", "es>fr fr>es")


def dial_in_useless_crowd(count):
    """Each offers both halves of ten chains from English to French, which nobody else shares."""
    return [
        dial_in("INTERPRETER", f"solo-{i}", " ".join(f"en>x{i}-{j} x{i}-{j}>fr" for j in range(10)))
        for i in range(count)
    ]


def connect(dialer_name, dialer_language, dialed_name, dialed_language):
    """Returns both callers, the call's number and its record's key."""
    dialer = dial_in("CALLER", dialer_name, dialer_language)
    dialed = dial_in("CALLER", dialed_name, dialed_language)
    dialer.send(f"CALL {dialed_name}")
    number = dialer.read().removeprefix("OK ")
    dialed.expect(f"RING {dialer_name} {dialer_language}")
    dialed.send(f"ANSWER {dialer_name}")
    dialed.expect("OK")
    key = dialer.read().split()[-1]
    dialed.expect(f"CONNECTED {number} {dialer_name} {dialer_language} {key}")
    if dialer_language != dialed_language:
        for caller in (dialer, dialer, dialed, dialed):
            assert caller.read().startswith("CHAIN")
    return dialer, dialed, number, key


def longest_text(label):
    return label.ljust(2000, "x")


def longest_translation(label):
    return label.ljust(8000, "x")


def request(client, verb, call, speaker, numbers):
    """Sends the longest text for each of these lines, and skips any notices before the reply."""
    text = longest_translation("") if verb == "RENDER" else longest_text("")
    for n in numbers:
        is_new_line = verb in ("SAY", "VERBATIM")
        client.send(f"{verb} {text}" if is_new_line else f"{verb} {call}/{speaker}/{n} {text}")
        reply = client.read_through(lambda line: line.startswith(("OK", "ERR")))[-1]
        assert reply.startswith("OK"), reply


def get_pass(caller):
    caller.send("PASS")
    return caller.read().removeprefix("OK ")


def rejoin(caller_pass, last_read):
    client = Client()
    client.send(f"REJOIN {caller_pass} {last_read}")
    return client


def replace_with_a_full_backlog(server):
    """The largest resend, and a record of many pages that outlasts a kill."""
    ivo = dial_in("INTERPRETER", "ivo", "en>fr fr>en")
    ann, bo, call, key = connect("ann", "en", "bo", "fr")
    entries = []
    for round_number in range(10):
        numbers = range(50 * round_number + 1, 50 * round_number + 51)
        for n in numbers:
            ann.send(f"SAY {longest_text(f'en{n}')}")
            ann.expect(f"OK {call}/ann/{n}")
            entries.append(f"{call}/ann/{n} said ann en {longest_text(f'en{n}')}")
        ann.send("SAY one too many")
        assert ann.read().startswith("ERR backlog")

        ivo.close()
        name = f"ivo-{round_number}"
        ivo = dial_in("INTERPRETER", name, "en>fr fr>en")
        ivo.expect(f"ASSIGNED {call} ann en>fr")
        ivo.expect(*(f"TRANSLATE {call}/ann/{n} en>fr {longest_text(f'en{n}')}" for n in numbers))
        ivo.expect(f"ASSIGNED {call} bo fr>en")
        for caller in (ann, bo):
            caller.expect("CHAIN ann en>fr:?", "CHAIN bo fr>en:?")
            caller.expect(f"CHAIN ann en>fr:{name}", f"CHAIN bo fr>en:{name}")

        for n in numbers:
            ivo.send(f"RENDER {call}/ann/{n} {longest_translation(f'fr{n}')}")
            ivo.expect("OK")
            bo.expect(f"LINE {call}/ann/{n} {longest_translation(f'fr{n}')}")
            ann.expect(f"DELIVERED {call}/ann/{n}")
            entries.append(f"{call}/ann/{n} rendered {name} fr {longest_translation(f'fr{n}')}")

    server.kill()
    server.wait()
    with running_server():
        reader = dial_in("CALLER", "cy", "de")
        reader.send(f"RECORD {key}")
        reader.expect(f"OK {call} ann en bo fr")
        for entry in entries:
            kind, line, _time, rest = reader.read().split(" ", 3)
            assert (kind, f"{line} {rest}") == ("ENTRY", entry)
        reader.expect("END")


def leave_the_largest_call(_server):
    """A departure is one change to the store, which mustn't refuse it however much the call holds."""
    ivo, mia = dial_in_pair()
    ann, bo, call, _ = connect("ann", "en", "bo", "fr")
    text = longest_text("")

    # Each direction has 50 half-translated lines, and 20 open questions at each of its steps.
    asked, waiting = range(1, 21), range(21, 71)
    for name, speaker, first, second, listener in [("ann", ann, ivo, mia, bo), ("bo", bo, mia, ivo, ann)]:
        for client, verb in [(speaker, "SAY"), (first, "RENDER"), (second, "RENDER")]:
            request(client, verb, call, name, asked)
        request(speaker, "SAY", call, name, waiting)
        request(first, "RENDER", call, name, waiting)
        for client in (first, second, listener):
            request(client, "ASK", call, name, asked)

    zoe = dial_in("INTERPRETER", "zoe", "es>fr fr>es")
    mia.close()
    for name, direction, lines in [("ann", "es>fr", waiting), ("bo", "fr>es", [])]:
        zoe.expect(f"ASSIGNED {call} {name} {direction}")
        zoe.expect(*(f"TRANSLATE {call}/{name}/{n} {direction} {longest_translation('')}" for n in lines))
        for kind in ("QUESTION", "ASKED"):
            zoe.expect(*(f"{kind} {call}/{name}/{n} {text}" for n in asked))

    ann.close()
    zoe.expect(f"ENDED {call} ann")
    lost = [f"UNDELIVERED {call}/{name}/{n}" for name in ("ann", "bo") for n in waiting]
    assert bo.read_through(lambda line: line.startswith("UNDELIVERED"))[-1] == lost[0]
    bo.expect(*lost[1:], f"ENDED {call} ann")


def take_over_the_largest_backlog(_server):
    """One ASK saves its entry, searches a full relay, and resends all that a direction can hold."""
    ivo, mia = dial_in_pair()
    ann, bo, call, _ = connect("ann", "en", "bo", "fr")
    text = longest_text("")

    asked, waiting = range(1, 21), range(21, 71)
    for client, verb in [(ann, "SAY"), (ivo, "RENDER"), (mia, "RENDER"), (bo, "ASK"), (ivo, "ASK")]:
        request(client, verb, call, "ann", asked)
    for client, verb in [(ann, "SAY"), (ivo, "RENDER")]:
        request(client, verb, call, "ann", waiting)

    crowd = dial_in_useless_crowd(995)
    zoe = dial_in("INTERPRETER", "zoe", "en>fr")
    request(mia, "ASK", call, "ann", waiting[1:20])
    ivo.close()
    mia.expect("CHAIN ann en>es:? es>fr:mia", "CHAIN bo fr>es:mia es>en:?")

    began = time.monotonic()
    mia.send(f"ASK {call}/ann/{waiting[0]} {text}")
    mia.expect("OK", f"RELEASED {call} ann")
    zoe.expect(f"ASSIGNED {call} ann en>fr")
    zoe.expect(*(f"TRANSLATE {call}/ann/{n} en>fr {text}" for n in waiting))
    for kind in ("QUESTION", "ASKED"):
        zoe.expect(*(f"{kind} {call}/ann/{n} {text}" for n in asked))
    print(f"the largest takeover: {time.monotonic() - began:.2f} s")
    for client in (zoe, crowd[0]):
        client.send("PING")
        client.expect("OK")


def talk_on_many_calls(_server):
    """As many people as fit are on calls through two interpreters, all talking at once."""
    calls = []
    for i in range(250):
        first = dial_in("INTERPRETER", f"first-{i}", "en>es es>en")
        second = dial_in("INTERPRETER", f"second-{i}", "es>fr fr>es")
        speaker, listener, number, _ = connect(f"en-{i}", "en", f"fr-{i}", "fr")
        first.expect(f"ASSIGNED {number} en-{i} en>es", f"ASSIGNED {number} fr-{i} es>en")
        second.expect(f"ASSIGNED {number} en-{i} es>fr", f"ASSIGNED {number} fr-{i} fr>es")
        calls.append((speaker, first, second, listener, f"{number}/en-{i}"))
    Client().expect("BYE full")

    for n in range(1, 11):
        for speaker, _, _, _, stream in calls:
            speaker.send(f"SAY hello {stream}")
        for speaker, first, _, _, stream in calls:
            speaker.expect(f"OK {stream}/{n}")
            first.expect(f"TRANSLATE {stream}/{n} en>es hello {stream}")
            first.send(f"RENDER {stream}/{n} hola {stream}")
        for _, first, second, _, stream in calls:
            first.expect("OK")
            second.expect(f"TRANSLATE {stream}/{n} es>fr hola {stream}")
            second.send(f"RENDER {stream}/{n} salut {stream}")
        for speaker, _, second, listener, stream in calls:
            second.expect("OK")
            listener.expect(f"LINE {stream}/{n} salut {stream}")
            speaker.expect(f"DELIVERED {stream}/{n}")


def search_among_many_useless_interpreters(_server):
    """The slowest search: every call waits, and each pair of offers just fails to be a chain."""
    crowd = dial_in_useless_crowd(500)
    calls = [connect(f"en-{i}", "en", f"fr-{i}", "fr") for i in range(248)]
    calls.append(connect("cy", "de", "di", "it"))

    began = time.monotonic()
    ivo = dial_in("INTERPRETER", "ivo", "de>it it>de")
    ivo.expect(f"ASSIGNED {calls[-1][2]} cy de>it")
    print(f"the slowest search: {time.monotonic() - began:.1f} s")
    crowd[0].send("PING")
    crowd[0].expect("OK")


def drop_a_listener_who_stops_reading(_server):
    ann, bo, call, _ = connect("ann", "en", "bo", "en")
    spoken = 0
    for _ in range(80):  # This is more than the sockets' buffers and the outbox hold.
        for _ in range(100):
            ann.send(f"SAY {longest_text('')}")
        for _ in range(100):
            if (reply := ann.read()).startswith("ERR unreachable"):
                continue
            spoken += 1
            assert reply == f"OK {call}/ann/{spoken}", reply
            ann.expect(f"DELIVERED {call}/ann/{spoken}")

    bo.expect(*(f"LINE {call}/ann/{n} {longest_text('')}" for n in range(1, spoken + 1)))
    bo.expect("BYE too_slow")
    assert spoken >= 1000
    ann.expect(f"ENDED {call} bo")


def come_back_to_a_long_call(_server):
    """Far more lines than an outbox or the sockets hold, with all that can wait for an away caller."""
    ann, bo, call, key = connect("ann", "en", "bo", "en")
    ann_pass = get_pass(ann)
    text = longest_text("")
    delivered = 20_000

    def lines(numbers):
        return (f"LINE {call}/bo/{n} {longest_text(str(n))}" for n in numbers)

    for first in range(1, delivered, 100):
        numbers = range(first, first + 100)
        bo.send("\n".join(f"SAY {longest_text(str(n))}" for n in numbers))
        ann.expect(*lines(numbers))
        assert sum(bo.read().startswith("OK") for _ in range(200)) == 100

    asked, held = range(1, 21), range(delivered + 1, delivered + 51)
    request(ann, "SAY", call, "ann", asked)
    request(ann, "ASK", call, "bo", asked)
    ann.close()
    bo.read_until(f"AWAY {call} ann")
    request(bo, "ASK", call, "ann", asked)
    request(bo, "EXPLAIN", call, "bo", asked)
    for n in held:
        bo.send(f"SAY {longest_text(str(n))}")
        bo.expect(f"OK {call}/bo/{n}")

    # The first new connection stalls, and is replaced partway through.
    opening = (f"OK {call} ann 20 20", f"CONNECTED {call} bo en {key}")
    stalled = rejoin(ann_pass, 0)
    stalled.expect(*opening, *lines(range(1, 8)))
    bo.expect(f"BACK {call} ann", *(f"DELIVERED {call}/bo/{n}" for n in held))

    began = time.monotonic()
    ann = rejoin(ann_pass, 7)
    ann.expect(*opening, *lines(range(8, held.stop)))
    ann.expect(*(f"EXPLANATION {call}/bo/{n} {text}" for n in asked))
    ann.expect(*(f"QUESTION {call}/ann/{n} {text}" for n in asked))
    print(f"the longest catching up: {time.monotonic() - began:.1f} s")

    goodbye = stalled.read_through(lambda line: not line.startswith("LINE"))[-1]
    assert (goodbye, stalled.read()) == ("BYE replaced", "")
    for client in (ann, bo):
        client.send("PING")
        client.expect("OK")


def come_back_all_at_once(_server):
    """One caller on each call of a full relay drops, and is spoken to while they're away."""
    calls = [connect(f"a-{i}", "en", f"b-{i}", "en") for i in range(500)]
    passes = [get_pass(dialer) for dialer, _, _, _ in calls]
    for dialer, _, _, _ in calls:
        dialer.close()
    for i, (_, dialed, call, _) in enumerate(calls):
        dialed.expect(f"AWAY {call} a-{i}")
        dialed.send("SAY hello")
    for i, (_, dialed, call, _) in enumerate(calls):
        dialed.expect(f"OK {call}/b-{i}/1")

    returned = [rejoin(caller_pass, 0) for caller_pass in passes]
    for i, (dialer, (_, dialed, call, key)) in enumerate(zip(returned, calls)):
        dialer.expect(f"OK {call} a-{i} 0 0", f"CONNECTED {call} b-{i} en {key}")
        dialer.expect(f"LINE {call}/b-{i}/1 hello")
        dialed.expect(f"BACK {call} a-{i}", f"DELIVERED {call}/b-{i}/1")


def release_the_most_verbatim_lines(_server):
    """One RENDER delivers all that can wait behind it, and lets another chain take over."""
    ivo, mia = dial_in_pair()
    ann, bo, call, _ = connect("ann", "en", "bo", "fr")
    bo_pass = get_pass(bo)
    text = longest_text("")

    asked, first, behind = range(1, 21), 21, range(22, 71)
    lines = [f"LINE {call}/ann/{n} {text}" for n in range(1, behind.stop)]
    lines[first - 1] = f"LINE {call}/ann/{first} {longest_translation('')}"
    for client, verb in [(ann, "VERBATIM"), (bo, "ASK"), (mia, "ASK"), (ivo, "ASK")]:
        request(client, verb, call, "ann", asked)
    request(ann, "SAY", call, "ann", [first])
    request(ann, "VERBATIM", call, "ann", behind)
    request(ivo, "RENDER", call, "ann", [first])
    zoe = dial_in("INTERPRETER", "zoe", "en>fr")
    ivo.close()
    for caller in (ann, bo):
        caller.expect("CHAIN ann en>es:? es>fr:mia", "CHAIN bo fr>es:mia es>en:?")

    began = time.monotonic()
    request(mia, "RENDER", call, "ann", [first])
    bo.expect(*lines[first - 1 :])
    ann.expect(*(f"DELIVERED {call}/ann/{n}" for n in (first, *behind)))
    zoe.expect(f"ASSIGNED {call} ann en>fr")
    for kind in ("QUESTION", "ASKED"):
        zoe.expect(*(f"{kind} {call}/ann/{n} {text}" for n in asked))
    print(f"the largest release: {time.monotonic() - began:.2f} s")

    bo = rejoin(bo_pass, 0)
    bo.expect(f"OK {call} bo 0 0")
    assert [bo.read().split()[0] for _ in range(3)] == ["CONNECTED", "CHAIN", "CHAIN"]
    bo.expect(*lines)


def send_the_longest_lines(_server):
    """More of the longest translations than fit on a page, and a request of 200 MB."""
    ivo = dial_in("INTERPRETER", "ivo", "en>fr fr>en")
    ann, bo, call, _ = connect("ann", "en", "bo", "fr")
    bo.send(f"SAY {'x' * 200_000_000} QUIT")
    assert bo.read().startswith("ERR too_long ")
    bo_pass = get_pass(bo)

    for numbers in (range(1, 51), range(51, 101), range(101, 111)):
        request(ann, "SAY", call, "ann", numbers)
        request(ivo, "RENDER", call, "ann", numbers)
    back = rejoin(bo_pass, 0)
    assert [back.read().split()[0] for _ in range(4)] == ["OK", "CONNECTED", "CHAIN", "CHAIN"]
    back.expect(*(f"LINE {call}/ann/{n} {longest_translation('')}" for n in range(1, 111)))


def end_calls_together(_server, count, lines, hang_up=False):
    """The only interpreter is given each call just before it ends."""
    ivo = dial_in("INTERPRETER", "ivo", "en>fr fr>en")
    calls = [connect(f"en-{i}", "en", f"fr-{i}", "fr") for i in range(count)]
    callers = [caller for call in calls for caller in call[:2]]
    for caller in callers:
        caller.send("SAY more\n" * lines + "PING")
    for caller in callers:
        assert len(caller.read_until("OK")) == lines
    cy, _di, call, _ = connect("cy", "en", "di", "fr")
    cy.send("SAY hello")
    cy.expect(f"OK {call}/cy/1")

    for dialer, _, _, _ in calls:
        if hang_up:
            dialer.send("HANGUP")
        else:
            dialer.close()
    ivo.read_until(f"ASSIGNED {call} cy en>fr")
    ivo.send("PING")
    ivo.expect(f"TRANSLATE {call}/cy/1 en>fr hello", f"ASSIGNED {call} di fr>en", "OK")


def lose_interpreters_together(_server, count):
    """Each is seated just before they leave."""
    ann, bo, call, _ = connect("ann", "en", "bo", "fr")
    ann.send("SAY hello")
    ann.expect(f"OK {call}/ann/1")
    crowd = [dial_in("INTERPRETER", f"i{i:03}", "en>fr fr>en") for i in range(count)]
    zoe = dial_in("INTERPRETER", "zoe", "en>fr fr>en")

    for interpreter in crowd:
        interpreter.close()
    for caller in (ann, bo):
        assert all(line.startswith("CHAIN") for line in caller.read_until("CHAIN ann en>fr:zoe"))
    zoe.send(f"RENDER {call}/ann/1 bonjour")
    bo.expect("CHAIN bo fr>en:zoe", f"LINE {call}/ann/1 bonjour")
    ann.expect("CHAIN bo fr>en:zoe", f"DELIVERED {call}/ann/1")


def shut_down_cleanly(server):
    ann = dial_in("CALLER", "ann", "en")
    server.terminate()
    ann.expect("BYE shutdown")
    assert server.wait(10) == 0


def shut_down_as_a_caller_sends(server):
    ann, bo, call, key = connect("ann", "en", "bo", "fr")
    ann.send("SAY hello")
    ann.expect(f"OK {call}/ann/1")
    heard = []
    listening = threading.Thread(target=lambda: heard.extend(ann.read_until("")))
    listening.start()

    threading.Timer(0.1, server.terminate).start()
    lines = []
    bo.send("VERBATIM 1")
    while (reply := bo.read()) != "BYE shutdown":
        lines.append(f"{call}/bo/{len(lines) + 1}")
        assert reply == f"OK {lines[-1]}", reply
        bo.expect(f"DELIVERED {lines[-1]}")
        bo.send("VERBATIM 1")
    listening.join()
    assert heard == [f"LINE {line} 1" for line in lines] + ["BYE shutdown"]
    assert server.wait(10) == 0

    with running_server():
        reader = dial_in("CALLER", "cy", "de")
        reader.send(f"RECORD {key}")
        assert [entry.split()[1] for entry in reader.read_until("END")[2:]] == lines


def fall_far_behind():
    """Bo has 900 of the longest lines to read, which is more than his connection holds."""
    ivo = dial_in("INTERPRETER", "ivo", "en>fr fr>en")
    ann, bo, call, _ = connect("ann", "en", "bo", "fr")
    bo_pass = get_pass(bo)
    for n in range(1, 901):
        request(ann, "SAY", call, "ann", [n])
        request(ivo, "RENDER", call, "ann", [n])
        ann.expect(f"DELIVERED {call}/ann/{n}")
    return (ann, ivo), bo, bo_pass, call


def shut_down_on_a_slow_reader(server, rejoins=False):
    """He takes twice as long as a client who doesn't read is given, and is still sending."""
    others, bo, bo_pass, call = fall_far_behind()
    reader = rejoin(bo_pass, 0) if rejoins else bo
    if rejoins:
        reader.read_until("CHAIN bo fr>en:ivo")

    server.terminate()
    for client in others:
        assert client.read_until("") == ["BYE shutdown"]
    for n in range(1, 901):
        reader.expect(f"LINE {call}/ann/{n} {longest_translation('')}")
        time.sleep(0.007)
        if n % 100 == 0:
            with contextlib.suppress(ConnectionError):  # His own system may have all the rest by now.
                reader.send("SAY too late")
    reader.expect("BYE shutdown")
    assert server.wait(10) == 0


def shut_down_on_a_stalled_reader(server):
    """Bo never reads. Di's lines fit in her connection, and she reads them afterward."""
    others, _bo, _, _ = fall_far_behind()
    cy, di, call, _ = connect("cy", "en", "di", "en")
    request(cy, "SAY", call, "cy", range(1, 151))
    server.terminate()
    assert server.wait(10) == 0
    di.expect(*(f"LINE {call}/cy/{n} {longest_text('')}" for n in range(1, 151)))
    for client in (*others, di):
        assert client.read_until("") == ["BYE shutdown"]


def run(check, **settings):
    began = time.monotonic()
    with running_server() as server:
        check(server, **settings)
    print(f"{check.__name__}: {time.monotonic() - began:.1f} s", flush=True)


def main():
    _, most_files = resource.getrlimit(resource.RLIMIT_NOFILE)
    resource.setrlimit(resource.RLIMIT_NOFILE, (min(most_files, 8192), most_files))
    for check in (
        replace_with_a_full_backlog,
        leave_the_largest_call,
        take_over_the_largest_backlog,
        talk_on_many_calls,
        search_among_many_useless_interpreters,
        drop_a_listener_who_stops_reading,
        come_back_to_a_long_call,
        come_back_all_at_once,
        release_the_most_verbatim_lines,
        send_the_longest_lines,
        shut_down_cleanly,
        shut_down_on_a_slow_reader,
        shut_down_on_a_stalled_reader,
        shut_down_as_a_caller_sends,
    ):
        run(check)
    run(shut_down_on_a_slow_reader, rejoins=True)
    run(end_calls_together, count=20, lines=50)
    run(end_calls_together, count=20, lines=50, hang_up=True)
    run(end_calls_together, count=100, lines=10)
    run(lose_interpreters_together, count=320)
    run(lose_interpreters_together, count=900)


main()
