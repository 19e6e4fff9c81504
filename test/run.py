#!/usr/bin/env python3
"""Drives the built relay over real sockets. The test runner sets PROGRAM and PORT."""
import os
import socket
import subprocess

PORT = int(os.environ["PORT"])


def start_server():
    command = [os.environ["PROGRAM"], "--listen", f"127.0.0.1:{PORT}"]
    server = subprocess.Popen(command, stdout=subprocess.PIPE, text=True)
    assert server.stdout.readline() == f"listening on 127.0.0.1:{PORT}\n"
    return server


class Client:
    def __init__(self):
        self.socket = socket.create_connection(("127.0.0.1", PORT), timeout=60)
        self.lines = self.socket.makefile("rb")

    def send(self, line):
        self.socket.sendall(line.encode() + b"\n")

    def read(self):
        return self.lines.readline().decode().removesuffix("\n")

    def expect(self, *lines):
        for line in lines:
            got = self.read()
            assert got == line, f"expected {line[:200]!r}, got {got[:200]!r}"

    def close(self):
        self.lines.close()
        self.socket.close()


def dial_in(role, name, details):
    client = Client()
    client.send(f"{role} {name} {details}")
    client.expect(f"OK {name}")
    return client


def main():
    server = start_server()
    try:
        ann = dial_in("CALLER", "ann", "en")
        server.terminate()
        ann.expect("BYE shutdown")
        assert server.wait(10) == 0
    finally:
        server.kill()


main()
