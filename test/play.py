#!/usr/bin/env python3
"""Plays against the built server, over real sockets. PROGRAM is its path, and PORT is a free port."""
import os
import socket
import subprocess

PORT = int(os.environ["PORT"])


class Player:
    def __init__(self, name, stall):
        self.name = name
        self.socket = socket.create_connection(("127.0.0.1", PORT), timeout=30)
        self.lines = self.socket.makefile("r")
        self.ask(f"join {name} {stall}", "You're at")

    def read_through(self, mark):
        """Returns all that arrives, up to the end of the first line that holds `mark`."""
        text = ""
        for line in self.lines:
            text += line
            if mark in line:
                return text
        raise AssertionError(f"{self.name} was cut off before {mark!r}, after:\n{text}")

    def ask(self, command, mark):
        self.socket.sendall(f"{command}\n".encode())
        return self.read_through(mark)


def crowd():
    """Sixty full stalls are open at once."""
    stalls = [[Player(f"p{seat}", f"crowd{n}") for seat in range(6)] for n in range(60)]
    for players in stalls:
        players[0].read_through("p5 arrives.")


def main():
    command = [os.environ["PROGRAM"], "--listen", f"127.0.0.1:{PORT}"]
    server = subprocess.Popen(command, stdout=subprocess.PIPE, text=True)
    try:
        assert server.stdout.readline().startswith("listening on")
        crowd()
        server.terminate()
        assert server.wait(10) == 0
    finally:
        server.kill()


main()
