#!/usr/bin/env python3
"""Floods the built server while others play. PROGRAM is its path, and PORT is a free port."""
import asyncio
import contextlib
import itertools
import os
import subprocess

PORT = int(os.environ["PORT"])
FLOOD_SIZE = 200
STALLS = (f"s{n}" for n in itertools.count())


class Client:
    def __init__(self, reader, writer):
        self.reader, self.writer = reader, writer

    async def ask(self, lines, mark):
        """Returns all that arrives, up to the end of `mark`."""
        self.writer.write(f"{lines}\n".encode())
        return (await self.reader.readuntil(mark.encode())).decode()


@contextlib.asynccontextmanager
async def connect():
    reader, writer = await asyncio.open_connection("127.0.0.1", PORT)
    try:
        yield Client(reader, writer)
    finally:
        writer.transport.abort()


async def within(seconds, what, work):
    try:
        return await asyncio.wait_for(work, seconds)
    except asyncio.TimeoutError:
        raise AssertionError(f"{what} took over {seconds} s") from None


async def send_nonstop(opening, routine):
    """Sends the opening and then the routine over and over, and reads the replies."""
    async def send():
        client.writer.write(opening.format(stall=next(STALLS)).encode())
        while True:
            client.writer.write(routine.encode() * (64_000 // len(routine)))
            await client.writer.drain()
            await asyncio.sleep(0)

    async def read():
        while await client.reader.read(1 << 16):
            pass
        raise AssertionError("a client was cut off for sending nonstop")

    async with connect() as client:
        await asyncio.gather(send(), read())


@contextlib.asynccontextmanager
async def flood(flooder, *args):
    tasks = []
    for _ in range(FLOOD_SIZE):
        tasks.append(asyncio.create_task(flooder(*args)))
        await asyncio.sleep(0.001)  # The first keep the server busy while the rest connect.
    yield
    for task in tasks:
        task.cancel()
    for task in tasks:
        with contextlib.suppress(asyncio.CancelledError):
            await task


async def newcomer_gets_in(delay):
    async def join():
        stall = next(STALLS)
        async with connect() as ann:
            told = await ann.ask(f"join ann {stall}", f"You're at the {stall} stall.")
            assert told.startswith("Thumping for the Middle\n"), told

    await asyncio.sleep(delay)
    await within(2, f"joining {delay} s into the flood", join())


async def results_come(delay):
    await asyncio.sleep(delay)
    async with connect() as ann:
        opening = ann.ask(f"join ann {next(STALLS)}\nregulars 5\nstart", "Your turn")
        await within(7, "joining and up to five regulars' turns", opening)
        await within(5, "the results", ann.ask("buy a", "another round"))


async def others_play(seconds):
    """A newcomer joins every half second, and somebody plays against regulars every four."""
    await asyncio.gather(
        *(newcomer_gets_in(half / 2) for half in range(1, 2 * seconds + 1)),
        *(results_come(delay + 0.5) for delay in range(0, seconds, 4)),
    )


async def odds_keep_nobody_out():
    async with flood(send_nonstop, "join eve {stall}\nstart\n", "odds\n"):
        await others_play(10)


def main():
    command = [os.environ["PROGRAM"], "--listen", f"127.0.0.1:{PORT}"]
    server = subprocess.Popen(command, stdout=subprocess.PIPE, text=True)
    try:
        assert server.stdout.readline().startswith("listening on")
        asyncio.run(odds_keep_nobody_out())
        server.terminate()
        assert server.wait(10) == 0
    finally:
        server.kill()


main()
