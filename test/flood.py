#!/usr/bin/env python3
"""Floods the built server while others play."""
import asyncio
import contextlib
import itertools
import re

import server

FLOOD_SIZE = 200
STALLS = (f"s{n}" for n in itertools.count())

# What a flood sends first, and what it then sends over and over.
AT_GATE, AT_STALL, IN_ROUND = "", "join eve {stall}\n", "join eve {stall}\nstart\n"
ROUTINES = [
    (AT_GATE, "help\njoin\n"),
    (AT_STALL, f"dance\n\n{'x' * 300}\n"),
    (AT_STALL, "x"),  # This line never ends.
    (AT_STALL, "start\nbuy a\n"),
    (AT_STALL, "regulars 5\nstart\nbuy a\nodds\n"),
    (IN_ROUND, "thump a b\noverhear 1\noverhear 1 1\nlook\n"),
    (AT_GATE, "\n"),  # This comes last, since the server is left with millions of lines to read.
]


class Client:
    def __init__(self, reader, writer):
        self.reader, self.writer = reader, writer

    async def ask(self, lines, mark):
        """Returns all that arrives, up to the end of `mark`."""
        self.writer.write(f"{lines}\n".encode())
        return (await self.reader.readuntil(mark.encode())).decode()


@contextlib.asynccontextmanager
async def connect():
    reader, writer = await asyncio.open_connection(server.HOST, server.PORT)
    try:
        yield Client(reader, writer)
    finally:
        writer.transport.abort()


async def within(seconds, what, work):
    try:
        return await asyncio.wait_for(work, seconds)
    except asyncio.TimeoutError:
        raise AssertionError(f"{what} took over {seconds} s") from None


async def send_nonstop(opening, routine):
    """Sends the opening and then the routine over and over, and reads the replies."""
    async def send():
        client.writer.write(opening.format(stall=next(STALLS)).encode())
        while True:
            client.writer.write(routine.encode() * (64_000 // len(routine)))
            await client.writer.drain()
            await asyncio.sleep(0)

    async def read():
        while await client.reader.read(1 << 16):
            pass
        raise AssertionError("a client was cut off for sending nonstop")

    async with connect() as client:
        await asyncio.gather(send(), read())


async def send_one_at_a_time():
    async with connect() as client:
        await client.ask(f"join eve {next(STALLS)}\nstart", "Your turn")
        while True:
            await client.ask("odds", "worth")


async def keep_reconnecting():
    """No connection sends more than a person might paste."""
    while True:
        async with connect() as client:
            lines = [f"join eve {next(STALLS)}", "start", *["odds"] * 17, "quit"]
            await client.ask("\n".join(lines), "Goodbye.")


@contextlib.asynccontextmanager
async def flood(flooder, *args):
    tasks = []
    for _ in range(FLOOD_SIZE):
        tasks.append(asyncio.create_task(flooder(*args)))
        await asyncio.sleep(0.001)  # The first keep the server busy while the rest connect.
    yield
    for task in tasks:
        task.cancel()
    for task in tasks:
        with contextlib.suppress(asyncio.CancelledError):
            await task


async def newcomer_gets_in(delay):
    async def join():
        stall = next(STALLS)
        async with connect() as ann:
            told = await ann.ask(f"join ann {stall}", f"You're at the {stall} stall.")
            assert told.startswith("Thumping for the Middle\n"), told

    await asyncio.sleep(delay)
    await within(2, f"joining {delay} s into the flood", join())


async def results_come(delay):
    await asyncio.sleep(delay)
    async with connect() as ann:
        opening = ann.ask(f"join ann {next(STALLS)}\nregulars 5\nstart", "Your turn")
        await within(7, "joining and up to five regulars' turns", opening)
        await within(5, "the results", ann.ask("buy a", "another round"))


async def others_play(seconds):
    """A newcomer joins every half second, and somebody plays against regulars every four."""
    await asyncio.gather(
        *(newcomer_gets_in(half / 2) for half in range(1, 2 * seconds + 1)),
        *(results_come(delay + 0.5) for delay in range(0, seconds, 4)),
    )


async def lines_are_answered(count, seconds):
    """Sends so many lines at once, and expects every answer, in order."""
    async with connect() as ann:
        lines = [f"join ann {next(STALLS)}", "start", *["odds", "look"] * count][:count - 1]
        told = await within(seconds, f"{count} lines", ann.ask("\n".join(lines + ["quit"]), "Goodbye."))
    answers = {"join": "You're at", "start": "A dozen", "odds": "Rankings", "look": "You're at"}
    assert re.findall("|".join(answers.values()), told) == [answers[line.split()[0]] for line in lines]


async def odds_keep_nobody_out():
    async with flood(send_nonstop, IN_ROUND, "odds\n"):
        await others_play(10)
        await lines_are_answered(20, seconds=0.5)
        await lines_are_answered(50, seconds=30)


async def no_flood_keeps_anybody_out():
    kinds = [(send_one_at_a_time,), (keep_reconnecting,)] + [(send_nonstop, *each) for each in ROUTINES]
    for flooder, *args in kinds:
        print("flooding:", flooder.__name__, args, flush=True)
        async with flood(flooder, *args):
            await others_play(1)

    # A new command has to be tried too. Only keep_reconnecting can repeat `quit`.
    async with connect() as client:
        listed = server.commands_in(await client.ask("help\nquit", "Goodbye."))
    tried = {word for _, routine in ROUTINES for word in routine.split()}
    assert listed - tried == {"quit"}, listed


def main():
    with server.running():
        asyncio.run(odds_keep_nobody_out())
        asyncio.run(no_flood_keeps_anybody_out())


main()
