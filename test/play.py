#!/usr/bin/env python3
"""Plays against the built server, over real sockets."""
import collections
import concurrent.futures
import functools
import random
import re
import socket
import time

import server

MELONS = "ABCDEFGHIJKL"
MAX_SECONDS = 0.01  # Every stall waits while the server answers one command.


class Player:
    def __init__(self, name, stall):
        self.name = name
        self.heard = set()  # Pairs of (riper, greener).
        self.coins = 30
        self.socket = socket.create_connection((server.HOST, server.PORT), timeout=30)
        self.lines = self.socket.makefile("r")
        self.ask(f"join {name} {stall}", "You're at")

    def read_through(self, mark):
        """Returns all that arrives, up to the end of the first line that holds `mark`."""
        text = ""
        for line in self.lines:
            text += line
            if mark in line:
                return text
        raise AssertionError(f"{self.name} was cut off before {mark!r}, after:\n{text}")

    def ask(self, command, mark):
        self.socket.sendall(f"{command}\n".encode())
        return self.read_through(mark)

    def timed(self, command):
        """Returns the seconds that a command took, and its answer. A refusal marks its end."""
        self.ask("join again", "at a stall already")
        began = time.perf_counter()
        answer = self.ask(f"{command}\njoin again", "at a stall already")
        return time.perf_counter() - began, answer

    def knows(self, riper, greener):
        return riper == greener or any(self.knows(b, greener) for a, b in self.heard if a == riper)

    def is_news(self, a, b):
        return not self.knows(a, b) and not self.knows(b, a)

    def listen(self, command, pair, price):
        answer = self.ask(command, "sounds deeper").splitlines()[-1]
        if self.is_news(*pair):
            self.coins -= price
            assert f"You have {self.coins} coin" in answer, answer
        else:
            assert "it's free" in answer, answer
        self.heard.add(re.match(r"(.) sounds deeper than (.)", answer).groups())

    def listen_to_list(self, numbers, pairs):
        """Overhears the thumps in one line. `pairs` has the melons of each thump so far."""
        command = f"overhear {' '.join(map(str, numbers))}"
        asked = [frozenset(pairs[number - 1]) for number in numbers]
        needed = sum(self.is_news(*pair) for pair in set(asked))
        if needed > self.coins:
            too_dear = f"! That list needs {needed} coins in hand, and you have {self.coins}."
            assert (too_dear if self.coins else "! You can't afford that.") in self.ask(command, "! ")
            return

        *lines, bill = self.ask(command, "That cost").splitlines()
        paid = []
        for number, pair, line in zip(numbers, asked, lines[-len(numbers):]):
            answer = re.fullmatch(rf"#{number}: (.) sounds deeper than (.)\.", line).groups()
            assert set(answer) == pair, line
            if self.is_news(*pair):
                paid.append(str(number))
            self.heard.add(answer)
        self.coins -= len(paid)
        assert re.findall(r"\d+", bill) == [str(len(paid)), str(self.coins)], (lines, bill)
        announced = [line for line in lines if line.startswith(f"{self.name} overhears")]
        assert [re.findall(r"#(\d+)", line) for line in announced] == ([paid] if paid else []), lines

    def count_rankings(self, pinned=None):
        """Counts the rankings that fit, or just those that give `pinned` the wanted rank."""
        @functools.cache
        def ways(left):
            if not left:
                return 1
            is_wanted = len(MELONS) - len(left) + 1 == self.wants
            choices = left & {pinned} if pinned and is_wanted else left
            blocked = {riper for riper, greener in self.heard if greener in left}
            return sum(ways(left - {melon}) for melon in choices - blocked)

        return ways(frozenset(MELONS))

    def best_melon(self):
        """Checks the server's odds, and returns the melon that they put first."""
        table = self.ask("odds", "worth")
        assert f"heard: {self.count_rankings():,}\n" in table, table
        rows = [self.lines.readline().split() for _ in MELONS]
        for melon, hits, *_ in rows:
            assert hits == f"{self.count_rankings(melon):,}", (self.heard, rows)
        return rows[0][0]


def full_round(stall, with_lists):
    """Six shoppers spend what they can, and check all that they're told."""
    everyone = {f"p{n}": Player(f"p{n}", stall) for n in range(6)}
    everyone["p0"].socket.sendall(b"start\n")
    for player in everyone.values():
        opening = player.read_through("You want")
        order = re.search(r"Order of play: (.*)\.", opening)[1].split(", ")
        player.wants = int(re.search(r"You want rank (\d+)", opening)[1])
    assert sorted(player.wants for player in everyone.values()) == [4, 5, 6, 7, 8, 9]

    waiting, unsold, pairs = [everyone[name] for name in order], set(MELONS), []
    while waiting:
        player = waiting.pop(0)
        player.read_through("Your turn")

        # Overhearing reads past any "Your turn", so each shopper does it on their own turn.
        if pairs and player.coins > 2:
            player.listen(f"overhear {len(pairs)}", pairs[-1], 1)
        if pairs and with_lists:
            numbers = random.choices(range(1, len(pairs) + 1), k=random.randint(2, 10))
            player.listen_to_list(numbers, pairs)

        news = [(a, b) for a in unsold for b in unsold if player.is_news(a, b)]
        if player.coins < 2 or not news:
            player.bought = player.best_melon()
            player.ask(f"buy {player.bought}", f"{player.name} buys")
            unsold.remove(player.bought)
            continue

        pair = random.choice(news)
        pairs.append(pair)
        player.listen(f"thump {pair[0]} {pair[1]}", pair, 2)
        waiting.append(player)

    rankings = set()
    for player in everyone.values():
        results = player.read_through("another round")
        ranking = "".join(re.search(r"green (.*) overripe", results)[1].split())
        rankings.add(ranking)
        assert all(ranking.index(a) > ranking.index(b) for a, b in player.heard), results
        rank = ranking.index(player.bought) + 1
        assert f"{player.wants}, and bought {player.bought}, which is rank {rank}:" in results
    assert len(rankings) == 1


def longest_round(stall):
    """Six shoppers spend all their coins on thumps, and try every command as they go.

    Yields each command's name, the stage of the round, and the seconds that it took.
    """
    everyone = {f"p{n}": Player(f"p{n}", stall) for n in range(6)}
    seconds, opening = everyone["p0"].timed("start")
    yield "start", 0, seconds

    order = [everyone[name] for name in re.search(r"play: (.*)\.", opening)[1].split(", ")]
    for lap in range(15):
        for seat, player in enumerate(order):
            a, b = random.choice([(a, b) for a in MELONS for b in MELONS if player.is_news(a, b)])
            seconds, answer = player.timed(f"thump {a} {b}")
            player.heard.add(re.search(r"(.) sounds deeper than (.), so it's riper", answer).groups())
            yield "thump", lap, seconds
            for command in ["look", "odds", f"overhear {lap * 6 + seat + 1}", "help"]:
                yield command.split()[0], lap, player.timed(command)[0]

            # A list of the shopper's own thumps is free, so it doesn't shorten the round.
            own = [str(max(lap - back, 0) * 6 + seat + 1) for back in range(10)]
            seconds, answer = player.timed(f"overhear {' '.join(own)}")
            assert "That cost 0 coins." in answer, answer
            yield "overhear", f"list {lap}", seconds

    # The last purchase also does the work of judging each shopper.
    for seat, player in enumerate(order):
        seconds, answer = player.timed(f"buy {MELONS[seat]}")
        yield "buy", seat, seconds / max(answer.count("wanted rank"), 1)

    host = Player("host", f"{stall}host")
    for count in [5, 0]:
        yield "regulars", count, host.timed(f"regulars {count}")[0]


def no_command_is_slow():
    """Takes the quickest of several tries, which leaves out the machine's other work."""
    tries = collections.defaultdict(list)
    for n in range(5):
        for command, stage, seconds in longest_round(f"long{n}"):
            tries[command, stage].append(seconds)
    slow = {step: min(times) for step, times in tries.items() if min(times) > MAX_SECONDS}
    assert not slow, {step: f"{seconds * 1000:.0f} ms" for step, seconds in slow.items()}

    # A new command has to be timed too.
    _, listing = Player("reader", "library").timed("help")
    listed = server.commands_in(listing)
    assert listed - {command for command, _ in tries} == {"join", "quit"}, listed


def crowd():
    """Sixty full stalls play at once."""
    stalls = [[Player(f"p{seat}", f"crowd{n}") for seat in range(6)] for n in range(60)]
    for players in stalls:
        players[0].ask("start", "You want")
    for players in stalls:
        for player in players:
            player.ask("odds", "479,001,600")


def host_of_regulars(stall):
    host = Player("ann", stall)
    host.ask("regulars 5", "vera arrives")
    return host


def regulars_are_worth_beating():
    """Ann buys on her first turn, in 200 rounds against five regulars."""
    ann, scores = host_of_regulars("rivals"), []
    for _ in range(200):
        ann.ask("start", "Your turn")
        results = ann.ask("buy a", "another round")
        verdicts = re.findall(r"(\w+) wanted rank (\d), and bought (.).*\n.*\n(.*)\n.* = (\d+)", results)
        assert len({v[1] for v in verdicts}) == len({v[2] for v in verdicts}) == 6, results
        for name, _, _, reason, score in verdicts:
            if name != "ann":
                assert "but" not in reason, results
                scores.append(int(score))
    assert sum(scores) >= 70 * len(scores), sum(scores) / len(scores)


def regulars_keep_nobody_waiting():
    """The regulars at 100 stalls are all left to finish at once, while somebody else plays.

    Takes the best of several tries, which leaves out the machine's other work.
    """
    hosts = [host_of_regulars(f"busy{n}") for n in range(100)]
    bystander, tries = Player("bob", "quiet"), []
    for _ in range(5):
        for host in hosts:
            host.ask("start", "Your turn")
        began, waits = time.perf_counter(), []
        for host in hosts:
            host.socket.sendall(b"buy a\n")
        with concurrent.futures.ThreadPoolExecutor() as pool:
            results = pool.submit(lambda: [host.read_through("another round") for host in hosts])
            while not waits or not results.done():
                asked = time.perf_counter()
                bystander.ask("look", "Type `start`")
                waits.append(time.perf_counter() - asked)
            results.result()
        tries.append((time.perf_counter() - began, max(waits)))
    assert min(total for total, _ in tries) < 5 and min(wait for _, wait in tries) < 0.1, tries


def main():
    with server.running():
        full_round("full", with_lists=False)
        for n in range(5):
            full_round(f"lists{n}", with_lists=True)
        no_command_is_slow()
        crowd()
        regulars_are_worth_beating()
        regulars_keep_nobody_waiting()


main()
