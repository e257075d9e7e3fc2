#!/usr/bin/env python3
"""Plays whole games against the built server, over real sockets.

Twenty-four tables of five play at once, which is as many as one address may seat in a minute. The
server is killed partway through, and every player gets their seat back and finishes. Then 24
people each play alone, against four computer families. Last, a player resumes to the longest recap.

The test runner sets PROGRAM and PORT. To read one player's game, set TRANSCRIPT to a file's name.
"""
import asyncio
import os
import random
import re
import subprocess

PORT = int(os.environ["PORT"])
FAMILIES = ["Alder", "Birch", "Cedar", "Dahl", "Elm"]
TABLES = 24
SLED_ROW = re.compile(r"^  (\w+) \((.+)\) +left.(\S{5}) right.(\S{5}) front.(\S{5}) back.(\S{5})$", re.M)


def start_server():
    command = [os.environ["PROGRAM"], "--listen", f"127.0.0.1:{PORT}", "--data", "data"]
    server = subprocess.Popen(command, stdout=subprocess.PIPE)
    assert server.stdout.readline().startswith(b"listening"), "the server didn't start"
    return server


class Player:
    def __init__(self, family, seed):
        self.family, self.luck, self.seen = family, random.Random(seed), ""

    async def connect(self, line):
        self.reader, self.writer = await asyncio.open_connection("127.0.0.1", PORT)
        self.send(line)

    async def sit(self, line):
        await self.connect(line)
        self.resume_line = (await self.read_until(r"  resume ")).splitlines()[-1].strip()

    def send(self, line):
        self.seen += f"<<< {line}\n"
        self.writer.write(line.encode() + b"\r\n")

    async def read_until(self, pattern):
        text = ""
        while True:
            line = (await asyncio.wait_for(self.reader.readline(), 60)).decode()
            assert line and not line.startswith("Sorry"), f"{self.seen[-2000:]}{line}"
            self.seen += line
            text += line
            if re.match(pattern, line):
                return text

    async def play(self, until):
        """Answers each question, until the line `until` arrives. Returns what led up to that."""
        while True:
            text = await self.read_until(f"> |{until}")
            last_line = text.splitlines()[-1]
            if last_line.startswith("> race"):
                self.use_workshop(text[text.rindex("The course in"):])
            elif last_line.startswith("> roll"):
                odds = re.findall(r"(\d) di\w+ (\d+)%", text[text.rindex("Chance of"):])
                self.send("roll " + max(count for count, percent in odds if int(percent) <= 30))
            elif last_line.startswith("> will"):
                self.make_plans(text[text.rindex("The children to come"):])
            else:
                return text

    def use_workshop(self, view):
        coins = int(re.search(r"family: (\d+) coin", view)[1])
        child = re.search(r"Riders: (\w+)", view)[1]
        fit = []
        for sled, keeper, *bars in SLED_ROW.findall(view):
            if keeper == "in the attic":
                self.send(f"fetch {sled} {child}")
            is_fit = True
            for part, bar in zip(["left", "right", "front", "back"], bars):
                if bar == "BROKE" and coins >= 2:
                    self.send(f"replace {sled} {part}")
                    coins -= 2
                elif bar == "BROKE":
                    is_fit = False
                elif bar.count("#") >= 3 and coins >= 1:
                    self.send(f"mend {sled} {part}")
                    coins -= 1
            if is_fit:
                fit.append(sled)
        self.send("race" if fit else "rest")

    def make_plans(self, view):
        rows = re.findall(r"^  (\w+) (\w+) +will have (\w+)", view, re.M)
        heirs = [child for _, family, child in rows if family == self.family]
        for sled in re.findall(r"^  (\w+) is left to", view, re.M):
            self.send(f"will {sled} {' '.join(self.luck.sample(heirs, 2))}")
        # Later on, a rival may be a cousin, and the server would refuse.
        if "=== 1920" in self.seen and "=== 1950" not in self.seen:
            rivals = [parent for parent, family, _ in rows if family != self.family]
            coins = int(re.search(r"family: (\d+) coin", view)[1])
            self.send(f"court {self.luck.choice(rivals)} {min(coins, 2)}")
        self.send("seal")


async def play_first_half(number):
    players = [Player(family, number * 5 + at) for at, family in enumerate(FAMILIES)]
    await players[0].sit(f"new {FAMILIES[0]}")
    code = players[0].resume_line.split()[1]
    for player in players[1:]:
        await player.sit(f"join {code} {player.family}")
    players[0].send("start")
    await asyncio.gather(*(player.play("=== Winter of 1965") for player in players))
    return players


async def play_second_half(players):
    for player in players:
        player.writer.close()
        await player.connect(player.resume_line)
    endings = await asyncio.gather(*(player.play(r"The .* (wins|the win)!") for player in players))
    stories = {ending[ending.index("~~~"):] for ending in endings}
    assert len(stories) == 1, "the players were told different endings"
    assert stories.pop().count("~~~ The story of") >= 2 * len(FAMILIES), "a sled is missing"


async def play_alone(number):
    player = Player(FAMILIES[0], number)
    await player.sit(f"new {FAMILIES[0]}")
    for family in FAMILIES[1:]:
        player.send(f"invite {family}")
    player.send("start")
    await player.play(r"The .* (wins|the win)!")
    assert "Waiting for" not in player.seen, "a lone player was told to wait"
    assert "You fell behind" not in player.seen, "one move made more news than a table keeps"


async def resume_to_longest_recap():
    players = [Player(family, 0) for family in FAMILIES[:4]]
    await players[0].sit(f"new {FAMILIES[0]}")
    for player in players[1:]:
        await player.sit(f"join {players[0].resume_line.split()[1]} {player.family}")
    players[0].writer.close()

    said = []
    for player in players[1:]:
        for _ in range(170):
            message = str(len(said)).ljust(395, ".")
            player.send(f"say {message}")
            said.append(f"[{player.family}] {message}")
        await player.read_until(re.escape(said[-1]))

    await players[0].connect(players[0].resume_line)
    await players[0].read_until("Welcome back")
    recap = (await players[0].read_until(re.escape(said[-1]))).splitlines()
    assert recap == ["(You fell behind, and missed 14 lines.)"] + said[10:], "the recap is wrong"


async def main():
    server = start_server()
    try:
        tables = await asyncio.gather(*(play_first_half(number) for number in range(TABLES)))
        server.kill()
        server.wait()
        server = start_server()
        await asyncio.gather(*(play_second_half(players) for players in tables))

        # Those 120 resumes came from this address, and have used up none of its seats.
        await asyncio.gather(*(play_alone(number) for number in range(TABLES)))
        await resume_to_longest_recap()

        server.terminate()
        assert server.wait(10) == 0, "the server didn't stop cleanly"
    finally:
        server.kill()

    if "TRANSCRIPT" in os.environ:
        with open(os.environ["TRANSCRIPT"], "w") as file:
            file.write(tables[0][0].seen)


asyncio.run(main())
