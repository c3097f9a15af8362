#!/usr/bin/env python3
"""Starts the built server with no data, records twenty years of game nights, kills it, and compares
the ranking after a restart with one that's worked out here in exact fractions."""
import datetime
import http.client
import json
import math
import os
import random
import socket
import subprocess
import time
from collections import defaultdict
from fractions import Fraction

PORT = int(os.environ["PORT"])
PLAYS, GAMES = 1000, 60


def start_server():
    server = subprocess.Popen([os.environ["PROGRAM"]], stdout=open("server.log", "a"), stderr=subprocess.STDOUT)
    for _ in range(300):
        try:
            socket.create_connection(("127.0.0.1", PORT)).close()
            return server
        except OSError:
            time.sleep(0.1)
    server.kill()
    raise SystemExit("The server didn't start.")


class Person:
    def __init__(self, name):
        self.headers = {"content-type": "application/json"}
        reply, _ = self.post("account/join", dict(name=name, login=name, password="a-password", code=None))
        self.id = reply.getheader("stet-signed-in")
        self.headers["cookie"] = "; ".join(it.split(";")[0] for it in reply.headers.get_all("set-cookie"))

    def post(self, export, arguments):
        connection = http.client.HTTPConnection("127.0.0.1", PORT, timeout=60)
        connection.request("POST", f"/_calls/{export}", json.dumps(arguments).encode(), self.headers)
        reply = connection.getresponse()
        body = reply.read()
        connection.close()
        assert reply.status == 200, (export, reply.status, body)
        return reply, json.loads(body)

    def call(self, export, **arguments):
        return self.post(export, arguments)[1]


def gather_family():
    parent, *children = family = [Person(name) for name in ["Ann", "Bo", "Cy", "Di", "Ed"]]
    parent.call("joining/start_family", name="The Parks")
    for child in children:
        child.call("joining/ask_to_join", code=parent.call("family/overview")["code"])
    for person in parent.call("family/overview")["people"][1:]:
        parent.call("family/set_role", seen=person, role="child")
    return family


def play_for_years(family):
    """Returns the losing marks, by game and then by person."""
    chance, parent = random.Random(1), family[0]
    games = [parent.call("games/add", details={"name": f"Game {number}"}) for number in range(GAMES)]
    losing_marks = {game: defaultdict(list) for game in games}
    for week in range(PLAYS):
        game, players = chance.choice(games), chance.sample(family, chance.randint(2, 4))
        outcomes = {player.id: chance.choice(["won", "lost", "lost"]) for player in players}
        date = datetime.date(2000, 1, 1) + datetime.timedelta(weeks=week)
        play = parent.call("plays/record", entry=dict(game_id=game, date=str(date), outcomes=outcomes))
        for player in players:
            score, outcome = chance.randint(1, 5), outcomes[player.id]
            player.call("marks/give", play_id=play, seen=dict(game_id=game, outcome=outcome), score=score)
            if outcome == "lost":
                losing_marks[game][player.id].append(score)
    return losing_marks


def expected_hundredths(marks_by_person, away):
    averages = [Fraction(sum(marks), len(marks)) for person, marks in marks_by_person.items() if person != away]
    return math.floor(sum(averages) / len(averages) * 100 + Fraction(1, 2))


server = start_server()
try:
    family = gather_family()
    losing_marks = play_for_years(family)
    server.kill()
    server.wait()
    server = start_server()

    for away in ["", family[1].id]:
        began = time.monotonic()
        reports = [placed["report"] for placed in family[2].call("reports/tonight", away=away)["games"]]
        print(f"Ranked {GAMES} games from {PLAYS} plays in {(time.monotonic() - began) * 1000:.0f} ms.")
        scores = [report["opinion"]["losing"] for report in reports]
        assert scores == [expected_hundredths(losing_marks[report["id"]], away) for report in reports]
        assert len(scores) == GAMES and scores == sorted(scores, reverse=True)
finally:
    server.kill()
    server.wait()
