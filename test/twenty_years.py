#!/usr/bin/env python3
"""Starts the built server with no data, and records twenty years of game nights, with late entries,
corrections and marks that are changed or taken back. It kills the server along the way, and compares
every figure with one that's worked out here in exact fractions."""
import datetime
import itertools
import math
import random
import time
from collections import Counter
from dataclasses import dataclass, field
from fractions import Fraction

from built_server import Browser, Server

WEEKS, GAMES = 1000, 60
PERIODS = ["all_time", "last_12_months"]


def today():
    return datetime.datetime.now(datetime.timezone.utc).date()


class Person(Browser):
    def __init__(self, name):
        super().__init__()
        self.name, self.id = name, self.join(name, login=name)


def gather_family():
    parent, *children = family = [Person(name) for name in ["Ann", "Bo", "Cy", "Di", "Ed"]]
    parent.call("joining/start_family", name="The Parks")
    for child in children:
        child.call("joining/ask_to_join", code=parent.call("family/overview")["code"])
    for person in parent.call("family/overview")["people"][1:]:
        parent.call("family/set_role", seen=person, role="child")
    return family


@dataclass
class Play:
    game: str
    date: str
    outcomes: dict
    marks: dict = field(default_factory=dict)
    id: str = ""

    def entry(self):
        return dict(game_id=self.game, date=self.date, outcomes=self.outcomes)


class Years:
    """Makes each change on the server, and in a plain list of plays in the order they were recorded."""

    def __init__(self, family):
        self.chance, self.family, self.parent, self.plays = random.Random(1), family, family[0], []
        self.began = today() - datetime.timedelta(weeks=WEEKS)
        self.games = {self.parent.call("games/add", details={"name": f"Game {n:02}"}): n for n in range(GAMES)}

    def new_play(self, week):
        # The first few games are played often, and the last is never played.
        game = list(self.games)[int(self.chance.random() ** 3 * (GAMES - 1))]
        players = self.chance.sample(self.family, self.chance.randint(2, 4))
        outcomes = {player.id: self.chance.choice(["won", "lost"]) for player in players}
        return Play(game, str(self.began + datetime.timedelta(weeks=week)), outcomes)

    def record(self, play):
        play.id = self.parent.call("plays/record", entry=play.entry())
        self.plays.append(play)
        self.mark(play, self.family)

    def mark(self, play, players):
        for player in players:
            if player.id in play.outcomes and self.chance.random() < 0.8:
                # Winners are happier, and some games are less fun to lose than others.
                outcome = play.outcomes[player.id]
                lowest = 2 if outcome == "won" else 1 + self.games[play.game] % 3
                play.marks[player.id] = score = self.chance.randint(lowest, 5)
                result = dict(game_id=play.game, outcome=outcome)
                seen = dict(play_id=play.id, game_name=f"Game {self.games[play.game]:02}", result=result)
                player.call("marks/give", seen=seen, score=score)

    def take_back(self, play, players):
        for player in players:
            if play.marks.pop(player.id, None):
                player.call("marks/take_back", play_id=play.id)

    def correct(self, play, other):
        self.parent.call("plays/correct", id=play.id, edited=dict(was=play.entry(), now=other.entry()))
        if (other.game, other.outcomes.get(self.parent.id)) != (play.game, play.outcomes.get(self.parent.id)):
            play.marks.pop(self.parent.id, None)
        play.game, play.date, play.outcomes = other.game, other.date, other.outcomes

    def live_through(self, week):
        self.record(self.new_play(week))
        earlier, other = self.chance.choice(self.plays), self.new_play(self.chance.randint(0, week))
        match self.chance.randrange(10):
            case 0:  # A late entry.
                self.record(other)
            case 1 | 2:
                self.rematch(self.chance.choice([earlier, self.plays[-1]]))
            case 3:
                self.mark(earlier, self.family)
            case 4:
                self.take_back(earlier, self.chance.sample(self.family, 2))
            case 5:  # Another date leaves the parent's own mark as it is, and the others give theirs again.
                self.take_back(earlier, self.family[1:])
                self.correct(earlier, Play(earlier.game, other.date, earlier.outcomes))
                self.mark(earlier, self.family[1:])
            case 6:
                self.take_back(earlier, self.family[1:])
                self.correct(earlier, other)
            case 7:
                self.take_back(earlier, self.family[1:])
                self.parent.call("plays/delete", id=earlier.id, seen=earlier.entry())
                self.plays.remove(earlier)

    def rematch(self, play):
        self.record(Play(play.game, play.date, {id: self.chance.choice(["won", "lost"]) for id in play.outcomes}))

    def oldest_first(self, game):
        return sorted((play for play in self.plays if play.game == game), key=lambda play: play.date)


# What the figures should be.


def expected_record(plays, person):
    outcomes = [play.outcomes[person.id] for play in plays if person.id in play.outcomes]
    run = 0
    for outcome in outcomes:
        run = run + 1 if outcome == "won" else 0

    def tally(side):
        marks = [play.marks[person.id] for play in plays if person.id in play.marks and play.outcomes[person.id] == side]
        return dict(total=sum(marks), count=len(marks))

    counts = dict(losses=outcomes.count("lost"), wins=outcomes.count("won"), run=run)
    return dict(person_id=person.id, name=person.name, record=dict(losing=tally("lost"), winning=tally("won"), **counts))


def expected_opinion(players):
    def hundredths(side):
        tallies = [player["record"][side] for player in players]
        averages = [Fraction(tally["total"], tally["count"]) for tally in tallies if tally["count"]]
        return math.floor(sum(averages) / len(averages) * 100 + Fraction(1, 2)) if averages else None

    losing, winning = hundredths("losing"), hundredths("winning")
    if losing is None:
        verdict = "unknown"
    elif losing < 300:
        verdict = "only_for_winner" if (winning or 0) >= 350 else "no_fun_to_lose"
    else:
        verdict = "fun_to_lose" if losing >= 350 else "okay_to_lose"
    heard = sum(player["record"]["losing"]["count"] > 0 for player in players)
    return dict(losing=losing, winning=winning, heard=heard, verdict=verdict)


def check_tonight(years, present, away, period):
    """Returns the reply's reports."""
    day = today()
    shown = years.family[2].call("reports/tonight", away=",".join(person.id for person in away), period=period)["games"]
    if today() != day:  # Midnight came, so there's no telling which day the server went by.
        return check_tonight(years, present, away, period)

    start = "" if period == "all_time" else f"{day.year - 1}-{day:%m-%d}".replace("-02-29", "-02-28")
    expected, counted = [], {}
    for game in years.games:
        plays = years.oldest_first(game)
        counted[game] = [play for play in plays if play.date >= start]
        players = [expected_record(counted[game], person) for person in present]
        for player, person in zip(players, present):
            player["record"]["run"] = expected_record(plays, person)["record"]["run"]
        expected.append((game, players, expected_opinion(players)))
    expected.sort(key=lambda it: (-(it[2]["losing"] or 0), -it[2]["heard"]))
    scores = [opinion["losing"] for _, _, opinion in expected]

    assert [placed["report"]["id"] for placed in shown] == [game for game, _, _ in expected]
    for placed, (game, players, opinion) in zip(shown, expected):
        report = placed["report"]
        assert report["players"] == players, (report["players"], players)
        assert {key: report["opinion"].get(key) for key in opinion} == opinion, (report["opinion"], opinion)
        assert placed.get("place") == (opinion["losing"] and scores.index(opinion["losing"]) + 1), placed
        assert report["play_count"] == len(counted[game])
    return shown


def check_every_lineup(years, period):
    reached = Counter()
    for size in range(len(years.family) + 1):
        for away in itertools.combinations(years.family, size):
            shown = check_tonight(years, [person for person in years.family if person not in away], away, period)
            places = [placed["place"] for placed in shown if placed.get("place")]
            reached["tie"] += len(places) - len(set(places))
            reached.update(placed["report"]["opinion"]["verdict"] for placed in shown)
            reached.update(f"run of {it['record']['run']}" for placed in shown for it in placed["report"]["players"])

    # Otherwise a change to the plays above could leave one of these unchecked.
    verdicts = ["unknown", "no_fun_to_lose", "only_for_winner", "okay_to_lose", "fun_to_lose"]
    assert all(reached[case] for case in verdicts + ["tie", "run of 2", "run of 3", "run of 4"]), reached


def check_runs_after_each_play(years):
    for game in years.games:
        plays = years.oldest_first(game)
        for position, play in enumerate(plays):
            winners = [person for person in years.family if play.outcomes.get(person.id) == "won"]
            expected = [expected_record(plays[: position + 1], person) for person in winners]
            assert years.parent.call("reports/winners_after", play_id=play.id) == expected, play


with Server() as server:
    years = Years(gather_family())
    for week in range(WEEKS):
        years.live_through(week)
        if week % 250 == 249:
            server.kill()
            server.start()
            years.rematch(years.plays[-1])  # It has to come after those from before the restart.

    for period in PERIODS:
        began = time.monotonic()
        years.parent.call("reports/tonight", away="", period=period)
        print(f"{period}: ranked {GAMES} games from {len(years.plays)} plays in {(time.monotonic() - began) * 1000:.0f} ms.")
        check_every_lineup(years, period)
    check_runs_after_each_play(years)

    leaver = years.family[-1]
    years.parent.call("family/set_role", seen=dict(id=leaver.id, name=leaver.name, role="child"), role="removed")
    for period in PERIODS:
        check_tonight(years, years.family[:-1], away=[], period=period)
