#!/usr/bin/env python3
"""Plays years of a league through the built server, from several clients at once, and then sends
the largest bodies that it allows. Set WEEKS, DIVISIONS and SEASONS to try a larger league."""
import datetime
import http.client
import json
import os
import secrets
import subprocess
import threading
import time
from concurrent.futures import ThreadPoolExecutor

WEEKS = int(os.environ.get("WEEKS", 100))
DIVISIONS = int(os.environ.get("DIVISIONS", 2))
SEASONS = int(os.environ.get("SEASONS", 100))
TEAMS, ROSTER, MAX_BODY = 12, 10, 65536
TOKEN = secrets.token_hex(16)
NEXT_WEEK = datetime.datetime.now(datetime.timezone.utc).date() + datetime.timedelta(7)
local = threading.local()


def call(method, path, body=None, status=200, token=TOKEN):
    if not hasattr(local, "connection"):
        local.connection = http.client.HTTPConnection("127.0.0.1", int(os.environ["PORT"]))
    headers = {"authorization": f"Bearer {token}", "content-type": "application/json"}
    text = None if body is None else json.dumps(body, separators=(",", ":"))
    local.connection.request(method, path, text, headers)
    reply = local.connection.getresponse()
    text = reply.read()
    assert reply.status == status, (method, path, reply.status, text)
    return json.loads(text) if text else None


def timed(method, path, body=None, status=200, token=TOKEN):
    start = time.monotonic()
    reply = call(method, path, body, status, token)
    print(f"{time.monotonic() - start:6.3f} s  {method} {path[:80]}", flush=True)
    return reply


def wait_for(server):
    for _ in range(600):
        assert server.poll() is None, "the server stopped"
        try:
            return call("GET", "/rules")
        except OSError:
            del local.connection
            time.sleep(0.1)
    raise TimeoutError("the server didn't start")


def add_team(name, division):
    team = call("POST", "/teams", {"name": name, "division_id": division}, 201)["id"]
    players = [call("POST", "/people", {"name": f"{name} {n}"}, 201)["id"] for n in range(ROSTER)]
    for person in players:
        since = {"first_day": "1984-01-01"}
        call("PUT", f"/people/{person}/employment", {"periods": [since]}, 204)
        call("PUT", f"/people/{person}/rosters", {"spells": [{"team_id": team, **since}]}, 204)
    return {"id": team, "players": players}


def add_match(day, home, away):
    body = {"day": str(day), "home_id": home["id"], "away_id": away["id"]}
    return call("POST", "/matches", body, 201)["id"]


def play_week(teams, week):
    """The first team is always at home, and every home team wins."""
    day = NEXT_WEEK - datetime.timedelta(7 * (week + 2))
    for home, away in zip(teams[::2], teams[1::2]):
        match = add_match(day, home, away)
        for team in home, away:
            call("PUT", f"/matches/{match}/lineups/{team['id']}", {"players": team["players"][:6]})
        call("PUT", f"/matches/{match}/score", {"home_sets": 2, "away_sets": 1})


def records(division):
    lines = timed("GET", f"/divisions/{division}/standings")["teams"]
    return {line["team_id"]: line["record"] for line in lines}


def check_late_scores(home, away, weaker):
    """Two captains name all the regulars that they may from weaker teams, in three matches that are
    older than any other. Each score is checked against every match of those teams."""
    regulars = [team["players"][n] for n in range(6) for team in weaker]
    tokens = [call("POST", f"/teams/{team['id']}/token", None, 201)["token"] for team in (home, away)]

    # A walkover that spoils nothing is checked against all of them too.
    match = add_match(datetime.date(1990, 1, 31), home, away)
    call("PUT", f"/matches/{match}/lineups/{home['id']}", {"players": regulars[:30]})
    timed("PUT", f"/matches/{match}/walkover/{home['id']}", None, 200, tokens[0])
    call("DELETE", f"/matches/{match}/score", None, 204)

    for n, status in enumerate([200, 200, 409]):
        match = add_match(datetime.date(1990, 2, 1 + n), home, away)
        for team, token, players in zip((home, away), tokens, (regulars[:30], regulars[30:60])):
            timed("PUT", f"/matches/{match}/lineups/{team['id']}", {"players": players}, 200, token)
        score = {"home_sets": 2, "away_sets": 1}
        reply = timed("PUT", f"/matches/{match}/score", score, status, tokens[0])
    assert reply["code"] == "needs_organizer"

    # Each of the thirty is judged before their captain is told that they have to stay.
    path = f"/matches/{match}/lineups/{away['id']}"
    assert timed("PUT", path, {"players": []}, 409, tokens[1])["code"] == "needs_organizer"
    call("PUT", path, {"players": []})
    reply = timed("PUT", f"/matches/{match}/walkover/{home['id']}", None, 409, tokens[0])
    assert reply["code"] == "needs_organizer"


def check_sitting_out(season, division, regular, periods):
    """Someone who has played every week has many spells with a team that has no match. They're all too
    early to stop it from sitting out, until the last is left open."""
    idle = add_team("Idle", division)["id"]
    spells = [{"team_id": idle, **period} for period in periods]
    call("PUT", f"/people/{regular}/rosters", {"spells": spells}, 204)
    timed("DELETE", f"/seasons/{season}/teams/{idle}", None, 204)

    call("PUT", f"/teams/{idle}", {"name": "Idle", "division_id": division})
    del spells[-1]["last_day"]
    call("PUT", f"/people/{regular}/rosters", {"spells": spells}, 204)
    assert timed("DELETE", f"/seasons/{season}/teams/{idle}", None, 409)["code"] == "players_appeared"


def check_short_seasons(teams):
    """Many seasons of one day each come before the long one. A guest plays in all of them, so their
    transfer is checked against each, and one week's advice spans seven. Returns the long one's id."""
    home, away, old_team, new_team = teams[:4]
    guest, monday = old_team["players"][-1], datetime.date(1985, 1, 7)
    days = [monday + datetime.timedelta(n) for n in range(SEASONS)]
    for day in days:
        season = call("POST", "/seasons", {"first_day": str(day)}, 201)["id"]
        match = add_match(day, home, away)
        for team, players in (home, home["players"] + [guest]), (away, away["players"]):
            call("PUT", f"/matches/{match}/lineups/{team['id']}", {"players": players})
        if day >= monday + datetime.timedelta(7):
            call("PUT", f"/matches/{match}/score", {"home_sets": 2, "away_sets": 1})
    long_season = timed("POST", "/seasons", {"first_day": "1990-01-01"}, 201)["id"]

    transfer = {"team_id": new_team["id"], "day": "1984-06-01"}
    timed("POST", f"/people/{guest}/transfers", transfer, 204)
    advice = timed("GET", f"/teams/{home['id']}/borrowable?week_of={monday}")["matches"]
    assert [match["day"] for match in advice] == [str(day) for day in days[:7]]
    assert timed("GET", f"/matches?season_id={season}")["items"][0]["id"] == match
    return long_season


def check_league():
    league = {}
    for tier in range(1, DIVISIONS + 1):
        division = call("POST", "/divisions", {"name": f"D{tier}", "tier": tier}, 201)["id"]
        league[division] = [add_team(f"T{tier}.{n}", division) for n in range(TEAMS)]
    season = check_short_seasons(next(iter(league.values())))
    with ThreadPoolExecutor(4) as pool:
        jobs = [pool.submit(play_week, teams, w) for teams in league.values() for w in range(WEEKS)]
        for job in jobs:
            job.result()
    local.connection.close()  # The server may have dropped it, after minutes of silence.

    division, teams = next(iter(league.items()))
    home, away = teams[:2]
    found = records(division)
    assert [found[team["id"]]["played"] for team in teams] == [WEEKS] * TEAMS
    assert found[home["id"]]["won"] == WEEKS

    match = add_match(NEXT_WEEK, home, away)
    [advice] = timed("GET", f"/teams/{home['id']}/borrowable?week_of={NEXT_WEEK}")["matches"]
    assert len(advice["people"]) == (DIVISIONS * TEAMS - 2) * ROSTER

    later = timed("POST", "/seasons", {"first_day": "9999-12-31"}, 201)["id"]
    timed("DELETE", f"/seasons/{later}/teams/{home['id']}", None, 204)
    timed("PUT", f"/teams/{home['id']}?season_id={later}", {"name": "T", "division_id": division})
    timed("DELETE", f"/seasons/{later}", None, 204)

    star = home["players"][0]
    transfer = {"team_id": away["id"], "day": "1991-01-01"}
    assert timed("POST", f"/people/{star}/transfers", transfer, 409)["code"] == "earlier_appearance"

    # Every match since the transfer is searched, and only the last lacks a lineup.
    reserve, awaited = home["players"][6], add_match(NEXT_WEEK - datetime.timedelta(8), home, away)
    transfer = {"team_id": teams[2]["id"], "day": "1991-01-01"}
    reply = timed("POST", f"/people/{reserve}/transfers", transfer, 409)
    assert reply["code"] == "lineup_missing" and f"match {awaited} " in reply["error"]
    call("DELETE", f"/matches/{awaited}", None, 204)
    timed("POST", f"/people/{reserve}/transfers", transfer, 204)

    # A query that nearly fills a request's headers.
    assert timed("GET", "/rules?" + "x&" * 15000, None, 400)["field"] == "x"

    crowd = [person for team in teams for person in team["players"]]
    timed("PUT", f"/matches/{match}/lineups/{home['id']}", {"players": crowd[:30]})
    call("PUT", f"/matches/{match}/lineups/{home['id']}", {"players": crowd[:31]}, 400)

    # Histories that nearly fill a request, and that end before the first match.
    days = [str(datetime.date(1980, 1, 1) + datetime.timedelta(n)) for n in range(MAX_BODY // 52)]
    periods = [{"first_day": day, "last_day": day} for day in days]
    spells = [{"team_id": home["id"], **period} for period in periods[: MAX_BODY // 66]]
    timed("PUT", f"/people/{star}/employment", {"periods": periods}, 204)
    timed("PUT", f"/people/{star}/rosters", {"spells": spells}, 204)
    found = records(division)
    assert found[home["id"]]["forfeited"] == found[away["id"]]["won"] == WEEKS

    check_late_scores(home, away, [team for lower in list(league.values())[1:] for team in lower])
    check_sitting_out(season, division, star, periods[: MAX_BODY // 66])


server = subprocess.Popen(
    [os.environ["PROGRAM"]], env={**os.environ, "ORGANIZER_TOKEN": TOKEN}, stderr=open("log", "w")
)
try:
    wait_for(server)
    check_league()
finally:
    server.terminate()
    server.wait()
