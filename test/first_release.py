#!/usr/bin/env python3
"""Starts the built server on what the first release saved, which src/main.tests describes. A scene
can't do this part, since it can't check a password that the real server hashed."""
import json
import os
import pathlib
import shutil
import subprocess
import time
import urllib.request


def sign_in(login, password):
    """Returns a function that calls an export as that person."""
    browser = urllib.request.build_opener(urllib.request.HTTPCookieProcessor(), urllib.request.ProxyHandler({}))

    def call(export, **arguments):
        url, body = f"{os.environ['URL']}/_calls/{export}", json.dumps(arguments).encode()
        return json.load(browser.open(urllib.request.Request(url, body, {"content-type": "application/json"})))

    call("account/sign_in", login=login, password=password)
    return call


def wait_for_start():
    for _ in range(300):
        if "ready" in pathlib.Path("server.log").read_text().split():
            return
        time.sleep(0.1)
    raise SystemExit("The server didn't start.")


shutil.copytree(pathlib.Path(__file__).with_suffix(""), "data")
server = subprocess.Popen([os.environ["PROGRAM"]], stdout=open("server.log", "w"), stderr=subprocess.STDOUT)
try:
    wait_for_start()

    # A password that a parent set back then goes on working, and what it sealed stays sealed.
    cy = sign_in("cy", "set-by-ann")
    (owed, marked) = [cy("history/detail", id=play["id"])["ballot"] for play in cy("history/page", number=1)["plays"]]
    assert marked["is_sealed"] and marked["score"] == 2, marked
    assert cy("account/my_code_status") == "missing"
    assert cy("account/my_login") == "cy" and cy("family/logins") == {}
    cy("marks/give", seen=owed["question"], score=1)
    assert cy("reports/tonight", away="")["games"][0]["report"]["opinion"]["losing"] == 150
finally:
    server.kill()
    server.wait()
