#!/usr/bin/env python3
"""The built server draws each visit's first screen, with its queries' results in the document. A
scene's server doesn't, so this checks that a browser in a round gets none of its owner's that way."""
import json
import os
import pathlib
import subprocess
import time
import urllib.error
import urllib.request


class Browser:
    def __init__(self):
        self.opener = urllib.request.build_opener(urllib.request.HTTPCookieProcessor(), urllib.request.ProxyHandler({}))

    def call(self, export, **arguments):
        url, body = f"{os.environ['URL']}/_calls/{export}", json.dumps(arguments).encode()
        return json.load(self.opener.open(urllib.request.Request(url, body, {"content-type": "application/json"})))

    def is_shown(self, path, text):
        request = urllib.request.Request(os.environ["URL"] + path, headers={"accept": "text/html"})
        try:
            return text in self.opener.open(request).read().decode()
        except urllib.error.HTTPError as refusal:
            return text in refusal.read().decode()


def wait_for_start():
    for _ in range(300):
        if "ready" in pathlib.Path("server.log").read_text().split():
            return
        time.sleep(0.1)
    raise SystemExit("The server didn't start.")


server = subprocess.Popen([os.environ["PROGRAM"]], stdout=open("server.log", "w"), stderr=subprocess.STDOUT)
try:
    wait_for_start()
    laptop, phone = Browser(), Browser()
    laptop.call("account/join", name="Ann", login="ann", password="a-password", code=None)
    laptop.call("joining/start_family", name="The Parks")
    family = laptop.call("family/overview")
    uno, _ = [laptop.call("games/add", details={"name": name}) for name in ["Uno", "Zebra"]]
    entry = {"game_id": uno, "date": "2027-01-01", "outcomes": {family["my_id"]: "won"}}
    play_id = laptop.call("plays/record", entry=entry)
    secrets = [("/", "Zebra"), ("/games", "Zebra"), ("/family", family["code"])]

    phone.call("account/sign_in", login="ann", password="a-password")
    phone.call("round/start", play_id=play_id)
    for path, text in secrets:
        # A screen is sent undrawn if its query is slow, as it may be on a busy machine.
        assert any(laptop.is_shown(path, text) for _ in range(20)), path
        assert not phone.is_shown(path, text), path

    phone.call("round/end_by_password", password="a-password")
    assert any(phone.is_shown("/games", "Zebra") for _ in range(20))
finally:
    server.kill()
    server.wait()
