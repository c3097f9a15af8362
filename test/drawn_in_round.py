#!/usr/bin/env python3
"""The built server draws each visit's first screen, with its queries' results in the document. A
scene's server doesn't, so this checks that a browser in a round gets none of its owner's that way."""
from built_server import Browser, Server

with Server():
    laptop, phone = Browser(), Browser()
    laptop.join("Ann", "ann")
    laptop.call("joining/start_family", name="The Parks")
    family = laptop.call("family/overview")
    uno, _ = [laptop.call("games/add", details={"name": name}) for name in ["Uno", "Zebra"]]
    entry = {"game_id": uno, "date": "2027-01-01", "outcomes": {family["my_id"]: "won"}}
    play_id = laptop.call("plays/record", entry=entry)
    secrets = [("/", "Zebra"), ("/games", "Zebra"), ("/family", family["code"])]

    phone.call("account/sign_in", login="ann", password="a-password")
    phone.call("round/start", play_id=play_id)
    for path, text in secrets:
        # A screen is sent undrawn if its query is slow, as it may be on a busy machine.
        assert any(laptop.is_shown(path, text) for _ in range(20)), path
        assert not phone.is_shown(path, text), path

    phone.call("round/end_by_password", password="a-password")
    assert any(phone.is_shown("/games", "Zebra") for _ in range(20))
