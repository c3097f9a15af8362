#!/usr/bin/env python3
"""Starts the built server on what the first release saved, which src/main.tests describes. A scene
can't do this part, since it can't check a password that the real server hashed."""
import pathlib
import shutil

from built_server import Browser, Server

shutil.copytree(pathlib.Path(__file__).with_suffix(""), "data")
with Server():
    # A password that a parent set back then goes on working, and what it sealed stays sealed.
    cy = Browser().call
    cy("account/sign_in", login="cy", password="set-by-ann")
    (owed, marked) = [cy("history/detail", id=play["id"])["ballot"] for play in cy("history/page", number=1)["plays"]]
    assert marked["is_sealed"] and marked["score"] == 2, marked
    assert cy("account/my_code_status") == "missing"
    assert cy("account/my_login") == "cy" and cy("family/logins") == {}
    cy("marks/give", seen=owed["question"], score=1)
    assert cy("reports/tonight", away="")["games"][0]["report"]["opinion"]["losing"] == 150
