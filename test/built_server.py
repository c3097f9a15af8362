"""How the scripts here start the built server and call it. This isn't a script itself."""
import json
import os
import pathlib
import subprocess
import time
import urllib.error
import urllib.request


class Server:
    """Runs the program for as long as its `with` block, on the data in the current folder."""

    def __enter__(self):
        self.start()
        return self

    def __exit__(self, *_):
        self.kill()

    def start(self):
        log = pathlib.Path("server.log")
        with log.open("a") as output:
            earlier = output.tell()
            self.process = subprocess.Popen([os.environ["PROGRAM"]], stdout=output, stderr=subprocess.STDOUT)
        for _ in range(300):
            if b"ready" in log.read_bytes()[earlier:].split():
                return
            time.sleep(0.1)
        self.kill()
        raise SystemExit("The server didn't start.")

    def kill(self):
        self.process.kill()
        self.process.wait()


class Browser:
    """Keeps its own cookies, so it stays signed in as whoever it joined or signed in as."""

    def __init__(self):
        self.opener = urllib.request.build_opener(urllib.request.HTTPCookieProcessor(), urllib.request.ProxyHandler({}))

    def send(self, path, body, headers):
        """Returns the reply's status, headers and text, even if it's a refusal."""
        try:
            reply = self.opener.open(urllib.request.Request(os.environ["URL"] + path, body, headers), timeout=60)
        except urllib.error.HTTPError as refusal:
            reply = refusal
        with reply:
            return reply.status, reply.headers, reply.read().decode()

    def post(self, export, arguments):
        status, headers, text = self.send(f"/_calls/{export}", json.dumps(arguments).encode(), {"content-type": "application/json"})
        assert status == 200, (export, status, text)
        return headers, json.loads(text)

    def call(self, export, **arguments):
        return self.post(export, arguments)[1]

    def join(self, name, login):
        """Creates an account whose password is "a-password", and returns its id."""
        headers, _ = self.post("account/join", dict(name=name, login=login, password="a-password", code=None))
        return headers["stet-signed-in"]

    def is_shown(self, path, text):
        return text in self.send(path, None, {"accept": "text/html"})[2]
