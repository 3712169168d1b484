"""Drives a headless Chromium over a pipe, since its command line can't choose the paper."""
import json
import subprocess
from pathlib import Path

# It only opens the program's own pages, and won't start as root with its sandbox on.
COMMAND = """exec timeout 300 chromium --headless --no-sandbox --disable-background-networking \
    --user-data-dir=profile --remote-debugging-pipe 3<&0 4>&1 > chromium.log 2>&1"""


class Chromium:
    def __enter__(self):
        pipe = subprocess.PIPE
        self.process = subprocess.Popen(COMMAND, shell=True, stdin=pipe, stdout=pipe)
        self.session = {}
        tab = self.call("Target.createTarget", url="about:blank")
        self.session = self.call("Target.attachToTarget", flatten=True, **tab)
        self.call("Page.enable")
        return self

    def __exit__(self, *_):
        self.process.communicate()  # It quits when its input closes.

    def send(self, method, **params):
        message = {"id": 1, "method": method, "params": params, **self.session}
        self.process.stdin.write(json.dumps(message).encode() + b"\0")
        self.process.stdin.flush()

    def receive(self):
        message = bytearray()
        while (byte := self.process.stdout.read(1)) != b"\0":
            assert byte, "Chromium quit:\n" + Path("chromium.log").read_text()
            message += byte
        return json.loads(message)

    def call(self, method, until=None, **params):
        """Returns the method's result, once any event that `until` names has come too."""
        self.send(method, **params)
        result = None
        while result is None or until:
            message = self.receive()
            assert "error" not in message, message
            if "result" in message:
                result = message["result"]
            elif message["method"] == until:
                until = None
        return result

    def open(self, file):
        self.call("Page.navigate", until="Page.loadEventFired", url=Path(file).resolve().as_uri())

    def evaluate(self, expression):
        reply = self.call("Runtime.evaluate", expression=expression, returnByValue=True)
        return reply["result"]["value"]
