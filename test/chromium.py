"""Drives Chromium, for a script that has to see where each letter is drawn."""
import json
import os
import shutil
import subprocess
import sys
import time
from contextlib import contextmanager
from pathlib import Path


class Tab:
    def __init__(self, process):
        self.process, self.session, self.sent = process, {}, 0
        target = self.send("Target.createTarget", url="about:blank")
        self.session = self.send("Target.attachToTarget", **target, flatten=True)

    def send(self, method, **params):
        self.sent += 1
        request = {"id": self.sent, "method": method, "params": params, **self.session}
        self.process.stdin.write(json.dumps(request).encode() + b"\0")
        self.process.stdin.flush()
        while (reply := self.receive()).get("id") != self.sent:
            pass
        assert "error" not in reply, (method, reply)
        return reply["result"]

    def receive(self):
        message = bytearray()
        while (byte := self.process.stdout.read(1)) != b"\0":
            assert byte, "Chromium has stopped"
            message += byte
        return json.loads(message)

    def run(self, script):
        reply = self.send("Runtime.evaluate", expression=script, returnByValue=True)
        assert "exceptionDetails" not in reply, reply
        return reply["result"].get("value")

    def wait_until(self, condition):
        for _ in range(600):
            if self.run(condition):
                return
            time.sleep(0.05)
        raise TimeoutError(f"{condition} is false of:\n{self.run('document.body.innerText')}")

    def wait_for(self, selector):
        self.wait_until(f"document.querySelector({json.dumps(selector)}) !== null")

    def visit(self, person, path):
        name, value = person.headers["Cookie"].split("=", 1)
        self.send("Network.setCookie", name=name, value=value, url=os.environ["URL"])
        self.send("Page.navigate", url=os.environ["URL"] + path)
        # The server draws the first screen, which doesn't hear `click` until its script is running.
        self.wait_until("performance.getEntries().some(it => it.name.includes('/_calls/live'))")

    def click(self, selector):
        self.wait_for(selector)
        self.run(f"document.querySelector({json.dumps(selector)}).click()")


@contextmanager
def open_tab():
    program = os.environ.get("CHROME_PATH") or shutil.which("chromium")
    if not program:
        Path(os.environ["SKIP_FILE"]).write_text("Chromium isn't on the PATH, or in CHROME_PATH.")
        sys.exit()

    # Chromium reads its orders from file 3, and replies on file 4. It can't have its sandbox as root.
    flags = "--headless --no-sandbox --remote-debugging-pipe --window-size=1280,900"
    command = f'exec "$0" {flags} --user-data-dir="$PWD/chromium" 3<&0 4>&1 >chromium.log 2>&1'
    pipes = {"stdin": subprocess.PIPE, "stdout": subprocess.PIPE}
    with subprocess.Popen(["sh", "-c", command, program], **pipes) as process:
        try:
            yield Tab(process)
        finally:
            process.terminate()
