"""Starts the built server and calls it, for the scripts beside this file."""
import http.client
import json
import os
import re
import subprocess
import time
from pathlib import Path

PASSWORD = "a-long-password"
LOG = Path("server.log")


class Person:
    def __init__(self, name):
        self.name, self.email = name, f"{name}@example.com"
        self.headers = {"Content-Type": "application/json", "Origin": os.environ["URL"]}

    def call(self, export, **arguments):
        connection = http.client.HTTPConnection("127.0.0.1", int(os.environ["PORT"]), timeout=30)
        connection.request("POST", f"/_calls/{export}", json.dumps(arguments), self.headers)
        reply = connection.getresponse()
        body = reply.read()
        connection.close()
        assert reply.status == 200, (export, reply.status, body)
        if cookie := reply.getheader("Set-Cookie"):
            self.headers["Cookie"] = cookie.split(";")[0]
        return json.loads(body or "null")


def wait_for_log(pattern):
    for _ in range(600):
        if found := re.search(pattern, LOG.read_text()):
            return found
        time.sleep(0.05)
    raise TimeoutError(f"{pattern} isn't in the log:\n{LOG.read_text()[-2000:]}")


def run(play):
    teacher = Person("teacher")
    settings = {**os.environ, "ADMIN_EMAIL": teacher.email, "ADMIN_PASSWORD": PASSWORD, "SMTP": "log"}
    with LOG.open("w") as log:
        server = subprocess.Popen([os.environ["PROGRAM"]], env=settings, stdout=log, stderr=log)
    try:
        wait_for_log("listening")
        teacher.call("account/sign_in", email=teacher.email, password=PASSWORD)
        play(teacher)
    finally:
        server.terminate()
        server.wait()
