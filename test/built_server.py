"""The chores of the scripts beside this file: starting the built server, and calling it."""
import http.client
import json
import os
import re
import subprocess
import time
from pathlib import Path

PASSWORD = "a-long-password"
LOG = Path("server.log")


class Person:
    def __init__(self, mailbox):
        self.email = f"{mailbox}@example.com"
        self.headers = {"Content-Type": "application/json", "Origin": os.environ["URL"]}

    def call(self, export, **arguments):
        connection = http.client.HTTPConnection("127.0.0.1", int(os.environ["PORT"]), timeout=30)
        connection.request("POST", f"/_calls/{export}", json.dumps(arguments), self.headers)
        reply = connection.getresponse()
        body = reply.read()
        connection.close()
        assert reply.status == 200, (export, reply.status, body)
        if cookie := reply.getheader("Set-Cookie"):
            self.headers["Cookie"] = cookie.split(";")[0]
        return json.loads(body or "null")


def wait_for_log(pattern):
    for _ in range(600):
        if found := re.search(pattern, LOG.read_text()):
            return found
        time.sleep(0.05)
    raise TimeoutError(f"{pattern} isn't in the log:\n{LOG.read_text()[-2000:]}")


def signed_in(mailbox):
    person = Person(mailbox)
    person.call("account/sign_in", email=person.email, password=PASSWORD)
    return person


def joined(mailbox, name=None):
    """Makes an account, with the code that's mailed to it. Its name is `mailbox` by default."""
    person = Person(mailbox)
    details = {"name": name or mailbox, "email": person.email, "password": PASSWORD}
    person.call("account/join", **details)
    code = wait_for_log(rf'to "{person.email}".*\n.*mail: +([\w-]+)\n')[1]
    person.call("account/join", **details, code=code)
    return person


def figures(rows):
    """Each student's points for answering and what they're out of, and then the same for writing."""
    return [(*row["answering"].values(), *row["writing"].values()) for row in rows]


def unpack_data(script):
    """Has the server start on the data that an earlier release saved, which is beside `script`."""
    subprocess.run(["tar", "-xzf", Path(script).with_suffix(".tar.gz")], check=True)


def run(play):
    """Starts the server, calls `play` with its admin, who teaches every class, and stops it."""
    admin = {"ADMIN_EMAIL": Person("teacher").email, "ADMIN_PASSWORD": PASSWORD}
    settings = {**os.environ, **admin, "SMTP": "log"}
    with LOG.open("w") as log:
        server = subprocess.Popen([os.environ["PROGRAM"]], env=settings, stdout=log, stderr=log)
    try:
        wait_for_log("listening")
        play(signed_in("teacher"))
    finally:
        server.terminate()
        server.wait()
