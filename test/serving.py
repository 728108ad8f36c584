"""What the scripts share: starting the built server, and calling it as the page would."""
import csv
import datetime
import http.client
import json
import os
import re
import subprocess
import time
import uuid
from decimal import Decimal

PORT = int(os.environ["PORT"])


def days_ago(count):
    """This goes by UTC, so the day has always begun in India."""
    return str(datetime.datetime.now(datetime.timezone.utc).date() - datetime.timedelta(days=count))


def wait_for(find, what):
    for _ in range(300):
        if found := find():
            return found
        time.sleep(0.1)
    raise SystemExit(f"gave up waiting for {what}")


def is_serving():
    try:
        connection = http.client.HTTPConnection("127.0.0.1", PORT)
        connection.request("GET", "/healthz")
        return connection.getresponse().status == 200
    except OSError:
        return False


def start_server():
    with open("server.log", "a") as log:
        return subprocess.Popen([os.environ["PROGRAM"]], env={**os.environ, "SMTP": "log"}, stdout=log, stderr=log)


def mailed_code(address):
    with open("server.log") as log:
        found = re.search(re.escape(address) + r'": "Your code to join"\n.*mail: +(\S+)\n', log.read())
    return found and found[1]


class Person:
    def __init__(self, name, has_account=False):
        self.cookie = ""
        self.address = f"{name}@example.com"
        login = {"email": self.address, "password": "a-long-password"}
        if has_account:
            self.call("account/sign_in", **login)
            return
        self.call("account/join", name=name, **login, code=None)
        self.call("account/join", name=name, **login, code=wait_for(lambda: mailed_code(self.address), "a code"))

    def call(self, export, /, **arguments):
        status, body = self.post(export, **arguments)
        assert status == 200, (export, status, body)
        return json.loads(body, parse_float=Decimal)

    def post(self, export, /, **arguments):
        connection = http.client.HTTPConnection("127.0.0.1", PORT)
        connection.request("POST", f"/_calls/{export}", json.dumps(arguments, default=float), {
            "Content-Type": "application/json",
            "Cookie": self.cookie,
            "Idempotency-Key": str(uuid.uuid4()),
            "Origin": f"http://127.0.0.1:{PORT}",
        })
        reply = connection.getresponse()
        self.cookie = (reply.getheader("Set-Cookie") or self.cookie).split(";")[0]
        return reply.status, reply.read().decode()

    def sheet(self, project):
        connection = http.client.HTTPConnection("127.0.0.1", PORT)
        connection.request("GET", f"/projects/{project}/work.csv", headers={"Cookie": self.cookie})
        return list(csv.DictReader(connection.getresponse().read().decode("utf-8-sig").splitlines()))

    def change_answer(self, project, number, choice):
        """Returns the hours that they were shown."""
        question = self.call("board/story", project_id=project, number=number)["question"]
        effect = question["options"][choice["option"]]["effect"] if "option" in choice else question["effect_of_own_words"]
        seen = {"number": number, "answer_count": len(question["answers"]), "effect": effect}
        self.call("answers/change", project_id=project, seen=seen, choice=choice, reason="Legal says so.")
        return effect
