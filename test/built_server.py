"""Starts the built server with no data, and calls it as its page does. The scripts here share it."""
import contextlib
import http.client
import json
import os
import re
import subprocess
import time
import uuid

PASSWORD = "a-long-password"


class Person:
    def __init__(self, name, email=None, is_new=True):
        self.cookie = ""
        account = dict(email=email or f"{name}@example.com", password=PASSWORD)
        if not is_new:
            self.call("account/sign_in", **account)
            return
        mailed = len(codes())
        self.call("account/join", name=name, **account, code=None)
        wait_for(lambda: len(codes()) > mailed)
        self.call("account/join", name=name, **account, code=codes()[-1])

    def call(self, export, **arguments):
        connection = http.client.HTTPConnection("127.0.0.1", int(os.environ["PORT"]), timeout=60)
        headers = {
            "Content-Type": "application/json",
            "Cookie": self.cookie,
            "Idempotency-Key": str(uuid.uuid4()),
            "Origin": os.environ["URL"].rstrip("/"),
        }
        connection.request("POST", f"/_calls/{export}", json.dumps(arguments), headers)
        reply = connection.getresponse()
        body = reply.read()
        assert reply.status == 200, (export, reply.status, body)
        self.cookie = reply.getheader("Set-Cookie", self.cookie).split(";")[0]
        return json.loads(body)


def log():
    with open("server.log") as file:
        return file.read()


def codes():
    return re.findall(r"mail: +(\w{4}-\w{4}-\w{4})\n", log())


def wait_for(condition):
    deadline = time.monotonic() + 30
    while not condition():
        assert time.monotonic() < deadline, log()
        time.sleep(0.05)


def add_relative(builder, house, name):
    relative = Person(name)
    relative.call("family/ask_to_join", house_id=house)
    [person] = [it for it in builder.call("family/everyone", house_id=house) if it["name"] == name]
    builder.call("family/let_in", house_id=house, person_id=person["id"])
    return relative


def answer_all(relative, house, taste):
    while question := relative.call("answers/mine", house_id=house).get("question"):
        side = min(("left", "right"), key=lambda it: taste.index(question[it]["project"]["id"]))
        relative.call("answers/choose", house_id=house, seen=question, side=side)


@contextlib.contextmanager
def running_server(**settings):
    with open("server.log", "w") as output:
        settings = {**os.environ, "SMTP": "log", **settings}
        server = subprocess.Popen([os.environ["PROGRAM"]], env=settings, stdout=output, stderr=output)
        try:
            wait_for(lambda: "listening" in log())
            yield
        finally:
            server.terminate()
            server.wait()
