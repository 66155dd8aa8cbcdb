#!/usr/bin/env python3
"""Takes the built server through one case, in a thread that's too large for one request's memory."""
import http.client
import json
import os
import re
import subprocess
import tempfile
import time
from concurrent.futures import ThreadPoolExecutor
from pathlib import Path

POSTS = 15_000
POSTS_PER_DAY = 200
LONGEST_BODY = "café " + "🪑" * 4995
SETTINGS = {"SMTP": "log", "ADMIN_EMAIL": "admin@example.com", "ADMIN_PASSWORD": "a-password"}


def wait_for(log, pattern):
    for _ in range(600):
        if found := re.search(pattern, log.read_text()):
            return found
        time.sleep(0.05)
    raise TimeoutError(f"The server never logged {pattern}")


class Member:
    cookie = ""

    def sign_in(self, name):
        self.call("account/sign_in", email=f"{name}@example.com", password="a-password")
        return self

    def join(self, name, log):
        details = {"name": name, "email": f"{name}@example.com", "password": "a-password"}
        self.call("account/join", **details)
        code = wait_for(log, rf'to "{name}@example.com".*\n(?:.*\n)*?.*mail: +([\w-]{{14}})\n')[1]
        self.call("account/join", code=code, **details)
        return self

    def call(self, export, **arguments):
        connection = http.client.HTTPConnection("127.0.0.1", int(os.environ["PORT"]), timeout=30)
        headers = {"content-type": "application/json", "cookie": self.cookie}
        connection.request("POST", f"/_calls/{export}", json.dumps(arguments), headers)
        response = connection.getresponse()
        body = response.read()
        assert response.status == 200, (export, response.status, body)
        self.cookie = response.getheader("set-cookie", self.cookie).split(";")[0]
        return json.loads(body)


def try_a_case(log):
    author, flagger, *jurors = [Member().join(name, log) for name in ["ann", "fay", "jo", "kim", "lu"]]
    admin = Member().sign_in("admin")
    for person in admin.call("people/list"):
        if person["awaits_admission"]:
            admin.call("people/admit", id=person["id"])

    thread_id = author.call("threads/start", title="T" * 120, body=LONGEST_BODY)

    def reply(writer):
        return writer.call("posts/reply", thread_id=thread_id, body=LONGEST_BODY)

    writers = [Member().join(f"writer-{number}", log) for number in range(POSTS // POSTS_PER_DAY)]
    with ThreadPoolExecutor(8) as pool:
        list(pool.map(reply, (writers * POSTS_PER_DAY)[: POSTS - 2]))
    post_id = reply(author)

    flagger.call("posts/flag", post_id=post_id, seen=LONGEST_BODY, reason="spam", note="n" * 500)
    for juror in jurors[:2]:
        room = juror.call("jury/room", post_id=post_id)
        shown = {post["number"]: post["body"] for post in room["posts"]}
        assert shown[1] == shown[POSTS - 1] == shown[POSTS] == LONGEST_BODY
        juror.call("jury/vote", post_id=post_id, verdict="hide")

    [entry] = flagger.call("outcomes/log")
    assert (entry["post_number"], entry["verdict"]) == (POSTS, "hide")
    for search in ["", "cafe"]:
        [summary] = flagger.call("threads/list", search=search)["threads"]
        assert (summary["replies"], summary["unread"]) == (POSTS - 1, POSTS)
    assert flagger.call("threads/list", search="tea")["threads"] == []
    assert flagger.call("posts/in_thread", thread_id=thread_id)["posts"][0]["body"] == LONGEST_BODY


with tempfile.TemporaryDirectory() as folder:
    log = Path(folder, "log")
    with log.open("w") as output:
        server = subprocess.Popen(
            [os.environ["PROGRAM"]],
            cwd=folder,
            env={**os.environ, **SETTINGS},
            stdout=output,
            stderr=output,
        )
    try:
        wait_for(log, r"ready \d+")
        try_a_case(log)
    finally:
        server.terminate()
        server.wait()
