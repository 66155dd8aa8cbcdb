"""Starts the built server for the scripts here, and calls it as a member would."""
import contextlib
import http.client
import json
import os
import re
import shutil
import subprocess
import tempfile
import time
from pathlib import Path

SETTINGS = {"SMTP": "log", "ADMIN_EMAIL": "admin@example.com", "ADMIN_PASSWORD": "a-password"}


@contextlib.contextmanager
def server_in(folder):
    """Gives the path of the server's log, which has its mail."""
    log = Path(folder, "log")
    with log.open("w") as output:
        server = subprocess.Popen(
            [os.environ["PROGRAM"]],
            cwd=folder,
            env={**os.environ, **SETTINGS},
            stdout=output,
            stderr=output,
        )
    try:
        wait_for(log, r"ready \d+")
        yield log
    finally:
        server.terminate()
        server.wait()


@contextlib.contextmanager
def server_on_archive(name):
    """Starts it on the data in an archive in this folder, which an earlier release saved."""
    with tempfile.TemporaryDirectory() as folder:
        shutil.unpack_archive(Path(__file__).with_name(f"{name}.tar.gz"), folder)
        with server_in(folder) as log:
            yield log


def wait_for(log, pattern):
    for _ in range(600):
        if found := re.search(pattern, log.read_text()):
            return found
        time.sleep(0.05)
    raise TimeoutError(f"The server never logged {pattern}")


class Member:
    cookie = ""

    def sign_in(self, name):
        self.call("account/sign_in", email=f"{name}@example.com", password="a-password")
        return self

    def join(self, name, log, shown_as=None):
        details = {"name": shown_as or name, "email": f"{name}@example.com", "password": "a-password"}
        self.call("account/join", **details)
        code = wait_for(log, rf'to "{name}@example.com".*\n(?:.*\n)*?.*mail: +([\w-]{{14}})\n')[1]
        self.call("account/join", code=code, **details)
        return self

    def invite(self, name, log):
        """Gives the code in the link that's mailed."""
        self.call("people/invite", name=name, email=f"{name}@example.com", role="member")
        return wait_for(log, rf'to "{name}@example.com".*\n(?:.*\n)*?.*/reset#(\w+)')[1]

    def call(self, export, **arguments):
        status, body = self.post(export, arguments)
        assert status == 200, (export, status, body)
        return json.loads(body)

    def refusal(self, export, **arguments):
        """Gives what the member is told if the call is refused, or "" if it works."""
        status, body = self.post(export, arguments)
        return "" if status == 200 else json.loads(body)["message"]

    def post(self, export, arguments):
        connection = http.client.HTTPConnection("127.0.0.1", int(os.environ["PORT"]), timeout=30)
        headers = {"content-type": "application/json", "cookie": self.cookie}
        connection.request("POST", f"/_calls/{export}", json.dumps(arguments), headers)
        response = connection.getresponse()
        self.cookie = response.getheader("set-cookie", self.cookie).split(";")[0]
        return response.status, response.read()
