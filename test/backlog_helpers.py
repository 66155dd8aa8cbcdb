"""Saves a backlog of 4,000 open cases, and times calls on it."""
import contextlib
import shutil
import tempfile
import time
from concurrent.futures import ThreadPoolExecutor
from pathlib import Path

from served import Member, server_in

ACCOUNTS = 800
FLAGS_EACH = 5
CASES = ACCOUNTS * FLAGS_EACH
MAX_SECONDS = 2


def in_parallel(function, items):
    with ThreadPoolExecutor(8) as pool:
        return list(pool.map(function, items))


def join_crowd(folder):
    """It takes two starts, since a server limits how many may join from one address."""
    crowd = []
    for numbers in [range(ACCOUNTS // 2), range(ACCOUNTS // 2, ACCOUNTS)]:
        with server_in(folder) as log:
            crowd += in_parallel(lambda number: Member().join(f"crowd-{number}", log), numbers)
    return crowd


def flag_each_other(crowd, write):
    """`write` makes a post as a member, and gives its id."""
    post_ids = in_parallel(lambda member: [write(member) for _ in range(FLAGS_EACH)], crowd)

    def flag_neighbor(number):
        for post_id in post_ids[number - 1]:
            crowd[number].call("posts/flag", post_id=post_id, seen="Hi", reason="attack", note="")

    in_parallel(flag_neighbor, range(ACCOUNTS))


def start_thread(member):
    thread_id = member.call("threads/start", title="Hello", body="Hi")
    return member.call("posts/in_thread", thread_id=thread_id)["posts"][0]["id"]


@contextlib.contextmanager
def server_on_copy_of(folder):
    with tempfile.TemporaryDirectory() as copy:
        shutil.copytree(Path(folder, "data"), Path(copy, "data"))
        with server_in(copy) as log:
            yield log


def ids_of(admin, prefix):
    return [person["id"] for person in admin.call("people/list") if person["name"].startswith(prefix)]


@contextlib.contextmanager
def in_time(what):
    start = time.monotonic()
    yield
    seconds = time.monotonic() - start
    print(f"{seconds:.2f} s  {what}")
    assert seconds < MAX_SECONDS, (what, seconds)


def timed(member, export, **arguments):
    with in_time(export):
        return member.call(export, **arguments)
