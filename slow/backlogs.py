#!/usr/bin/env python3
"""Times each call that goes through the open cases, whatever keeps 800 accounts off 4,000 juries.

Run it after `stet build`, as `PROGRAM=$PWD/tmp/main PORT=8099 slow/backlogs.py`.
"""
import shutil
import sys
import tempfile
from pathlib import Path

sys.path.insert(0, str(Path(__file__).parents[1] / "test"))
from backlog_helpers import (
    CASES, flag_each_other, ids_of, in_parallel, join_crowd, server_on_copy_of, start_thread, timed,
)
from served import Member, server_in

QUERIES = ["jury/my_duty", "jury/rotation", "outcomes/log", "outcomes/mine", "threads/list"]


def change_crowd(export, count=None, **arguments):
    admin = Member().sign_in("admin")
    in_parallel(lambda id: admin.call(export, id=id, **arguments), ids_of(admin, "crowd")[:count])


def go_away(crowd):
    in_parallel(lambda member: member.call("jury/set_away", is_away=True), crowd)


# ## How the cases open. Each gives how many seats they have.


def by_strangers(crowd):
    flag_each_other(crowd, start_thread)
    return 0


def with_full_juries(crowd):
    change_crowd("people/admit")
    flag_each_other(crowd, start_thread)
    return 3


def while_all_are_away(crowd):
    change_crowd("people/admit")
    go_away(crowd)
    flag_each_other(crowd, start_thread)
    return 0


def where_all_have_written(crowd):
    change_crowd("people/admit")
    thread_id = crowd[0].call("threads/start", title="Introduce yourself", body="Hi")
    flag_each_other(crowd, lambda member: member.call("posts/reply", thread_id=thread_id, body="Hi"))
    return 0


def time_calls(log, seats):
    admin, jo = Member().sign_in("admin"), Member().join("jo", log)
    [jo_id], kims_code = ids_of(admin, "jo"), admin.invite("kim", log)
    timed(admin, "steward/desk")
    timed(admin, "people/admit", id=jo_id)
    timed(Member(), "reset/set_password", code=kims_code, password="a-password")
    timed(jo, "jury/set_away", is_away=True)
    timed(jo, "jury/set_away", is_away=False)
    for query in QUERIES:
        timed(jo, query)
    timed(admin, "people/set_disabled", id=jo_id, is_disabled=True)
    cases = timed(admin, "steward/desk")["cases"]
    assert [len(case["seats"]) for case in cases] == [min(3, seats + 2)] * CASES
    timed(admin, "people/set_disabled", id=jo_id, is_disabled=False)
    timed(admin, "people/set_role", id=jo_id, role="steward")
    timed(admin, "people/set_role", id=jo_id, role="member")


with tempfile.TemporaryDirectory() as joined:
    crowd = join_crowd(joined)
    for open_cases in [by_strangers, with_full_juries, while_all_are_away, where_all_have_written]:
        with tempfile.TemporaryDirectory() as backlog:
            shutil.copytree(Path(joined, "data"), Path(backlog, "data"))
            with server_in(backlog):
                seats = open_cases(crowd)
            for disabled in [0, 400, 800]:
                print(f"## {open_cases.__name__}, and then {disabled} are disabled")
                with server_on_copy_of(backlog) as log:
                    change_crowd("people/set_disabled", count=disabled, is_disabled=True)
                    time_calls(log, seats)
