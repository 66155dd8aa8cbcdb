#!/usr/bin/env python3
"""Admits people to the built server while 4,000 cases have empty seats, and nobody else is admitted."""
import tempfile

from backlog_helpers import (
    CASES, flag_each_other, ids_of, in_parallel, in_time, join_crowd, server_on_copy_of, start_thread, timed,
)
from browser import CHROMIUM, open_tab
from served import Member, server_in


def try_backlog(log, is_crowd_disabled):
    admin, jo, lu = Member().sign_in("admin"), Member().join("jo", log), Member().join("lu", log)
    [jo_id], [lu_id], kims_code = ids_of(admin, "jo"), ids_of(admin, "lu"), admin.invite("kim", log)
    if is_crowd_disabled:
        in_parallel(lambda id: admin.call("people/set_disabled", id=id, is_disabled=True), ids_of(admin, "crowd"))

    def expect_seats(count):
        assert [len(case["seats"]) for case in timed(admin, "steward/desk")["cases"]] == [count] * CASES

    expect_seats(0)
    timed(jo, "jury/set_away", is_away=False)
    timed(admin, "people/admit", id=jo_id)
    assert len(jo.call("jury/my_duty")) == CASES
    timed(Member(), "reset/set_password", code=kims_code, password="a-password")
    assert len(Member().sign_in("kim").call("jury/my_duty")) == CASES

    # Lu is admitted while she's disabled. In one run she's seated when she's enabled, and in the other
    # when she says that she's available.
    lu.call("jury/set_away", is_away=is_crowd_disabled)
    admin.call("people/set_disabled", id=lu_id, is_disabled=True)
    admin.call("people/admit", id=lu_id)
    expect_seats(2)
    timed(admin, "people/set_disabled", id=lu_id, is_disabled=False)
    expect_seats(2 if is_crowd_disabled else 3)
    timed(lu.sign_in("lu"), "jury/set_away", is_away=False)
    expect_seats(3)
    if CHROMIUM and not is_crowd_disabled:
        try_screens(admin, jo)


def try_screens(admin, jo):
    with open_tab() as tab:
        for member, path, row in [(admin, "/steward", ".seats"), (jo, "/jury", ".notice")]:
            tab.visit(member, "/account", until="form")
            with in_time(path):
                tab.run("path => document.querySelector(`nav a[href='${path}']`).click()", path)
                tab.wait_for(row)
                tab.run("() => new Promise(drawn => requestAnimationFrame(() => setTimeout(drawn)))")

        # The last case is at the end of the list.
        last_id = jo.call("jury/my_duty")[-1]["post_id"]
        tab.run("() => scrollTo(0, document.body.scrollHeight)")
        tab.wait_for(f"a[href='/jury/{last_id}']")


with tempfile.TemporaryDirectory() as folder:
    crowd = join_crowd(folder)
    with server_in(folder):
        flag_each_other(crowd, start_thread)
    for is_crowd_disabled in [False, True]:
        with server_on_copy_of(folder) as log:
            try_backlog(log, is_crowd_disabled)
