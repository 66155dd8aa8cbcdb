#!/usr/bin/env python3
"""Starts the built server on data that was saved before there were admissions.

In it, Fay has flagged Ann's post, and Jo and Kim are its jurors. The third seat is empty, since Lu
is disabled. Mo and Nat have been invited, and haven't accepted.
"""
import shutil
import tempfile
from pathlib import Path

from served import Member, server_in, wait_for


def try_old_data(log):
    admin = Member().sign_in("admin")

    def record():
        lines = admin.call("outcomes/membership")["lines"]
        return [(line["actor"], line["act"], line["member"]) for line in lines]

    def cases_of(name):
        return [summons["post_id"] for summons in Member().sign_in(name).call("jury/my_duty")]

    [case] = admin.call("steward/desk")["cases"]
    assert len(case["seats"]) == 2 and cases_of("jo") == cases_of("kim") == [case["post_id"]]
    assert admin.call("people/count_waiting") == 0 and record() == []

    ids = {person["name"]: person["id"] for person in admin.call("people/list")}
    admin.call("people/set_disabled", id=ids["lu"], is_disabled=False)
    assert cases_of("lu") == [case["post_id"]] and record() == [("Admin", "enabled", "lu")]

    # An old invitation doesn't say who sent it, but a new one to the same person does.
    admin.call("people/withdraw", id=ids["mo"])
    admin.call("people/invite", name="nat", email="nat@example.com", role="member")
    code = wait_for(log, r'to "nat@example.com".*\n(?:.*\n)*?.*/reset#(\w+)')[1]
    Member().call("reset/set_password", code=code, password="a-password")
    assert Member().sign_in("nat").call("account/me")["is_on_roster"]
    assert record() == [("Admin", "admitted", "nat"), ("Admin", "enabled", "lu")]


with tempfile.TemporaryDirectory() as folder:
    shutil.unpack_archive(Path(__file__).with_name("before_admissions.tar.gz"), folder)
    with server_in(folder) as log:
        try_old_data(log)
