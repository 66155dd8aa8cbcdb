#!/usr/bin/env python3
"""Starts the built server on data that was saved before there were admissions.

In it, Fay has flagged Ann's post, and Jo and Kim are its jurors. The third seat is empty, since Lu
is disabled. Mo and Nat have been invited, and haven't accepted.
"""
from served import Member, server_on_archive


def try_admissions(log):
    admin = Member().sign_in("admin")

    def record():
        lines = admin.call("outcomes/membership")["lines"]
        return [(line["actor"], line["act"], line["member"]) for line in lines]

    def cases_of(name):
        return [summons["post_id"] for summons in Member().sign_in(name).call("jury/my_duty")]

    [case] = admin.call("steward/desk")["cases"]
    assert len(case["seats"]) == 2 and cases_of("jo") == cases_of("kim") == [case["post_id"]]
    assert admin.call("people/count_waiting") == 0 and record() == []

    ids = {person["name"]: person["id"] for person in admin.call("people/list")}
    admin.call("people/set_disabled", id=ids["lu"], is_disabled=False)
    assert cases_of("lu") == [case["post_id"]] and record() == [("Admin", "enabled", "lu")]

    # An old invitation doesn't say who sent it, but a new one to the same person does.
    admin.call("people/withdraw", id=ids["mo"])
    Member().call("reset/set_password", code=admin.invite("nat", log), password="a-password")
    assert Member().sign_in("nat").call("account/me")["is_on_roster"]
    assert record() == [("Admin", "admitted", "nat"), ("Admin", "enabled", "lu")]


with server_on_archive("before_admissions") as log:
    try_admissions(log)
