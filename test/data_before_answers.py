#!/usr/bin/env python3
"""Starts the built server on data that was saved before there were answers and withdrawals.

In it, Jo, Kim and Lu have kept Bo's "Seed swap" 2-1. Fay has then flagged Ann's reply in "Bike racks"
as a personal attack, and the same three have been called.
"""
import re
import time

from served import Member, server_on_archive, wait_for


def try_open_case(log):
    ann, fay, jo, kim = [Member().sign_in(name) for name in ["ann", "fay", "jo", "kim"]]

    def mailed():
        time.sleep(2)
        return sorted(re.findall(r'to "(\w+)@example.com": "(.*)"', log.read_text()))

    def outcomes():
        entries = fay.call("outcomes/log")
        return [(entry["title"], entry["ending"], entry.get("votes_against")) for entry in entries]

    assert outcomes() == [("Seed swap", "kept", 1)]
    [summons] = [summons for summons in jo.call("jury/my_duty") if summons["needs_vote"]]
    post_id = summons["post_id"]
    assert summons.get("voting_opens_at") is None
    jo.call("jury/vote", post_id=post_id, verdict="hide")
    ann.call("posts/answer", post_id=post_id, answer="I was quoting an old joke.")
    assert kim.call("jury/room", post_id=post_id)["answer"] == "I was quoting an old joke."
    assert mailed() == []

    ann.call("posts/withdraw", post_id=post_id)
    assert outcomes() == [("Bike racks", "withdrawn", None), ("Seed swap", "kept", 1)]
    for name in ["fay", "jo", "kim", "lu"]:
        wait_for(log, rf'to "{name}@example.com"')
    assert mailed() == [(name, "A case has ended") for name in ["fay", "jo", "kim", "lu"]]


with server_on_archive("before_answers") as log:
    try_open_case(log)
