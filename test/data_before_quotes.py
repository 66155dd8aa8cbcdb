#!/usr/bin/env python3
"""Starts the built server on data that was saved before there were quotes.

In it, Bo has started "Bike racks", and Ann has replied.
"""
from served import Member, server_on_archive

OLD_POSTS = [("bo", 1, "Where should they go?"), ("ann", 2, "Only fools ride bikes.")]


def try_quoting():
    bo, fay = [Member().sign_in(name) for name in ["bo", "fay"]]
    [thread] = fay.call("threads/list")["threads"]

    def posts():
        return fay.call("posts/in_thread", thread_id=thread["id"])["posts"]

    assert [(post["author"], post["number"], post["body"]) for post in posts()] == OLD_POSTS
    for post in posts():
        assert post.get("quote") is None
        bo.call("posts/reply", thread_id=thread["id"], body="I ride one.", quoted_id=post["id"])

    quotes = [post["quote"] for post in posts()[2:]]
    assert [(quote["author"], quote["number"], quote["words"]) for quote in quotes] == OLD_POSTS


with server_on_archive("before_quotes"):
    try_quoting()
