#!/usr/bin/env python3
"""Starts the built server on data that was saved before there were quotes.

In it, Bo has started "Bike racks", and Ann has replied.
"""
import shutil
import tempfile
from pathlib import Path

from served import Member, server_in

OLD_POSTS = [("bo", 1, "Where should they go?"), ("ann", 2, "Only fools ride bikes.")]


def try_old_posts():
    bo, fay = [Member().sign_in(name) for name in ["bo", "fay"]]
    [thread] = fay.call("threads/list")["threads"]

    def posts():
        return fay.call("posts/in_thread", thread_id=thread["id"])["posts"]

    assert [(post["author"], post["number"], post["body"]) for post in posts()] == OLD_POSTS
    for post in posts():
        assert post.get("quote") is None
        bo.call("posts/reply", thread_id=thread["id"], body="I ride one.", quoted_id=post["id"])

    quotes = [post["quote"] for post in posts()[2:]]
    assert [(quote["author"], quote["number"], quote["words"]) for quote in quotes] == OLD_POSTS


with tempfile.TemporaryDirectory() as folder:
    shutil.unpack_archive(Path(__file__).with_name("before_quotes.tar.gz"), folder)
    with server_in(folder):
        try_old_posts()
