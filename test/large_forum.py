#!/usr/bin/env python3
"""Takes the built server through one case, in a thread that's too large for one request's memory."""
import tempfile
from concurrent.futures import ThreadPoolExecutor

from served import Member, server_in

POSTS = 15_000
POSTS_PER_DAY = 200
LONGEST_BODY = "café " + "🪑" * 4995


def try_a_case(log):
    author, flagger, *jurors = [Member().join(name, log) for name in ["ann", "fay", "jo", "kim", "lu"]]
    admin = Member().sign_in("admin")
    for person in admin.call("people/list"):
        if person["awaits_admission"]:
            admin.call("people/admit", id=person["id"])

    thread_id = author.call("threads/start", title="T" * 120, body=LONGEST_BODY)

    def reply(writer):
        return writer.call("posts/reply", thread_id=thread_id, body=LONGEST_BODY)

    writers = [Member().join(f"writer-{number}", log) for number in range(POSTS // POSTS_PER_DAY)]
    with ThreadPoolExecutor(8) as pool:
        list(pool.map(reply, (writers * POSTS_PER_DAY)[: POSTS - 2]))
    post_id = reply(author)

    flagger.call("posts/flag", post_id=post_id, seen=LONGEST_BODY, reason="spam", note="n" * 500)
    for juror in jurors[:2]:
        room = juror.call("jury/room", post_id=post_id)
        shown = {post["number"]: post["body"] for post in room["posts"]}
        assert shown[1] == shown[POSTS - 1] == shown[POSTS] == LONGEST_BODY
        juror.call("jury/vote", post_id=post_id, verdict="hide")

    [entry] = flagger.call("outcomes/log")
    assert (entry["post_number"], entry["verdict"]) == (POSTS, "hide")
    for search in ["", "cafe"]:
        [summary] = flagger.call("threads/list", search=search)["threads"]
        assert (summary["replies"], summary["unread"]) == (POSTS - 1, POSTS)
    assert flagger.call("threads/list", search="tea")["threads"] == []
    assert flagger.call("posts/in_thread", thread_id=thread_id)["posts"][0]["body"] == LONGEST_BODY


with tempfile.TemporaryDirectory() as folder, server_in(folder) as log:
    try_a_case(log)
