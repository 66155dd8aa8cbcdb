#!/usr/bin/env python3
"""Takes the built server through two cases, in a thread that's too large for one request's memory."""
import tempfile
from concurrent.futures import ThreadPoolExecutor

from served import Member, server_in

POSTS = 15_000
POSTS_PER_DAY = 200
EARLY_POSTS = 60
LONGEST_BODY = "café " + "🪑" * 4995
LONGEST_QUOTE = LONGEST_BODY[:200] + "…"
LONGEST_ANSWER = "🪑" * 1000


def try_cases(log):
    author, flagger, *jurors = [Member().join(name, log) for name in ["ann", "fay", "jo", "kim", "lu"]]
    admin = Member().sign_in("admin")
    for person in admin.call("people/list"):
        if person["awaits_admission"]:
            admin.call("people/admit", id=person["id"])

    thread_id = author.call("threads/start", title="T" * 120, body=LONGEST_BODY)
    first_id = flagger.call("posts/in_thread", thread_id=thread_id)["posts"][0]["id"]
    assert flagger.call("posts/quote", post_id=first_id)["words"] == LONGEST_QUOTE

    def reply(writer):
        return writer.call("posts/reply", thread_id=thread_id, body=LONGEST_BODY, quoted_id=first_id)

    early_ids = [reply(author) for _ in range(EARLY_POSTS)]
    writers = [Member().join(f"writer-{number}", log) for number in range(POSTS // POSTS_PER_DAY)]
    with ThreadPoolExecutor(8) as pool:
        list(pool.map(reply, (writers * POSTS_PER_DAY)[: POSTS - EARLY_POSTS - 2]))
    post_id = reply(author)

    flagger.call("posts/flag", post_id=post_id, seen=LONGEST_BODY, reason="spam", note="n" * 500)
    jurors[0].call("jury/set_away", is_away=False)
    assert [case["has_reserve"] for case in admin.call("steward/desk")["cases"]] == [False]
    for juror in jurors[:2]:
        room = juror.call("jury/room", post_id=post_id)
        shown = {post["number"]: post["body"] for post in room["posts"]}
        assert shown[1] == shown[POSTS - 1] == shown[POSTS] == LONGEST_BODY
        juror.call("jury/vote", post_id=post_id, verdict="hide")

    [entry] = flagger.call("outcomes/log")
    assert (entry["post_number"], entry["ending"]) == (POSTS, "hidden")
    for search in ["", "cafe"]:
        [summary] = flagger.call("threads/list", search=search)["threads"]
        assert (summary["replies"], summary["unread"]) == (POSTS - 1, POSTS)
    assert flagger.call("threads/list", search="tea")["threads"] == []
    assert flagger.call("posts/in_thread", thread_id=thread_id)["posts"][0]["body"] == LONGEST_BODY

    # The second case waits for its answer, and all the other posts in its room are withdrawn.
    flagged_id = early_ids.pop(EARLY_POSTS // 2)
    for withdrawn_id in [first_id, *early_ids]:
        author.call("posts/withdraw", post_id=withdrawn_id)
    flagger.call("posts/flag", post_id=flagged_id, seen=LONGEST_BODY, reason="hate", note="n" * 500)
    author.call("posts/answer", post_id=flagged_id, answer=LONGEST_ANSWER)
    room = jurors[0].call("jury/room", post_id=flagged_id, also=2)
    assert [post["body"] for post in room["posts"]] == [LONGEST_BODY] * 52
    assert [post["quote"]["words"] for post in room["posts"][1:]] == [LONGEST_QUOTE] * 51
    assert (room["answer"], room["withdrawn_title"]) == (LONGEST_ANSWER, "T" * 120)
    jurors[0].call("jury/vote", post_id=flagged_id, verdict="hide")
    author.call("posts/withdraw", post_id=flagged_id)
    assert [entry["ending"] for entry in flagger.call("outcomes/log")] == ["withdrawn", "hidden"]
    assert not any(post.get("body") for post in jurors[0].call("jury/room", post_id=flagged_id)["posts"])


with tempfile.TemporaryDirectory() as folder, server_in(folder) as log:
    try_cases(log)
