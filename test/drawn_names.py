#!/usr/bin/env python3
"""Checks in Chromium that a name is drawn everywhere as it is above its owner's posts.

The page's text has a name's letters in their saved order, so this goes by where each one lands.
The data was saved when a name could have direction marks. In it, a stranger has written #3 of the
only thread and quoted it in #4, and Jo is on the jury for that.
"""
from browser import open_tab, skip_without_chromium
from served import Member, server_on_archive

STRANGER = "\u200fy\u200fa\u200fF"

# By login. Between them, these have each mark, and start and end in each direction and in none.
SAVED_NAMES = {
    "yaf": STRANGER,
    "swapped": "\u200fLee \u200fGus",
    "trailing": "Hal 1\u200f 2!",
    "arabic": "\u061c4\u061c2",
    "leading": "\u200eשרה!",
    "twin": "\u03f9\u0443",
}
NEW_NAMES = ["לאה", "مريم", "שרה Smith", "Smith مريم", "مريم!", "7 דן 8", "(דנה)", "Lee \u2029רות 3"]

# Gives each place that shows the name, as its visible letters from left to right.
DRAWINGS = r"""(name, selector) => {
  const drawings = []
  const texts = document.createTreeWalker(document.querySelector(selector), NodeFilter.SHOW_TEXT)
  while (texts.nextNode()) {
    const start = texts.currentNode.data.indexOf(name)
    if (start < 0 || texts.currentNode.parentElement.matches("script")) continue
    const letters = name.split("").map((letter, i) => {
      const range = new Range()
      range.setStart(texts.currentNode, start + i)
      range.setEnd(texts.currentNode, start + i + 1)
      return { letter, box: range.getBoundingClientRect() }
    })
    const visible = letters.filter(it => it.box.width > 0 && !/\p{Cf}/u.test(it.letter))
    drawings.push(visible.sort((a, b) => a.box.x - b.box.x).map(it => it.letter).join(""))
  }
  return drawings
}"""
CLICK = "selector => document.querySelector(selector).click()"


def try_saved_quote(tab):
    jo = Member().sign_in("jo")
    [summons] = jo.call("jury/my_duty")
    for path in [f"/threads/{summons['thread_id']}", f"/jury/{summons['post_id']}"]:
        tab.visit(jo, path, until=".quote")
        assert tab.run(DRAWINGS, STRANGER, "#post-3 .byline") == ["yaF"]
        assert (drawn := tab.run(DRAWINGS, STRANGER, "#post-4 .quote")) == ["yaF"], (path, drawn)


def try_every_screen(tab, owner, name):
    admin = Member().sign_in("admin")
    thread_id = owner.call("threads/start", title="Hello", body="It's me.")
    [post] = owner.call("posts/in_thread", thread_id=thread_id)["posts"]
    owner.call("posts/reply", thread_id=thread_id, body="Me again.", quoted_id=post["id"])
    [person] = [person for person in admin.call("people/list") if person["name"] == name]

    tab.visit(owner, f"/threads/{thread_id}", until=".quote")
    [heading] = tab.run(DRAWINGS, name, "#post-1 .byline")

    def expect_drawn(screen, count):
        drawings = tab.run(DRAWINGS, name, "body")
        assert drawings == [heading] * count, ascii((name, screen, heading, drawings))

    tab.run(CLICK, '[aria-label="Quote post 1"]')
    tab.wait_for(".chosen-quote .quote")
    expect_drawn("the top bar, two posts, a quote and the reply form", 5)

    # A number that follows a name can change how it's drawn.
    tab.visit(admin, "/", until=".threads time")
    tab.run("() => { document.querySelector('.threads time').textContent = '5 minutes ago' }")
    expect_drawn("the list of threads", 2 if name == SAVED_NAMES["twin"] else 1)

    admit = f'[aria-label="Admit {person["email"]}"]'
    tab.visit(admin, "/people", until="input[type=search]")
    tab.run("() => document.querySelector('input[type=search]').focus()")
    tab.send("Input.insertText", text=person["email"])
    tab.wait_for(admit)
    tab.run(CLICK, admit)
    tab.wait_for("dialog[open]")
    expect_drawn("People, and its question", 2)

    admin.call("people/admit", id=person["id"])
    tab.visit(admin, "/outcomes/membership", until="tbody tr")
    expect_drawn("the membership record", 1)


skip_without_chromium()
with server_on_archive("before_sender_and_name_checks") as log, open_tab() as tab:
    try_saved_quote(tab)
    for login, name in SAVED_NAMES.items():
        try_every_screen(tab, Member().sign_in(login), name)
    for number, name in enumerate(NEW_NAMES):
        try_every_screen(tab, Member().join(f"new-{number}", log, shown_as=name), name)
