#!/usr/bin/env python3
"""Checks in Chromium that a name is drawn everywhere as it is above its owner's posts.

The page's text has a name's letters in their saved order, so this goes by where each one lands.
The data was saved when a name could have direction marks. In it, a stranger has written #3 of the
only thread and quoted it in #4, and Jo is on the jury for that.
"""
import shutil
import tempfile
from pathlib import Path

from browser import open_tab, skip_without_chromium
from served import Member, server_in

STRANGER = "\u200fy\u200fa\u200fF"

# Gives each place that shows the name, as its visible letters from left to right.
DRAWINGS = r"""(name, selector) => {
  const drawings = []
  const texts = document.createTreeWalker(document.querySelector(selector), NodeFilter.SHOW_TEXT)
  while (texts.nextNode()) {
    const start = texts.currentNode.data.indexOf(name)
    if (start < 0) continue
    const letters = name.split("").map((letter, i) => {
      const range = new Range()
      range.setStart(texts.currentNode, start + i)
      range.setEnd(texts.currentNode, start + i + 1)
      return { letter, box: range.getBoundingClientRect() }
    })
    const visible = letters.filter(it => it.box.width > 0 && !/\p{Cf}/u.test(it.letter))
    drawings.push(visible.sort((a, b) => a.box.x - b.box.x).map(it => it.letter).join(""))
  }
  return drawings
}"""


def try_saved_quote(tab):
    jo = Member().sign_in("jo")
    [summons] = jo.call("jury/my_duty")
    for path in [f"/threads/{summons['thread_id']}", f"/jury/{summons['post_id']}"]:
        tab.visit(jo, path, until=".quote")
        assert tab.run(DRAWINGS, STRANGER, "#post-3 .byline") == ["yaF"]
        assert (drawn := tab.run(DRAWINGS, STRANGER, "#post-4 .quote")) == ["yaF"], (path, drawn)


skip_without_chromium()
with tempfile.TemporaryDirectory() as folder:
    shutil.unpack_archive(Path(__file__).with_name("before_sender_and_name_checks.tar.gz"), folder)
    with server_in(folder) as log, open_tab() as tab:
        try_saved_quote(tab)
