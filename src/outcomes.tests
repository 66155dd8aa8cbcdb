import test_tabs { css }
import server/scenarios { wait }
import ./main { play }
import ./town { Town, answer, flag, reply, start_thread, town_with_case, vote }

with scenarios, test_tabs

// On three days running, a post is hidden 2–0, one is kept 2–1 and one is hidden 2–0. A fourth case
// is left open.
fn town_with_history() -> Town {
  cast = town_with_case()
  cast.settle(cast.insult, :hide)
  wait(24h)
  rumor = reply(cast.ann, cast.insult.thread_id, "Racks cause rust.")
  cast.fay.send(flag(rumor, :misleading))
  cast.ann.send(answer(rumor))
  cast.lu.send(vote(rumor, :hide))
  cast.settle(rumor, :keep)
  wait(24h)
  offer = reply(cast.bo, cast.insult.thread_id, "Buy my pills.")
  cast.fay.send(flag(offer, :spam))
  cast.settle(offer, :hide)
  cast.ann.send(flag(start_thread(cast.bo, "Offer")))
  cast
}

test "the log lists the settled cases, newest first, and adds them up" {
  play(() => {
    tab = town_with_history().ann.open_tab("/outcomes")
    expect tab.texts(css(".stats dd")) == ["3", "1", "2", "1"]
    expect tab.texts(css("tbody a"))
      == ["#4 in “Bike racks”", "#3 in “Bike racks”", "#2 in “Bike racks”"]
    expect tab.texts(css("tbody tr > :nth-child(2)")) == ["Spam", "Misleading", "Personal attack"]
    expect tab.texts(css("tbody .badge")) == ["Hidden", "Kept", "Hidden"]
    expect tab.texts(css("tbody tr > :nth-child(4)")) == ["2–0", "2–1", "2–0"]
    expect tab.texts(css("tbody tr > :nth-child(5)"))[1] == "Mar 2, 2027, 9:00 AM"
    tab.click(css("tbody a", text: "#3 in “Bike racks”"))
    expect tab.address().ends_with("#post-3") and tab.is_visible("A jury kept this post.")
  })
}

test "a member can follow their own flags and posts, and not those that they judged" {
  play(() => {
    cast = town_with_history()
    ann = cast.ann.open_tab("/outcomes")
    expect ann.texts(css(".list a"))
      == ["#1 in “Offer”", "#3 in “Bike racks”", "#2 in “Bike racks”"]
    expect ann.texts(css(".list small"))[..2] == ["You flagged this post", "Your post was flagged"]
    expect ann.texts(css(".list .badge")) == ["With the jury", "Kept", "Hidden"]
    expect not cast.jo.open_tab("/outcomes").is_visible("Your flags and posts")
  })
}

test "an open case isn't in the log" {
  play(() => {
    tab = town_with_case().bo.open_tab("/outcomes")
    expect tab.texts(css(".stats dd")) == ["0", "0", "0", "0"]
    expect tab.is_visible("No case has been settled yet.")
  })
}
