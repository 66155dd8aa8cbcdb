// Nobody is called until a steward has admitted them.
import tasks
import test_tabs { css }
import server/scenarios { anonymous, becomes_true, checkpoint, wait }
import ./account
import ./main { play }
import ./people
import ./reset
import ./steward
import ./town { answer, flag, is_juror, refusal, reply, start_thread, town, vote }
import ./jury
import ./townsfolk {
  accept, admit, admitted, disable, enable, give_role, id_of, invite, invited, joined, mailed_code,
  signed_in,
}

with scenarios

test "an author's spare accounts aren't called, though they've served least" {
  play(() => {
    ann = invited("ann")
    others = ["bo", "cy", "di", "ed", "fay", "gus", "hal", "jo", "kim"].map(name => invited(name))

    // This gives each of the nine a turn.
    admin = signed_in("admin")
    for number in 1..=3 { admin.send(flag(start_thread(ann, "Earlier {number}"))) }

    post = start_thread(ann, "Offer")
    spares = ["ann-a", "ann-b", "ann-c"].map(name => joined(name))
    spares[0].send(flag(post))
    expect spares.count(spare => is_juror(spare, post)) == 0
    expect others.count(member => is_juror(member, post)) == 3
  })
}

test "a seat stays empty until an admission, which fills it at once" {
  play(() => {
    (sam, ann, fay, jo) =
      (invited("sam", :steward), admitted("ann"), admitted("fay"), admitted("jo"))
    (_, lu, kim_id) = (joined("kim"), joined("lu"), id_of(sam, "kim"))
    post = start_thread(ann, "Offer")
    fay.send(flag(post))
    disable(sam, "kim")
    enable(sam, "kim")
    kim = signed_in("kim")
    expect is_juror(jo, post) and not is_juror(kim, post)

    wait(24h)
    admitted_at = Clock.now().ms()  // A change is timed in whole milliseconds.
    sam.send(Server.people.admit(kim_id))
    time_to_vote = Duration.from_ms(kim.send(Server.jury.my_duty())[0].due_at.ms() - admitted_at)
    expect 48h <= time_to_vote < 48h + 1s
    expect sam.send(Server.steward.desk()).cases[0].seats.size == 2

    code = invite(sam, "mo")
    expect refusal(sam, Server.people.admit(id_of(sam, "mo")))
      == "They'll be admitted when they accept their invitation."
    expect sam.send(Server.steward.desk()).cases[0].seats.size == 2
    anonymous().send(accept(code))
    expect is_juror(signed_in("mo"), post) and not is_juror(lu, post)
  })
}

test "an admission doesn't seat someone who wrote or flagged while they waited" {
  has_flagged = each(true, false)
  play(() => {
    (pat, admin) = (joined("pat"), signed_in("admin"))
    post = start_thread(admitted("ann"), "Offer")
    admin.send(flag(post))
    if has_flagged { pat.send(flag(post)) } else { _ = reply(pat, post.thread_id, "No, thanks.") }
    admit(admin, "pat")
    expect admin.send(Server.steward.desk()).cases[0].seats.is_empty()
  })
}

test "a new password, a break or a spell as a steward admits nobody" {
  play(() => {
    (pat, admin, since) = (joined("pat"), signed_in("admin"), checkpoint())
    for is_away in [true, false] { pat.send(Server.jury.set_away(is_away)) }
    give_role(admin, "pat", :steward)
    give_role(admin, "pat", :member)
    anonymous().send(Server.reset.send_link("pat@example.com"))
    anonymous().send(Server.reset.set_password(mailed_code("pat", since), "a-password"))
    expect admin.send(Server.people.invite("pat", "pat@example.com", :member)) fails _

    wait(1s)
    post = start_thread(admitted("ann"), "Offer")
    admin.send(flag(post))
    expect not is_juror(signed_in("pat"), post)
  })
}

test "only someone who may change an account admits its owner" {
  play(() => {
    (jo, pat, sam, admin) =
      (admitted("jo"), joined("pat"), invited("sam", :steward), signed_in("admin"))
    admitting = Server.people.admit(id_of(admin, "pat"))
    for member in [jo, pat] {
      expect member.send(admitting) fails e and e.kind is :forbidden
    }

    give_role(admin, "pat", :steward)
    for steward in [sam, pat] {
      expect steward.send(admitting) fails e and e.kind is :forbidden
    }

    expect admin.send(Server.people.admit(id_of(admin, "admin"))) fails e and e.kind is :forbidden
    expect admin.send(Server.people.admit("nobody")) fails e and e.kind is :not_found
  })
}

test "disabling people who were never admitted doesn't hold up a replacement" {
  play(() => {
    sam = invited("sam", :steward)
    writers = ["ann", "bo", "cy", "di", "ed"].map(name => admitted(name))
    others = ["jo", "kim", "lu", "mo"].map(name => admitted(name))
    thread_id = start_thread(writers[0], "Bike racks").thread_id
    for writer in writers[1..] { _ = reply(writer, thread_id, "Yes, please.") }
    (spam, _) = (reply(joined("spammer"), thread_id, "Buy my pills."), joined("lurker"))
    for writer in writers { writer.send(flag(spam)) }
    expect others.count(member => is_juror(member, spam)) == 3
    ninth = others.first_where(member => not is_juror(member, spam)) else panic("three are jurors")

    for name in ["spammer", "lurker"] { disable(sam, name) }

    wait(48h)
    sam.send(Server.steward.replace_juror(spam.id, 1))
    expect is_juror(ninth, spam)
  })
}

test "when two people are admitted at once, one of them gets the last seat" {
  play(() => {
    (cast, admin, sam) = (town(), signed_in("admin"), invited("sam", :steward))
    cast.lu.send(Server.jury.set_away(true))
    cast.fay.send(flag(cast.insult))
    newcomers = [joined("pat"), joined("quin")]
    racers = [(sam, id_of(sam, "pat")), (admin, id_of(admin, "quin"))]
    simulate(only: [], () => {
      _ = tasks.map_index(2, i => racers[i].0.post_call(Server.people.admit(racers[i].1)))
      expect newcomers.count(member => is_juror(member, cast.insult)) == 1
    })
  })
}

// ## Through the page

test "a steward admits someone on the People screen" with test_tabs {
  play(() => {
    (pat, sam) = (joined("pat"), invited("sam", :steward).open_tab("/people"))
    expect sam.texts(css("tbody .status")) == ["Active", "Awaits admission", "Active"]
    sam.click("Admit pat@example.com")
    sam.click("Cancel")
    expect not pat.send(Server.account.me()).is_on_roster
    sam.click("Admit pat@example.com")
    sam.click("Admit them")
    expect sam.texts(css("tbody .status")) == ["Active", "Active", "Active"]
    expect pat.send(Server.account.me()).is_on_roster
  })
}

test "the desk counts those who wait, and the figures and the jury leave them out" with test_tabs {
  play(() => {
    (sam, ann) = (invited("sam", :steward), admitted("ann"))
    jurors = ["jo", "kim", "lu"].map(name => admitted(name))
    earlier = start_thread(ann, "Earlier")
    sam.send(flag(earlier))
    ann.send(answer(earlier))
    for juror in jurors[..2] { juror.send(vote(earlier, :keep)) }

    post = start_thread(ann, "Offer")
    newcomers = ["pat", "quin", "rex"].map(name => joined(name))
    newcomers[0].send(flag(post))
    for juror in jurors { expect is_juror(juror, post) }
    expect sam.open_tab("/steward").is_visible("3 people await admission.")
    expect ann.open_tab("/jury").texts(css("aside li b")) == ["0", "3", "4"]
  })
}

// The admin, who came from ADMIN_EMAIL, hasn't been admitted either.
test "the desk doesn't count stewards, invitees or the disabled" with test_tabs {
  play(() => {
    (_, _, admin) = (joined("pat"), joined("quin"), signed_in("admin"))
    _ = invite(admin, "mo")
    disable(admin, "pat")
    desk = admin.open_tab("/steward")
    expect desk.is_visible("1 person awaits admission.")
    give_role(admin, "quin", :steward)
    expect becomes_true(5s, () => desk.is_visible("Nobody awaits admission."))
    _ = joined("rex")
    expect becomes_true(5s, () => desk.is_visible("1 person awaits admission."))
  })
}

test "someone who waits is told so, until they're admitted" with test_tabs {
  play(() => {
    (pat, admin) = (joined("pat").open_tab("/jury"), signed_in("admin"))
    waiting = "You're waiting for a steward to admit you."
    expect pat.is_visible(waiting) and not pat.screen().contains("Stewards look after")
    expect not admin.open_tab("/jury").is_visible(waiting)
    admit(admin, "pat")
    expect becomes_true(5s, () => not pat.is_visible(waiting))
    expect pat.is_checked("I'm available to serve")
  })
}
