// The steward's desk, which shows each open case's three seats.
import icons { Icon }
import widgets/dialog
import widgets/relative_time { RelativeTime }
import widgets/toasts
import ../../share/paging { post_link }
import ../../share/terms { TimeToVote, jury_size }
import ../../src/people
import ../../src/state { AnonymousSeat, OpenCase }
import ../../src/steward
import ./layout { MemberLayout }
import ./times { deadline }

view StewardScreen() at "/steward" in MemberLayout {
  live desk = await Server.steward.desk()
  live waiting = await Server.people.count_waiting()

  <title>"Steward's desk"</title>
  <hgroup>
    <h1>"Steward's desk"</h1>
    <p>
      "You can replace a juror who is late. You can't see who the jurors are, or how they voted."
    </p>
  </hgroup>
  <div class="with-aside">
    <div class="stack">
      if @desk.cases.is_empty() {
        <div class="empty"><Icon name={icons.coffee}/><p>"No cases are open."</p></div>
      } else {
        <div class="long-list">
          for case in @desk.cases row_height 300 { <CaseCard case={case}/> }
        </div>
      }
    </div>
    <aside class="stack">
      <Admissions waiting={@waiting}/>
      <TimeToVoteForm saved={@desk.time_to_vote}/>
    </aside>
  </div>
}

view Admissions(waiting: Int) {
  <div class="card stack">
    <h2>"Admissions"</h2>
    if waiting == 0 {
      <p class="muted">"Nobody awaits admission."</p>
    } else {
      <p>"{waiting.with_noun("person awaits", "people await")} admission."</p>
      <a href="/people">"See who is waiting"</a>
    }
  </div>
}

view CaseCard(case: OpenCase) {
  live is_short = case.seats.size < jury_size or case.seats.any(seat => seat.progress is :late)

  <article class="card stack">
    <hgroup>
      <h2><a href={post_link(case.thread_id, case.post_number)}>{case.title}</a></h2>
      <p>
        "Post #{case.post_number} · {case.reason.label} · flagged "
        <RelativeTime at={case.opened_at} is_past={true}/>
      </p>
    </hgroup>
    <ul class="seats">
      for seat in case.seats { <SeatTile case={case} seat={seat}/> }
      for position in case.seats.size..jury_size key position {
        <li class="vacant">
          <Icon name={icons.armchair}/>
          <b>"Empty seat"</b>
          <small>"Waiting for a free member"</small>
        </li>
      }
    </ul>
    if @is_short and not case.has_reserve {
      <p class="muted">
        "There may be nobody else who is both uninvolved and available. "
        <a href="/people">"Admit or invite someone"</a>
        " to get this case moving."
      </p>
    }
  </article>
}

view SeatTile(case: OpenCase, seat: AnonymousSeat) {
  fn replace_juror() {
    detail =
      "They'll lose their vote and be marked as away. The next member in line will be called."
    if await dialog.confirm(
      "Replace juror {seat.number}?",
      detail: detail,
      accept: "Replace them",
    ) {
      await Server.steward.replace_juror(case.post_id, seat.number)
      toasts.show("A new juror has been called.", kind: :success)
    }
  }

  <li class={seat.progress.name}>
    <Icon name={icons.armchair}/>
    <b>"Juror {seat.number}"</b>
    <small>
      match seat.progress {
        :voted => "Has voted"
        :waiting => "Due {deadline(seat.due_at)}"
        :late => {
          "Was due " <RelativeTime at={seat.due_at} is_past={true}/>
        }
      }
    </small>
    if seat.progress is :late and case.has_reserve {
      <button
        class="small primary"
        aria-label="Replace juror {seat.number} in {case.title}"
        on.click={await replace_juror()}
      >
        "Replace"
      </button>
    }
  </li>
}

view TimeToVoteForm(saved: TimeToVote) {
  <div class="card stack">
    <h2>"Time to vote"</h2>
    <div class="segmented" role="group" aria-label="Time to vote">
      for choice in TimeToVote.all {
        <button
          aria-pressed={choice == saved}
          on.click={await Server.steward.set_time_to_vote(choice)}
        >
          {choice.label}
        </button>
      }
    </div>
    <small class="muted">
      "A juror can be replaced after this long. It also sets how long a jury waits for the author's answer, which is up to a quarter of this time. Cases that are already open keep the time that they began with."
    </small>
  </div>
}
