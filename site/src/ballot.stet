// A juror's choices, or what became of their seat.
import icons { Icon }
import widgets/dialog
import ../../share/terms { Verdict }
import ../../src/jury
import ../../src/state { Summons }
import ./ending_badge { EndingBadge }
import ./times { deadline }

pub view Ballot(summons: Summons) {
  <div class="card stack ballot" tabindex="-1">
    match summons.status {
      :waiting if summons.ending is none => <Choices summons={summons}/>
      :waiting if summons.ending is some(:withdrawn) => {
        <h2>"Ended without your vote"</h2>
        <p>"The author withdrew the post. This still counts as your turn."</p>
      }
      :waiting => {
        <h2>"Settled without your vote"</h2>
        <p>"The other two jurors agreed. This still counts as your turn."</p>
      }
      :voted(vote) => {
        <h2>"You voted to {vote.name} it"</h2>
        <p>
          "Thank you for serving."
          if summons.ending is none { " The outcome will appear here once two votes match." }
        </p>
      }
      :replaced => {
        <h2>"You were replaced"</h2>
        <p>
          "The time to vote ran out, so a steward passed your seat on. You no longer have a vote here."
        </p>
      }
      :stepped_aside => {
        <h2>"You left this jury"</h2>
        <p>"Your seat passes to the next member in line."</p>
      }
    }
    if summons.ending is some(ending) {
      <p class="row">"The outcome:" <EndingBadge ending={ending}/></p>
    }
  </div>
}

view Choices(summons: Summons) {
  fn vote(verdict: Verdict) {
    question: Text = "Vote to {verdict.name} this post?"
    if await dialog.confirm(
      question,
      detail: "You can't change your vote afterward.",
      accept: "Cast my vote",
    ) {
      await Server.jury.vote(summons.post_id, verdict)
    }
  }

  fn step_aside() {
    detail = "Your seat will go to another member, and this won't count as your turn."
    if await dialog.confirm("Leave this jury?", detail: detail, accept: "Give up my seat") {
      await Server.jury.step_aside(summons.post_id)
    }
  }

  <h2>"Your vote"</h2>
  <p>
    "Ask whether the post does harm, and not whether you agree with it. Your vote is never shown with your name."
  </p>

  if summons.voting_opens_at is some(opening) {
    <p class="notice">
      <span>
        <b>"Voting opens {deadline(opening)}"</b>
        <small>"It opens sooner if the author answers. You'll get an email either way."</small>
      </span>
    </p>
  } else {
    // The two buttons look alike, so that neither is the obvious one to press.
    <div class="choices">
      <button on.click={await vote(:keep)}><Icon name={icons.eye}/>"Keep it"</button>
      <button on.click={await vote(:hide)}><Icon name={icons.eye_off}/>"Hide it"</button>
    </div>
  }
  <small class="muted">
    "Vote by {deadline(summons.due_at)}. After that, a steward may replace you."
  </small>
  <small class="muted">
    "Too close to this to be fair? "
    <button class="link" on.click={await step_aside()}>"Step aside"</button>
  </small>
}
