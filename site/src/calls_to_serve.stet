import icons { Icon }
import ../../src/state { Summons }
import ./times { deadline }

// A notice for each case that's waiting for this member's vote.
pub view CallsToServe(duty: List<Summons>) {
  live calls = duty.filter(summons => summons.needs_vote)

  if not @calls.is_empty() {
    <div class="long-list">
      for summons in @calls row_height 90 { <Call summons={summons}/> }
    </div>
  }
}

view Call(summons: Summons) {
  <p class="notice">
    <Icon name={icons.armchair}/>
    <span>
      <b>"You've been called to a jury in “{summons.title}”"</b>
      <small>"{summons.reason.label} · Vote by {deadline(summons.due_at)}"</small>
    </span>
    <a class="button primary" href="/jury/{summons.post_id}">
      if summons.voting_opens_at is none { "Read and vote" } else { "Read the case" }
    </a>
  </p>
}
