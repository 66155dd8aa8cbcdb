import icons { Icon }
import ../../src/state { Summons }
import ./times { deadline }

// A notice for each case that's waiting for this member's vote.
pub view CallsToServe(duty: List<Summons>) {
  for summons in duty if summons.needs_vote {
    <p class="notice">
      <Icon name={icons.armchair}/>
      <span>
        <b>"You've been called to a jury in “{summons.title}”"</b>
        <small>"{summons.reason.label} · Vote by {deadline(summons.due_at)}"</small>
      </span>
      <a class="button primary" href="/jury/{summons.post_id}">
        if summons.voting_opens_at is none { "Read and vote" } else { "Read the case" }
      </a>
    </p>
  }
}
