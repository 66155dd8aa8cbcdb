// A member's own jury duty: the cases that need them, those that are past, and their turns.
import icons { Icon }
import ../../src/account { Me }
import ../../src/jury
import ../../src/state { DutyFigures, Summons }
import ./calls_to_serve { CallsToServe }
import ./layout { MemberLayout }
import ./ending_badge { EndingBadge }

view DutyScreen() at "/jury" in MemberLayout {
  live me = await Server.account.me()
  live duty = await Server.jury.my_duty()
  live figures = await Server.jury.rotation()
  live past = @duty.filter(summons => not summons.needs_vote).reversed()

  <title>"Your jury duty"</title>
  <hgroup>
    <h1>"Your jury duty"</h1>
    <p>"Only you can see which cases you've been called to."</p>
  </hgroup>
  <div class="with-aside">
    <div class="stack">
      if @me.role is :member and not @me.is_admitted { <WaitingNotice/> }
      <CallsToServe duty={@duty}/>
      if @past.size == @duty.size {
        <div class="empty">
          <Icon name={icons.armchair}/><p>"Nothing is waiting for your vote."</p>
        </div>
      }
      if not @past.is_empty() {
        <h2>"Your record"</h2>
        <ul class="list" aria-label="Your record">
          for summons in @past { <PastCase summons={summons}/> }
        </ul>
      }
    </div>
    <aside class="stack">
      <Turns figures={@figures}/>
      if @me.is_admitted or @me.role is not :member { <Availability me={@me}/> }
    </aside>
  </div>
}

view WaitingNotice() {
  <p class="notice">
    <Icon name={icons.hourglass}/>
    <span>
      <b>"You're waiting for a steward to admit you."</b>
      <small>
        "You won't be called to a jury until then. You can already read, write and flag."
      </small>
    </span>
  </p>
}

view PastCase(summons: Summons) {
  <li>
    <div>
      <a href="/jury/{summons.post_id}">{summons.title}</a>
      <small>
        "{summons.reason.label} · "
        match summons.status {
          :voted(vote) => "You voted to {vote.name} it"
          :waiting if summons.ending is some(:withdrawn) => "Ended without your vote"
          :waiting => "Settled without your vote"
          :replaced => "You were replaced"
          :stepped_aside => "You left this jury"
        }
      </small>
    </div>
    <EndingBadge ending={summons.ending}/>
  </li>
}

view Turns(figures: DutyFigures) {
  <div class="card stack">
    <h2>"How duty is shared"</h2>
    <ul class="list" aria-label="Turns served">
      <li><div>"Your turns"</div><b>{figures.own_turns.with_commas()}</b></li>
      <li><div>"Everyone's turns"</div><b>{figures.total_turns.with_commas()}</b></li>
      <li><div>"Members"</div><b>{figures.members.with_commas()}</b></li>
    </ul>
    <small class="muted">
      "Those with the fewest turns are called first. This counts cases that have ended, and admitted members, past and present."
    </small>
  </div>
}

view Availability(me: Me) {
  <div class="card stack">
    if me.is_on_roster {
      <label>
        <input
          type="checkbox"
          role="switch"
          checked={not me.is_away}
          on.change={await Server.jury.set_away(not checked)}
        />
        "I'm available to serve"
      </label>
      <small class="muted">
        "Turn this off while you're away. You keep any seat that you already have."
      </small>
    } else {
      <p class="muted">"Stewards look after the juries, so they don't sit on them."</p>
    }
  </div>
}
