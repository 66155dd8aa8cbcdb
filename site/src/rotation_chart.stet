// Shows how evenly jury duty is shared, without saying who has done it.
import ../../src/state { TurnGroup }

pub view RotationChart(rotation: List<TurnGroup>) {
  live largest = rotation.map(group => group.members).max() else 1

  <div class="card stack">
    <h2>"How duty is shared"</h2>
    if rotation.is_empty() { <p>"No members have been admitted yet."</p> }
    <ul aria-label="Members by turns served">
      for group in rotation {
        <li class.mine={group.has_me}>
          <b>{group.turns.with_noun("turn", "turns")}</b>
          <span>
            {group.members.with_noun("member", "members")}
            if group.has_me { ", including you" }
          </span>
          <div class="bar" style.width="{100.0 * F64(group.members) / F64(@largest)}%"></div>
        </li>
      }
    </ul>
    <small class="muted">
      "Those with the fewest turns are called first. This counts cases that have ended, and admitted members, past and present."
    </small>
  </div>
}
