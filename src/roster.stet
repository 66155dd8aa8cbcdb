// The roster is the members who can be called to a jury.
part of state

// Puts someone on or off the roster, as their account and their admission now say. Someone who
// leaves it keeps their seats. Otherwise a steward could unseat a juror early by disabling them,
// and would see from the desk that they had been one.
fn State.update_roster(edit self, edit tx: Tx, member_id: Str) {
  claim @has_drawn_least_served(old self) and @has_drawn_outsiders(old self)

  is_on_roster = @profiles.get(member_id)?.admission is some(:granted)
    and tx.members.get(member_id) is some(account)
    and could_serve(account)
  _ = @profiles.update(member_id, profile => {
    if profile.is_on_roster and not is_on_roster { profile.last_left_roster_at = tx.now }
    profile.is_on_roster = is_on_roster
  })

  if is_on_roster { @offer_empty_seats(edit tx) }
}

fn could_serve(account: members.Member) -> Bool {
  account.role < Role.steward.rank() and not account.invited and not account.disabled
}

// Whether an admission is all that keeps someone off the roster.
pub fn State.awaits_admission(self, account: members.Member) -> Bool {
  @profiles.get(account.id)?.admission is some(:awaited) and could_serve(account)
}

pub fn State.set_away(edit self, edit tx: Tx, is_away: Bool) {
  _ = @profiles.update(tx.user_id, profile => { profile.is_away = is_away })
  if not is_away { @offer_empty_seats(edit tx) }
}
