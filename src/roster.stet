// The roster is the members who can be called to a jury.
part of state

pub fn State.name_of(self, member_id: Str) -> Text {
  profile = @profiles.get(member_id) else return ""
  if not profile.may_share_name { return profile.name }
  oldest_first = @profiles.all_with_key(it => it.name, names.key(profile.name)).keys()
  names.numbered(profile.name, oldest_first.find(member_id) else 0)
}

pub fn State.add_profile(edit self, member_id: Str, name: UserName, admission: Admission) {
  if not names.is_readable(name) {
    unreadable =
      error.bad_request("Enter a name without hidden characters, or words that mix alphabets.")
    fail error.with_field(unreadable, "name")
  }

  profile = Profile { name, is_on_roster: false, may_share_name: false, admission }
  @profiles.insert(member_id, profile)
  if @members_named(name) > 1 {
    taken = error.bad_request("Someone already has that name, or one that reads the same.")
    fail error.with_field(taken, "name")
  }
}

// Admitting someone a second time does nothing.
pub fn State.admit(edit self, edit tx: Tx, member_id: Str) {
  profile = @profiles.get(member_id) else fail calls.not_found("There's no such person.")
  if member_id == tx.user_id { fail calls.forbidden("You can't admit yourself.") }
  if profile.admission is :invited(_) {
    fail calls.forbidden("They'll be admitted when they accept their invitation.")
  }

  if profile.admission is :granted { return }
  @profiles.put(member_id, Profile { ..profile, admission: :granted })
  @add_line(tx, tx.user_id, :admitted, member_id)
  @follow_account(edit tx, member_id)
}

// Call this when someone has chosen a password, which is how an invitation is accepted.
pub fn State.accept_any_invitation(edit self, edit tx: Tx, member_id: Str) {
  // Nobody is let in by someone who couldn't invite them now.
  claim if succeeds and (old self).profiles.row(member_id)?.admission is some(:invited(sender_id)) {
    (old tx).members.get(sender_id) is some(sender)
      and not sender.disabled
      and sender.role >= Role.steward.rank()
  }

  if @has_lapsed_invitation(tx, member_id) {
    fail error.forbidden("This invitation has ended. Please ask to be invited again.")
  }

  if @profiles.get(member_id) is some(profile) and profile.admission is :invited(inviter_id) {
    @profiles.put(member_id, Profile { ..profile, admission: :granted })
    @add_line(tx, inviter_id, :admitted, member_id)
  }

  @follow_account(edit tx, member_id)
}

// Brings the roster up to date with someone's account. Call it after any change to
// that.
// Someone who leaves the roster keeps their seats. Otherwise a steward could unseat a juror early
// by disabling them, and would see from the desk that they had been one.
pub fn State.follow_account(edit self, edit tx: Tx, member_id: Str) {
  claim @has_drawn_least_served(old self) and @has_drawn_outsiders(old self)

  is_on_roster = @profiles.get(member_id)?.admission is some(:granted)
    and tx.members.get(member_id) is some(account)
    and could_serve(account)
  _ = @profiles.update(member_id, profile => {
    if profile.is_on_roster and not is_on_roster { profile.last_left_roster_at = tx.now }
    profile.is_on_roster = is_on_roster
  })

  if is_on_roster { @offer_empty_seats(edit tx) }
}

fn could_serve(account: members.Member) -> Bool {
  account.role < Role.steward.rank() and not account.invited and not account.disabled
}

// Whether an admission is all that keeps someone off the roster.
pub fn State.awaits_admission(self, account: members.Member) -> Bool {
  @profiles.get(account.id)?.admission is some(:awaited) and could_serve(account)
}

// Call this before changing someone's role. A steward has seen how the open cases stand, and so
// can never be called to those.
pub fn State.record_stewardship(edit self, tx: Tx, member_id: Str) {
  if tx.members.get(member_id) is some(account) and account.role >= Role.steward.rank() {
    _ = @profiles.update(member_id, profile => { profile.last_steward_at = tx.now })
  }
}

pub fn State.set_away(edit self, edit tx: Tx, is_away: Bool) {
  _ = @profiles.update(tx.user_id, profile => { profile.is_away = is_away })
  if not is_away { @offer_empty_seats(edit tx) }
}
