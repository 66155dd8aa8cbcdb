// An invitation lasts only as long as its sender's right to send it.
part of state

spec fn State.has_no_invitations_out(self, sender_id: Str) -> Bool {
  every id: Text { @profiles.row(id)?.admission != some(:invited(sender_id)) }
}

// Call this before changing the sender's account, and withdraw these invitees afterward. Those that
// have lapsed go too, or enabling or promoting their sender would revive them.
fn State.invitations_to_end(self, tx: Tx, sender_id: Str, is_losing_right: Bool) -> List<Text> {
  claim every id: Text {
    is_theirs = @profiles.row(id)?.admission == some(:invited(sender_id))
    if is_losing_right { result.has(id) == is_theirs } else { is_theirs or not result.has(id) }
  }

  invitee_ids = @profiles.all_with_key(it => it.inviter, sender_id).keys()
  invitee_ids.filter(id => is_losing_right or @has_lapsed_invitation(tx, id))
}

// Whether the member has an invitation that its sender couldn't send now. Only an earlier release
// could have left one.
fn State.has_lapsed_invitation(self, tx: Tx, member_id: Str) -> Bool {
  profile = @profiles.get(member_id) else return false
  :invited(sender_id) = profile.admission else return false
  (some(sender), some(invitee)) =
    (tx.members.get(sender_id), tx.members.get(member_id)) else return true
  role = profile.invited_as else roles.with_rank(invitee.role)
  sender.disabled or sender.role < role.least_inviter().rank()
}

// A role that an admin gives an invitee is the admin's act, so the sender needs no right to it.
fn State.keep_invited_role(edit self, member_id: Str, role: Role) {
  _ = @profiles.update(member_id, profile => {
    if profile.admission is :invited(_) and profile.invited_as is none { profile.invited_as = role }
  })
}

// Whoever may change a sender's account may do this, even to an invitee who outranks them.
fn State.withdraw_invitations(edit self, edit tx: Tx, invitee_ids: [Text]) {
  claim identical(self, State { ..old self, profiles: @profiles })
  claim if succeeds { @has_only_lost(old self, invitee_ids) }

  for done, id in invitee_ids {
    invariant @has_only_lost(old self, invitee_ids[..done])

    members.withdraw_invitation(edit tx, id, members.allowed_by_app(), database)
    @profiles.remove(id)
  }
}

spec fn State.has_only_lost(self, earlier: State, member_ids: [Text]) -> Bool {
  every id: Text {
    identical(@profiles.row(id), if member_ids.has(id) { none } else { earlier.profiles.row(id) })
  }
}
