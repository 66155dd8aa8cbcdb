// An invitation, from sending it to accepting or withdrawing it. It lasts only as long as its
// sender's right to send it.
part of state

// Adds an account, and queues the mail with its link. Inviting someone again replaces their
// invitation.
pub fn State.invite(edit self, edit tx: Tx, staff: Staff, name: UserName, email: Str, role: Role) {
  roles.check_at_least(staff.role, role.least_inviter())
  invitee = password_reset.invite(edit tx, email, members.as_staff(staff), database)
  @set_role(edit tx, staff, invitee.id, role)
  if @profiles.get(invitee.id)?.is_on_roster == true { panic("no invitee is put on the roster") }
  @profiles.remove(invitee.id)
  @add_profile(invitee.id, name, :invited(tx.user_id))
}

// An invitation is accepted by choosing a password, so this runs whenever someone does that.
pub fn State.accept_any_invitation(edit self, edit tx: Tx, member_id: Str) {
  // Nobody is let in by someone who couldn't invite them now.
  claim if succeeds and (old self).profiles.row(member_id)?.admission is some(:invited(sender_id)) {
    (old tx).members.get(sender_id) is some(sender)
      and not sender.disabled
      and sender.role >= Role.steward.rank()
  }

  if @profiles.get(member_id) is some(profile) and profile.admission is :invited(inviter_id) {
    is_valid = tx.members.get(inviter_id) is some(sender) and @could_invite(tx, sender, member_id)
    if not is_valid {
      fail error.forbidden("This invitation has ended. Please ask to be invited again.")
    }

    @profiles.put(member_id, Profile { ..profile, admission: :granted })
    @add_line(tx, inviter_id, :admitted, member_id)
  }

  @update_roster(edit tx, member_id)
}

// Removes someone who hasn't accepted, which ends their link and frees their name and address.
pub fn State.withdraw_invitation(
  edit self,
  edit tx: Tx,
  invitee_id: Str,
  permission: members.Permission,
) {
  members.withdraw_invitation(edit tx, invitee_id, permission, database)
  @profiles.remove(invitee_id)
}

// Withdraws the invitations that a change to `sender` ends, given that account as it was. Any that
// had lapsed go too, or enabling or promoting their sender would revive them.
fn State.end_invitations(edit self, edit tx: Tx, sender: members.Member, is_losing_right: Bool) {
  claim identical(self, State { ..old self, profiles: @profiles })
  claim if succeeds and is_losing_right { @has_no_invitations_out(sender.id) }

  // Nobody else is removed, and nobody who stays is changed.
  claim every id: Text {
    identical(@profiles.row(id), (old self).profiles.row(id))
      or (@profiles.row(id) is none and (old self).is_invitee_of(id, sender.id))
  }

  invitee_ids = @profiles.all_with_key(it => it.inviter, sender.id).keys()
  ending = invitee_ids.filter(id => is_losing_right or not @could_invite(tx, sender, id))
  for done, id in ending {
    invariant @has_only_lost(old self, ending[..done])

    // Whoever may change a sender's account may do this, even to an invitee who outranks them.
    @withdraw_invitation(edit tx, id, members.allowed_by_app())
  }
}

// Whether the sender could send this invitation now. If not, it has lapsed, and only an earlier
// release could have left it.
fn State.could_invite(self, tx: Tx, sender: members.Member, invitee_id: Str) -> Bool {
  invitee = tx.members.get(invitee_id) else return false
  role = @profiles.get(invitee_id)?.invited_as else roles.with_rank(invitee.role)
  not sender.disabled and sender.role >= role.least_inviter().rank()
}

spec fn State.is_invitee_of(self, member_id: Str, sender_id: Str) -> Bool {
  @profiles.row(member_id)?.admission == some(:invited(sender_id))
}

spec fn State.has_no_invitations_out(self, sender_id: Str) -> Bool {
  every id: Text { @profiles.row(id)?.admission != some(:invited(sender_id)) }
}

spec fn State.has_only_lost(self, earlier: State, member_ids: [Text]) -> Bool {
  every id: Text {
    identical(@profiles.row(id), if member_ids.has(id) { none } else { earlier.profiles.row(id) })
  }
}
