// Changes to accounts, and the record of them that every member can read.
part of state

// Returns whether this changed anything. If so, the caller has to call `follow_account`.
pub fn State.set_disabled(
  edit self,
  edit tx: Tx,
  staff: Staff,
  member_id: Str,
  is_disabled: Bool,
) -> Bool {
  spec act = if is_disabled { Act.disabled } else { Act.enabled }
  claim if succeeds and result { @has_recorded(old self, tx, act, member_id) }
  claim if succeeds and not result { identical(@record, (old self).record) }
  claim if succeeds and is_disabled { @has_no_invitations_out(member_id) }

  ending = @invitations_to_end(tx, member_id, is_losing_right: is_disabled)
  is_changed = @set_disabled_on_record(edit tx, staff, member_id, is_disabled)
  @withdraw_invitations(edit tx, ending)
  is_changed
}

// This and `set_role_on_record` stand apart, since a proof can't tell which accounts a withdrawal
// leaves alone.
fn State.set_disabled_on_record(
  edit self,
  edit tx: Tx,
  staff: Staff,
  member_id: Str,
  is_disabled: Bool,
) -> Bool {
  claim if succeeds {
    result == (tx.members.get(member_id)?.disabled != (old tx).members.get(member_id)?.disabled)
  }

  was_disabled = tx.members.get(member_id)?.disabled
  if is_disabled {
    members.disable(edit tx, member_id, members.as_staff(staff), database)
  } else {
    members.enable(edit tx, member_id, members.as_staff(staff), database)
  }

  if tx.members.get(member_id)?.disabled == was_disabled { return false }
  @add_line(tx, tx.user_id, if is_disabled { :disabled } else { :enabled }, member_id)
  true
}

// Returns whether this changed someone's role. If so, the caller has to call `follow_account`.
pub fn State.set_role(edit self, edit tx: Tx, staff: Staff, member_id: Str, role: Role) -> Bool {
  claim if succeeds and result { @has_recorded(old self, tx, :given_role(role), member_id) }
  claim if succeeds and not result { identical(@record, (old self).record) }
  claim if succeeds and (old tx).members.get(member_id) is some(account) {
    role.rank() >= account.role or @has_no_invitations_out(member_id)
  }

  old_rank = error.found(tx.members.get(member_id)).role
  ending = @invitations_to_end(tx, member_id, is_losing_right: role.rank() < old_rank)
  is_changed = @set_role_on_record(edit tx, staff, member_id, role)
  if is_changed { @keep_invited_role(member_id, roles.with_rank(old_rank)) }
  @withdraw_invitations(edit tx, ending)
  is_changed
}

// Someone who has no profile yet is being invited, and their first role isn't a change.
fn State.set_role_on_record(
  edit self,
  edit tx: Tx,
  staff: Staff,
  member_id: Str,
  role: Role,
) -> Bool {
  claim if succeeds {
    result
      == ((old self).profiles.has(member_id)
        and tx.members.get(member_id)?.role != (old tx).members.get(member_id)?.role)
  }

  old_rank = tx.members.get(member_id)?.role
  members.set_role(edit tx, member_id, role.rank(), members.as_staff(staff), database)
  if not @profiles.has(member_id) or tx.members.get(member_id)?.role == old_rank { return false }
  @add_line(tx, tx.user_id, :given_role(role), member_id)
  true
}

// The record has gained just one line, which is for this act.
spec fn State.has_recorded(self, earlier: State, tx: Tx, act: Act, member_id: Str) -> Bool {
  number = earlier.record.size() + 1
  @record.differs_only_at(earlier.record, number)
    and @record.row(number) is some(line)
    and line.actor.id == tx.user_id
    and line.act == act
    and line.member.id == member_id
}

// Lines are numbered, since ids from `tx.new_id` would show how many jurors were drawn meanwhile.
fn State.add_line(edit self, tx: Tx, actor_id: Str, act: Act, member_id: Str) {
  actor = Named { id: actor_id, name: @name_of(actor_id) }
  member = Named { id: member_id, name: @name_of(member_id) }
  @record.insert(@record.size() + 1, RecordLine { at: tx.now, actor, act, member })
}
