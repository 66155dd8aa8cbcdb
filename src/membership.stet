// Members' profiles, and what can happen to an account. Each change here is a whole act, which
// itself brings the account's invitations, the record and the roster up to date. If the library
// refuses it, as for someone of a higher rank, none of that is saved.
part of state

pub fn State.own_profile(self, user: User) -> Profile {
  @profiles.get(user.id) else panic("every account is added with a profile")
}

pub fn State.name_of(self, member_id: Str) -> Text {
  profile = @profiles.get(member_id) else return ""
  if not profile.may_share_name { return profile.name }
  oldest_first = @profiles.all_with_key(it => it.name, names.key(profile.name)).keys()
  names.numbered(profile.name, oldest_first.find(member_id) else 0)
}

pub fn State.join(edit self, member_id: Str, name: UserName) {
  @add_profile(member_id, name, :awaited)
}

fn State.add_profile(edit self, member_id: Str, name: UserName, admission: Admission) {
  if not names.is_readable(name) {
    unreadable =
      error.bad_request("Enter a name without hidden characters, or words that mix alphabets.")
    fail error.with_field(unreadable, "name")
  }

  profile = Profile { name, is_on_roster: false, may_share_name: false, admission }
  @profiles.insert(member_id, profile)
  if @members_named(name) > 1 {
    taken = error.bad_request("Someone already has that name, or one that reads the same.")
    fail error.with_field(taken, "name")
  }
}

// Admitting someone a second time does nothing.
pub fn State.admit(edit self, edit tx: Tx, member_id: Str) {
  profile = @profiles.get(member_id) else fail calls.not_found("There's no such person.")
  if member_id == tx.user_id { fail calls.forbidden("You can't admit yourself.") }
  if profile.admission is :invited(_) {
    fail calls.forbidden("They'll be admitted when they accept their invitation.")
  }

  if profile.admission is :granted { return }
  @profiles.put(member_id, Profile { ..profile, admission: :granted })
  @add_line(tx, tx.user_id, :admitted, member_id)
  @update_roster(edit tx, member_id)
}

pub fn State.set_disabled(edit self, edit tx: Tx, staff: Staff, member_id: Str, is_disabled: Bool) {
  claim if succeeds {
    if tx.members.get(member_id)?.disabled != (old tx).members.get(member_id)?.disabled {
      @has_recorded(old self, tx, if is_disabled { :disabled } else { :enabled }, member_id)
    } else {
      identical(@record, (old self).record)
    }
  }

  claim if succeeds and is_disabled { @has_no_invitations_out(member_id) }

  earlier = error.found(tx.members.get(member_id))
  @end_invitations(edit tx, earlier, is_losing_right: is_disabled)
  if is_disabled {
    members.disable(edit tx, member_id, members.as_staff(staff), database)
  } else {
    members.enable(edit tx, member_id, members.as_staff(staff), database)
  }

  if tx.members.get(member_id)?.disabled == earlier.disabled { return }
  @add_line(tx, tx.user_id, if is_disabled { :disabled } else { :enabled }, member_id)
  @update_roster(edit tx, member_id)
}

// Someone who has no profile yet is being invited, and their first role isn't a change.
pub fn State.set_role(edit self, edit tx: Tx, staff: Staff, member_id: Str, role: Role) {
  claim if succeeds {
    if @profiles.has(member_id)
        and tx.members.get(member_id)?.role != (old tx).members.get(member_id)?.role {
      @has_recorded(old self, tx, :given_role(role), member_id)
    } else {
      identical(@record, (old self).record)
    }
  }

  claim if succeeds and (old tx).members.get(member_id) is some(account) {
    role.rank() >= account.role or @has_no_invitations_out(member_id)
  }

  earlier = error.found(tx.members.get(member_id))
  @end_invitations(edit tx, earlier, is_losing_right: role.rank() < earlier.role)
  members.set_role(edit tx, member_id, role.rank(), members.as_staff(staff), database)
  if not @profiles.has(member_id) or tx.members.get(member_id)?.role == earlier.role { return }
  @remember_role(tx, member_id, roles.with_rank(earlier.role))
  @add_line(tx, tx.user_id, :given_role(role), member_id)
  @update_roster(edit tx, member_id)
}

// Keeps what will still matter about a role that someone no longer has.
fn State.remember_role(edit self, tx: Tx, member_id: Str, role: Role) {
  _ = @profiles.update(member_id, profile => {
    // A steward has seen how the open cases stand, and so can never be called to those.
    if role is not :member { profile.last_steward_at = tx.now }

    // An invitee's new role is the admin's act, so their sender needs no right to it.
    if profile.admission is :invited(_) and profile.invited_as is none { profile.invited_as = role }
  })
}
