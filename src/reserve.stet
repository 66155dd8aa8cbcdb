// Telling a steward whether someone else could be called to a case, without telling them who.
part of state

// A steward can take everyone but one member off the roster, and the true answer would then say
// whether that member is a juror or a flagger. So once the roster has shrunk, this goes only by how
// many people can't be called, and supposes that they're all among those who are left.
fn State.has_reserve(self, post_id: Str) -> Bool {
  claim if @has_nobody_to_call(post_id) {
    not result
  } else {
    result or any id: Text { @is_missing_outsider(id, post_id) }
  }

  everyone = @profiles.all().keys()
  if not @has_roster_shrunk(post_id) { return everyone.any(id => @can_be_called(id, post_id)) }
  prove every id: Text {
    if @looks_eligible(id, post_id) {
      @can_be_called(id, post_id) or @is_secretly_ruled_out(id, post_id)
    }
  }

  everyone.count(id => @looks_eligible(id, post_id))
    > everyone.count(id => @is_secretly_ruled_out(id, post_id))
}

// Someone who hasn't written in the thread, and who was taken out of the draw during the case.
spec fn State.is_missing_outsider(self, member_id: Str, post_id: Str) -> Bool {
  @profiles.row(member_id) is some(profile)
    and @cases.row(post_id) is some(case)
    and not @has_written_in(member_id, case.thread_id)
    and profile.last_left_roster_at is some(left)
    and left >= case.opened_at
    and (not profile.is_on_roster
      or (profile.last_steward_at is some(last) and last >= case.opened_at))
}

// Whether someone has been taken out of the draw since the case opened. Those who have written in
// the thread don't count, since everyone knows that they can't be called.
fn State.has_roster_shrunk(self, post_id: Str) -> Bool {
  case = @cases.get(post_id) else return false
  @profiles.all()
    .keys()
    .any(id => @has_left_during(id, post_id) and not @has_written_in(id, case.thread_id))
}

// Enabling someone puts them back in the draw, but demoting them doesn't.
fn State.has_left_during(self, member_id: Str, post_id: Str) -> Bool {
  (some(profile), some(case)) = (@profiles.get(member_id), @cases.get(post_id)) else return false
  profile.last_left_roster_at is some(left)
    and left >= case.opened_at
    and (not profile.is_on_roster or @was_steward_of(member_id, post_id))
}

// A steward can see all of this for themselves.
fn State.looks_eligible(self, member_id: Str, post_id: Str) -> Bool {
  @profiles.get(member_id)?.is_on_roster == true
    and @posts.get(post_id) is some(post)
    and post.author_id != member_id
    and not @has_written_in(member_id, post.thread_id)
    and not @was_steward_of(member_id, post_id)
}

// Being away counts as a secret, since it's what happens to a juror who is replaced.
fn State.is_secretly_ruled_out(self, member_id: Str, post_id: Str) -> Bool {
  if @flags.has((post_id, member_id)) or @seats.has((post_id, member_id)) { return true }
  profile = @profiles.get(member_id) else return false
  profile.is_away and (profile.is_on_roster or @has_left_during(member_id, post_id))
}
