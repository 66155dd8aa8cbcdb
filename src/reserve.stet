// Telling a steward whether someone else could be called to a case, without telling them who.
part of state

// With `unsure` there may be a spare member, but saying so could give a secret away.
type Reserve = spare | nobody | unsure

// A steward can take everyone but one member off the roster, and the true answer would then say
// whether that member is a juror or a flagger. So it's only given until the roster has shrunk.
fn State.reserve(self, post_id: Str, survey: Survey) -> Reserve {
  proved require @is_survey_true(survey)
  claim if @has_nobody_to_call(post_id) {
    result is not :spare
  } else {
    result is :spare or any id: Text { @is_missing_outsider(id, post_id) }
  }

  (some(post), some(case)) = (@posts.get(post_id), @cases.get(post_id))
    else panic("only a post that has a case needs a reserve")
  writers = survey.writers.get(post.thread_id) else panic("that case is open")
  parties = @parties_to(post_id)
  prove every id: Text {
    @is_eligible(id, post_id)
      == (survey.members.get(id) is some(profile)
        and looks_eligible(id, profile, post, case, writers)
        and not profile.is_away
        and not parties.has(id))
  }

  if has_roster_shrunk(case, survey) {
    if must_have_spare(survey.members, post, case, writers, parties) { :spare } else { :unsure }
  } else {
    if has_spare(survey.members, post, case, writers, parties) { :spare } else { :nobody }
  }
}

// The true answer.
fn has_spare(
  members: Map<Text, Profile>,
  post: Post,
  case: Case,
  writers: Set<Text>,
  parties: Set<Text>,
) -> Bool {
  members.any((id, profile) => {
    looks_eligible(id, profile, post, case, writers) and not profile.is_away and not parties.has(id)
  })
}

// The cautious answer. It goes only by how many people are secretly ruled out, and supposes that
// they're all among those who look eligible.
fn must_have_spare(
  members: Map<Text, Profile>,
  post: Post,
  case: Case,
  writers: Set<Text>,
  parties: Set<Text>,
) -> Bool {
  // Being away counts as a secret, since it's what happens to a juror who is replaced.
  secretly_ruled_out = members.count((id, profile) => {
    parties.has(id)
      or (profile.is_away and (profile.is_on_roster or has_left_during(profile, case)))
  })

  // A flagger who has never been on the roster counts too. Otherwise admitting them would add to
  // those who are ruled out, and so show that they had flagged.
  unlisted_flaggers = parties.count(id => not members.has(id))
  members.count((id, profile) => looks_eligible(id, profile, post, case, writers))
    > secretly_ruled_out + unlisted_flaggers
}

// Someone who hasn't written in the thread, and who was taken out of the draw during the case.
spec fn State.is_missing_outsider(self, member_id: Str, post_id: Str) -> Bool {
  @profiles.row(member_id) is some(profile)
    and @cases.row(post_id) is some(case)
    and not @is_writer(member_id, case.thread_id)
    and profile.last_left_roster_at is some(left)
    and left >= case.opened_at
    and (not profile.is_on_roster
      or (profile.last_steward_at is some(last) and last >= case.opened_at))
}

// Whether someone has been taken out of the draw since the case opened. Those who have written in
// the thread don't count, since everyone knows that they can't be called.
fn has_roster_shrunk(case: Case, survey: Survey) -> Bool {
  writers = survey.writers.get(case.thread_id) else panic("the case is open")
  survey.members.any((id, profile) => has_left_during(profile, case) and not writers.has(id))
}

// Enabling someone puts them back in the draw, but demoting them doesn't.
fn has_left_during(profile: Profile, case: Case) -> Bool {
  profile.last_left_roster_at is some(left)
    and left >= case.opened_at
    and (not profile.is_on_roster or profile.was_steward_of(case))
}

// A steward can see all of this for themselves.
fn looks_eligible(
  member_id: Str,
  profile: Profile,
  post: Post,
  case: Case,
  writers: Set<Text>,
) -> Bool {
  profile.is_on_roster
    and post.author_id != member_id
    and not profile.was_steward_of(case)
    and not writers.has(member_id)
}

// Those who have flagged the post, or have been called to its jury.
fn State.parties_to(self, post_id: Str) -> Set<Text> {
  claim every id: Text {
    result.has(id)
      == (@flags.row((post_id, id)) is not none or @seats.row((post_id, id)) is not none)
  }

  keys = @flags.all().under(post_id).keys() + @seats.all().under(post_id).keys()
  ids = keys.map(key => key.1)
  prove every key in keys { key.0 == post_id }
  prove every id: Text { ids.has(id) == keys.has((post_id, id)) }
  Set.of(ids)
}
