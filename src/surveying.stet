// A backlog can have thousands of open cases. Looking up every account for each of them would hold
// up the server for many seconds, so whatever goes through them all takes a survey first. That
// reads every thread that has an open case, so it isn't worth taking to fill one jury.
part of state

data Survey {
  members: Map<Text, Profile>,    // those who are on the roster, or have been
  writers: Map<Text, Set<Text>>,  // for each thread that has an open case
}

fn State.survey(self) -> Survey {
  claim @is_survey_true(result)

  thread_ids = Set.of(@cases.all_by(it => it.open_since).values().map(case => case.thread_id))
  var writers = Map<Text, Set<Text>>()
  for thread_id in thread_ids {
    invariant @are_surveyed_writers_true(writers)

    writers[thread_id] = @writers_in(thread_id)
  }

  Survey { members: @past_and_present(), writers }
}

fn State.past_and_present(self) -> Map<Text, Profile> {
  claim @are_surveyed_members_true(result)

  var members = @profiles.all().to_map()
  members.retain((_, profile) => profile.has_been_on_roster())
  members
}

fn State.writers_in(self, thread_id: Str) -> Set<Text> {
  claim every id: Text { result.has(id) == @is_writer(id, thread_id) }

  post_ids = @posts.all_with_key(it => it.thread, thread_id).keys()
  authors = post_ids.map(id => @posts.get(id)?.author_id else panic("an index has only rows"))
  prove every id: Text {
    authors.has(id) == any post_id: Text {
      @posts.row(post_id) is some(post) and post.author_id == id and post.thread_id == thread_id
    }
  }

  Set.of(authors)
}

// Gives what `candidates` does, but only looks up the members who are likely to be among them.
fn State.surveyed_candidates(self, post_id: Str, survey: Survey) -> List<Text> {
  claim if @is_survey_true(survey) { @are_candidates(result, post_id) }

  thread_id = @posts.get(post_id)?.thread_id else return []
  writers = survey.writers.get(thread_id) else return @candidates(post_id)
  available_outsiders(survey.members, writers).filter(id => @can_be_called(id, post_id))
}

fn available_outsiders(members: Map<Text, Profile>, writers: Set<Text>) -> List<Text> {
  claim every id: Text {
    result.has(id)
      == (members.get(id) is some(profile) and profile.is_available() and not writers.has(id))
  }

  members.filter((id, profile) => profile.is_available() and not writers.has(id)).keys()
}

// A survey stays true while only seats change.
spec fn State.is_survey_true(self, survey: Survey) -> Bool {
  @are_surveyed_members_true(survey.members) and @are_surveyed_writers_true(survey.writers)
}

spec fn State.are_surveyed_members_true(self, members: Map<Text, Profile>) -> Bool {
  every id: Text {
    if @profiles.row(id) is some(profile) and profile.has_been_on_roster() {
      members.get(id) is some(surveyed) and identical(surveyed, profile)
    } else {
      not members.has(id)
    }
  }
}

spec fn State.are_surveyed_writers_true(self, writers: Map<Text, Set<Text>>) -> Bool {
  every thread_id, ids in writers {
    every id: Text { ids.has(id) == @is_writer(id, thread_id) }
  }
}
