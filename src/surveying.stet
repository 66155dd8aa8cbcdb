// A flood can leave thousands of cases open. Looking up every account for each of them would hold
// up the server for many seconds, so whatever goes through them all takes a survey first.
part of state

data Survey {
  members: Map<Text, Profile>,    // those who are on the roster, or have been
  writers: Map<Text, Set<Text>>,  // for each thread that has an open case
}

fn State.survey(self) -> Survey {
  claim @can_rely_on(result)

  thread_ids = Set.of(@cases.all_by(it => it.open_since).values().map(case => case.thread_id))
  var writers = Map<Text, Set<Text>>()
  for thread_id in thread_ids {
    invariant @has_writers(writers)

    writers[thread_id] = @writers_in(thread_id)
  }

  Survey { members: @past_and_present(), writers }
}

fn State.past_and_present(self) -> Map<Text, Profile> {
  claim @has_members(result)

  var members = @profiles.all().to_map()
  members.retain((_, profile) => profile.has_been_on_roster())
  members
}

fn State.writers_in(self, thread_id: Str) -> Set<Text> {
  claim every id: Text { result.has(id) == @is_writer(id, thread_id) }

  post_ids = @posts.all_with_key(it => it.thread, thread_id).keys()
  authors = post_ids.map(id => @posts.get(id)?.author_id else panic("an index has only rows"))
  prove every id: Text {
    authors.has(id) == any post_id: Text {
      @posts.row(post_id) is some(post) and post.author_id == id and post.thread_id == thread_id
    }
  }

  Set.of(authors)
}

fn available_outsiders(members: Map<Text, Profile>, writers: Set<Text>) -> List<Text> {
  claim every id: Text {
    result.has(id)
      == (members.get(id) is some(profile) and profile.is_available() and not writers.has(id))
  }

  members.filter((id, profile) => profile.is_available() and not writers.has(id)).keys()
}

// A survey stays true while only seats change.
spec fn State.can_rely_on(self, survey: Survey?) -> Bool {
  if survey is some(taken) { @has_members(taken.members) and @has_writers(taken.writers) }
}

spec fn State.has_members(self, members: Map<Text, Profile>) -> Bool {
  every id: Text {
    if @profiles.row(id) is some(profile) and profile.has_been_on_roster() {
      members.get(id) is some(surveyed) and identical(surveyed, profile)
    } else {
      not members.has(id)
    }
  }
}

spec fn State.has_writers(self, writers: Map<Text, Set<Text>>) -> Bool {
  every thread_id, ids in writers {
    every id: Text { ids.has(id) == @is_writer(id, thread_id) }
  }
}
