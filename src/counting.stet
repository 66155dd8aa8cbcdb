// The rules and the code both count with these, so an index that missed a row would fool them both.
// Each function's claim therefore says what it returns in terms of the rows alone.
part of state

// The store stops counting here.
const max_count = 1 << 50

fn State.jurors_on(self, post_id: Str) -> Int {
  spec jurors = @seats.contents().filter((key, seat) => key.0 == post_id and is_sitting(seat))
  claim result == min(jurors.size(), max_count)

  count = @seats.count_by(it => it.held_for, post_id)
  proof same_keys_same_size(@seats.rows_with(it => it.held_for, post_id), jurors)
  count
}

fn State.turns_served(self, member_id: Str) -> Int {
  spec turns = @seats.contents().filter((key, seat) => key.1 == member_id and is_sitting(seat))
  claim result == min(turns.size(), max_count)

  count = @seats.count_by(it => it.held_by, member_id)
  proof same_keys_same_size(@seats.rows_with(it => it.held_by, member_id), turns)
  count
}

// This doesn't call `Seat.is_held`, which the indexes rely on.
spec fn is_sitting(seat: Seat) -> Bool { seat.status is not :replaced | :stepped_aside }

fn State.votes_for(self, post_id: Str, verdict: Verdict) -> Int {
  spec votes =
    @seats.contents().filter((key, seat) => key.0 == post_id and seat.status == :voted(verdict))
  claim result == min(votes.size(), max_count)
  claim if result > 0 {
    any juror_id: Text { @has_voted(juror_id, post_id, verdict) }
  }

  count = match verdict {
    :keep => @seats.count_by(it => it.to_keep, post_id)
    :hide => @seats.count_by(it => it.to_hide, post_id)
  }

  proof if verdict is :keep {
    same_keys_same_size(@seats.rows_with(it => it.to_keep, post_id), votes)
  } else {
    same_keys_same_size(@seats.rows_with(it => it.to_hide, post_id), votes)
  }

  prove if count > 0 { @has_voted(votes.keys()[0].1, post_id, verdict) }
  count
}

fn State.has_written_in(self, member_id: Str, thread_id: Str) -> Bool {
  claim result == any id: Text {
    @posts.row(id) is some(post) and post.author_id == member_id and post.thread_id == thread_id
  }

  @posts.count_by(it => it.writer, (thread_id, member_id)) > 0
}

fn State.posts_since(self, member_id: Str, since: Moment) -> List<Text> {
  claim every id: Text {
    if @posts.row(id) is some(post) and post.author_id == member_id and post.written_at > since {
      result.has(id)
    }
  }

  @posts.all_by(it => it.author_and_time).under(member_id).after((member_id, since.micros())).keys()
}

pub fn State.members_named(self, name: Str) -> Int {
  spec namesakes =
    @profiles.contents().filter((_, profile) => names.key(profile.name) == names.key(name))
  claim result == min(namesakes.size(), max_count)

  key = names.key(name)
  count = @profiles.count_by(it => it.name, key)
  proof same_keys_same_size(@profiles.rows_with(it => it.name, key), namesakes)
  count
}

proof fn same_keys_same_size<K: Key, V>(a: SpecMap<K, V>, b: SpecMap<K, V>) {
  require every key: K { a.has(key) == b.has(key) }
  claim a.size() == b.size()

  pigeonhole(a.keys(), key => key, b.keys())
  pigeonhole(b.keys(), key => key, a.keys())
}
