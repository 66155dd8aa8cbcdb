// The membership record, which every member can read.
part of state

import fields

// Lines are numbered, since ids from `tx.new_id` would show how many jurors were drawn meanwhile.
fn State.add_line(edit self, tx: Tx, actor_id: Str, act: Act, member_id: Str) {
  actor = Named { id: actor_id, name: @name_of(actor_id) }
  member = Named { id: member_id, name: @name_of(member_id) }
  @record.insert(@record.size() + 1, RecordLine { at: tx.now, actor, act, member })
}

// The record has gained just one line, which is for this act.
spec fn State.has_recorded(self, earlier: State, tx: Tx, act: Act, member_id: Str) -> Bool {
  number = earlier.record.size() + 1
  @record.differs_only_at(earlier.record, number)
    and @record.row(number) is some(line)
    and line.actor.id == tx.user_id
    and line.act == act
    and line.member.id == member_id
}

pub data RecordEntry { number: Int, at: Moment, actor: Text, act: Act, member: Text }

pub RecordEntry is fields.Fields

pub data RecordPage { lines: List<RecordEntry>, page_count: Size }

// The newest line comes first. An empty record has one page.
pub fn State.record_page(self, page: Int) -> RecordPage {
  page_count = max(1, @record.size().ceil_div(lines_per_page))
  if not 1 <= page <= page_count { fail calls.not_found("There's no such page.") }
  newest = @record.size() - (page - 1) * lines_per_page
  rows = @record.all().through(newest).reversed().limit(lines_per_page).to_list()
  lines = rows.map(((number, line)) => RecordEntry {
    number,
    at: line.at,
    actor: line.actor.name,
    act: line.act,
    member: line.member.name,
  })

  RecordPage { lines, page_count }
}
