// The log of outcomes, which every member can read.
import extra/data_table { DataTable }
import ../../share/paging { post_link }
import ../../share/terms { Reason, votes_to_settle }
import ../../src/outcomes
import ../../src/state { LogEntry, OwnCase }
import ./layout { MemberLayout }
import ./ending_badge { EndingBadge }

view OutcomesScreen() at "/outcomes" in MemberLayout {
  live log = await Server.outcomes.log()
  live mine = await Server.outcomes.mine()

  <title>"Outcomes"</title>
  <header>
    <hgroup>
      <h1>"Outcomes"</h1>
      <p>"Every case that has ended. Jurors and flaggers are never named."</p>
    </hgroup>
    <a class="button" href="/outcomes/membership">"Membership record"</a>
  </header>
  <dl class="stats">
    <div><dt>"Cases ended"</dt><dd>"{@log.size}"</dd></div>
    <div><dt>"Posts kept"</dt><dd>"{@log.count(entry => entry.ending is :kept)}"</dd></div>
    <div><dt>"Posts hidden"</dt><dd>"{@log.count(entry => entry.ending is :hidden)}"</dd></div>
    <div>
      <dt>"Split votes"</dt><dd>"{@log.count(entry => entry.votes_against is some(1))}"</dd>
    </div>
  </dl>
  <LogTable log={@log}/>
  if not @mine.is_empty() {
    <section>
      <hgroup><h2>"Your flags and posts"</h2><p>"Only you can see this list."</p></hgroup>
      <ul class="list">
        for case in @mine { <OwnCaseRow case={case}/> }
      </ul>
    </section>
  }
}

view LogTable(log: List<LogEntry>) {
  live reasons = Reason.all.map(reason => option(reason.name, reason.label))
  live columns = [
    data_table.column("title", "Post", cell_class: "wrap"),
    data_table.column("reason", "Flagged as", options: @reasons),
    data_table.column("ending", "Outcome", options: [
      option("kept", "Kept"), option("hidden", "Hidden"), option("withdrawn", "Withdrawn"),
    ]),
    data_table.column("votes_against", "Vote", searchable: false),
    data_table.column("settled_at", "Ended"),
  ]
  live table = data_table.table(log, entry => entry.post_id, @columns, default_sort: "-settled_at")

  <DataTable table={@table} label="Outcomes" empty="No case has been settled yet.">
    view cell(entry, field) {
      match field {
        "title" => <a href={post_link(entry.thread_id, entry.post_number)}>
          "#{entry.post_number} in “{entry.title}”"
        </a>
        "ending" => <EndingBadge ending={entry.ending}/>
        "votes_against" => {
          if entry.votes_against is some(against) { "{votes_to_settle}–{against}" }
        }
        else => "{@table.cell_text(entry, field)}"
      }
    }
  </DataTable>
}

fn option(value: Str, label: Str) -> data_table.FilterOption {
  data_table.FilterOption { value, label }
}

view OwnCaseRow(case: OwnCase) {
  <li>
    <div>
      <a href={post_link(case.thread_id, case.post_number)}>
        "#{case.post_number} in “{case.title}”"
      </a>
      <small>
        if case.is_my_post { "Your post was flagged" } else { "You flagged this post" }
      </small>
    </div>
    <EndingBadge ending={case.ending}/>
  </li>
}
