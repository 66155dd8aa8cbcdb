// The membership record, which every member can read.
import icons { Icon }
import router
import extra/data_table
import extra/data_table/pagination { Pagination }
import ../../share/paging { lines_per_page }
import ../../src/outcomes
import ../../src/rows { Act }
import ../../src/state { RecordEntry }
import ./layout { MemberLayout }

view MembershipScreen(page: Size = 1) at "/outcomes/membership" in MemberLayout {
  live record = await Server.outcomes.membership(page)

  <title>"Membership record"</title>
  <a class="back" href="/outcomes"><Icon name={icons.arrow_left}/>"All outcomes"</a>
  <hgroup>
    <h1>"Membership record"</h1>
    <p>
      "Every admission, disabling, enabling and change of role. These decide who can be called."
    </p>
  </hgroup>
  <RecordTable lines={@record.lines}/>
  if @record.page_count > 1 {
    <Pagination
      page={page}
      page_count={@record.page_count}
      on.change={router.push("/outcomes/membership?page={value}")}
    />
  }
}

view RecordTable(lines: List<RecordEntry>) {
  live columns = [
    data_table.column("at", "When", sortable: false),
    data_table.column("actor", "Who", sortable: false, cell_class: "wrap"),
    data_table.column("act", "Did what", sortable: false, has_data: false),
    data_table.column("member", "To whom", sortable: false, cell_class: "wrap"),
  ]
  live table = data_table.table(lines, line => "{line.number}", @columns, data_table.Query {
    page_size: lines_per_page,
  })

  <data_table.Table table={@table} label="Membership record" empty="Nothing has been recorded yet.">
    view cell(line, field) {
      match field {
        "act" => "{describe(line.act)}"
        else => "{@table.cell_text(line, field)}"
      }
    }
  </data_table.Table>
}

table describe(act: Act) -> Str {
  :admitted             => "Admitted"
  :disabled             => "Disabled"
  :enabled              => "Enabled"
  :given_role(:member)  => "Changed role to member"
  :given_role(:steward) => "Changed role to steward"
  :given_role(:admin)   => "Changed role to admin"
}
