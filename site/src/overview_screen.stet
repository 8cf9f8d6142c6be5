// The coordinators' table of the children who have no partner.
import extra/data_table
import extra/data_table { FilterOption, column }
import ../../share/calendar
import ../../src/overview { Reason, Unpartnered }
import ../../src/sizes
import ./layout { CoordinatorDesk }

table label_of(reason: Reason) -> Str {
  :no_match        => "No match yet"
  :not_asked       => "Nobody has asked"
  :awaiting_answer => "Awaiting an answer"
  :no_next_size    => "No next size listed"
}

view OverviewScreen() at "/coordinator" in CoordinatorDesk {
  live found = await Server.overview.children()
  live all_sizes = await Server.sizes.list()

  <title>"Children with no partner"</title>
  <hgroup>
    <h1>"Children with no partner"</h1>
    <p>"A child has a partner once they match a child in a partner family, to give or to get."</p>
  </hgroup>
  if @all_sizes.is_empty() {
    <p class="alert warning">
      <span>
        "Families can't add their children until you "
        <a href="/sizes">"set up the size list"</a> "."
      </span>
    </p>
  }
  <dl class="stats">
    <div><dt>"Children"</dt><dd>"{@found.child_count}"</dd></div>
    <div><dt>"With a partner"</dt><dd>"{@found.child_count - @found.unpartnered.size}"</dd></div>
    <div><dt>"With no partner"</dt><dd>"{@found.unpartnered.size}"</dd></div>
    <div><dt>"Bundles passed on"</dt><dd>"{@found.passed_on}"</dd></div>
  </dl>
  if @found.child_count == 0 {
    <p class="empty">"No family has added a child yet."</p>
  } else if @found.unpartnered.is_empty() {
    <p class="empty">"Every child has a partner."</p>
  } else {
    <ChildTable rows={@found.unpartnered}/>
  }
}

view ChildTable(rows: List<Unpartnered>) {
  live reasons =
    Reason.all.map(reason => FilterOption { value: reason.name, label: label_of(reason) })
  live columns = [
    column("name", "Child"),
    column("family", "Family", also_shows: ["area"]),
    column("size", "Size now", sortable: false),
    column("next_size", "Next size", sortable: false, filter: true),
    column("needed", "Needed from", searchable: false),
    column("matches", "Matches", numeric: true),
    column("reason", "Why", filter: true, options: @reasons),
    column("email", "Email"),
  ]
  live table = data_table.table(rows, row => row.id, @columns, default_sort: "needed")

  <data_table.DataTable table={@table} label="Children with no partner">
    view cell(row, field) {
      match field {
        "name" => <strong>{row.name}</strong>
        "family" => <span>{row.family} <small class="muted area">{row.area}</small></span>
        "needed" => if row.needed is some(month) { {calendar.name(month)} }
        "reason" => <span class="badge" class.warning={row.reason is :no_match}>
          {label_of(row.reason)}
        </span>
        "email" => <a href="mailto:{row.email}">{row.email}</a>
        else => "{@table.cell_text(row, field)}"
      }
    }
  </data_table.DataTable>
}
