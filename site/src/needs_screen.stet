// The coordinators' table of the clothes that children are waiting for.
import extra/data_table
import extra/data_table { FilterOption, column }
import ../../share/calendar
import ../../src/overview { Lack, Need }
import ./layout { CoordinatorDesk }

table label_of(lack: Lack) -> Str {
  :not_passed_on  => "Not passed on"
  :nothing_coming => "Nothing coming"
}

view NeedsScreen() at "/clothes-needed" in CoordinatorDesk {
  live needs = await Server.overview.clothes_needed()

  <title>"Clothes needed"</title>
  <hgroup>
    <h1>"Clothes needed"</h1>
    <p>
      "Promises that are due and haven't been passed on, and sizes with nothing coming that are needed this month or in the next three."
    </p>
  </hgroup>
  if @needs.is_empty() {
    <p class="empty">"No child is waiting for clothes."</p>
  } else {
    <NeedTable rows={@needs}/>
  }
}

view NeedTable(rows: List<Need>) {
  live lacks = Lack.all.map(lack => FilterOption { value: lack.name, label: label_of(lack) })
  live columns = [
    column("name", "Child"),
    column("family", "Family"),
    column("size", "Size", sortable: false, filter: true),
    column("needed", "Needed from", searchable: false),
    column("lack", "Why", filter: true, options: @lacks),
    column("email", "Email"),
  ]
  live table = data_table.table(rows, row => "{row.id}", @columns, default_sort: "needed")

  <data_table.DataTable table={@table} label="Clothes needed">
    view cell(row, field) {
      match field {
        "name" => <strong>{row.name}</strong>
        "needed" => "{calendar.name(row.needed)}"
        "lack" => <span class="badge" class.warning={row.lack is :not_passed_on}>
          {label_of(row.lack)}
        </span>
        "email" => <a href="mailto:{row.email}">{row.email}</a>
        else => "{@table.cell_text(row, field)}"
      }
    }
  </data_table.DataTable>
}
