// The pronunciation list.
import locale
import extra/data_table
import ../../src/names { Entry }
import ./parts { Spoken }
import ./shell { Shell }

view NamesScreen() at "/names" in Shell {
  live entries = await Server.names.list()
  live approved = @entries.filter(entry => entry.say is not none)
  live unsettled = @entries.filter(entry => entry.say is none).sorted_by(entry => entry.name)
  live columns = [
    data_table.column("name", "Name"),
    data_table.column("spoken", "Say it", has_data: false),
    data_table.column("mentions", "In chapters", has_data: false),
    data_table.column("since", "Approved", searchable: false),
    data_table.column("retakes", "Lines to retake", searchable: false),
  ]
  live table = data_table.table(@approved, entry => entry.id, @columns, default_sort: "name")

  <title>"Pronunciation list"</title>
  <header>
    <hgroup>
      <h1>"Pronunciation list"</h1>
      <p>
        "{@approved.size} of {@entries.size.with_noun("name", "names")} approved. Stress the syllable in capitals."
      </p>
    </hgroup>
    if not @approved.is_empty() {
      <data_table.Search table={@table} label="Find a name" class="name-search"/>
    }
  </header>
  <data_table.Table
    table={@table}
    label="Approved names"
    empty="Nothing has been approved yet."
    class="name-table"
  >
    view cell(entry, field) { <NameCell entry={entry} field={field}/> }
  </data_table.Table>
  if @table.page_count > 1 { <data_table.Footer table={@table}/> }
  if not @unsettled.is_empty() {
    <h2>"No approved pronunciation yet"</h2>
    <ul class="unsettled">
      for entry in @unsettled {
        <li><strong>{entry.name}</strong> <small class="muted">{entry.kind.label}</small></li>
      }
    </ul>
  }
}

view NameCell(entry: Entry, field: Str) {
  match field {
    "name" => <strong class="place-name">{entry.name}</strong>
    "spoken" => if entry.say is some(say) { <Spoken pronunciation={say}/> }
    "mentions" => "{chapter_list(entry)}"
    "since" => if entry.since is some(since) { "{locale.moment_date(since)}" }
    else => if entry.retakes > 0 {
      <a class="badge warning" href="/retakes">{entry.retakes}</a>
    } else {
      "0"
    }
  }
}

fn chapter_list(entry: Entry) -> Text { entry.chapters.map(number => "{number}").join(", ") }
