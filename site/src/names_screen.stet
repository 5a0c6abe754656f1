// The pronunciation list.
import extra/data_table
import ../../src/names
import ./shell { Shell }

view NamesScreen() at "/names" in Shell {
  live entries = await Server.names.list()
  live columns = [data_table.column("name", "Name")]
  live table = data_table.table(@entries, entry => entry.id, @columns, default_sort: "name")

  <title>"Pronunciation list"</title>
  <h1>"Pronunciation list"</h1>
  <data_table.Table table={@table} label="Names" empty="The book has no names yet."/>
}
