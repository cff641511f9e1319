// The address book.
import icons { Icon }
import extra/data_table
import ../../src/account
import ../../src/contacts { ContactRow }
import ./contact_forms { NewContactDialog }
import ./layout { Shell }
import ./pace_view { PaceLadder }

view ContactsScreen() at "/contacts" in Shell {
  live me = await Server.account.me()
  live rows = await Server.contacts.list()
  live table =
    data_table.table(@rows, row => row.id, columns(@me.may_keep_book), default_sort: "name")
  var is_adding = false

  <title>"Contacts"</title>
  <header>
    <hgroup><h1>"Contacts"</h1><p>"The people who know how the works are going."</p></hgroup>
    if @me.may_keep_book {
      <button class="primary" on.click={@is_adding = true}>
        <Icon name={icons.plus}/>"New contact"
      </button>
    }
  </header>
  <data_table.DataTable table={@table} label="Contacts" empty="There are no contacts yet.">
    view cell(row, field) { <Cell row={row} field={field}/> }
  </data_table.DataTable>
  if @is_adding {
    <NewContactDialog on.add={@is_adding = false} on.close={@is_adding = false}/>
  }
}

fn columns(shows_reach: Bool) -> List<data_table.Column> {
  var all: List<data_table.Column> = [
    data_table.column("name", "Name", also_shows: ["organization"]),
  ]
  if shows_reach {
    all.push(data_table.column("phone", "Phone and email", sortable: false, also_shows: ["email"]))
  }

  all + [
    data_table.column("pace.interval", "Checked", searchable: false),
    data_table.column("open_works", "Open works", searchable: false),
  ]
}

view Cell(row: ContactRow, field: Str) {
  match field {
    "name" => <div class="two-lines">
      <a class="row-link" href="/contacts/{row.id}">{row.name}</a> <small>{row.organization}</small>
    </div>
    "phone" => <div class="two-lines">{row.phone} <small>{row.email}</small></div>
    "pace.interval" => <PaceLadder pace={row.pace}/>
    else => "{row.open_works}"
  }
}
