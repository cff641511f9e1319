// The address book.
import icons { Icon }
import extra/data_table
import ../../src/account
import ../../src/contacts
import ./contact_forms { NewContactDialog }
import ./layout { Shell }

view ContactsScreen() at "/contacts" in Shell {
  live me = await Server.account.me()
  live rows = await Server.contacts.list()
  live table =
    data_table.table(@rows, row => row.id, columns(@me.may_keep_book), default_sort: "name")
  var is_adding = false

  <title>"Contacts"</title>
  <header>
    <hgroup><h1>"Contacts"</h1><p>"The people who know how the works are going."</p></hgroup>
    if @me.may_keep_book {
      <button class="primary" on.click={@is_adding = true}>
        <Icon name={icons.plus}/>"New contact"
      </button>
    }
  </header>
  <data_table.DataTable table={@table} label="Contacts" empty="There are no contacts yet."/>
  if @is_adding {
    <NewContactDialog on.add={@is_adding = false} on.close={@is_adding = false}/>
  }
}

fn columns(shows_reach: Bool) -> List<data_table.Column> {
  var all =
    [data_table.column("name", "Name"), data_table.column("organization", "Organization")].list()
  if shows_reach {
    all.push(data_table.column("phone", "Phone", sortable: false))
    all.push(data_table.column("email", "Email", sortable: false))
  }

  all
}
