// The register of notices.
import icons { Icon }
import time { Date }
import extra/data_table { Column, FilterOption, Query }
import widgets/tabs
import ../../src/account
import ../../src/book/withdrawal { Status }
import ../../src/register { NoticeRow, Shelf }
import ./layout { Shell }
import ./notice_forms { NewNoticeDialog }
import ./withdrawal_view { LateCorrections }
import ./words

view NoticesScreen(
  edit shelf: Shelf = :in_force,
  edit search: Text = "",
  edit filter: Text = "",
  edit sort: Text = "",
  edit page: Int = 1,
  edit page_size: Int = 25,
) at "/notices" in Shell {
  live me = await Server.account.me()
  live query = Query {
    search: @search,
    filter: @filter,
    sort: @sort,
    page: @page,
    page_size: @page_size,
  }

  live found = await Server.register.list(@shelf, Query {
    search: @search,
    filter: @filter,
    sort: @sort,
    page: @page,
    page_size: @page_size,
  })

  live table = data_table.table(
    @found.rows,
    row => row.id,
    columns(@shelf),
    @query,
    default_sort: "-issued_on",
    server_total: @found.total,
    is_loading: @found.query != @query,
    on.query: (@search, @filter, @sort, @page, @page_size) = value.parts(),
  )
  var is_adding = false

  // The shelves have different columns, so only the search carries over.
  fn open_shelf(chosen: Shelf) { (@shelf, @filter, @sort, @page) = (chosen, "", "", 1) }

  <title>"Notices"</title>
  <header>
    <hgroup><h1>"Notices"</h1><p>"Every temporary notice in the book."</p></hgroup>
    if @me.may_keep_book {
      <button class="primary" on.click={@is_adding = true}>
        <Icon name={icons.plus}/>"New notice"
      </button>
    }
  </header>
  <tabs.Tabs
    id="shelves"
    aria-label="Notices"
    items={Shelf.all}
    selected={@shelf}
    on.select={open_shelf(value)}
  >
    view label(it) {
      if it is :in_force { "In force" } else { "Withdrawn" }
    }
  </tabs.Tabs>
  <tabs.Panel id="shelves">
    <data_table.DataTable table={@table} label="Notices" empty="There are no notices here yet.">
      view cell(row, field) { <Cell row={row} field={field} today={@me.today}/> }
    </data_table.DataTable>
  </tabs.Panel>
  if @is_adding {
    <NewNoticeDialog today={@me.today} on.close={@is_adding = false}/>
  }
}

fn columns(shelf: Shelf) -> List<Column> {
  var all: List<Column> = [
    data_table.column("number", "Number"),
    data_table.column("place", "Place", cell_class: "wrap"),
    data_table.column("issued_on", "Issued"),
  ]

  if shelf is :withdrawn {
    return all + [data_table.column("withdrawn_on", "Withdrawn")]
  }

  statuses = [Status.under_way, :ready, :no_works].map(it => FilterOption {
    value: it.name,
    label: status_label(it),
  })

  all + [
    data_table.column("status", "Status", options: statuses),
    data_table.column("next_check", "Next check"),
  ]
}

table status_label(status: Status) -> Str {
  :no_works  => "No works"
  :under_way => "Under way"
  :ready     => "Ready to withdraw"
  :withdrawn => "Withdrawn"
}

view Cell(row: NoticeRow, field: Str, today: Date) {
  match field {
    "number" => <a class="row-link notice-number" href="/notices/{row.id}">{row.number}</a>
    "place" => <div class="two-lines"><b>{row.place}</b> <small>{row.subject}</small></div>
    "issued_on" => "{words.date(row.issued_on)}"
    "status" => {
      <StatusBadge row={row}/>
      <LateCorrections corrections={row.late_corrections}/>
    }
    "next_check" => if row.next_check is some(day) {
      if day <= today {
        <span class="badge caution">"Due"</span>
      } else {
        "{words.near_date(day, today)}"
      }
    }
    else => if row.withdrawn_on is some(day) { {words.date(day)} }
  }
}

view StatusBadge(row: NoticeRow) {
  <span class="badge" class.success={row.status is :ready} class.warning={row.status is :no_works}>
    if row.status is :under_way {
      "{row.finished_works} of {row.all_works} finished"
    } else {
      {status_label(row.status)}
    }
  </span>
}
