// The register of notices. The withdrawn ones pile up for years, so the server searches and pages.
import fields
import text_search
import time { Date }
import extra/data_table { Query, ServerPage }
import extra/text_order
import server/backend { Now, ServerZone, User }
import ./book/notice { Notice, number_key }
import ./book/withdrawal { Status }
import ./book/work { Work }
import ./cards { LateCorrection }
import ./outlook { Outlook }
import ./state { State }

pub type Shelf = in_force | withdrawn

pub data NoticeRow {
  key id: Text,
  number: Text,
  place: Text,
  subject: Text,
  issued_on: Date,
  status: Status,
  late_corrections: List<LateCorrection> = [],
  finished_works: Int,
  all_works: Int,
  next_check: Date?,
  withdrawn_on: Date?,
}

pub NoticeRow is fields.Fields

export query list(
  user: User,
  db: State,
  now: Now,
  zone: ServerZone,
  shelf: Shelf,
  query: Query,
) -> ServerPage<NoticeRow> {
  outlook = Outlook(db, user, now, zone)
  asked = shortened(query)
  (words, statuses) = (asked.search_words(), asked.filter_values("status"))
  var rows = List<NoticeRow>()
  for id in if shelf is :in_force {
    db.ids_in_force()
  } else {
    db.notices.all_by(it => it.withdrawn).keys()
  } {
    (notice, works) = (db.notice(id), db.works_of(id))
    if not words.all(word => mentions(notice, works, word)) { continue }
    row = row_of(db, outlook, id, notice, works)
    if statuses.is_empty() or statuses.has(row.status.name) { rows.push(row) }
  }

  order = asked.order("-issued_on")
  sort(edit rows, order.field)
  if order.is_descending { rows.reverse() }
  var page = query.page_of(rows)

  // These take reading a notice's whole log, so they're only found for the rows that are shown.
  for edit row in page.rows {
    row.late_corrections = cards.late_corrections(db, row.id, row.status)
  }

  page
}

// That's room for the longest place or title, in any script.
const longest_search = 500

// Anyone can send texts that would take seconds to go through. They're cut and not refused, so a
// long paste into the search box doesn't replace the screen with an error.
fn shortened(query: Query) -> Query {
  Query {
    ..query,
    search: query.search.first_bytes(longest_search),
    filter: query.filter.first_bytes(longest_search),
    sort: query.sort.first_bytes(longest_search),
  }
}

fn mentions(notice: Notice, works: [Work], word: Str) -> Bool {
  details = notice.details
  text_search.contains("{details.number} {details.place} {details.subject} {details.charts}", word)
    or text_search.contains(number_key(details.number), number_key(word))
    or works.any(work => text_search.contains(work.details.title, word))
}

fn row_of(db: State, outlook: Outlook, id: Str, notice: Notice, works: [Work]) -> NoticeRow {
  checks = db.open_works_of(id)
    .filter_map(((work_id, work)) => outlook.next_check(work, db.silence_of(work_id)))
  NoticeRow {
    id,
    number: notice.details.number,
    place: notice.details.place,
    subject: notice.details.subject,
    issued_on: notice.details.issued_on,
    status: withdrawal.status(notice, works),
    finished_works: works.count(work => work.is_finished()),
    all_works: works.size,
    next_check: checks.min(),
    withdrawn_on: notice.withdrawal?.day,
  }
}

fn sort(edit rows: List<NoticeRow>, field: Str) {
  match field {
    "number" => text_order.sort_by(edit rows, row => row.number)
    "place" => text_order.sort_by(edit rows, row => row.place)
    "status" => rows.sort_by(row => Int(row.status))
    "next_check" => rows.sort_by(row => blanks_last(row.next_check))
    "withdrawn_on" => rows.sort_by(row => blanks_last(row.withdrawn_on))
    else => rows.sort_by(row => row.issued_on)
  }
}

fn blanks_last(day: Date?) -> Int {
  if day is some(it) { it.day_number() } else { Int.max_value() }
}
