import ../helpers/calendar { march }
import ../helpers/samples { after_news, by, dredging }

fn outcomes(work: Work, today: Date) -> List<Outcome> {
  List.filled_by(work.estimates.size, position => outcome(work, position, today))
}

fn missed_dates(work: Work, today: Date) -> Int { count_dates(work, "morag", :missed, today) }

expect [0, 1, 2, 3, 4, 5, 1_000].map(missed => interval(missed)) == [16, 8, 4, 2, 1, 1, 1]

test after_silence {
  16, 0   => 16
  16, 1   => 8
  16, 2   => 4
  16, 100 => 4
  2, 2    => 1
  1, 1    => 1
}

test "a date is missed once its day is over, and only once" {
  work = dredging(march(10))
  expect [9, 10, 11, 31].map(day => missed_dates(work, march(day))) == [0, 0, 1, 1]
  expect missed_dates(after_news(work, :no_change, march(12)), march(12)) == 1
  expect missed_dates(after_news(work, :new_date(march(20)), march(12)), march(12)) == 1
  expect missed_dates(after_news(work, :new_date(march(20)), march(12)), march(21)) == 2
}

test "a date that's put back is missed at once, and one that's brought forward never is" {
  work = dredging(march(10))
  expect outcomes(after_news(work, :new_date(march(11)), march(2)), march(2)) == [:missed, :awaited]
  expect outcomes(after_news(work, :new_date(march(9)), march(2)), march(30))
    == [:brought_forward, :missed]
}

test "a date was kept if the work finished by then, however late that's heard" {
  work = dredging(march(10))
  expect outcomes(after_news(work, :finished(march(10)), march(20)), march(20)) == [:kept]
  expect outcomes(after_news(work, :finished(march(11)), march(11)), march(11)) == [:missed]
}

test "a contact's missed dates are added up over their own works" {
  works = [dredging(march(2)), dredging(march(3), "iain"), dredging(march(4)), dredging(march(9))]
  totals = missed_by_contact(works, march(5))
  expect totals.get("morag") == 2 and totals.get("iain") == 1
}

test "the next check is an interval on, or the day after the expected finish if that's sooner" {
  expect next_check(dredging(none), 16) == march(17)
  expect next_check(dredging(Date.of(9999, 12, 31)), 4) == march(5)
  expect next_check(dredging(march(10)), 16) == march(11)
  expect next_check(dredging(march(1)), 16) == march(2)
}

test "asking about a date that has passed puts the next check an interval on" {
  var work = dredging(march(10))
  work.ask("morag", by("ann", march(11)))
  expect next_check(work, 8) == march(19)
}

test "a work is due at once if it's entered late, is reopened, or has its date struck out" {
  expect next_check(dredging(Date.of(2026, 12, 1)), 8) == march(1)

  var work = after_news(dredging(march(30)), :finished(march(2)), march(2))
  expect next_check(work, 16) is none
  work.reopen(by("ann", march(3)))
  expect next_check(work, 16) == march(3)

  work = after_news(work, :new_date(march(31)), march(4))
  _ = work.strike_date(by("ann", march(4)))
  expect next_check(work, 16) == march(4) and missed_dates(work, march(4)) == 0
}
