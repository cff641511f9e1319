import ../helpers/calendar { march }
import ../helpers/samples { after_news, by, dredging }

test "a new date may be today, but not in the past or the one that's already expected" {
  work = dredging(march(10))
  expect after_news(work, :new_date(march(5)), march(5)).expected() == march(5)
  expect after_news(work, :new_date(march(4)), march(5)) fails e
    and e.message.contains("has passed")
  expect after_news(work, :new_date(march(10)), march(5)) fails e and e.message.contains("already")
}

test "a finish may be today, but not in the future, and needs evidence" {
  var work = dredging(march(10))
  expect after_news(work, :finished(march(5)), march(5)).is_finished()
  expect after_news(work, :finished(march(6)), march(5)) fails e and e.message.contains("come yet")
  expect work.hear(:finished(march(5)), " ", by("ann", march(5))) fails e
    and e.message.contains("how you know")
}

test "a finished work takes no more requests or news until it's reopened" {
  var work = after_news(dredging(march(10)), :finished(march(5)), march(5))
  expect work.ask("morag", by("ann", march(6))) fails _
  expect work.strike_date(by("ann", march(6))) fails _
  expect after_news(work, each(News.no_change, :finished(march(6))), march(6)) fails _
  work.reopen(by("ann", march(6)))
  expect not work.is_finished() and work.expected() == march(10)
  expect work.reopen(by("ann", march(6))) fails _
}

test "a date is struck out only by whoever logged it, within an hour" {
  var work = after_news(dredging(march(10)), :new_date(march(20)), march(1), logged_by: "bo")
  expect work.strike_date(by("ann", march(1))) fails _
  expect work.strike_date(by("bo", march(1), after: 61m)) fails _
  expect work.strike_date(by("bo", march(1), after: 60m)) == march(20)
  expect work.expected() == march(10)
  expect work.strike_date(by("bo", march(1))) fails _
}
