// Compares the server with a plain model of NOTES.md, over generated weeks of an office's work. The
// model uses none of the server's code. Its days are counted from March 1, on which a scene starts.
import calls { Seen }
import time { Date }
import server/scenarios { TestClient, kill, start }
import ./account { signed_in }
import ./book/work { march }
import ./cards { WorkCard }
import ./chasing
import ./contacts { add_contact }
import ./main { play }
import ./notices { add_notice }
import ./people { editor, officer }
import ./withdrawals { send_withdrawal }
import ./works { add_work, pass_days, send_hand_over }

// Ann is an officer, and the others are editors.
type Person = ann | ed | eve

// The first two are under one notice, and the light is under the other.
type Job = dredging | buoy | light
type Days = Int where -2 <= it <= 9

type Step =
  | wait(Days)
  | ask(Job)
  | no_change(Job)
  | new_date(Job, Days)
  | finish(Job, Person, Days)
  | reopen(Job)
  | hand_over(Job)
  | strike_date(Job)
  | withdraw(Job, Person)
  | crash

type Steps = List<Step> where it.size <= 30

// `contact` is whom it counts for.
data ModelDate { day: Int, contact: Int, logged_on: Int = 0, has_stayed: Bool = false }

data ModelWork {
  notice: Int,
  contact: Int,
  dates: List<ModelDate>,
  finish: (Int, Person)? = none,
  last_check: Int = 0,
  is_in_doubt: Bool = false,
}

data Model { today: Int = 0, works: List<ModelWork>, withdrawn: Set<Int> = Set() }

// Returns whether the step is allowed.
fn Model.take_step(edit self, step: Step) -> Bool {
  match step {
    :wait(days) => @today += days.abs()
    :crash => {}
    :withdraw(job, person) => return @withdraw(@works[Int(job)].notice, person)
    :ask(job)
        | :no_change(job)
        | :new_date(job, _)
        | :finish(job, _, _)
        | :reopen(job)
        | :hand_over(job)
        | :strike_date(job) => {
      if @withdrawn.has(@works[Int(job)].notice) { return false }
      today = @today
      return @works[Int(job)].take_step(step, today)
    }
  }

  true
}

fn Model.withdraw(edit self, notice: Int, person: Person) -> Bool {
  if person is :ann or @withdrawn.has(notice) { return false }
  for work in @works {
    if work.notice == notice and (work.finish is none or work.finish?.1 == person) { return false }
  }

  @withdrawn.add(notice)
}

fn ModelWork.take_step(edit self, step: Step, today: Int) -> Bool {
  if (@finish is none) == (step is :reopen(_)) { return false }
  match step {
    :new_date(_, days) => {
      if days < 0 or @dates.last()?.day == today + days { return false }
      @dates.push(ModelDate { day: today + days, contact: @contact, logged_on: today })
    }
    :finish(_, person, days_ago) => {
      if days_ago < 0 { return false }
      @finish = (today - days_ago, person)
    }
    :reopen(_) => @finish = none
    :hand_over(_) => @hand_over(today)
    :strike_date(_) => {
      // Ann logs every date, and a day's steps take under an hour.
      if @dates.last()?.logged_on != today { return false }
      _ = @dates.pop()
    }
    else => {}
  }

  (@last_check, @is_in_doubt) = (today, step is :reopen(_) | :hand_over(_) | :strike_date(_))
  true
}

fn ModelWork.hand_over(edit self, today: Int) {
  @contact = 1 - @contact
  for i in 0..@dates.size {
    if i == @dates.size - 1 and @dates[i].day >= today and not @dates[i].has_stayed {
      @dates[i].contact = @contact
    } else {
      @dates[i].has_stayed = true
    }
  }
}

fn ModelWork.keeps(self, contact: Int) -> Int {
  finished_on = @finish?.0 else return 0
  @dates.count(date => date.contact == contact and date.day >= finished_on)
}

fn ModelWork.misses(self, contact: Int, today: Int) -> Int {
  var count = 0
  for i, date in @dates {
    if date.contact != contact { continue }
    if @finish is some((finished_on, _)) and finished_on <= date.day { continue }

    // It was outlasted by the next date, or else by the work itself.
    if date.day < (@dates.get(i + 1)?.day else today) { count += 1 }
  }

  count
}

fn Model.misses_in_force(self, contact: Int) -> Int {
  @works.sum(work => if @withdrawn.has(work.notice) { 0 } else { work.misses(contact, @today) })
}

fn Model.next_check(self, work: ModelWork) -> Int? {
  if work.finish is not none { return none }
  if work.is_in_doubt { return work.last_check }
  var interval = 16
  for _ in 0..@misses_in_force(work.contact) { interval = max(1, interval / 2) }

  var day = work.last_check + 1
  while day < work.last_check + interval and work.dates.last()?.day != day - 1 { day += 1 }
  day
}

// ## The real thing

data Scene { people: List<TestClient>, notices: List<Text>, contacts: List<Text> }

fn date_of(day: Int) -> Date {
  march(1).plus_days(day) else panic("a scene lasts under a year")
}

fn Scene.card(self, job: Job) -> WorkCard {
  file = @people[0].send(Server.notices.file(@notices[Int(job) / 2]))
  copy file.notice.works[Int(job) % 2]
}

fn Scene.take_step(edit self, step: Step, today: Int) {
  ann = copy @people[0]
  match step {
    :wait(days) => {
      pass_days(days.abs())

      // A session ends after 30 days, and a scene can last longer.
      @people = Person.all.map(person => signed_in(person.name))
    }
    :ask(job) => ann.send(Server.chasing.log_request([@card(job).id], :phone, ""))
    :no_change(job) => ann.send(Server.works.log_news(Seen.of(@card(job).version), :no_change, ""))
    :new_date(job, days) => ann.send(
      Server.works.log_news(Seen.of(@card(job).version), :new_date(date_of(today + days)), "")
    )
    :finish(job, person, days_ago) => {
      finishing = Server.works.log_news(
        Seen.of(@card(job).version),
        :finished(date_of(today - days_ago)),
        "Seen.",
      )
      @people[Int(person)].send(finishing)
    }
    :reopen(job) => ann.send(Server.works.reopen(Seen.of(@card(job).version), "It's back."))
    :hand_over(job) => @hand_over(job)
    :strike_date(job) => ann.send(Server.works.strike_date(Seen.of(@card(job).version)))
    :withdraw(job, person) => send_withdrawal(@people[Int(person)], @notices[Int(job) / 2])
    :crash => {
      kill()
      start([])
    }
  }
}

fn Scene.hand_over(self, job: Job) {
  other = if @card(job).details.contact_id == @contacts[0] { 1 } else { 0 }
  send_hand_over(@people[0], @notices[Int(job) / 2], @contacts[other], position: Int(job) % 2)
}

fn set_the_scene() -> (Scene, Model) {
  ann = officer("ann")
  scene = Scene {
    people: [ann, editor("ed"), editor("eve")],
    notices: [add_notice(ann, "1"), add_notice(ann, "2")],
    contacts: [add_contact(ann, "Morag"), add_contact(ann, "Iain")],
  }

  works: List<ModelWork> = [
    ModelWork { notice: 0, contact: 0, dates: [ModelDate { day: 3, contact: 0 }] },
    ModelWork { notice: 0, contact: 1, dates: [] },
    ModelWork { notice: 1, contact: 0, dates: [ModelDate { day: 1, contact: 0 }] },
  ]

  for work in works {
    expected = work.dates.last().map(date => date_of(date.day))
    _ = add_work(ann, scene.notices[work.notice], "Work", scene.contacts[work.contact], expected)
  }

  (scene, Model { works })
}

fn compare(steps: [Step]) {
  play(() => {
    var (scene, model) = set_the_scene()
    for step in steps {
      today = model.today
      is_refused = scene.take_step(step, today) fails e and e.kind is :invalid | :forbidden
      expect is_refused != model.take_step(step)

      checks = model.works.map(work => model.next_check(work))
      expect Job.all.map(job => scene.card(job).next_check)
        == checks.map(check => check.map(day => date_of(day)))
      expect scene.people[0].send(Server.chasing.totals()).due
        == checks.count(check => check is some(day) and day <= model.today)

      for contact, id in scene.contacts {
        file = scene.people[0].send(Server.contacts.file(id))
        expect file.contact.pace.missed == model.misses_in_force(contact)
        expect file.dates_missed == model.works.sum(work => work.misses(contact, model.today))
        expect file.dates_kept == model.works.sum(work => work.keeps(contact))
        expect file.works.size == model.works.count(
          work => work.contact == contact and not model.withdrawn.has(work.notice)
        )
      }
    }
  })
}

test "the server agrees with a plain model" (steps: Steps) with scenarios {
  set_time_limit(3m)
  compare(steps)
}

test "the server agrees with the model after a month in which nobody checks" with scenarios {
  compare([:wait(1), :wait(7), :wait(1), :wait(7), :wait(7), :wait(7)])
}

test "the server agrees with the model from the first slip to the last withdrawal" with scenarios {
  compare([
    :wait(4), :new_date(:light, 1), :wait(3), :ask(:dredging), :finish(:light, :ed, 0),
    :withdraw(:light, :ed), :withdraw(:light, :eve), :reopen(:light), :hand_over(:dredging), :crash,
    :finish(:dredging, :ed, 9), :finish(:buoy, :eve, 1), :withdraw(:buoy, :ed),
    :withdraw(:buoy, :eve), :reopen(:buoy), :finish(:buoy, :ann, 0), :withdraw(:buoy, :ann),
    :withdraw(:buoy, :eve),
  ])
}

// Steps that are drawn for three works seldom hand the same one over twice.
type Turn = wait(Days) | new_date(Days) | hand_over | strike_date
type Turns = List<Turn> where it.size <= 12

test "the server agrees with the model as one work goes back and forth" (
  turns: Turns,
  days_ago: Days,
) with scenarios {
  set_time_limit(3m)
  steps = turns.map(turn => match turn {
    :wait(days) => Step.wait(days)
    :new_date(days) => :new_date(:light, days)
    :hand_over => :hand_over(:light)
    :strike_date => :strike_date(:light)
  })

  compare(steps + [:finish(:light, :ann, days_ago), :withdraw(:light, :ed)])
}
