// Compares the server with a plain model of the rules in NOTES.md and README.md, over generated
// weeks of an office's work. The model uses none of the server's code. Its days are counted from
// March 1, on which a scene starts.
import calls { Edit, Seen }
import email { Email }
import time { Date }
import server/scenarios { TestClient, kill, start }
import ./book/log { Channel }
import ./book/withdrawal { Status }
import ./book/work { News }
import ./cards { WorkCard }
import ./chasing { Pile, Totals }
import ./contacts { ContactForm }
import ./helpers/accounts { editor, officer, signed_in }
import ./helpers/calendar { march, pass_days }
import ./helpers/sending {
  add_contact, add_notice, add_work, correct_notice, request, send_hand_over, send_second,
  send_withdrawal, work_card,
}
import ./main { play }
import ./notices
import ./withdrawals
import ./works { WorkForm }

// Ann is an officer, and the others are editors.
type Person = ann | ed | eve

// The dredging and the buoy are under Oban's notice, and the light is under Mull's. Jura's starts
// with no works. `newest` is whichever work was added last.
type Place = oban | mull | jura
type Job = dredging | buoy | light | newest
type Harbor = morag | iain | priya
const contact_names: List<Text> = ["Morag", "Iain", "Priya"]
type Days = Int where -2 <= it <= 9
type DaysAgo = Int where -2 <= it <= 45

// What the book can have for a contact. Each starts with the first.
table Line | phone: Str         | address: Str {
  desk     | "+44 1632 960 001" | ""
  mobile   | "07700 900001"     | "boat@harbour.example"
  mailbox  | ""                 | "office@harbour.example"
}

// News is from the work's own contact, apart from `seconds_date`. A plain `ask` is by phone.
type Step =
  | wait(Days)
  | add_work(Place, Harbor, Days?)
  | retitle(Job)
  | ask(Job, Harbor)
  | ask_by(Job, Harbor, Channel)
  | correct_contact(Harbor, Line)
  | no_change(Job)
  | new_date(Job, Days)
  | seconds_date(Job, Days)
  | name_second(Job, Harbor?)
  | finish(Job, Person, DaysAgo)
  | reopen(Job)
  | hand_over(Job)
  | strike_date(Job)
  | correct_notice(Job, Person)
  | withdraw(Job, Person)
  | crash

type Steps = List<Step> where it.size <= 30

// `contact` is whom it counts for.
data ModelDate { day: Int, contact: Int, logged_on: Int = 0, has_stayed: Bool = false }

// `corrections` are its notice's since it was confirmed, as positions in the Model's `correctors`.
// `unanswered` has the day of each request that counts.
data ModelWork {
  notice: Int,
  contact: Int,
  second: Int? = none,
  dates: List<ModelDate>,
  finish: (Int, Person)? = none,
  last_check: Int = 0,
  is_in_doubt: Bool = false,
  is_asked: Bool = false,
  unanswered: List<Int> = [],
  last_asked: Int? = none,
  corrections: List<Int> = [],
}

data ModelRequest { notice: Int, went_to: Text? }

data Model {
  lines: List<Line> = [:desk, :desk, :desk],
  requests: List<ModelRequest> = [],
  today: Int = 0,
  works: List<ModelWork>,
  correctors: List<Person> = [],
  withdrawn: Set<Int> = Set(),
}

fn Job.among(self, works: Int) -> Int {
  if self is :newest { works - 1 } else { Int(self) }
}

// Returns whether the step is allowed.
fn Model.take_step(edit self, step: Step) -> Bool {
  match step {
    :wait(days) => @today += days.abs()
    :crash => {}
    :withdraw(job, person) => return @withdraw(@works[job.among(@works.size)].notice, person)
    :correct_notice(job, person) =>
      return @correct_notice(@works[job.among(@works.size)].notice, person)
    :add_work(place, harbor, days) => return @add_work(Int(place), Int(harbor), days)
    :ask(job, harbor) => return @ask(job, harbor, :phone)
    :ask_by(job, harbor, channel) => return @ask(job, harbor, channel)
    :correct_contact(harbor, line) => @lines[Int(harbor)] = line
    :retitle(job)
        | :no_change(job)
        | :new_date(job, _)
        | :seconds_date(job, _)
        | :name_second(job, _)
        | :finish(job, _, _)
        | :reopen(job)
        | :hand_over(job)
        | :strike_date(job) => {
      (position, today) = (job.among(@works.size), @today)
      if @withdrawn.has(@works[position].notice) { return false }
      return @works[position].take_step(step, today)
    }
  }

  true
}

fn Model.ask(edit self, job: Job, harbor: Harbor, channel: Channel) -> Bool {
  (position, today, line) = (job.among(@works.size), @today, @lines[Int(harbor)])
  notice = @works[position].notice
  if @withdrawn.has(notice) or not @works[position].take_step(:ask(job, harbor), today) {
    return false
  }

  written = match channel {
    :phone => line.phone
    :email => line.address
    :radio | :letter => ""
  }

  @requests.push(ModelRequest { notice, went_to: if written == "" { none } else { Text(written) } })
  true
}

fn Model.add_work(edit self, notice: Int, contact: Int, days: Days?) -> Bool {
  if @withdrawn.has(notice) { return false }
  var work = ModelWork { notice, contact, dates: [], last_check: @today }
  if days is some(ahead) {
    work.dates.push(ModelDate { day: @today + ahead, contact, logged_on: @today })
    work.is_in_doubt = ahead < 0
  }

  @works.push(work)
  true
}

fn Model.correct_notice(edit self, notice: Int, person: Person) -> Bool {
  if @withdrawn.has(notice) { return false }
  for edit work in @works {
    if work.notice == notice and work.finish is not none { work.corrections.push(@correctors.size) }
  }

  @correctors.push(person)
  true
}

// Who made each correction since a confirmation that still stands, newest first.
fn Model.late_correctors(self, notice: Int) -> List<Person> {
  var found = List<Person>()
  for i, person in reverse @correctors {
    if @works.any(work => work.notice == notice and work.corrections.has(i)) { found.push(person) }
  }

  found
}

fn Model.withdraw(edit self, notice: Int, person: Person) -> Bool {
  if person is :ann or @withdrawn.has(notice) { return false }
  if @late_correctors(notice).has(person) { return false }
  for work in @works {
    if work.notice == notice and (work.finish is none or work.finish?.1 == person) { return false }
  }

  @withdrawn.add(notice)
}

fn ModelWork.take_step(edit self, step: Step, today: Int) -> Bool {
  // Saving no change is allowed even on a finished work.
  if step is :name_second(_, harbor) and harbor.map(it => Int(it)) == @second { return true }
  if (@finish is none) == (step is :reopen(_)) { return false }
  match step {
    :new_date(_, days) => {
      if days < 0 or @dates.last()?.day == today + days { return false }
      @dates.push(ModelDate { day: today + days, contact: @contact, logged_on: today })
    }
    :seconds_date(_, days) => {
      second = @second else return false
      if days < 0 or @dates.last()?.day == today + days { return false }
      @dates.push(ModelDate {
        day: today + days,
        contact: second,
        logged_on: today,
        has_stayed: true,
      })
    }
    :name_second(_, harbor) => {
      second = harbor.map(it => Int(it))
      if second == @contact { return false }
      @second = second
      return true
    }
    :finish(_, person, days_ago) => {
      // Every notice is issued on day 0.
      if days_ago < 0 or (days_ago > 30 and today - days_ago < -30) { return false }
      @finish = (today - days_ago, person)
    }
    :ask(_, harbor) => {
      is_seconds_turn = @second == Int(harbor) and @unanswered.size >= 2
      if Int(harbor) != @contact and not is_seconds_turn { return false }
      @last_asked = Int(harbor)
    }
    :retitle(_) => return true
    :reopen(_) => (@finish, @corrections) = (none, [])
    :hand_over(_) => @hand_over(today)
    :strike_date(_) => {
      // Ann logs every date, and a day's steps take under an hour.
      if @dates.last()?.logged_on != today { return false }
      _ = @dates.pop()
    }
    else => {}
  }

  (@last_check, @is_in_doubt) = (today, step is :reopen(_) | :hand_over(_) | :strike_date(_))
  @is_asked = step is :ask(_, _)
  if @is_asked and not @unanswered.has(today) { @unanswered.push(today) }
  is_news = step is :no_change(_) | :new_date(_, _) | :seconds_date(_, _) | :finish(_, _, _)
  if is_news or step is :hand_over(_) { @unanswered = [] }
  true
}

fn ModelWork.hand_over(edit self, today: Int) {
  @contact = if @contact == 0 { 1 } else { 0 }
  if @second == @contact { @second = none }
  for i in 0..@dates.size {
    if i == @dates.size - 1 and @dates[i].day >= today and not @dates[i].has_stayed {
      @dates[i].contact = @contact
    } else {
      @dates[i].has_stayed = true
    }
  }
}

fn ModelWork.keeps(self, contact: Int) -> Int {
  finished_on = @finish?.0 else return 0
  @dates.count(date => date.contact == contact and date.day >= finished_on)
}

fn ModelWork.misses(self, contact: Int, today: Int) -> Int {
  var count = 0
  for i, date in @dates {
    if date.contact != contact { continue }
    if @finish is some((finished_on, _)) and finished_on <= date.day { continue }

    // It was outlasted by the next date, or else by the work itself.
    if date.day < (@dates.get(i + 1)?.day else today) { count += 1 }
  }

  count
}

fn Model.misses_in_force(self, contact: Int) -> Int {
  @works.sum(work => if @withdrawn.has(work.notice) { 0 } else { work.misses(contact, @today) })
}

fn Model.next_check(self, work: ModelWork) -> Int? {
  if work.finish is not none { return none }
  if work.is_in_doubt { return work.last_check }
  var interval = 16, misses = @misses_in_force(work.contact)
  if work.second is some(second) and work.dates.last()?.contact == second {
    misses = max(misses, @misses_in_force(second))
  }

  for _ in 0..misses { interval = max(1, interval / 2) }
  if work.is_asked {
    interval = max(1, interval / if work.unanswered.size == 1 { 2 } else { 4 })
  }

  var day = work.last_check + 1
  while day < work.last_check + interval and work.dates.last()?.day != day - 1 { day += 1 }
  day
}

fn Model.pile(self, work: ModelWork) -> Pile? {
  check = try @next_check(work)
  if check <= @today { :due } else if work.is_asked { :awaiting_reply } else { :coming_up }
}

fn Model.listed_under(self, work: ModelWork) -> Int {
  second = work.second else return work.contact
  match @pile(work) {
    some(:due) if work.unanswered.size >= 2 => second
    some(:awaiting_reply) if work.last_asked == second => second
    else => work.contact
  }
}

fn Model.status(self, notice: Int) -> Status {
  if @withdrawn.has(notice) { return :withdrawn }
  if not @works.any(work => work.notice == notice) { return :no_works }
  if @works.any(work => work.notice == notice and work.finish is none) {
    :under_way
  } else {
    :ready
  }
}

fn Model.totals(self) -> Totals {
  statuses = Place.all.map(place => @status(Int(place)))
  Totals {
    due: @works.count(work => @pile(work) == Pile.due),
    awaiting_reply: @works.count(work => @pile(work) == Pile.awaiting_reply),
    coming_up: @works.count(work => @pile(work) == Pile.coming_up),
    gone_quiet: @works.count(work => work.unanswered.size >= 4),
    past_their_date: @works.count(
      work => work.finish is none and work.dates.last() is some(date) and date.day < @today
    ),
    notices_without_works: statuses.count(status => status is :no_works),
    notices_ready: statuses.count(status => status is :ready),
  }
}

// ## The real thing

// `position` is among its notice's works.
data SceneWork { id: Text, notice_id: Text, position: Int }

data Scene {
  people: List<TestClient>,
  notices: List<Text>,
  contacts: List<Text>,
  works: List<SceneWork> = [],
}

fn date_of(day: Int) -> Date {
  march(1).plus_days(day) else panic("a scene lasts under a year")
}

fn Scene.work(self, job: Job) -> read SceneWork { @works[job.among(@works.size)] }

fn Scene.card(self, job: Job) -> WorkCard {
  work_card(@people[0], @work(job).notice_id, @work(job).position)
}

fn Scene.take_step(edit self, step: Step, today: Int) {
  ann = copy @people[0]
  match step {
    :wait(days) => {
      pass_days(days.abs())

      // A session ends after 30 days, and a scene can last longer.
      @people = Person.all.map(person => signed_in(person.name))
    }
    :add_work(place, harbor, days) => {
      notice_id = copy @notices[Int(place)]
      expected = days.map(ahead => date_of(today + ahead))
      id = add_work(ann, notice_id, "Work", @contacts[Int(harbor)], expected)
      position = @works.count(work => work.notice_id == notice_id)
      @works.push(SceneWork { id, notice_id, position })
    }
    :retitle(job) => {
      WorkCard { id, details, .. } = @card(job)
      was = WorkForm.of(details)
      _ = ann.send(Server.works.correct(id, Edit.of(was, WorkForm {
        ..was,
        title: "{was.title}.",
      })))
    }
    :ask(job, harbor) => @ask(job, harbor, :phone)
    :ask_by(job, harbor, channel) => @ask(job, harbor, channel)
    :correct_contact(harbor, line) => {
      id = copy @contacts[Int(harbor)]
      was = ann.send(Server.contacts.file(id)).form else panic("Ann is an officer")
      now = ContactForm { ..was, phone: line.phone, email: Email.read(line.address) }
      _ = ann.send(Server.contacts.correct(id, Edit.of(was, now)))
    }
    :no_change(job) => @send_news(ann, job, :no_change)
    :new_date(job, days) => @send_news(ann, job, :new_date(date_of(today + days)))
    :seconds_date(job, days) => {
      WorkCard { details, version, .. } = @card(job)
      news = News.new_date(date_of(today + days))
      giver = details.second_id else "nobody"
      ann.send(Server.works.log_news(Seen.of(version), news, "", giver: giver))
    }
    :finish(job, person, days_ago) =>
      @send_news(@people[Int(person)], job, :finished(date_of(today - days_ago)))
    :name_second(job, harbor) => send_second(
      ann,
      @work(job).notice_id,
      harbor.map(it => copy @contacts[Int(it)]),
      position: @work(job).position,
    )
    :reopen(job) => ann.send(Server.works.reopen(Seen.of(@card(job).version), "It's back."))
    :hand_over(job) => @hand_over(job)
    :strike_date(job) => ann.send(Server.works.strike_date(Seen.of(@card(job).version)))
    :correct_notice(job, person) =>
      correct_notice(@people[Int(person)], @work(job).notice_id, it => it.wording += ".")
    :withdraw(job, person) => send_withdrawal(@people[Int(person)], @work(job).notice_id)
    :crash => {
      kill()
      start([])
    }
  }
}

fn Scene.ask(self, job: Job, harbor: Harbor, channel: Channel) {
  @people[0].send(request(@people[0], @contacts[Int(harbor)], [@card(job).id], channel))
}

// As the form does, this only names the work's own contact if it has a second.
fn Scene.send_news(self, by: TestClient, job: Job, news: News) {
  WorkCard { details, version, .. } = @card(job)
  giver = details.second_id.map(_ => copy details.contact_id)
  by.send(Server.works.log_news(Seen.of(version), news, "Seen.", giver: giver))
}

fn Scene.hand_over(self, job: Job) {
  other = if @card(job).details.contact_id == @contacts[0] { 1 } else { 0 }
  send_hand_over(@people[0], @work(job).notice_id, @contacts[other], position: @work(job).position)
}

fn set_the_scene() -> (Scene, Model) {
  ann = officer("ann")
  var model = Model { works: [] }
  var scene = Scene {
    people: [ann, editor("ed"), editor("eve")],
    notices: Place.all.map(place => add_notice(ann, place.name)),
    contacts: contact_names.map(name => add_contact(ann, name)),
  }

  for step in [
    Step.add_work(:oban, :morag, 3), :add_work(:oban, :iain, none), :add_work(:mull, :morag, 1),
  ] {
    scene.take_step(step, 0)
    expect model.take_step(step)
  }

  (scene, model)
}

// ## Comparing them

fn compare(steps: [Step]) {
  play(() => {
    var (scene, model) = set_the_scene()
    for step in steps {
      today = model.today
      is_refused = scene.take_step(step, today) fails e and e.kind is :invalid | :forbidden
      expect is_refused != model.take_step(step)

      compare_notices(scene, model)
      compare_piles(scene, model)
      compare_gone_quiet(scene, model)
      compare_contacts(scene, model)
    }
  })
}

fn compare_notices(scene: Scene, model: Model) {
  var ready = List<Text>()
  for notice, id in scene.notices {
    file = scene.people[0].send(Server.notices.file(id))
    requests = file.log.reversed().filter(line => line.event is :asked(_))
    expect requests.map(line => copy line.destination)
      == model.requests.filter(it => it.notice == notice).map(it => it.went_to)

    shown = file.notice
    works = model.works.filter(work => work.notice == notice)
    expect shown.status == model.status(notice)
    expect shown.late_corrections.map(it => it.by)
      == model.late_correctors(notice).filter(_ => shown.status is :ready).map(it => Text(it.name))
    expect shown.works.map(card => card.next_check)
      == works.map(work => model.next_check(work).map(day => date_of(day)))
    expect shown.works.map(card => card.dates.map(it => it.date))
      == works.map(work => work.dates.map(it => date_of(it.day)))
    expect shown.works.map(card => (Int(card.silence.unanswered), card.silence.first_asked))
      == works.map(work => (work.unanswered.size, work.unanswered.first().map(day => date_of(day))))
    expect shown.works.map(card => card.dates.map(it => it.counts_for else card.contact_name))
      == works.map(work => work.dates.map(it => Text(contact_names[it.contact])))
    if model.status(notice) is :ready { ready.push(id) }
  }

  expect scene.people[0].send(Server.withdrawals.desk()).ready.map(notice => notice.id) == ready
}

fn compare_piles(scene: Scene, model: Model) {
  expect scene.people[0].send(Server.chasing.totals()) == model.totals()
  for pile in [Pile.due, :awaiting_reply, :coming_up] {
    var wanted = List<(Text, Text)>()
    for i, work in model.works {
      if model.pile(work) == pile {
        wanted.push((scene.contacts[model.listed_under(work)], scene.works[i].id))
      }
    }

    calls = scene.people[0].send(Server.chasing.round(pile, 10)).calls
    expect calls.flat_map(call => call.works.map(card => (call.contact.id, card.id))).sorted()
      == wanted.sorted()
    expect calls.size == Set.of(wanted.map(it => it.0)).size

    // Each contact's works start with the earliest check, and so do the contacts.
    checks = calls.map(call => call.works.filter_map(card => card.next_check))
    firsts = checks.map(days => days[0])
    expect checks.all(days => days == days.sorted()) and firsts == firsts.sorted()
  }
}

fn compare_gone_quiet(scene: Scene, model: Model) {
  // A notice's number is its place's name.
  var wanted = List<(Int, Text, Int)>()
  for i, work in model.works {
    if work.unanswered.size >= 4 {
      wanted.push((work.unanswered[0], Text(Place.all[work.notice].name), i))
    }
  }

  calls = scene.people[0].send(Server.chasing.round(:gone_quiet, 100)).calls
  expect calls.flat_map(call => call.works.map(card => card.id))
    == wanted.sorted().map(it => scene.works[it.2].id)
}

fn compare_contacts(scene: Scene, model: Model) {
  for contact, id in scene.contacts {
    file = scene.people[0].send(Server.contacts.file(id))
    expect file.contact.pace.missed == model.misses_in_force(contact)
    expect file.dates_missed == model.works.sum(work => work.misses(contact, model.today))
    expect file.dates_kept == model.works.sum(work => work.keeps(contact))
    expect file.second_for.size
      == model.works.count(work => work.second == contact and work.finish is none)
    expect file.works.size
      == model.works.count(work => work.contact == contact and not model.withdrawn.has(work.notice))
  }
}

test "the server agrees with a plain model" (steps: Steps) with scenarios {
  set_time_limit(3m)
  compare(steps)
}

test "the server agrees with the model after a month in which nobody checks" with scenarios {
  compare([:wait(1), :wait(7), :wait(1), :wait(7), :wait(7), :wait(7)])
}

test "the server agrees with the model from the first slip to the last withdrawal" with scenarios {
  compare([
    :wait(4), :new_date(:light, 1), :wait(3), :ask(:dredging, :morag), :finish(:light, :ed, 0),
    :withdraw(:light, :ed), :withdraw(:light, :eve), :reopen(:light), :hand_over(:dredging), :crash,
    :finish(:dredging, :ed, 9), :finish(:buoy, :eve, 1), :withdraw(:buoy, :ed),
    :withdraw(:buoy, :eve), :reopen(:buoy), :finish(:buoy, :ann, 0), :withdraw(:buoy, :ann),
    :withdraw(:buoy, :eve),
  ])
}

test "the server agrees with the model on works that are added later" with scenarios {
  compare([
    :wait(5), :add_work(:jura, :iain, -2), :retitle(:newest), :ask(:newest, :iain),
    :add_work(:mull, :iain, 0), :wait(1), :finish(:light, :ann, 0), :finish(:newest, :ann, 1),
    :add_work(:mull, :morag, -1), :withdraw(:light, :ed), :hand_over(:newest),
    :strike_date(:newest), :finish(:newest, :ann, 0), :withdraw(:light, :ed),
    :add_work(:mull, :morag, none), :wait(7),
  ])
}

test "the server agrees with the model on how long ago a work can have finished" with scenarios {
  compare([
    :finish(:light, :ann, 31), :finish(:light, :ann, 30), :wait(9), :finish(:buoy, :ann, 40),
    :finish(:buoy, :ann, 39),
  ])
}

// Steps that are drawn for several works seldom hand the same one over twice.
type Turn = wait(Days) | new_date(Days) | ask(Harbor) | hand_over | strike_date
type Turns = List<Turn> where it.size <= 12

test "the server agrees with the model as one work goes back and forth" (
  turns: Turns,
  days_ago: Days,
) with scenarios {
  set_time_limit(3m)
  steps = turns.map(turn => match turn {
    :wait(days) => Step.wait(days)
    :new_date(days) => :new_date(:light, days)
    :ask(harbor) => :ask(:light, harbor)
    :hand_over => :hand_over(:light)
    :strike_date => :strike_date(:light)
  })

  compare(steps + [:finish(:light, :ann, days_ago), :withdraw(:light, :ed)])
}

// Nor do they often leave one unanswered for long. `chase` waits, and then asks Morag about two.
type Attempt =
  | chase(Days)
  | wait(Days)
  | ask(Harbor)
  | name_second(Harbor?)
  | new_date(Days, is_seconds: Bool)
  | hand_over
  | strike_date

type Attempts = List<Attempt> where it.size <= 12

test "the server agrees with the model as a work goes unanswered and its second contact is tried" (
  attempts: Attempts,
  requests: u8,
) with scenarios {
  set_time_limit(3m)
  first = List.filled(requests % 5, Attempt.chase(1))
  compare(
    [Step.name_second(:light, :iain)] + (first + attempts).flat_map(attempt => steps_of(attempt))
  )
}

fn steps_of(attempt: Attempt) -> List<Step> {
  match attempt {
    :chase(days) => [:wait(days), :ask(:light, :morag), :ask(:dredging, :morag)]
    :wait(days) => [:wait(days)]
    :ask(harbor) => [:ask(:light, harbor)]
    :name_second(harbor) => [:name_second(:light, harbor)]
    :new_date(days, false) => [:new_date(:light, days)]
    :new_date(days, true) => [:seconds_date(:light, days)]
    :hand_over => [:hand_over(:light)]
    :strike_date => [:strike_date(:light)]
  }
}

test "the server agrees with the model as second contacts are asked, heard and changed"
    with scenarios {
  compare(
    [Step.name_second(:light, :priya)] + List.filled(4, Attempt.chase(1)).flat_map(steps_of) + [
      :ask(:light, :priya), :name_second(:light, :iain), :name_second(:light, :priya), :wait(2),
      :crash, :seconds_date(:light, 1), :seconds_date(:light, 2), :seconds_date(:light, 3),
      :seconds_date(:light, 4), :seconds_date(:light, 9), :hand_over(:light), :no_change(:light),
      :name_second(:light, :morag), :hand_over(:light), :wait(9), :wait(1),
      :finish(:light, :ann, 0), :name_second(:light, :iain),
    ]
  )
}

// Nor do they often correct a contact between requests. Iain is second, and can soon be asked.
type Approach = ask(Harbor, Channel) | correct(Harbor, Line) | wait(Days) | hand_over
type Approaches = List<Approach> where it.size <= 10

test "the server agrees with the model on where each request went" (approaches: Approaches)
    with scenarios {
  set_time_limit(3m)
  first: List<Step> = [
    :name_second(:light, :iain), :correct_contact(:iain, :mobile), :ask(:light, :morag), :wait(1),
  ]

  compare(
    first + approaches.map(approach => match approach {
      :ask(harbor, channel) => Step.ask_by(:light, harbor, channel)
      :correct(harbor, line) => :correct_contact(harbor, line)
      :wait(days) => :wait(days)
      :hand_over => :hand_over(:light)
    })
  )
}

// Nor do they often bring a notice as far as a withdrawal, so this begins with a ready one.
type Ending = correct(Person) | reopen(is_buoy: Bool) | confirm(is_buoy: Bool) | withdraw(Person)
type Endings = List<Ending> where it.size <= 10

test "the server agrees with the model as a notice is corrected and confirmed again" (
  endings: Endings,
) with scenarios {
  set_time_limit(3m)
  first: List<Ending> = [:confirm(true), :confirm(false)]
  last: List<Ending> = [:confirm(true), :confirm(false), :withdraw(:ed), :withdraw(:eve)]
  compare((first + endings + last).map(ending => match ending {
    :correct(person) => Step.correct_notice(:buoy, person)
    :reopen(is_buoy) => :reopen(if is_buoy { :buoy } else { :dredging })
    :confirm(is_buoy) => :finish(if is_buoy { :buoy } else { :dredging }, :ann, 0)
    :withdraw(person) => :withdraw(:buoy, person)
  }))
}
