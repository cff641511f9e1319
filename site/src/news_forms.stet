// The forms that log what a contact has said, and that reopen a work.
import calls { Seen }
import time { Date }
import widgets/toasts
import ../../src/cards { WorkCard }
import ../../src/versions { Version }
import ../../src/works
import ./controls { Field, FormButtons, FormDialog, LongField }
import ./followed_work { Meanwhile, followed_work }
import ./stop_once { stop_once }
import ./words
import ./work_view { Unanswered, UnderNotice }

table Answer | label: Str {
  no_change  | "No change"
  new_date   | "New date"
  finished   | "Finished"
}

pub view NewsDialog(opened: WorkCard, seen: Seen<Version>, today: Date, on.close) {
  live followed = followed_work(opened)
  live work = @followed.work
  live stop = stop_once(opened.id, seen, @work.version)
  var answer = Answer.no_change

  // This outlasts a colleague's change of contacts, so the news can't be put down to someone else.
  var giver: Text? = none
  live asks_who = @work.second is not none or @giver is not none

  <FormDialog title="News of {@work.details.title}" on.close={on.close()}>
    <form
      key={@work.id}
      on.submit={
        await Server.works.log_news(@stop.known, form, giver: @giver) catch error {
          fail @stop.noted(error)
        }
        toasts.show("The news is logged.", kind: :success)
        await on.close()
      }
    >
      <UnderNotice work={@work}/>
      <Unanswered work={@work} today={today}/>
      if @asks_who { <GiverChoice work={@work} giver={edit @giver}/> }
      <fieldset class="choices">
        <legend>
          if @asks_who { "What do they say?" } else { "What does {@work.contact_name} say?" }
        </legend>
        for choice in Answer.all {
          <label>
            <input
              type="radio"
              name="news"
              value={choice.name}
              checked={choice == @answer}
              on.change={@answer = choice}
            />
            {choice.label}
          </label>
        }
      </fieldset>
      match @answer {
        :no_change => {}
        :new_date => <Field
          label="Now expected to finish"
          name="news.new_date"
          type="date"
          required
        />
        :finished => <Field
          label="Finished on"
          name="news.finished"
          type="date"
          value="{today}"
          required
        />
      }
      <p class="muted">{consequence(@work, @answer, today)}</p>
      <LongField
        label={if @answer is :finished { "How do you know?" } else { "Note" }}
        name="note"
      />
      <Meanwhile followed={@followed}/>
      <FormButtons submit="Log it" on.cancel={on.close()}/>
    </form>
  </FormDialog>
}

view GiverChoice(work: WorkCard, edit giver: Text?) {
  <fieldset class="choices">
    <legend>"Who gave the news?"</legend>
    for (id, label) in contacts_of(work) key id {
      <label>
        <input type="radio" name="giver" value={id} checked={@giver == id} on.change={@giver = id}/>
        {label}
      </label>
    }
  </fieldset>
}

// Gives each one's id and label.
fn contacts_of(work: WorkCard) -> List<(Text, Text)> {
  own = (work.details.contact_id, Text("{work.contact_name}, {work.organization}"))
  second = work.second else return [own]
  [own, (second.id, "{second.name}, {second.organization}")]
}

fn consequence(work: WorkCard, answer: Answer, today: Date) -> Text {
  if answer is :finished {
    return "The confirmation will be in your name, so someone else has to withdraw the notice."
  }

  latest = work.dates.last() else return "No finish date has been given so far."
  date = "{words.near_date(latest.date, today)}{words.whose(latest)}"
  if latest.outcome is :missed { return "{date} has passed, and counts as a missed date." }
  if answer is :new_date {
    "If it's later than {date}, that counts as a missed date."
  } else {
    "It's still expected to finish on {date}."
  }
}

pub view ReopenDialog(opened: WorkCard, seen: Seen<Version>, on.close) {
  live followed = followed_work(opened)
  live work = @followed.work
  live stop = stop_once(opened.id, seen, @work.version)

  <FormDialog title="Reopen {@work.details.title}" on.close={on.close()}>
    <form
      key={@work.id}
      on.submit={
        await Server.works.reopen(@stop.known, form) catch error { fail @stop.noted(error) }
        await on.close()
      }
    >
      <UnderNotice work={@work}/>
      <p>"This cancels the confirmation, and makes the work due for a check today."</p>
      <LongField label="Why?" name="reason" autofocus/>
      <Meanwhile followed={@followed}/>
      <FormButtons submit="Reopen it" on.cancel={on.close()}/>
    </form>
  </FormDialog>
}
