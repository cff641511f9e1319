// The forms that log what a contact has said, and that reopen a work.
import calls { Seen }
import time { Date }
import widgets/toasts
import ../../src/cards { WorkCard }
import ../../src/versions { Version }
import ../../src/works
import ./controls { Field, FormButtons, FormDialog, LongField }
import ./log_view { LoggedMeanwhile, Meanwhile }
import ./words
import ./work_view { Unanswered, UnderNotice }

table Answer | label: Str {
  no_change  | "No change"
  new_date   | "New date"
  finished   | "Finished"
}

// In both forms, `on.stop` says that a press was stopped because `seen` is out of date.
pub view NewsDialog(
  work: WorkCard,
  meanwhile: Meanwhile,
  seen: Seen<Version>,
  today: Date,
  on.stop,
  on.close,
) {
  var answer = Answer.no_change

  // This outlasts a colleague's change of contacts, so the news can't be put down to someone else.
  var giver: Text? = none
  live asks_who = work.second is not none or @giver is not none

  <FormDialog title="News of {work.details.title}" on.close={on.close()}>
    <form
      key={work.id}
      on.submit={
        await Server.works.log_news(seen, form, giver: @giver) catch error {
          if error.code == "changed_elsewhere" { on.stop() }
          fail error
        }
        toasts.show("The news is logged.", kind: :success)
        await on.close()
      }
    >
      <UnderNotice work={work}/>
      <Unanswered work={work} today={today}/>
      if @asks_who { <GiverChoice work={work} giver={edit @giver}/> }
      <fieldset class="choices">
        <legend>
          if @asks_who { "What do they say?" } else { "What does {work.contact_name} say?" }
        </legend>
        for choice in Answer.all {
          <label>
            <input
              type="radio"
              name="news"
              value={choice.name}
              checked={choice == @answer}
              on.change={@answer = choice}
            />
            {choice.label}
          </label>
        }
      </fieldset>
      match @answer {
        :no_change => {}
        :new_date => <Field
          label="Now expected to finish"
          name="news.new_date"
          type="date"
          required
        />
        :finished => <Field
          label="Finished on"
          name="news.finished"
          type="date"
          value="{today}"
          required
        />
      }
      <p class="muted">{consequence(work, @answer, today)}</p>
      <LongField
        label={if @answer is :finished { "How do you know?" } else { "Note" }}
        name="note"
      />
      <LoggedMeanwhile meanwhile={meanwhile}/>
      <FormButtons submit="Log it" on.cancel={on.close()}/>
    </form>
  </FormDialog>
}

view GiverChoice(work: WorkCard, edit giver: Text?) {
  <fieldset class="choices">
    <legend>"Who gave the news?"</legend>
    for (id, label) in contacts_of(work) key id {
      <label>
        <input type="radio" name="giver" value={id} checked={@giver == id} on.change={@giver = id}/>
        {label}
      </label>
    }
  </fieldset>
}

// Gives each one's id and label.
fn contacts_of(work: WorkCard) -> List<(Text, Text)> {
  own = (work.details.contact_id, Text("{work.contact_name}, {work.organization}"))
  second = work.second else return [own]
  [own, (second.id, "{second.name}, {second.organization}")]
}

fn consequence(work: WorkCard, answer: Answer, today: Date) -> Text {
  if answer is :finished {
    return "The confirmation will be in your name, so someone else has to withdraw the notice."
  }

  latest = work.dates.last() else return "No finish date has been given so far."
  date = "{words.near_date(latest.date, today)}{words.whose(latest)}"
  if latest.outcome is :missed { return "{date} has passed, and counts as a missed date." }
  if answer is :new_date {
    "If it's later than {date}, that counts as a missed date."
  } else {
    "It's still expected to finish on {date}."
  }
}

pub view ReopenDialog(
  work: WorkCard,
  meanwhile: Meanwhile,
  seen: Seen<Version>,
  on.stop,
  on.close,
) {
  <FormDialog title="Reopen {work.details.title}" on.close={on.close()}>
    <form
      key={work.id}
      on.submit={
        await Server.works.reopen(seen, form) catch error {
          if error.code == "changed_elsewhere" { on.stop() }
          fail error
        }
        await on.close()
      }
    >
      <UnderNotice work={work}/>
      <p>"This cancels the confirmation, and makes the work due for a check today."</p>
      <LongField label="Why?" name="reason" autofocus/>
      <LoggedMeanwhile meanwhile={meanwhile}/>
      <FormButtons submit="Reopen it" on.cancel={on.close()}/>
    </form>
  </FormDialog>
}
