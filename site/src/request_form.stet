// The form that drafts a request for news, and logs that it was made.
import calls { Seen }
import icons { Icon }
import time { Date }
import widgets/toasts
import ../../share/wording
import ../../src/book/log { Channel }
import ../../src/cards { ContactCard, WorkCard }
import ../../src/chasing { Call }
import ../../src/contacts
import ../../src/versions { ReachVersion }
import ./controls { CopyButton, FormButtons, FormDialog, LongField }
import ./request_text
import ./stop_once { stop_once }
import ./work_view { Unanswered }

// `opened` is as it was shown when the form was opened. The form follows its contact from there,
// but not its works, or the log could differ from what was sent.
pub view RequestDialog(opened: Call, sender: Str, today: Date, on.close) {
  live latest = Server.contacts.file(opened.contact.id)
  live file = calls.keep_previous(@latest)
  live contact = @file.value?.contact else opened.contact
  var left_out = Set<Text>()
  var channel: Channel = if opened.contact.reach?.email is none { :phone } else { :email }
  live chosen = opened.works.filter(work => not @left_out.has(work.id))

  // A press is stopped once if the number or address for this way of asking changes.
  live present = reach_by(@contact, @channel)

  // allow(unchecked-edit): `opened` doesn't follow the contact.
  live stop = stop_once(@channel.name, Seen.of(reach_by(opened.contact, @channel)), @present)

  <FormDialog title="Ask {@contact.name} for news" on.close={on.close()}>
    <form
      key={@contact.id}
      on.submit={
        work_ids = @chosen.map(work => work.id)
        await Server.chasing.log_request(
          @contact.id, work_ids, @channel, @stop.known, form,
        ) catch error {
          fail @stop.noted(error)
        }
        toasts.show("The request is logged.", kind: :success)
        await on.close()
      }
    >
      <fieldset>
        <legend>"About"</legend>
        for work in opened.works {
          <label>
            <input
              type="checkbox"
              checked={not @left_out.has(work.id)}
              on.change={
                if checked {
                  _ = @left_out.swap_remove(work.id)
                } else {
                  _ = @left_out.add(work.id)
                }
              }
            />
            "{work.details.title} ({work.notice_number})"
          </label>
          <Unanswered work={work} today={today}/>
        }
      </fieldset>
      <fieldset class="choices">
        <legend>"How"</legend>
        for choice in Channel.all {
          <label>
            <input
              type="radio"
              name="how"
              checked={choice == @channel}
              on.change={@channel = choice}
            />
            "By {choice.name}"
          </label>
        }
      </fieldset>
      if @channel is :email | :letter and not @chosen.is_empty() {
        <Message contact={@contact} works={@chosen} sender={sender}/>
      }
      <LongField label="Note" name="note"/>
      if @stop.has_changed and @present is some(it) {
        <ChangedReach name={@contact.name} channel={@channel} text={it.text}/>
      }
      <FormButtons submit="Log that I asked" on.cancel={on.close()}/>
    </form>
  </FormDialog>
}

fn reach_by(contact: ContactCard, channel: Channel) -> ReachVersion? {
  match channel {
    :phone => contact.reach?.by_phone
    :email => contact.reach?.by_email
    :radio | :letter => none
  }
}

view ChangedReach(name: Str, channel: Channel, text: Text?) {
  live detail = wording.reach_noun(is_by_phone: channel is :phone)

  <p class="meanwhile" role="status">
    if text is some(present) {
      "{name}'s {@detail} is now " <b>{present}</b>
    } else {
      "{name} now has no {@detail}."
    }
  </p>
}

view Message(contact: ContactCard, works: [WorkCard], sender: Str) {
  live subject = request_text.subject(works)
  live body = request_text.body(contact, works, sender)

  <div class="draft">
    <p>{@body}</p>
    <div class="row">
      if contact.reach?.email is some(address) {
        <a class="button small" href="mailto:{address}?subject={@subject}&body={@body}">
          <Icon name={icons.mail}/>"Open in my mail"
        </a>
      }
      <CopyButton label="Copy" text={@body}/>
      <small class="muted">"The book doesn't send this for you."</small>
    </div>
  </div>
}
