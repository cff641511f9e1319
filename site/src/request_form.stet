// The form that drafts a request for news, and logs that it was made.
import icons { Icon }
import time { Date }
import widgets/toasts
import ../../src/book/log { Channel }
import ../../src/cards { ContactCard, WorkCard }
import ../../src/chasing
import ./controls { CopyButton, FormButtons, FormDialog, LongField }
import ./request_text
import ./work_view { Unanswered }

// `works` shouldn't change while this is open, or the log could differ from what was sent.
pub view RequestDialog(
  contact: ContactCard,
  works: [WorkCard],
  sender: Str,
  today: Date,
  on.close,
) {
  var left_out = Set<Text>()
  var channel: Channel = if contact.reach?.email is none { :phone } else { :email }
  live chosen = works.filter(work => not @left_out.has(work.id))

  <FormDialog title="Ask {contact.name} for news" on.close={on.close()}>
    // allow(unchecked-edit): This only adds to the log, and the saved address just suggests a channel.
    <form
      key={contact.id}
      on.submit={
        await Server.chasing.log_request(contact.id, @chosen.map(work => work.id), @channel, form)
        toasts.show("The request is logged.", kind: :success)
        await on.close()
      }
    >
      <fieldset>
        <legend>"About"</legend>
        for work in works {
          <label>
            <input
              type="checkbox"
              checked={not @left_out.has(work.id)}
              on.change={
                if checked {
                  _ = @left_out.swap_remove(work.id)
                } else {
                  _ = @left_out.add(work.id)
                }
              }
            />
            "{work.details.title} ({work.notice_number})"
          </label>
          <Unanswered work={work} today={today}/>
        }
      </fieldset>
      <fieldset class="choices">
        <legend>"How"</legend>
        for choice in Channel.all {
          <label>
            <input
              type="radio"
              name="how"
              checked={choice == @channel}
              on.change={@channel = choice}
            />
            "By {choice.name}"
          </label>
        }
      </fieldset>
      if @channel is :email | :letter and not @chosen.is_empty() {
        <Message contact={contact} works={@chosen} sender={sender}/>
      }
      <LongField label="Note" name="note"/>
      <FormButtons submit="Log that I asked" on.cancel={on.close()}/>
    </form>
  </FormDialog>
}

view Message(contact: ContactCard, works: [WorkCard], sender: Str) {
  live subject = request_text.subject(works)
  live body = request_text.body(contact, works, sender)

  <div class="draft">
    <p>{@body}</p>
    <div class="row">
      if contact.reach?.email is some(address) {
        <a class="button small" href="mailto:{address}?subject={@subject}&body={@body}">
          <Icon name={icons.mail}/>"Open in my mail"
        </a>
      }
      <CopyButton label="Copy" text={@body}/>
      <small class="muted">"The book doesn't send this for you."</small>
    </div>
  </div>
}
