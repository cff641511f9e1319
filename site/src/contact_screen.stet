// One contact: how to reach them, how well they keep their dates, and what they answer for.
import icons { Icon }
import ../../src/account { Me }
import ../../src/chasing { Call }
import ../../src/contacts { ContactFile }
import ./contact_forms { CorrectContactDialog }
import ./contact_view { ReachLinks }
import ./layout { Shell }
import ./log_view { ContactLog }
import ./open_form { OpenFormDialog }
import ./pace_view { PaceLadder }
import ./work_actions { WorkActions }
import ./work_view { ContactLinks, NoticeLink, WorkView }
import ../../src/cards { WorkCard }

// This stays if the screen is refused, as it is when a restored book lacks the contact.
view ContactFrame(id: Text, children: view()) at "/contacts/{id}" in Shell {
  live me = await Server.account.me()

  children()
  <OpenFormDialog key={id} me={@me}/>
}

view ContactScreen(id: Text) at "/contacts/{id}" in ContactFrame {
  live me = await Server.account.me()
  live file = await Server.contacts.file(id)
  live contact = @file.contact
  live askable = @file.works.filter(work => work.finish is none)
    + @file.second_for.filter(work => work.calls_for_second)
  var is_correcting = false

  <title>{@contact.name}</title>
  <header>
    <hgroup><h1>{@contact.name}</h1><p>{@contact.organization}</p></hgroup>
    if @me.may_keep_book {
      <button class="ghost" on.click={@is_correcting = true}>
        <Icon name={icons.pencil}/>"Correct contact"
      </button>
      if not @askable.is_empty() {
        <button
          class="primary"
          on.click={open_form.open(:request(Call { contact: @contact, works: @askable }))}
        >
          <Icon name={icons.send}/>"Ask for news"
        </button>
      }
    }
  </header>
  <div class="with-aside">
    <div class="stack">
      <h2>"Works under notices in force"</h2>
      <Works works={@file.works} under={id} me={@me}/>
      if not @file.second_for.is_empty() {
        if @file.works.is_empty() {
          <p class="empty">"{@contact.name} has none of their own."</p>
        }
        <h2>"Second contact for"</h2>
        <Works works={@file.second_for} under={id} me={@me}/>
      } else if @file.works.is_empty() {
        <p class="empty">"There's nothing to ask {@contact.name} about."</p>
      }
    </div>
    <aside class="stack"><Particulars file={@file}/></aside>
  </div>
  if @is_correcting and @file.form is some(saved) {
    <CorrectContactDialog id={id} saved={saved} on.close={@is_correcting = false}/>
  }
}

view Works(works: [WorkCard], under: Text, me: Me) {
  for work in works {
    <div class="card">
      <WorkView work={work} today={me.today} may_change={me.may_keep_book}>
        view about() {
          <NoticeLink work={work}/>
          <ContactLinks work={work} under={under}/>
        }
        <WorkActions work={work}/>
      </WorkView>
    </div>
  }
}

view Particulars(file: ContactFile) {
  if file.contact.reach is some(reach) {
    <h2>"Reaching them"</h2>
    <ReachLinks reach={reach}/>
  }
  <h2>"Checks"</h2>
  <PaceLadder pace={file.contact.pace}/>
  <small class="muted">
    "Each missed date halves the days between checks, until its notice is withdrawn."
  </small>
  <h2>"All-time record"</h2>
  <dl class="stats">
    <div><dt>"Dates kept"</dt><dd>"{file.dates_kept}"</dd></div>
    <div><dt>"Dates missed"</dt><dd>"{file.dates_missed}"</dd></div>
  </dl>
  if not file.log.is_empty() {
    <h2>"Log"</h2>
    <ContactLog lines={file.log}/>
  }
}
