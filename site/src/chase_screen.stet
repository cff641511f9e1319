// The first screen: whom to chase today.
import avatar { Avatar }
import icons { Icon }
import time { Date }
import widgets/tabs
import ../../src/account
import ../../src/chasing { Call, Pile, Totals }
import ./contact_view { ReachLinks }
import ./layout { Shell }
import ./open_form { OpenFormDialog }
import ./pace_view { PaceLadder }
import ./words
import ./work_actions { WorkActions }
import ./work_view { ContactLinks, NoticeLink, WorkPace, WorkView }

const contacts_at_a_time = 20

view ChaseScreen(edit pile: Pile = :due, edit limit: Size = contacts_at_a_time) at "/" in Shell {
  live me = await Server.account.me()
  live totals = await Server.chasing.totals()
  live round = await Server.chasing.round(@pile, @limit)

  <title>"To chase"</title>
  <header>
    <hgroup><h1>"To chase"</h1><p>{summary(@totals, @round.today)}</p></hgroup>
  </header>
  if @totals.notices_without_works > 0 { <Unchased count={@totals.notices_without_works}/> }
  <tabs.Tabs
    id="piles"
    aria-label="Works"
    items={Pile.all}
    selected={@pile}
    on.select={@pile = value}
  >
    view label(it) {
      "{title(it)} " <span class="count">"{count(@totals, it)}"</span>
    }
  </tabs.Tabs>
  <tabs.Panel id="piles" class="stack">
    for call in @round.calls key key_of(call, @pile) {
      <CallCard call={call} today={@round.today} may_change={@me.may_keep_book}/>
    }
    if @totals.due + @totals.awaiting_reply + @totals.coming_up == 0 {
      <div class="empty">
        <p>"The book has no unfinished works."</p>
        if @me.may_keep_book { <a href="/notices">"Enter a notice and its works"</a> }
      </div>
    } else if @round.calls.is_empty() {
      <div class="empty">{when_empty(@pile)}</div>
    }
    if @round.more > 0 {
      <button on.click={@limit += contacts_at_a_time}>
        "Show more {if @pile is :gone_quiet { "works" } else { "contacts" }} ({@round.more} left)"
      </button>
    }
  </tabs.Panel>
  <OpenFormDialog me={@me}/>
}

// Gone quiet has a call for each work, so a contact can have several.
fn key_of(call: Call, pile: Pile) -> Text {
  if pile is :gone_quiet { call.works[0].id } else { call.contact.id }
}

view Unchased(count: Int) {
  <div class="alert warning">
    <a href="/notices?filter=status:no_works">
      if count == 1 {
        "1 notice in force has no works, so nobody is being chased about it."
      } else {
        "{count} notices in force have no works, so nobody is being chased about them."
      }
    </a>
  </div>
}

view CallCard(call: Call, today: Date, may_change: Bool) {
  live contact = call.contact

  <div class="card call" role="group" aria-label={@contact.name}>
    <div class="who">
      <div class="name">
        <Avatar name={@contact.name}/>
        <div>
          <h2><a href="/contacts/{@contact.id}">{@contact.name}</a></h2>
          <small class="muted">{@contact.organization}</small>
        </div>
      </div>
      if @contact.reach is some(reach) { <ReachLinks reach={reach}/> }
      <PaceLadder pace={@contact.pace}/>
      if may_change {
        <button
          class="primary"
          aria-label="Ask {@contact.name} for news"
          on.click={open_form.open(:request(call))}
        >
          <Icon name={icons.send}/>"Ask for news"
        </button>
      }
    </div>
    <div class="works">
      for work in call.works {
        <WorkView work={work} today={today} may_change={may_change}>
          view about() {
            <NoticeLink work={work}/>
            <ContactLinks work={work} under={@contact.id}/>
            if work.pace.interval != @contact.pace.interval { <WorkPace work={work}/> }
          }
          <WorkActions work={work}/>
        </WorkView>
      }
    </div>
  </div>
}

fn summary(totals: Totals, today: Date) -> Text {
  day = words.day_in_full(today)
  match totals.past_their_date {
    0 => "{day}."
    1 => "{day}. 1 work is past its date with no finish confirmed."
    count => "{day}. {count} works are past their dates with no finish confirmed."
  }
}

table title(pile: Pile) -> Str {
  :due            => "Due"
  :awaiting_reply => "Awaiting a reply"
  :coming_up      => "Coming up"
  :gone_quiet     => "Gone quiet"
}

table when_empty(pile: Pile) -> Str {
  :due            => "Nobody needs chasing today."
  :awaiting_reply => "Nobody owes you a reply."
  :coming_up      => "No other checks are scheduled."
  :gone_quiet     => "No work has four or more unanswered requests."
}

fn count(totals: Totals, pile: Pile) -> Int {
  match pile {
    :due => totals.due
    :awaiting_reply => totals.awaiting_reply
    :coming_up => totals.coming_up
    :gone_quiet => totals.gone_quiet
  }
}
