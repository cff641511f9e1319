// What the server saves. Rows are held in memory, and each change is synced to a log on disk before
// the reply is sent.
import calls
import server/members
import server/private_rows { Private }
import server/saved_state
import server/store
import ./book/contact { Contact, Name, Reach }
import ./book/log { Entry }
import ./book/notice { Notice, number_key }
import ./roles { Role }

pub type State {
  // The office's own people, by user id. Show these to others, and not email addresses.
  pub names: store.Table<Text, Name> = store.Table(),
  pub contacts: store.Table<Text, Contact> = store.Table(),  // by id
  pub reaches: store.Table<Text, Private<Reach>> = store.Table(),  // by contact id
  pub notices: store.Table<Text, Notice, store.InMemory, NoticeIndexes> = store.Table(),  // by id

  // By the notice's id and then the entry's, which is the order in which they were logged.
  pub log: store.Table<(Text, Text), Entry> = store.Table(),
}

pub State is store.Tables

pub data NoticeIndexes { number: store.Index<Text> }

pub NoticeIndexes is store.Indexes<Text, Notice> {
  fn add_keys(edit self, _id: Text, notice: Notice) {
    @number.add_unique(number_key(notice.details.number))
  }
}

pub fn State.notice(self, id: Str) -> Notice {
  @notices.get(id) else fail calls.not_found("There's no such notice in the book.")
}

pub const database = saved_state.Database<State>.new()

// Users sign in with an email address that they've shown is theirs. Their session is in a cookie.
pub const store_options: saved_state.Options = saved_state.Options {
  members: members.Options {
    token_transport: :cookie,
    names: :confirmed_emails,
    top_role: Role.admin.rank(),  // so that an admin who leaves can be removed by another
  },
}

pub State is saved_state.Stored {
  keeps_members = true
  keeps_jobs = true
  staff_role = Role.admin.rank()  // The lowest rank for an export that takes `Staff`.

  // This runs after every change, whichever mutation made it. If a rule is broken, nothing is
  // saved. Each `proved require` has `stet prove` show that no mutation can break its rule.
  fn rules(before: State, after: State, edit tx: saved_state.Tx) {
    State { names, contacts, reaches, notices, log } = after

    only_own_name = names.all_changes(before.names, (member_id, _, _) => member_id == tx.user_id)
    tx.guard_rule(
      "only an admin can set someone else's name",
      only_own_name or tx.role >= Role.admin.rank(),
    )

    is_book_unchanged = contacts.all_changes(before.contacts, (_, _, _) => false)
      and reaches.all_changes(before.reaches, (_, _, _) => false)
      and notices.all_changes(before.notices, (_, _, _) => false)
      and log.all_changes(before.log, (_, _, _) => false)
    kept_readers_out = tx.keeps_rule(
      "a reader can't change the book",
      tx.role >= Role.officer.rank() or is_book_unchanged,
    )
    proved require kept_readers_out

    nothing_goes = contacts.all_changes(before.contacts, (_, _, now) => now is not none)
      and notices.all_changes(before.notices, (_, _, now) => now is not none)
    kept_rows = tx.keeps_rule("nothing is deleted", nothing_goes)
    proved require kept_rows

    is_logged = notices.all_changes(
      before.notices,
      (id, _, _) => log.count_under(id) > before.log.count_under(id),
    )
    kept_logging = tx.keeps_rule("every change to a notice is logged", is_logged)
    proved require kept_logging

    is_log_honest = log.all_changes(before.log, (_, was, now) => {
      was is none
        and now is some(entry)
        and entry.logged.by == tx.user_id
        and entry.logged.at == tx.now
    })

    kept_log = tx.keeps_rule("the log only grows, in its writer's own name", is_log_honest)
    proved require kept_log
  }
}
