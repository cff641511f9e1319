// What the server saves. Rows are held in memory, and each change is synced to a log on disk before
// the reply is sent.
import server/members
import server/private_rows { Private }
import server/saved_state
import server/store
import ./book/contact { Contact, Name, Reach }
import ./roles { Role }

pub type State {
  // The office's own people, by user id. Show these to others, and not email addresses.
  pub names: store.Table<Text, Name> = store.Table(),
  pub contacts: store.Table<Text, Contact> = store.Table(),        // by id
  pub reaches: store.Table<Text, Private<Reach>> = store.Table(),  // by contact id
}

pub State is store.Tables

pub const database = saved_state.Database<State>.new()

// Users sign in with an email address that they've shown is theirs. Their session is in a cookie.
pub const store_options: saved_state.Options = saved_state.Options {
  members: members.Options {
    token_transport: :cookie,
    names: :confirmed_emails,
    top_role: Role.admin.rank(),  // so that an admin who leaves can be removed by another
  },
}

pub State is saved_state.Stored {
  keeps_members = true
  keeps_jobs = true
  staff_role = Role.admin.rank()  // The lowest rank for an export that takes `Staff`.

  // This runs after every change, whichever mutation made it. If a rule is broken, nothing is
  // saved. Each `proved require` has `stet prove` show that no mutation can break its rule.
  fn rules(before: State, after: State, edit tx: saved_state.Tx) {
    State { names, contacts, reaches } = after

    only_own_name = names.all_changes(before.names, (member_id, _, _) => member_id == tx.user_id)
    tx.guard_rule(
      "only an admin can set someone else's name",
      only_own_name or tx.role >= Role.admin.rank(),
    )

    is_book_unchanged = contacts.all_changes(before.contacts, (_, _, _) => false)
      and reaches.all_changes(before.reaches, (_, _, _) => false)
    kept_readers_out = tx.keeps_rule(
      "a reader can't change the book",
      tx.role >= Role.officer.rank() or is_book_unchanged,
    )
    proved require kept_readers_out

    no_contact_goes = contacts.all_changes(before.contacts, (_, _, now) => now is not none)
    kept_contacts = tx.keeps_rule("a contact is never deleted", no_contact_goes)
    proved require kept_contacts
  }
}
