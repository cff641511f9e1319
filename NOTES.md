# Notes

## Open questions
None.

## Rules that must always hold
`State.rules`, src/rules.stet and src/rules.tests have these headings too, in this order, apart from the last. An indented line isn't such a rule itself, but says how the one above it works today.

### Who may do what
Nobody joins without an admin's invitation, and a visitor sees nothing. Each role includes those above it here.

| Role | May |
|-|-|
| Reader | Read the notices, the works and the log, but not a contact's phone number, email address or notes |
| Officer | See those too. Enter and correct notices, works and contacts, and log requests and news |
| Editor | Withdraw notices |
| Admin | Invite people, give them roles and disable them |

- Nobody's name changes once they've joined, since the log shows it. Until then, inviting them again can change it.
- Nobody joins on an invitation whose recorded sender has since been disabled or demoted.
  - An invitation belongs to whoever sent it last, and People shows that name while it waits.
  - Disabling or demoting an admin cancels each of theirs that's waiting, whatever its role, as “Cancel the invitation” does. Restoring the admin brings none back.

### The record
- No notice, work or contact is ever deleted.
- No two notices have the same number.
  - Numbers are compared, and searched for, without regard to case, to spaces of any kind, or to invisible characters such as a soft hyphen or a direction mark. Full-width digits, letters and punctuation count as the ordinary ones.
- A work's second contact is never its own contact.

### Dates
- A work never moves to another notice, and a date that a contact gave stays on its record. Only whoever logged the date can strike it out, within an hour.
- Every date counts for exactly one contact, and a handover never changes how many missed dates anyone has. A date that a second contact gave never counts for anyone else.
  - Any other date counts for the work's own contact. At a handover, each that has been replaced or has passed stays with the outgoing contact for good. The latest goes with the work if it's today or later, and hasn't already stayed with someone.
  - It counts in that contact's interval and in their all-time record.
  - A work shows all of its dates. If one counts for someone other than its own contact, its card, its forms and the draft say whose it is.

### Confirming and withdrawing
- A date that passes never counts as completion. The work is chased until a person confirms that it's finished, in their own name.
- Nobody can confirm a finish that's still in the future, or that's more than 30 days before both today and the notice's issue date. That refusal names the earliest day allowed. A saved finish stands, even if the issue date is corrected.
- A confirmed work can't be altered without being reopened, which cancels the confirmation.
- A notice is only withdrawn if it has works, and every one is confirmed finished.
- The editor who withdraws it logged none of those confirmations. That goes for admins too. One of their own is enough to bar them, so an office with a single editor should leave confirmations to its officers. The rule goes by accounts, and the owner accepts that limit.
- Nobody withdraws a notice on a confirmation that's older than their own correction of it, whichever field that changed. That goes for admins, and for corrections in an older book. Another editor may withdraw it, or a colleague may reopen those works and confirm them again.
  - Which came first goes by the order of the log, and not by the clock. Changing a field back doesn't lift the bar.
  - Wherever a notice is shown as ready, which includes the list of notices, each correction since a confirmation that still stands is shown with it, newest first: who, when, and what it replaced.
- A withdrawn notice and its works never change again.
- Every withdrawal is in exactly one of any run of bulletins that covers its day without overlap.
  - A bulletin's days start as today and the six before. A copy has only what has been withdrawn by then, so the screen warns of a bulletin that includes today.

### A notice's log
- Every change to a notice or a work is logged, with who made it and when, and a correction's entry keeps what it replaced. The log is never rewritten.
- The log names contacts as they were called at the time. It shows who had a work before and after each handover, each naming, change or removal of a second contact, who was asked, and which of a work's two contacts gave its news.

### A contact's log
- Every correction of a contact is logged on their page, newest first, with who made it and when. The entry keeps a name or organization that it replaced, and of a phone number, email address or notes says only which changed. It's never rewritten. Saving no change logs nothing.

### Checks and requests
- Each missed finish date halves the checking interval, down to one day.
- Silence never counts as a finish or as a missed date, and more of it never means a longer wait.
- Every unfinished work is in exactly one of Due, Awaiting a reply and Coming up, under exactly one contact.
- A request only puts off the checks on the works of the contact who was asked, and on those for which they're second and that have two or more unanswered requests.
  - A request that names any other work, or a finished one, is refused whole. The officer unticks that one, and logs the rest.
- A request by phone or email keeps where it went, in each work's entry. That's the number or address that the book had for the contact who was asked when it was logged, exactly as written. Nothing changes it afterwards, a reader never sees it, and it makes no difference to any count, check or pile.
  - Wherever the entry is shown, an officer or above reads “Asked Morag by phone, on 01632 960001” or “Asked Morag by email, at morag@harbour.example”. A reader reads “Asked Morag by phone”, and can't tell whether there was a number.
  - If the book has no number or address for that way of asking, the request goes through, and its entry gives none. A number that looks blank counts as none.

### What stops a form
- No finish is confirmed from a screen that's older than the notice's latest correction. A request is never logged with a number or address that changed under its form, until the officer has been told.
  - A press that's stopped saves nothing. The next one goes through, if nothing more has changed and the work still allows it.
  - News, a strike or a reopening is stopped if the work has changed since it was shown. A correction of any field of its notice counts as a change, and so does a difference after a restore from a backup. An entry about another work doesn't.
  - A withdrawal is stopped if the notice or any of its works has changed since it was shown.
  - A request is stopped if the number or address for the chosen way of asking has changed since its form opened, and the form shows the present one. That includes one that was added, removed, or changed and changed back. No other correction stops it.

## Other rules
README.md gives the rules for when a date is missed, when a check is due, under whom a work is listed and which news is refused.

### Works
- A work may have no date, as for "until further notice", and is then checked at its interval.
- A work is “in doubt” if it's entered with a date that has passed, if it's reopened or handed to another contact, or if its date is struck out.
- A work that was canceled, or entered by mistake, is closed by confirming it with a note that says so.
- A work may have a second contact, who is picked when it's added or corrected. Its news then has to say which of the two gave it, and the form picks neither. Either may give it at any time, and a confirmation shows the giver's present name.

### Unanswered requests
- A work's unanswered requests are the different days on which anyone was asked about it since its entry, last news or last handover. Nothing else clears them, and striking out a date doesn't bring them back. Wherever the work is shown, so are their count and the day of the first.
- A work that's due with two or more, and has no second contact, suggests naming one to officers and above.
- A work that has gone quiet stays in its usual pile too. Gone quiet starts with the oldest first request. Ties go by notice number, with 9 before 10, and then by the order of entry.
- A request's draft says when we first asked about each work that has any. To a second contact, it adds that the work's own contact hasn't answered.

### Contacts
- A contact needs a phone number or an email address.
- Works show a contact's present name, and correcting it moves no missed date. So the form says that a different person needs a new contact and a handover.
- A contact's page lists the open works for which they're second, apart from their own, and the list of contacts counts only their own. A request from their page covers every work that they can be asked about, whichever pile it's in.
- A contact who is added from a box in a work's form is picked in that box, whatever it held.

### Open forms
- A work's forms, and a request's, stay open with all that was entered when the work leaves the list, or the book is restored from a backup.
- A work's form shows the work as it now is, with its notice's present number and place. It lists what has been logged about the work since it opened, and each correction of the notice since then, with what it replaced. If a restored book lacks the work, the form says so and saves nothing.
- If whoever was picked as giving the news stops being one of the work's contacts, the news is refused until another is picked.
- A request's form follows its contact's present details, but keeps its works as they were when it opened.

### Text
- Text that has only spaces and invisible characters looks blank, and is refused wherever blank text is.
- A search of the notices goes by the first 500 bytes that are typed.

### Accounts
- When ADMIN_EMAIL looks for a free name for an admin, it ignores case, and counts people who are invited or disabled.
- A sign-in lasts 30 days at most.

### Older books
- A handover that was logged as only “Handed over to …” left no dates behind: they all went with the work.
- An older request may name nobody, or not say where it went. It isn't filled in, and it counts as unanswered like any other.
- Two notices whose numbers now count as the same both stay, and can be corrected or withdrawn. Text that now looks blank stays too, and doesn't stop a correction of another field.
