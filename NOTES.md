# Notes

## Open questions
None.

## Rules that must always hold
### Who may do what
Nobody joins without an admin's invitation, and a visitor sees nothing. Each role includes those above it here.

| Role | May |
|-|-|
| Reader | Read the notices, the works and the log, but not a contact's phone number, email address or notes, even in a request's entry |
| Officer | See those too. Enter and correct notices, works and contacts, and log requests and news |
| Editor | Withdraw notices |
| Admin | Invite people, give them roles and disable them |

Nobody joins on an invitation whose recorded sender has since been disabled or demoted.

### Checking
- Each missed finish date halves the checking interval, down to one day.
- A date that passes never counts as completion. The work is chased until a person confirms that it's finished, in their own name.
- Silence never counts as a finish or as a missed date, and more of it never means a longer wait.
- Every unfinished work is in exactly one of Due, Awaiting a reply and Coming up, under exactly one contact.
- Every date counts for exactly one contact, and a handover never changes how many missed dates anyone has. A date that a second contact gave never counts for anyone else.
- A request only puts off the checks on the works of the contact who was asked, and on those for which they're second and that have two or more unanswered requests.
- Where a request went makes no difference to any count, check or pile.
- A work's second contact is never its own contact.
- Nobody can confirm a finish that's still in the future, or that's more than 30 days before both today and the notice's issue date. That refusal names the earliest day allowed. A saved finish stands, even if the issue date is corrected.

### Withdrawing
- A notice is only withdrawn if it has works, and every one is confirmed finished.
- The editor who withdraws it logged none of those confirmations. That goes for admins too. One of their own is enough to bar them, so an office with a single editor should leave confirmations to its officers. The rule goes by accounts, and the owner accepts that limit.
- Nobody withdraws a notice on a confirmation that's older than their own correction of it, whichever field that changed. That goes for admins, and for corrections from before this rule. Another editor may withdraw it, or a colleague may reopen those works and confirm them again.
- No finish is confirmed from a screen that's older than the notice's latest correction.
- A confirmed work can't be altered without being reopened, which cancels the confirmation.
- A withdrawn notice and its works never change again.
- Every withdrawal is in exactly one of any run of bulletins that covers its day without overlap.

### The record
- No notice, work or contact is ever deleted, and a work never moves to another notice.
- Every change to a notice or a work is logged, with who made it and when, and a correction's entry keeps what it replaced. The log is never rewritten.
- The log shows who had a work before and after each handover, by their names at the time. Entries from before this rule name only the new contact.
- The log shows each naming, change or removal of a second contact, who was asked, and which of a work's two contacts gave its news, by their names at the time. Requests from before this rule name nobody.
- A request by phone or email keeps, in each work's entry, the number or address that the book had for the contact who was asked when it was logged, exactly as written. No correction, handover or withdrawal changes it. Requests from before this rule have none, and aren't filled in.
- A request is never logged with a number or address that changed under its form, until the officer has been told.
- Every correction of a contact is logged on their page, newest first, with who made it and when. The entry keeps a name or organization that it replaced, and of a phone number, email address or notes says only which changed. It's never rewritten. Saving no change logs nothing.
- A date that a contact gave stays on the work's record. Only whoever logged it can strike it out, within an hour.
- Nobody's name changes once they've joined, since the log shows it. Until then, inviting them again can change it.
- No two notices have the same number.

## Other rules
- The interval starts at 16 days.
- Missed dates add up per contact, over the notices in force. So a slip on one job brings forward the checks on the others, and stops counting when its notice is withdrawn.
- A date that's put back is missed at once, even before it arrives. Bringing one forward isn't a miss.
- A date is missed once the day is over with no finish confirmed, and doesn't count again when a new date replaces it. If the work later turns out to have finished by that date, it no longer counts.
- At a handover, each date that has been replaced or has passed stays with the outgoing contact for good. The latest date goes with the work if it's today or later, and hasn't already stayed with someone. A date stays with a second contact from when they give it.
- Whether a date is kept, missed or brought forward doesn't depend on whose it is. It counts for the contact it belongs to, in their interval and in their all-time record.
- A work shows all of its dates. If one counts for someone other than its own contact, its card, its forms and the draft say whose it is.
- A work goes by its own contact's interval, or by its second contact's if that's shorter and the latest date counts for them.
- A date that has stayed with someone can still be struck out within its hour, and then counts for nobody.
- A handover that was logged as only “Handed over to …” left no dates behind: they all went with the work.
- The next check is one interval after the work was last heard of. After a request it's half an interval with one unanswered, and a quarter with more. It's at least a day later, and no later than the day after an expected finish that's still to come.
- A work's unanswered requests are the different days on which anyone was asked about it since its entry, last news or last handover, including requests from before this rule. Nothing else clears them, and striking out a date doesn't bring them back. Wherever the work is shown, so are their count and the day of the first.
- A work may have a second contact, who is picked when it's added or corrected. Naming, changing or removing one doesn't restart the wait. A handover keeps them, unless it's to them, which leaves the work with none unless the same correction names another.
- A work that's due with two or more unanswered is listed under its second contact, or, if it has none, suggests naming one to officers and above. One that's awaiting a reply is under its present second contact if the last request went to them. Any other is under its own contact, who can always be asked from their page.
- A contact's page lists the open works for which they're second, apart from their own. A request from there covers those that they can be asked about. The list of contacts counts only their own.
- The draft says when we first asked about each work that has unanswered requests. To a second contact, it adds that the work's own contact hasn't answered.
- Wherever a request's entry is shown, an officer or above reads where it went, as in “Asked Morag by phone, on 01632 960001” or “Asked Morag by email, at morag@harbour.example”. A reader reads “Asked Morag by phone”, and can't tell whether there was a number.
- A request's form follows its contact's present details, but keeps its works as they were when it opened. If the number or address for the chosen way of asking has changed since then, the form shows the present one and one press is stopped. That includes one that was added, removed, or changed and changed back. No other correction of the contact stops a request.
- A request goes through if the book has no number or address for that way of asking, and its entry gives none. A number that has only spaces and invisible characters counts as none.
- News of a work with a second contact has to say which of the two gave it, and the form picks neither. Either may give it at any time. A confirmation shows the giver's present name. If whoever was picked stops being one of the work's contacts while the form is open, the news is refused until another is picked.
- Gone quiet has the open works with four or more unanswered, which stay in their usual piles too. The oldest first request comes first. Ties go by notice number, with 9 before 10, and then by the order of entry.
- A work is “in doubt”, and due for a check at once, if it's entered with a date that has passed, if it's reopened or handed to another contact, or if its date is struck out.
- A work may have no date, as for "until further notice". It's still checked at its contact's interval.
- A new expected date can't be in the past.
- A confirmation has to say how the finish is known, and a reopening has to say why.
- A work that was canceled, or entered by mistake, is closed by confirming it with a note that says so.
- News, a strike or a reopening is refused if the work has changed since it was shown, and so is a withdrawal if the notice or any of its works has. A notice's correction, of any field, counts as a change to each of its works. An entry about another work doesn't.
- A work's form stays open, with all that was entered, when the work leaves the list. It shows its notice's present number and place, what has been logged about the work since it opened, and each correction of the notice since then, with what it replaced. News or a reopening is then stopped once, and the next press logs it if the work still allows that.
- A work's forms, and a request's, outlast a restore from a backup, with all that was entered. A work's form then shows the work as it now is, and a difference counts as a change to it. If the restored book lacks the work, the form says so and saves nothing.
- Whether a correction came after a confirmation goes by the order of the log, and not by the clock. Changing a field back doesn't lift the bar.
- Wherever a notice is shown as ready, which includes the list of notices, each correction since a confirmation that still stands is shown with it, newest first: who, when, and what it replaced.
- The bulletin's list and its copy go from a first day to a last, both included. They start as today and the six days before, and a first day after the last is refused. A copy has only what has been withdrawn by then, so the screen warns of a bulletin that includes today.
- A request is refused whole if one of its works has been finished, or isn't one that the contact can be asked about. The officer unticks that one, and logs the rest.
- Notice numbers are compared, and searched for, without regard to case, to spaces of any kind, or to invisible characters such as a soft hyphen or a direction mark. Full-width digits, letters and punctuation count as the ordinary ones. If an older book has two that differ only in those ways, both stay, and can be corrected or withdrawn.
- Wherever blank text is refused, so is new text that has only spaces and invisible characters. Such text in an older book stays, and doesn't stop a correction of another field.
- A search of the notices goes by the first 500 bytes that are typed.
- A contact needs a phone number or an email address.
- A contact who is added from a box in a work's form is picked in that box, whatever it held.
- Works show a contact's present name, and correcting it moves no missed date. So the form says that a different person needs a new contact and a handover.
- The app sends contacts no mail. It drafts a message for the officer to send.
- An admin whom ADMIN_EMAIL adds takes the first name that nobody has among “Admin”, “Admin 2”, “Admin 3” and so on. That ignores case, and counts people who are invited or disabled. Earlier admins keep their names, even if two are “Admin”.
- An invitation belongs to whoever sent it last, and People shows that name while it waits. Disabling or demoting an admin cancels each of theirs that's waiting, whatever its role, as “Cancel the invitation” does. Restoring the admin brings none back, and anyone who has joined stays.
- A sign-in lasts 30 days at most.
- Days begin and end in the server's time zone, which the setting TZ chooses.
