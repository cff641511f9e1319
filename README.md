# Is the Dredger Still There

A chart office's follow-up book. Officers enter each temporary notice and the works that it warns of, ask the harbor contacts for news, and log a new date or a confirmed finish. Each date that a contact misses halves the days between checks: 16, 8, 4, 2, 1. An unanswered request brings the next check sooner still. After two, the office turns to the work's second contact, if it has one, and after four the work is also listed as gone quiet. Once every work is confirmed finished, an editor who logged none of those confirmations, and hasn't corrected the notice since any of them, withdraws it. NOTES.md has the roles and the rules.

When a work is handed over, its dates that have passed or been replaced stay with the outgoing contact, and one that's still to come goes with the work, unless a second contact gave it. A handover is also how to mend a work that was entered for the wrong contact, and the book can't tell the two apart. So any date that has passed or been replaced by then stays with the wrong contact for good.

A request by phone or email is logged with the number or address that the book had for that contact at that moment. If that changed while the form was open, the officer is stopped once and shown the present one. The book can't know what was really dialed or typed. Officers and above see it in the request's entry, even once the contact's details have been corrected, and readers never do.

Disabling or demoting an admin cancels their invitations that are still waiting. Invitations from before the book kept senders have none, so they stay whatever becomes of the admin who sent them. People shows those with no sender: cancel them there, or send them again. Anyone who has already joined stays too, so look through People when you remove an admin.

A finish is refused if it's more than 30 days before both today and the notice's issue date. A wrong date within that limit isn't caught, and can still turn missed dates into kept ones until someone reopens the work. The limit goes by the issue date as it was typed.

    ADMIN_EMAIL=you@example.com ADMIN_PASSWORD=a-long-password stet run --watch

Sign in at http://127.0.0.1:8081, and invite your colleagues from People. With no mail settings, their links are printed in the terminal. The server also starts with no settings at all, but nobody can sign in until there's an admin. `stet test` runs the tests, and `stet prove` the proofs. The tests and `--watch` need Node 22.15 or later, and some tests need Chromium.

## What's proved
NOTES.md has the rules in full. This says how much of them is proved, and “Where the proofs stop” applies to all of it.

### Of every change to the book
These hold for every change, including any kind that's added later, and are checked again as each one is saved. They say nothing of what an earlier release saved.

Finishing and withdrawing:
- Only an officer or above confirms a finish, in their own name and with evidence. No passing date or background job can do it.
- A finish is never more than 30 days before both the day it's confirmed and the issue date that its notice has then. The earliest day that a refusal names is only tested.
- A confirmed work only changes by being reopened, with a reason. That puts it in doubt, and leaves its details and dates as they were.
- Only an editor or an admin withdraws a notice, and only if it has works and someone else confirmed every one. After that, neither it nor its works change.
- Nobody withdraws a notice that they corrected after one of its confirmations was logged, unless that work has been reopened since. Nor can one change both correct and withdraw it.

Dates and checks:
- A date stays on its work, unless whoever logged it strikes it out within an hour.
- A new date counts for the second contact if the log says that they gave it, and otherwise for the work's own contact.
- At a handover, the outgoing contact keeps just those of their dates that have passed or been replaced. Once a date has stayed with an outgoing or a second contact, it never moves.
- The wait for a check only restarts when the log says that the work was asked about, heard of or put in doubt, and it restarts from that day. A change of second contact doesn't restart it.

Contacts and requests:
- A work never moves to another notice. Its notice and its contacts are always in the book, and its second contact is never its own.
- A request's entry names the work's own contact, or its second if two or more requests are unanswered.
- A request by phone or email keeps the number or address that the book has for that contact when it's logged, exactly as written, unless there's none or the number looks blank. It's never changed, removed or filled in later, and no other entry has one.
- News of a work with two contacts is credited to one of them, and a confirmation has the same one as its entry.

The record:
- A reader changes no contact, notice, work or log entry. Nobody deletes one, or rewrites an entry.
- Every change to a notice or a work adds an entry about it to the notice's log.
- The log has each notice and work that's entered, each date that's given or struck out, each finish with its evidence, each reopening and each withdrawal. It tells of none that didn't happen. A request's channel and note, and the note on other news, are only tested.
- A correction of a notice or a work keeps in the log what it replaced. A handover or a change of second contact is logged with the contacts' names at the time.
- A contact's log gains an entry for each correction, and for nothing else. The entry keeps a name or organization that was replaced. Of the phone number, email address and notes, it says only whether they changed. Which of those three it names is only tested.
- Each new entry, date, confirmation and withdrawal is signed with the account that saved it and the clock's time.
- No notice is given a number that another has, even a withdrawn one. That the comparison ignores case, full-width characters, spaces and invisible characters is only tested.
- Text that looks blank is never saved as a new name, organization, notice's number, place or subject, work's title, evidence or reason for reopening. The same rule for a contact's only phone number is only tested.
- Only an admin sets a colleague's name, and nobody's is changed or removed once they've joined. That sending or canceling an invitation never touches someone who has joined is checked on every call.

### Of the functions that decide
Missed dates:
- A date is kept exactly when the work's confirmed finish is on or before it, however late that's logged. Otherwise it's missed as soon as it's put back, or once it has passed, unless it was replaced by an earlier date.
- Each missed date counts for exactly one contact. Waiting never lowers anyone's count, and neither a handover nor a request changes it.
- A contact's interval starts at 16 days. Each date that they've missed under a notice in force halves it, down to one day.
- A work goes by its own contact's interval, or by its second's if that's shorter and the latest date counts for them.

Checks:
- An unfinished work always has a next check, which is at once if it's in doubt.
- Otherwise the wait runs from its entry, or its last news or request. It's one interval with no request unanswered, half with one and a quarter with more, but at least a day. So each request restarts the wait, but more of them never make it longer.
- If the latest date hadn't passed when the wait began, the check comes on the day after it, if that's sooner.
- Every unfinished work in force is given one of Due, Awaiting a reply and Coming up, and is due from the day of its check. It has also gone quiet exactly when four or more requests are unanswered.
- A work is listed under its second contact if it's due with two or more unanswered, or awaits a reply and they were asked last. Any other is under its own contact.

What goes through:
- An officer's request is accepted exactly when it names some works, and all are open, in force and ones that the contact can be asked about, and the number or address that the form sends as known is still the book's. No entry is given any other. It confirms nothing, changes no date and touches no other work. That every work it names is then marked as asked is only tested. So is that a number that's changed and changed back counts as changed, and that the form only sends a new one once it has stopped a press and shown it.
- An officer's news of an open work in force is saved as they gave it, and is refused exactly if:
  - something has been logged about the work, or its notice has been corrected, since they saw it;
  - it's credited to someone who isn't one of the work's contacts, or to nobody where there are two;
  - a new date has passed, or is already expected; or
  - a finish is in the future, is past the 30-day limit or has no evidence.
- A strike or a reopening is also refused if something has been logged about the work, or its notice has been corrected, since it was shown.
- Correcting an open work keeps its second contact, unless that's what is corrected. If the work is handed to them and no other is named, it has none.
- A notice is ready exactly when it's in force, has works, and all of them are confirmed. An editor's withdrawal then goes through, unless their own confirmation or correction bars them, or the notice's log has changed since they saw it.
- A bulletin has just the notices that were withdrawn from its first day to its last, both included. It's refused only if the first is after the last.
- The day on a signature is the one that the given time zone shows at that moment, and no finish is dated after it. That each change uses the office's zone is only tested. That the zone is within a day of UTC is checked on every call.

Drafts:
- Each item in a request's draft ends with a full stop.

Numbers, addresses and notes:
- Whatever a reader looks up, they get the same answer or refusal whatever a contact's phone number, email address and notes are, and wherever requests went. A contact's log does tell them when one of those details was corrected.
- Only one function can give out those details or where a request went, and it gives a reader nothing. That saving a change never gives them away, or copies them to where readers can see, is only tested.
- Where requests went makes no difference to anyone's counts, checks or piles.

The first and last of these three cover the queries in src/privacy.stet, which are all that read the book today. They say nothing of timing. A number that someone types in a name or in a log entry's note is shown to readers, and the log keeps it.

### Where the proofs stop
Several rules rest on jobs that are only tested:
- **Getting from the book to the screen, and back.** That covers handing each function the right works, listing, grouping and counting its answers with none left out or repeated, and passing on what a form was given. So the lists, the totals, a contact's all-time record, a bulletin's lines, the corrections shown with a ready notice and the address shown with a request are only tested. So is that a request names the contact who was really picked, and that a form keeps to the work as it was shown until a press has been stopped.
- **Reading the log.** That covers its order, who was asked last, and counting unanswered requests. Several on one day count as one. The proofs tell that a screen is out of date by how many entries it had. A restored book can have as many, and telling that apart by its newest entry is only tested.
- **What the words mean:** how the four roles rank, and which characters count as invisible.
- **That other fair changes go through,** such as entering a notice or reopening a work.

And some things are outside the proofs altogether:
- They go by accounts, and not by people. An admin could invite themselves under a second address, and withdraw a notice on their own confirmation. Two accounts can also have the same name, and the log shows only names.
- They don't say that a notice's works still match its number and wording once it's corrected. The editor is shown the corrections since a confirmation. A correction that's saved before the first confirmation bars nobody. An officer whose form was already open is shown it and stopped once, and it's for them to judge whether their evidence still applies.
- The book can't know whether a confirmation is true, where a request really went, or whether the server's clock is right.
- They take Stet's store and sign-in on trust, and say nothing of a call that panics, which saves nothing.

## What's only tested
Everything else, which includes all that the page shows, who may sign in and manage people, lost replies, crashes, restores, and people acting at once. That no invitation waits on a sender who has been disabled or demoted isn't proved, but is checked on every change, and src/features/invitations.tests tries the links over generated runs. src/rules.tests breaks each rule on purpose, and src/model.tests compares the server with a plain model over generated weeks of work. test/full_book.py runs the built server with 2,000 notices in force, 30 requests on each work and the longest searches. test/older_book.py opens a book that the first release saved, test/lax_book.py one with numbers, texts and finishes that are now refused, test/silent_book.py one from before unanswered requests were counted, test/asked_book.py one from before requests kept where they went, and test/invited_book.py one from before invitations kept their senders.

## Finding your way
- src/book/ has the works, the schedule, the count of unanswered requests and the test for a withdrawal, as plain functions. Start there.
- src/state.stet has the tables and names their rules, and src/rules.stet says what each rule means. src/access.stet says who may do what, and src/privacy.stet has the proofs of what a reader can't learn, and that where a request went moves no check.
- src/routes.stet lists the files of queries and mutations, and site/src/app.stet the screens. site/src/open_form.stet holds whichever form about a work is open.
- src/helpers/busy_office.tests fills a book, for pictures: in `stet eval src/main.stet`, try `busy_office().officer.open_tab("/").screenshot("round")`.

The page uses Stet's look, data tables, dialogs, tabs, menus, toasts, tooltips and combobox. It leaves out `relative_time`, since the book counts the office's calendar days and not hours; `MultiSelect`, since a request is about a few works that all start ticked; and `shortcuts` and `panes`, since there are few commands and nothing to resize.

## Putting it online
Stet's pages are experimental.

For a hosting service, run `stet release --verify --target x86_64-linux-gnu` and then `stet deploy docker`, which adds a Dockerfile and out/backup. Ship everything in out/, and give it these settings. `stet doc DEPLOY BACKUPS` has the rest.
- TZ is the office's time zone, such as Europe/London, which decides when a date has passed. Without it, that's the machine's zone, or UTC.
- HOST=0.0.0.0 serves other machines, and PORT is 8080 by default. HOSTS lists the names that people call it by, separated by commas, such as notes.example.com or a router's nas.lan or nas.fritz.box. The server refuses any other, apart from an address or a local name such as localhost.
- STET_BEHIND_PROXY=https says that a proxy in front of it handles TLS. With no proxy, as on a local network, set it to `none`. Passwords and cookies then travel unencrypted.
- DATA is the folder that it saves in, which has to be on a disk that lasts. After the first start, set DATA_THERE=1, so that it won't start empty if that disk is missing. Back it up with `out/backup --from FOLDER --to NEW_FOLDER`, and never with cp.
- ADMIN_EMAIL and ADMIN_PASSWORD add an admin. Use an address that's yours, since its mail can reset the password. If no admin can sign in, a new address adds another, under the first name that's free among “Admin”, “Admin 2” and so on. Any admin can demote or disable the others.
- SMTP is the mail relay's HOST:PORT, and SMTP_LOGIN is user:password@HOST if it needs a login. MAIL_FROM is the sender's address, and SITE_URL is where a mail's links lead.
