# Is the Dredger Still There

A chart office's follow-up book. Officers enter each temporary notice and the works that it warns of, ask the harbor contacts for news, and log a new date or a confirmed finish. Each date that a contact misses halves the days between checks: 16, 8, 4, 2, 1. An unanswered request brings the next check sooner still. After two, the office turns to the work's second contact, if it has one, and after four the work is also listed as gone quiet. Once every work is confirmed finished, an editor who logged none of those confirmations, and hasn't corrected the notice since any of them, withdraws it. NOTES.md has the roles and the rules.

When a work is handed over, its dates that have passed or been replaced stay with the outgoing contact, and one that's still to come goes with the work, unless a second contact gave it. A handover is also how to mend a work that was entered for the wrong contact, and the book can't tell the two apart. So any date that has passed or been replaced by then stays with the wrong contact for good.

A request by phone or email is logged with the number or address that the book had for that contact at that moment. The book can't know what was really dialed or typed. Officers and above see it in the request's entry, even once the contact's details have been corrected, and readers never do.

A finish is refused if it's more than 30 days before both today and the notice's issue date. A wrong date within that limit isn't caught, and can still turn missed dates into kept ones until someone reopens the work. The limit goes by the issue date as it was typed.

    ADMIN_EMAIL=you@example.com ADMIN_PASSWORD=a-long-password stet run --watch

Sign in at http://127.0.0.1:8081, and invite your colleagues from People. With no mail settings, their links are printed in the terminal. The server also starts with no settings at all, but nobody can sign in until there's an admin. `stet test` runs the tests, and `stet prove` the proofs. The tests and `--watch` need Node 22.15 or later.

## What's proved
These are proved of every mutation, including any that's added later, and are also checked as each change is saved. They're about changes, so they say nothing of what an earlier release saved.
- A notice is only withdrawn by an editor or an admin, when it has works and every one is confirmed finished by some other account. After that, neither it nor its works change.
- Nobody withdraws a notice whose log has their own correction of it after a confirmation that hasn't been reopened since, or corrects and withdraws it in one change. That the log is read back in the order in which it was written is only tested.
- A finish is only confirmed by an officer or above, in their own name and with evidence that isn't blank, so no job or passing date can do it. It's never more than 30 days before both the day it's confirmed and its notice's issue date at that time. The earliest day that a refusal names is only tested.
- A confirmed work only changes by being reopened, with a reason. That puts it in doubt, and leaves its details and its dates as they were.
- A reader changes no contact, notice, work or log entry, and none of those is ever deleted.
- Only an admin sets a colleague's name, and nobody's is changed or removed once they've joined, even by themselves. That an invitation, or canceling one, only touches someone who hasn't joined is checked on every call.
- A work never moves to another notice, and its notice and its contacts are always in the book. Its second contact is never its own.
- Each naming, change or removal of a second contact is logged with their names at the time, and only restarts the wait if it comes with a handover.
- A request's entry names the work's own contact, or its second if two or more requests are unanswered. That it's the one who was asked is only tested, and so is counting the unanswered requests from the log, here and below.
- A request by phone or email is saved with the number or address that the book has for the contact whom its entry names, exactly as written, unless there's none or the number looks blank. No other entry is given one, none is added later, and none is changed or removed. That an officer is shown it with the right entry is only tested.
- News of a work with two contacts names one of them in the log, and a confirmation has the same one.
- A notice is never given a number that another has, even one that's withdrawn. That case, width, spaces and invisible characters are ignored in comparing them is only tested.
- No name, organization, notice's number, place or subject, or work's title is given text that looks blank, and nor is a finish's evidence or a reopening's reason. Which characters count as invisible, and the same rule for a contact's only phone number, is only tested.
- Each change to a notice or a work adds to that notice's log, and a work's entry is about that work. No entry is rewritten.
- The log has each notice and work that's entered, each date that's given or struck out, each finish with its evidence, each reopening and each withdrawal, and tells of none of those that didn't happen. A correction's entry keeps every field that it replaced, and a handover's names both contacts. A request's channel and note, and the note on other news, are only tested.
- Each correction of a contact adds to that contact's log, and no entry is rewritten or added for no change. An entry's only texts are the name and the organization that it replaced, and it says whether anything changed among the phone number, email address and notes. Which of those three it names is only tested. If someone types a phone number as a name, readers see it, and the log keeps it.
- Each new entry, date, confirmation and withdrawal has the name of whoever saved it, the clock's time, and a day that's within one of UTC's. The exact day is below.
- A date that was given stays on its work, unless whoever logged it strikes it out within an hour.
- A handover leaves with the outgoing contact each date that has been replaced, or has passed by its entry's day, and no other, apart from those that have stayed with someone already. A new date stays with the second contact if its entry says that they gave it, and otherwise belongs to the work's own. One that has stayed with someone never moves to anyone else.
- The day that a work's next check is counted from only moves when the log says that it was asked about, heard of or put in doubt, and then to that entry's day.

These are proved of the functions that decide:
- One function makes every stamp, and gives it the day that its time zone shows at that moment. A confirmation's type lets no finish be dated after its stamp's day, so none is in the future. That each mutation passes on the server's own zone is only tested. A zone that's more than a day from UTC is stopped by a check on every call.
- The interval starts at 16 days, and each missed date halves it, down to one. A contact's count is over the works of just the notices in force. That none of those is listed twice is only tested. A work goes by its own contact's interval, or by its second's if that's shorter and the latest date counts for them.
- A date is only kept if a finish is confirmed by then. Otherwise it's missed once it passes or is put back, and waiting never lowers the count.
- Each missed date is in exactly one contact's count, and a handover leaves everyone's count as it was. Finding the works for a contact's all-time record, and adding them up, is only tested.
- An unfinished work always has a next check. That's at once if it's in doubt. Otherwise it's counted from when it was last asked about or heard of: one interval with no request unanswered, half with one and a quarter with more, but at least a day. It's the day after a date that was still to come then, if that's sooner.
- More unanswered requests never mean a longer wait. A request confirms nothing, and changes no date and nobody's missed dates.
- Every unfinished work in force is given one of Due, Awaiting a reply and Coming up, and is due from the day of its check. It has also gone quiet exactly when four or more requests are unanswered. It goes under its second contact if it's due with two or more, or awaits a reply and they were asked last, and otherwise under its own. Finding who was asked last, that no work comes twice, and grouping, ordering and counting the piles are only tested.
- A correction of an open work that leaves the second contact alone keeps them, unless it hands the work to them, which leaves it with none. That the form and the mutation pass on what was entered is only tested.
- A notice is ready exactly when it's in force, has works, and all of them are confirmed. An editor's withdrawal then goes through, unless they logged one of the confirmations, have corrected the notice since one of them, or the notice's log has grown since they saw it. Which corrections are shown with a ready notice is only tested.
- A bulletin has just the notices that were withdrawn from its first day to its last, both included, and is refused only if the first is after the last. That it lists none twice, and that the page asks for the chosen days and copies every line, is only tested.
- An officer's news of an open work in force goes through, as they gave it, unless the work's log has grown since they saw it, it names someone who isn't one of the work's contacts or nobody where there are two, a new date has passed or is already expected, or a finish is in the future, is past that 30-day limit or has no evidence. A strike or a reopening is refused too if the log has grown.
- A request changes only works that it names and that the contact can be asked about: their own, and those for which they're second with two or more unanswered. An officer's is accepted exactly when it names some, and all are such works, open and in force. That the page names the right contact, that every one of those works is then marked as asked, and that the other mutations accept what they should, is only tested.
- Where requests went makes no difference to any count, check or pile that a query in src/privacy.stet gives, whoever asks.
- One function can give out a contact's phone number, email address and notes, or where a request went, and it gives a reader nothing. The only other that can look inside them copies a number or an address into a request's private row. Changing any of them makes no difference to a reader's reply or refusal from any query in src/privacy.stet, which lists all that read the book today. That says nothing of timing. That no mutation gives them away, or copies them into the part of the log that readers see, is only tested.

The proofs go by accounts. An admin could invite themselves under a second address, and withdraw a notice on their own confirmation. And a notice is the same one however it's corrected, so they don't say that its works still match its number and wording. That's left to the second person, who is shown the corrections. Nor can the book know whether a confirmation is true, or whether the server's clock is right. The proofs take Stet's store and sign-in on trust, and say nothing of a call that panics, which saves nothing.

## What's only tested
Everything else, which includes all that the page shows, who may sign in and manage people, lost replies, crashes, and people acting at once. src/rules.tests breaks each rule on purpose, and src/model.tests compares the server with a plain model over generated weeks of work. test/full_book.py runs the built server with 2,000 notices in force, 30 requests on each work and the longest searches. test/older_book.py opens a book that the first release saved, test/lax_book.py one with numbers, texts and finishes that are now refused, test/silent_book.py one from before unanswered requests were counted, and test/asked_book.py one from before requests kept where they went.

## Finding your way
- src/book/ has the works, the schedule, the count of unanswered requests and the test for a withdrawal, as plain functions. Start there.
- src/state.stet has the tables and names their rules, and src/rules.stet says what each rule means. src/access.stet says who may do what, and src/privacy.stet has the proofs of what a reader can't learn, and that where a request went moves no check.
- src/routes.stet lists the files of queries and mutations, and site/src/app.stet the screens.
- src/busy_office.tests fills a book, for pictures: in `stet eval src/main.stet`, try `busy_office().officer.open_tab("/").screenshot("round")`.

The page uses Stet's look, data tables, dialogs, tabs, menus, toasts, tooltips and combobox. It leaves out `relative_time`, since the book counts the office's calendar days and not hours; `MultiSelect`, since a request is about a few works that all start ticked; and `shortcuts` and `panes`, since there are few commands and nothing to resize.

## Putting it online
Stet's pages are experimental.

For a hosting service, run `stet release --verify --target x86_64-linux-gnu` and then `stet deploy docker`, which adds a Dockerfile and out/backup. Ship everything in out/, and give it these settings. `stet doc DEPLOY BACKUPS` has the rest.
- TZ is the office's time zone, such as Europe/London, which decides when a date has passed. Without it, that's the machine's zone, or UTC.
- HOST=0.0.0.0 serves other machines, and PORT is 8080 by default. HOSTS lists the names that people call it by, separated by commas, such as notes.example.com or a router's nas.lan or nas.fritz.box. The server refuses any other, apart from an address or a local name such as localhost.
- STET_BEHIND_PROXY=https says that a proxy in front of it handles TLS. With no proxy, as on a local network, set it to `none`. Passwords and cookies then travel unencrypted.
- DATA is the folder that it saves in, which has to be on a disk that lasts. After the first start, set DATA_THERE=1, so that it won't start empty if that disk is missing. Back it up with `out/backup --from FOLDER --to NEW_FOLDER`, and never with cp.
- ADMIN_EMAIL and ADMIN_PASSWORD add an admin. Use an address that's yours, since its mail can reset the password. If no admin can sign in, a new address adds another, under the first name that's free among “Admin”, “Admin 2” and so on. Any admin can demote or disable the others.
- SMTP is the mail relay's HOST:PORT, and SMTP_LOGIN is user:password@HOST if it needs a login. MAIL_FROM is the sender's address, and SITE_URL is where a mail's links lead.
