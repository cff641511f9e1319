# Is the Dredger Still There

This is a web app for a chart office. The office issues temporary notices that warn sailors of works, such as dredging or a missing buoy, but it's rarely told when those end. The app keeps a book of the notices, and shows each day which harbor contacts to chase. Officers ask them for news, and log a new date or a confirmed finish. Once every work under a notice is confirmed finished, an editor withdraws the notice. That takes a second person: the editor can't have logged any of those confirmations, or have corrected the notice since one of them.

Contacts whose dates slip are chased more often. Each date that they miss halves the days between checks: 16, 8, 4, 2, 1. An unanswered request brings the next check sooner still. After two, the office turns to the work's second contact, if it has one, and after four the work is also listed as gone quiet. NOTES.md has the roles and the rules that must always hold.

## From an empty book to a withdrawn notice
Run this in the project's folder. It starts an empty book in data/, with you as its admin.

    ADMIN_EMAIL=you@example.com ADMIN_PASSWORD=a-long-password stet run

1. **Sign in** at http://127.0.0.1:8080, with that address and password.
2. **Enter a notice.** Go to Notices and press “New notice”. Give it the number `12`, the place `Oban Bay` and the subject `Dredging`, and press “Enter notice”.
3. **Add its work.** Press “Add a work”, and type `Dredging` under “What is it?”. Press “New contact”, and enter `Morag` of `Oban Harbour`, with the phone number `01632 960001`. Press “Add contact”, and then “Add work”.
4. **Chase it.** Go to To chase. The work is under Coming up, since its first check is in 16 days, but you needn't wait. Press “Ask for news”, and then “Log that I asked”. The book never rings or mails a contact for you, though it drafts a message if you ask by email or letter.
5. **Log the finish.** The work is now under Awaiting a reply. Press “Log news”, choose Finished, type `Morag saw it sail` under “How do you know?”, and press “Log it”. The notice now shows in To withdraw, which says that another editor has to withdraw it.
6. **Invite that second person.** Go to People and press “Invite someone”. Enter `Ed` and `ed@example.com`, choose the role Editor, and press “Invite”. With no mail settings, his link is printed in the terminal, on a line that has `mail:` and `/reset#`.
7. **Sign in as Ed.** Sign out, and open that link. Type `another-long-password`, press “Set password” and “Sign in with it”, and sign in as `ed@example.com`.
8. **Withdraw the notice.** Go to To withdraw, and press “Withdraw” and then “Withdraw it”. The bulletin beside it now lists 12 Oban Bay.

For a real office, start with a new data folder, and read “Limits” and “Putting it online” below.

## What's proved
`stet prove` shows that each statement here holds for every input, and not just for those that a test tries. These are the main ones:
- A notice is only withdrawn by an editor or an admin, once it has works and other accounts have confirmed every one finished.
- Only an officer or above confirms a finish. A passing date never does.
- Each date that a contact misses under a notice in force halves their interval, down to one day.
- No contact, notice, work or log entry is deleted, no entry is rewritten, and every change to a notice or a work is logged.
- No query that reads the book tells a reader a contact's phone number, email address or notes.

The rest of this section has the full list. All of it rests on the jobs under “What's only tested”, and is subject to “Limits”.

### Of every change to the book
These hold for every change, including any kind that's added later, and are checked again as each one is saved. They say nothing of what an earlier release saved.

**Who may do what**
- A reader changes no contact, notice, work or log entry.
- Only an admin sets a colleague's name, and nobody's is changed or removed once they've joined. That sending or canceling an invitation never touches someone who has joined is checked on every call.
- Each new entry, date, confirmation and withdrawal is signed with the account that saved it and the clock's time.

**The record**
- Nobody deletes a contact, a notice, a work or a log entry.
- A work never moves to another notice. Its notice and its contacts are always in the book, and its second contact is never its own.
- No notice is given a number that another has, even a withdrawn one.
- Text that looks blank is never saved as a new name, organization, notice's number, place or subject, work's title, evidence or reason for reopening.

It's only tested that comparing numbers ignores case, full-width characters, spaces and invisible characters, and that a contact's only phone number can't look blank.

**Dates**
- A date stays on its work, unless whoever logged it strikes it out within an hour.
- A new date counts for the second contact if the log says that they gave it, and otherwise for the work's own contact.
- At a handover, the outgoing contact keeps just those of their dates that have passed or been replaced. Once a date has stayed with an outgoing or a second contact, it never moves.

**Confirming and withdrawing**
- Only an officer or above confirms a finish, in their own name and with evidence. No passing date or background job can do it.
- A finish is never more than 30 days before both the day it's confirmed and the issue date that its notice has then.
- A confirmed work only changes by being reopened, with a reason. That puts it in doubt, and leaves its details and dates as they were.
- Only an editor or an admin withdraws a notice, and only if it has works and someone else confirmed every one. After that, neither it nor its works change.
- Nobody withdraws a notice that they corrected after one of its confirmations was logged, unless that work has been reopened since. Nor can one change both correct and withdraw it.

The earliest day that the refusal of a finish names is only tested.

**The logs**
- Every change to a notice or a work adds an entry about it to the notice's log, and nobody rewrites an entry.
- That log has each notice and work that's entered, each date that's given or struck out, each finish with its evidence, each reopening and each withdrawal. It tells of none that didn't happen.
- A correction of a notice or a work keeps in the log what it replaced. A handover or a change of second contact is logged with the contacts' names at the time.
- A contact's log gains an entry for each correction, and for nothing else. The entry keeps a name or organization that was replaced. Of the phone number, email address and notes, it says only whether they changed.

Which of those three a contact's entry names is only tested. So are a request's channel and note, and the note on news other than a finish.

**Checks and requests**
- The wait for a check only restarts when the log says that the work was asked about, heard of or put in doubt, and it restarts from that day. A change of second contact doesn't restart it.
- A request's entry names the work's own contact, or its second if two or more requests are unanswered.
- News of a work with two contacts is credited to one of them, and a confirmation has the same one as its entry.
- A request by phone or email keeps the number or address that the book has for that contact when it's logged, exactly as written, unless there's none or the number looks blank. It's never changed, removed or filled in later, and no other entry has one.

### Of the functions that decide
These hold for the functions that the program has today.

**When a date is missed**
- A date is kept exactly when the work's confirmed finish is on or before it, however late that's logged. Otherwise it's missed as soon as it's put back, or once it has passed, unless it was replaced by an earlier date.
- Each missed date counts for exactly one contact. Waiting never lowers anyone's count, and neither a handover nor a request changes it.
- A contact's interval starts at 16 days. Each date that they've missed under a notice in force halves it, down to one day.
- A work goes by its own contact's interval, or by its second's if that's shorter and the latest date counts for them.

**When a check is due**
- An unfinished work always has a next check, which is at once if it's in doubt.
- Otherwise the wait runs from its entry, or its last news or request. It's one interval with no request unanswered, half with one and a quarter with more, but at least a day. So each request restarts the wait, but more of them never make it longer.
- If the latest date hadn't passed when the wait began, the check comes on the day after it, if that's sooner.
- Every unfinished work in force is given one of Due, Awaiting a reply and Coming up, and is due from the day of its check. It has also gone quiet exactly when four or more requests are unanswered.
- A work is listed under its second contact if it's due with two or more unanswered, or awaits a reply and they were asked last. Any other is under its own contact.

**Requests**
- An officer's request is accepted exactly when:
  - it names some works, and all are open, in force and ones that the contact can be asked about; and
  - the number or address that the form sends as known is still the book's.
- No entry is given any other number or address.
- A request confirms nothing, changes no date and touches no other work.
- Each item in a request's draft ends with a full stop.

It's only tested that every work that a request names is then marked as asked, that a number that's changed and changed back counts as changed, and that the form only sends a new one once it has stopped a press and shown it.

**News and corrections**
- An officer's news of an open work in force is saved as they gave it, and is refused exactly if:
  - something has been logged about the work, or its notice has been corrected, since they saw it;
  - it's credited to someone who isn't one of the work's contacts, or to nobody where there are two;
  - a new date has passed, or is already expected; or
  - a finish is in the future, is past the 30-day limit or has no evidence.
- A strike or a reopening is also refused if something has been logged about the work, or its notice has been corrected, since it was shown.
- Correcting an open work keeps its second contact, unless that's what is corrected. If the work is handed to them and no other is named, it has none.

**Withdrawals**
- A notice is ready exactly when it's in force, has works, and all of them are confirmed. An editor's withdrawal then goes through, unless their own confirmation or correction bars them, or the notice's log has changed since they saw it.
- A bulletin has just the notices that were withdrawn from its first day to its last, both included. It's refused only if the first is after the last.

**The office's day**
- The day on a signature is the one that the given time zone shows at that moment, and no finish is dated after it.

That each change uses the office's zone is only tested. That the zone is within a day of UTC is checked on every call.

**What a reader can't learn**
- Whatever a reader looks up, they get the same answer or refusal whatever a contact's phone number, email address and notes are, and wherever requests went. A contact's log does tell them when one of those details was corrected.
- Where requests went makes no difference to anyone's counts, checks or piles.
- Only one function can give out those details or where a request went, and it gives a reader nothing.

The first two cover the queries in src/privacy.stet, which are all that read the book today. They say nothing of timing. It's only tested that saving a change never gives those details away, or copies them to where readers can see.

## What's only tested
Everything else is only tested. That includes all that the page shows, who may sign in and manage people, lost replies, crashes, restores, and people acting at once. That no invitation waits on a sender who has been disabled or demoted isn't proved, but it's checked on every change.

Several of the proved rules also rest on these jobs, which are only tested:
- **Getting from the book to the screen, and back.** That covers handing each function the right works, listing, grouping and counting its answers with none left out or repeated, and passing on what a form was given. So the lists, the totals, a contact's all-time record, a bulletin's lines, the corrections shown with a ready notice and the address shown with a request are only tested. So is that a request names the contact who was really picked, and that a form keeps to the work as it was shown until a press has been stopped.
- **Reading the log.** That covers its order, who was asked last, and counting unanswered requests. Several on one day count as one. The proofs tell that a screen is out of date by how many entries it had. A restored book can have as many, and telling that apart by its newest entry is only tested.
- **What the words mean.** That covers how the four roles rank, and which characters count as invisible.
- **That other fair changes go through,** such as entering a notice or reopening a work.

## Limits
- **The book goes by accounts, and not by people.** An admin could invite themselves under a second address, as you did above, and withdraw a notice on their own confirmation. Two accounts can also have the same name, and the log shows only names.
- **It can't know whether a confirmation is true,** or whether the server's clock is right.
- **A wrong finish date isn't always caught.** A finish is refused if it's more than 30 days before both today and the notice's issue date, as that was typed. A wrong date within that limit can still turn missed dates into kept ones, until someone reopens the work.
- **A corrected notice may no longer match its works.** The editor is shown the corrections since a confirmation, but a correction that's saved before the first confirmation bars nobody. An officer whose form was already open is shown it and stopped once, and it's for them to judge whether their evidence still applies.
- **A work that was entered for the wrong contact can't be fully mended.** The way to mend it is a handover, and the book can't tell that from a real one. So any date that has passed or been replaced by then stays with the wrong contact for good.
- **The book can't know what was really dialed or typed.** A request by phone or email is logged with the number or address that the book had at that moment.
- **Readers see names and the notes in a notice's log.** A number that someone types in one of those is shown to them, and the log keeps it.
- **Removing an admin doesn't remove everyone whom they invited.** Disabling or demoting them cancels their invitations that are still waiting, but anyone who has joined stays, so look through People. Invitations from before the book kept senders stay too. People shows those with no sender: cancel them there, or send them again.
- **The proofs take Stet's store and sign-in on trust.** They say nothing of a call that panics, which saves nothing.

## Working on it
`stet test` runs the tests, and `stet test --scripts` also runs the scripts in test/. `stet run --watch` takes the same settings as above, follows your edits, and serves the app at http://127.0.0.1:8081. The tests and `--watch` need Node 22.15 or later, and some tests need Chromium.

### The program
- src/book/ has the works, the schedule, the count of unanswered requests and the test for a withdrawal, as plain functions. Start there.
- src/state.stet has the tables and lists their rules, and src/rules.stet says what each rule means.
- src/access.stet says who may do what. src/privacy.stet has the proofs of what a reader can't learn, and that where a request went moves no check.
- src/versions.stet says what makes a screen out of date.
- src/routes.stet lists the files of queries and mutations, and site/src/app.stet the screens. share/ has the words that both the server and the page use.
- site/src/open_form.stet holds whichever form about a work is open. followed_work.stet keeps that work up to date, and stop_once.stet lets the press after a stopped one go through.

The page uses Stet's look, data tables, dialogs, tabs, menus, toasts, tooltips and combobox. It leaves out `relative_time`, since the book counts the office's calendar days and not hours; `MultiSelect`, since a request is about a few works that all start ticked; and `shortcuts` and `panes`, since there are few commands and nothing to resize.

### The tests
- A .tests file beside a module tests that module and its screen. src/features/ has a file for each subject that spans several modules, such as handovers or restores. Its first_notice.tests follows the example above.
- src/rules.tests breaks each rule on purpose, and src/model.tests compares the server with a plain model over generated weeks of work.
- src/helpers/ has what the tests share, and AGENTS.md says what's in each file. Its busy_office.tests fills a book for pictures: in `stet eval src/main.stet`, try `busy_office().officer.open_tab("/").screenshot("round")`.
- test/full_book.py runs the built server with 2,000 notices in force, 30 requests on each work and the longest searches.
- Each test/older_book_*.py opens a book that an earlier release saved. They're numbered in order, by the last file in saved/ at the time.

## Putting it online
Stet's pages are experimental.

For a hosting service, run `stet release --verify --target x86_64-linux-gnu` and then `stet deploy docker`, which adds a Dockerfile and out/backup. Ship everything in out/, and give it these settings. `stet doc DEPLOY BACKUPS` has the rest.
- TZ is the office's time zone, such as Europe/London, which decides when a date has passed. Without it, that's the machine's zone, or UTC.
- HOST=0.0.0.0 serves other machines, and PORT is 8080 by default. HOSTS lists the names that people call it by, separated by commas, such as notes.example.com or a router's nas.lan or nas.fritz.box. The server refuses any other, apart from an address or a local name such as localhost.
- STET_BEHIND_PROXY=https says that a proxy in front of it handles TLS. With no proxy, as on a local network, set it to `none`. Passwords and cookies then travel unencrypted.
- DATA is the folder that it saves in, which has to be on a disk that lasts. After the first start, set DATA_THERE=1, so that it won't start empty if that disk is missing. Back it up with `out/backup --from FOLDER --to NEW_FOLDER`, and never with cp.
- ADMIN_EMAIL and ADMIN_PASSWORD add an admin. Use an address that's yours, since its mail can reset the password. The server also starts with no settings at all, but nobody can sign in until there's an admin. If no admin can sign in, a new address adds another, under the first name that's free among “Admin”, “Admin 2” and so on. Any admin can demote or disable the others.
- SMTP is the mail relay's HOST:PORT, and SMTP_LOGIN is user:password@HOST if it needs a login. MAIL_FROM is the sender's address, and SITE_URL is where a mail's links lead.
