# Is the Dredger Still There

A chart office's follow-up book. Officers enter each temporary notice and the works that it warns of, ask the harbor contacts for news, and log a new date or a confirmed finish. Each date that a contact misses halves the days between checks: 16, 8, 4, 2, 1. Once every work is confirmed finished, an editor who logged none of those confirmations withdraws the notice. NOTES.md has the roles and the rules.

When a work is handed over, its dates that have passed or been replaced stay with the outgoing contact, and one that's still to come goes with the work. A handover is also how to mend a work that was entered for the wrong contact, and the book can't tell the two apart. So any date that has passed or been replaced by then stays with the wrong contact for good.

    ADMIN_EMAIL=you@example.com ADMIN_PASSWORD=a-long-password stet run --watch

Sign in at http://127.0.0.1:8081, and invite your colleagues from People. With no mail settings, their links are printed in the terminal. The server also starts with no settings at all, but nobody can sign in until there's an admin. `stet test` runs the tests, and `stet prove` the proofs. The tests and `--watch` need Node 22.15 or later.

## What's proved
These are proved of every mutation, including any that's added later, and are also checked as each change is saved:
- A notice is only withdrawn by an editor or an admin, when it has works and every one is confirmed finished by some other account. After that, neither it nor its works change.
- A finish is only confirmed by an officer or above, in their own name, so no job or passing date can do it. A confirmed work only changes by losing its confirmation.
- A reader changes no contact, notice, work or log entry, and none of those is ever deleted.
- Each change to a notice or a work adds to that notice's log, in the name of whoever made it, and no entry is rewritten. A handover's entry names both contacts. What the other entries say is only tested.
- A date that was given stays on its work, unless whoever logged it strikes it out within an hour.
- A handover leaves with the outgoing contact each date that has been replaced or has passed, and no other. A date that has stayed with someone never moves to anyone else. That the day it goes by is the office's today is only tested.

These are proved of the functions that decide:
- The interval starts at 16 days, and each missed date halves it, down to one.
- A date is only kept if a finish is confirmed by then. Otherwise it's missed once it passes or is put back, and waiting never lowers the count. Picking out the works of notices in force, and passing a contact's count to the interval, is only tested.
- Each missed date is in exactly one contact's count, and a handover leaves everyone's count as it was. Finding the works for a contact's all-time record, and adding them up, is only tested.
- An unfinished work always has a next check, no more than an interval after it was last asked about, heard of or put in doubt. If its date was still to come then, the check is no later than the day after it. That the check is no earlier than it need be is only tested.
- A notice is ready exactly when it's in force, has works, and all of them are confirmed. An editor's withdrawal is then allowed unless they logged one of the confirmations. That an allowed withdrawal is saved is only tested.
- One function can look inside a contact's phone number, email address and notes, and it gives a reader nothing. That no reply gives them away is only tested.

The proofs go by accounts. An admin could invite themselves under a second address, and withdraw a notice on their own confirmation. Nor can the book know whether a confirmation is true.

## What's only tested
Everything else, which includes all that the page shows, the office's midnight, screens that are out of date, lost replies, crashes, and people acting at once. src/model.tests compares the server with a plain model over generated weeks of work, test/full_book.py runs the built server with 2,000 notices in force, and test/older_book.py opens a book that the first release saved.

## Finding your way
- src/book/ has the works, the schedule and the test for a withdrawal, as plain functions. Start there.
- src/state.stet has the tables and names their rules, and src/rules.stet says what each rule means. src/access.stet says who may do what.
- src/routes.stet lists the files of queries and mutations, and site/src/app.stet the screens.
- src/busy_office.tests fills a book, for pictures: in `stet eval src/main.stet`, try `busy_office().officer.open_tab("/").screenshot("round")`.

The page uses Stet's look, data tables, dialogs, tabs, menus, toasts, tooltips and combobox. It leaves out `relative_time`, since the book counts the office's calendar days and not hours; `MultiSelect`, since a request is about a few works that all start ticked; and `shortcuts` and `panes`, since there are few commands and nothing to resize.

## Putting it online
Stet's pages are experimental.

For a hosting service, run `stet release --verify --target x86_64-linux-gnu` and then `stet deploy docker`, which adds a Dockerfile and out/backup. Ship everything in out/, and give it these settings. `stet doc DEPLOY BACKUPS` has the rest.
- TZ is the office's time zone, such as Europe/London, which decides when a date has passed. Without it, that's the machine's zone, or UTC.
- HOST=0.0.0.0 serves other machines, and PORT is 8080 by default. HOSTS lists the names that people call it by, separated by commas, such as notes.example.com or a router's nas.lan or nas.fritz.box. The server refuses any other, apart from an address or a local name such as localhost.
- STET_BEHIND_PROXY=https says that a proxy in front of it handles TLS. With no proxy, as on a local network, set it to `none`. Passwords and cookies then travel unencrypted.
- DATA is the folder that it saves in, which has to be on a disk that lasts. After the first start, set DATA_THERE=1, so that it won't start empty if that disk is missing. Back it up with `out/backup --from FOLDER --to NEW_FOLDER`, and never with cp.
- ADMIN_EMAIL and ADMIN_PASSWORD add an admin. Use an address that's yours, since its mail can reset the password. If no admin can sign in, a new address adds another. Any admin can demote or disable the others.
- SMTP is the mail relay's HOST:PORT, and SMTP_LOGIN is user:password@HOST if it needs a login. MAIL_FROM is the sender's address, and SITE_URL is where a mail's links lead.
