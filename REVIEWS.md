# Reviews

## 9 January 2027, at 6d4318e
One bug, and some gaps for the owner to decide. I found no way to withdraw a notice with an unconfirmed work or on one's own confirmation, to lose a saved change, or to show a reader a number or an address from a contact's details.

### Bug: To chase drafts a mail to an old address, and the log then gives the new one
- **Input.** Dredging is due under Morag, whose address is old@harbour.example. On To chase, Ann presses “Ask for news”. Bo corrects the address to new@port.example. Some time later, Ann presses “Open in my mail” and then “Log that I asked”.
- **Right answer.** The link goes to new@port.example, or Ann is told that the address has changed. The entry is there to show which requests could have reached Morag, so the book's own link and its entry should agree. They do if the same form is opened from Morag's page.
- **What it did.** The link was still `mailto:old@harbour.example` ten minutes after the correction, though the card behind the form showed the new address. The entry read “Asked Morag by email, at new@port.example”, with no warning. So a mail to the dead mailbox is on record, for good, as one that she ignored. Seen in a scene, and in Chromium against the built server.

### For the owner to decide
Each of these happened when I tried it. None breaks a rule as it's written, and most look deliberate. The worst come first.
1. **Should news be stopped once if the notice was corrected while its form was open?** Ann types a finish for Dredging, under 12 Oban Bay. Ed, an editor, corrects the notice to 13 Mull. Ann's form shows nothing of that, and her first press is logged. The correction is now older than the confirmation, so it's not shown with the ready notice, and Ed withdraws it himself. The bulletin lists 13 Mull, on evidence about Oban.
2. **Should two colleagues be able to have the same name?** An admin can invite a second “cy” under another address, as an editor. The log shows only names, so it can't tell them apart. README.md already says that an admin with two accounts can be their own second person.
3. **Should a request be stopped once if things changed while its form was open?** Ann opens it, and Bo logs Morag's new date. Ann's draft still says “no finish date given”, and her request leaves the work with one unanswered. And if Bo corrects the number after Ann has dialed it but before she logs the call, the entry has the new one, as the ticket asks.
4. **Should news on the wrong work be undoable?** “No change” on a work with four unanswered requests takes it off Gone quiet and puts off its check for 16 days, and can't be struck out. Striking out a mistaken date makes the work due, but the count stays cleared and the card still quotes the mistaken note.
5. **Should a check be due if the work was last heard of in the future?** News that's logged while the server's clock is a year fast leaves “Next check 16 Mar 2028” and “Last heard -365 days ago” once the clock is put right. Nobody is told to chase it for a year.
6. **Should one officer be able to loosen the 30-day limit?** Ann corrects the issue date to a year earlier, and confirms a finish on 26 March 2026. Morag's missed date becomes a kept one, and her interval goes back to 16 days.
7. **Should a date be able to count as missed twice?** 20 March is put back to the 25th, brought forward to the 20th again, and passes. That's two missed dates, both 20 March, and a 4-day interval.
8. **Should a work that was entered for the wrong contact be mendable?** If its date has passed before the handover, that contact keeps the miss, and the shorter interval until the notice is withdrawn.
9. **Should the note boxes say that readers see them?** A number that's typed in a request's note reaches readers, and stays in the log.

### What I tried
- **In scenes:** a colleague's change under the forms for news, requests and a work's correction, and under the withdrawal's question; midnight, the Back button and an ended session with a form open; double presses, lost replies and no network; a contact who is typed but not picked; a demotion with the page open; inviting or removing someone who has joined; odd addresses and bulletin days; a restart with the clock set back; and 300 random steps.
- **In Chromium, against the built server:** typing dates by keyboard, clearing a second contact, two contacts with the same name, and 2,000 notices under one contact, half of them ready. The slowest screen took 6 s.
- **On the built server:** a stranger and a reader, a repeated request, 100 withdrawals racing with reopenings, odd numbers and addresses, and the years 0 and 9999. The register's pages gave each of 4,691 notices once, in five orders. All 2,677 acknowledged saves outlasted `kill -9`. It refused to start on a journal that was cut short, a folder in use or a misspelled TZ, and ran on a linked folder.

## 9 January 2027, again, at 5fc9676
Two small bugs, and five more gaps for the owner to decide. Neither bug saves anything wrong. The code is as it was for the review above, so that bug and those gaps still stand. This one looked where it didn't: accounts and mail, restoring a backup, a full disk, and a book with years of history.

### Bug: an open news form panics when the book is restored from a backup
- **Input.** Ann is signed in, and the book has Dredging. Stop the server, copy its data folder, and start it again. Ann logs a request about Dredging, opens “Log news” and types a note. Stop the server, and start it on the copy. Ann presses “Log it” a few times.
- **Right answer.** The form shows the work as it now is, and her news is stopped once and then logged. NOTES.md says that the form stays open with all that was entered, and that the next press logs it if the work is still open.
- **What it did.** The page panicked with “range out of bounds”, and showed “Something went wrong.” The form still said “1 unanswered request”, which the book no longer had. Five presses in a row were refused with “this has changed … try again”. Canceling and opening it again got her out, without her note. Seen in Chromium against the built server, on To chase and on the notice's page.

### Bug: a contact who is added after a search isn't picked
- **Input.** In “Add a work”, Ann types “Priya Raman” under “Who answers for it?”, and gets “No matches”. That covers the “New contact” button, so she leaves the box and then presses it. She adds Priya Raman of Seabed Surveys, and presses “Add work”.
- **Right answer.** The work is added for Priya. That's what happens if the box was empty or had another contact, and searching first is how an officer learns that she needs a new one.
- **What it did.** The contact was added, but the box kept the search's text, and the form refused it with “Choose one of the options.” She has to pick Priya from the list by hand. The same goes for the second contact's box, and for both in “Correct or hand over”. Seen in a scene, and in Chromium against the built server.

### For the owner to decide
Each of these happened when I tried it, and none breaks a rule as it's written. The worst come first.
1. **Should a withdrawal be mendable?** If the dredger turns out to be still there, the notice can't be reopened, and its number is refused as “in the book already”. The book can only chase it under another number.
2. **Should a notice that was entered by mistake stay out of the bulletin?** Ann enters 21, which was never issued. The only way to clear it is to add a work, confirm it and have the notice withdrawn. The bulletin's copy then has “21 Oban Bay: withdrawn 1 Mar 2027”, like any other.
3. **Should disabling an admin cancel the invitations that they sent?** An admin invites a second address as an admin, and is then disabled. The link still works, and signs in an admin who can manage people. People doesn't say who invited whom.
4. **Should news ask who gave it, if the work was handed over while its form was open?** Morag puts 10 March back to the 20th. While Ann types that, Bo hands the work to Iain. She's shown the handover and stopped once, but the form now asks “What does Iain say?”, and her next press gives Iain the missed date and Morag none. News of a work with two contacts can't change hands in this way.
5. **Should more look-alikes be caught?** “12-A” was accepted beside the same number with an en dash and with a no-break hyphen, as pasting from a bulletin could give. A lone blank Braille cell (U+2800) was accepted as a finish's evidence.

### What I tried
- **Accounts and mail, on the built server with a stand-in relay:** a relay that defers or refuses, and a restart or `kill -9` with a mail waiting (it went five minutes later); links that were canceled, replaced or older than a change of password; two admins demoting each other at once, 150 times; ADMIN_EMAIL set to the address of someone invited or disabled; and a reader replaying an officer's call. I didn't try a relay with TLS or a login, or `out/backup`.
- **Size and storage, on the built server:** 20,000 withdrawn notices, and one notice with 500 works and 50,000 requests. No query that I timed took over 0.3 s. With a limit on file size in place of a full disk, the next save was refused, and all 817 before it outlasted a restart.
- **In Chromium:** half-typed dates and two-digit years, markup and odd white space in texts, saving a form with no change, odd addresses in the address bar, ten windows at once, Back and a reader's sign-in after an officer signs out, signing in with no scripts, and a browser in another language and time zone.
- **In scenes:** a Gone quiet of 2,000 works and its order, midnight on the day that summer time begins, the end of a 30-day sign-in, being disabled with a page open, a colleague's request under the strike's question, changing tabs or opening a work's correction with no network, and changing a form after a lost reply.
