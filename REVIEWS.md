# Reviews

## 9 January 2027, at 6d4318e
One bug, and some gaps for the owner to decide. I found no way to withdraw a notice with an unconfirmed work or on one's own confirmation, to lose a saved change, or to show a reader a number or an address from a contact's details.

### Bug: To chase drafts a mail to an old address, and the log then gives the new one
- **Input.** Dredging is due under Morag, whose address is old@harbour.example. On To chase, Ann presses “Ask for news”. Bo corrects the address to new@port.example. Some time later, Ann presses “Open in my mail” and then “Log that I asked”.
- **Right answer.** The link goes to new@port.example, or Ann is told that the address has changed. The entry is there to show which requests could have reached Morag, so the book's own link and its entry should agree. They do if the same form is opened from Morag's page.
- **What it did.** The link was still `mailto:old@harbour.example` ten minutes after the correction, though the card behind the form showed the new address. The entry read “Asked Morag by email, at new@port.example”, with no warning. So a mail to the dead mailbox is on record, for good, as one that she ignored. Seen in a scene, and in Chromium against the built server.

### For the owner to decide
Each of these happened when I tried it. None breaks a rule as it's written, and most look deliberate. The worst come first.
1. **Should news be stopped once if the notice was corrected while its form was open?** Ann types a finish for Dredging, under 12 Oban Bay. Ed, an editor, corrects the notice to 13 Mull. Ann's form shows nothing of that, and her first press is logged. The correction is now older than the confirmation, so it's not shown with the ready notice, and Ed withdraws it himself. The bulletin lists 13 Mull, on evidence about Oban.
2. **Should two colleagues be able to have the same name?** An admin can invite a second “cy” under another address, as an editor. The log shows only names, so it can't tell them apart. README.md already says that an admin with two accounts can be their own second person.
3. **Should a request be stopped once if things changed while its form was open?** Ann opens it, and Bo logs Morag's new date. Ann's draft still says “no finish date given”, and her request leaves the work with one unanswered. And if Bo corrects the number after Ann has dialed it but before she logs the call, the entry has the new one, as the ticket asks.
4. **Should news on the wrong work be undoable?** “No change” on a work with four unanswered requests takes it off Gone quiet and puts off its check for 16 days, and can't be struck out. Striking out a mistaken date makes the work due, but the count stays cleared and the card still quotes the mistaken note.
5. **Should a check be due if the work was last heard of in the future?** News that's logged while the server's clock is a year fast leaves “Next check 16 Mar 2028” and “Last heard -365 days ago” once the clock is put right. Nobody is told to chase it for a year.
6. **Should one officer be able to loosen the 30-day limit?** Ann corrects the issue date to a year earlier, and confirms a finish on 26 March 2026. Morag's missed date becomes a kept one, and her interval goes back to 16 days.
7. **Should a date be able to count as missed twice?** 20 March is put back to the 25th, brought forward to the 20th again, and passes. That's two missed dates, both 20 March, and a 4-day interval.
8. **Should a work that was entered for the wrong contact be mendable?** If its date has passed before the handover, that contact keeps the miss, and the shorter interval until the notice is withdrawn.
9. **Should the note boxes say that readers see them?** A number that's typed in a request's note reaches readers, and stays in the log.

### What I tried
- **In scenes:** a colleague's change under the forms for news, requests and a work's correction, and under the withdrawal's question; midnight, the Back button and an ended session with a form open; double presses, lost replies and no network; a contact who is typed but not picked; a demotion with the page open; inviting or removing someone who has joined; odd addresses and bulletin days; a restart with the clock set back; and 300 random steps.
- **In Chromium, against the built server:** typing dates by keyboard, clearing a second contact, two contacts with the same name, and 2,000 notices under one contact, half of them ready. The slowest screen took 6 s.
- **On the built server:** a stranger and a reader, a repeated request, 100 withdrawals racing with reopenings, odd numbers and addresses, and the years 0 and 9999. The register's pages gave each of 4,691 notices once, in five orders. All 2,677 acknowledged saves outlasted `kill -9`. It refused to start on a journal that was cut short, a folder in use or a misspelled TZ, and ran on a linked folder.
