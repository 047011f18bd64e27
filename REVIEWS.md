# Reviews

## 2027-01-09, at 72f1cde
Three bugs, and none is in carrying skips. The first two were seen in scenes, which run the real page and server on a simulated clock and network. The third was seen on the built server.

### Bugs, worst first
**1. After ten minutes, a question that was reworded unseen is released or approved with no warning.**
- Input, for a release: Ann has written "Is your roof sound?", unmarked, and the coordinator has written a second question. The coordinator reads Questions and goes to Release. Ann rewords hers to "Is anyone here HIV positive?". Eleven minutes later, with no reload, the coordinator goes to Questions, removes their own question, goes back to Release, and presses Release form and Release it.
- Input, for an approval: the officer has Approvals open on three of Ann's questions. Ann rewords Q3 from "Is anyone ill?" to "Who here has HIV?". Eleven minutes later the officer presses Approve Q2, and then Approve Q3.
- Right answer: the last press is stopped once. NOTES.md says that Release is stopped "if someone else has changed the form since the coordinator opened it", and Approve and Send back "if the question has changed while the queue was open". It gives no time limit.
- What it did: the form was released for good with the HIV question in it, and Q3 was approved, each at the first press and with no message. Send back Q3 went through too. The new words were on Questions and in the queue, but nothing pointed to them. All three are stopped if the wait is nine minutes, or if the removal or the approval of Q2 is left out.

**2. Someone else's edit doesn't stop a release if it's made while the coordinator's own save is on its way.**
- Input: Ann has written "Roof?", unmarked. The coordinator has Release open, changes the form's title, and presses Save on a connection that takes five seconds (`:late_request(5s)`). Two seconds later Ann rewords her question to "HIV?". Once the title is saved, the coordinator presses Release form and Release it.
- Right answer: it's stopped once, by the same rule, and since "Nobody approves or releases something that has changed since they saw it".
- What it did: it released "HIV?" with no message, though no screen of the coordinator's had ever shown those words. It did the same when the save's reply was lost, when Save was pressed offline and Ann's edit came ten seconds later, and when her edit came a second before Save, just after a restart. On a good connection, an edit 100 ms before Save does stop it.

**3. A code that was only in a discarded draft is given again.** This one is minor, since a draft isn't meant for the field.
- Input: the coordinator releases a form with one Yes or No question of their own, starts version 2, and adds the answer "Maybe", which gets code 3. They discard that draft, start version 2 again, and add "Refused".
- Right answer: code 4. NOTES.md says of codes that "one that was only in a draft is never given again". The owner may prefer to exempt discarded drafts from that rule.
- What it did: "Refused" got code 3.

### For the owner to decide
These look deliberate. Each was tried, and could hurt someone.
- **Other people's skips aren't carried,** though the ticket asks for every skip (the first open question in NOTES.md). When Ann removes Water, Bo's skip to it breaks, and his list of forms shows nothing waiting for him. So teams that trim a shared form still mend by hand.
- **Carrying a sent-back question's skips returns it to the officer unmended.** Ann's Roof is sent back with a note, and she removes Water, which it skips to. Roof is then "Awaiting approval", and the note has gone from its card. The confirmation only says that it "will need approval". The note is still in Approvals.
- **A skip can break without the confirmation saying so.** If Bo points a skip at Water while Ann's confirmation is open, it doesn't mention his, and the removal goes ahead.
- **A sent-back question can be released unmarked.** After Ann's "HIV?" was sent back and removed, Bo wrote it again, and it was released with no consent or approval. Ann could do so herself in the next version.
- **Rewording a consent leaves the questions that name it approved.** "Health?" became "Photo?", and "HIV?" stayed approved. Only the consent goes back to the officer.
- **Retyping answers to change their order swaps their meanings in the results.** Yes and No were retyped as No and Yes in version 2, so code 1 meant Yes in one release and No in the next, with no warning.
- **A draft from before column names can be released with another question's name.** q1 was Roof in version 1, and Water in version 2.

### What else was tried, with nothing wrong
- 327 random removals by two authors, among moves, checked against a separate model of the answers and the number of history lines.
- Fourteen removals at once, a repeated one, lost and late requests, and removals by a stranger and by each role that isn't the author.
- The ticket's case 1 in Chromium, and case 7 on data that the build at 5f85f3a had saved.
- An open editor, and an unsaved draft, while that question's skip was carried. Removing a middle answer, and reloading.
- The largest form, with 249 consents that 249 sensitive questions each name, in four-byte letters. Carrying 498 questions' skips took 0.4 s and a restart 6 s. It was then approved, released and downloaded. Its screens weren't opened.
- Blank and look-alike words, markup and line breaks in a download, odd column names, the largest answer ids, inviting an address that's taken, and restarting with ADMIN_EMAIL set to someone who already has an account.

No real tablet was tried, nor filling the server's memory with history.
