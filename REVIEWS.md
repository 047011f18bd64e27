# Reviews

## 2027-01-09, at 72f1cde
Three bugs, and none is in carrying skips. The first two were seen in scenes, which run the real page and server on a simulated clock and network. The third was seen on the built server.

### Bugs, worst first
**1. After ten minutes, a question that was reworded unseen is released or approved with no warning.**
- Input, for a release: Ann has written "Is your roof sound?", unmarked, and the coordinator has written a second question. The coordinator reads Questions and goes to Release. Ann rewords hers to "Is anyone here HIV positive?". Eleven minutes later, with no reload, the coordinator goes to Questions, removes their own question, goes back to Release, and presses Release form and Release it.
- Input, for an approval: the officer has Approvals open on three of Ann's questions. Ann rewords Q3 from "Is anyone ill?" to "Who here has HIV?". Eleven minutes later the officer presses Approve Q2, and then Approve Q3.
- Right answer: the last press is stopped once. NOTES.md says that Release is stopped "if someone else has changed the form since the coordinator opened it", and Approve and Send back "if the question has changed while the queue was open". It gives no time limit.
- What it did: the form was released for good with the HIV question in it, and Q3 was approved, each at the first press and with no message. Send back Q3 went through too. The new words were on Questions and in the queue, but nothing pointed to them. All three are stopped if the wait is nine minutes, or if the removal or the approval of Q2 is left out.

**2. Someone else's edit doesn't stop a release if it's made while the coordinator's own save is on its way.**
- Input: Ann has written "Roof?", unmarked. The coordinator has Release open, changes the form's title, and presses Save on a connection that takes five seconds (`:late_request(5s)`). Two seconds later Ann rewords her question to "HIV?". Once the title is saved, the coordinator presses Release form and Release it.
- Right answer: it's stopped once, by the same rule, and since "Nobody approves or releases something that has changed since they saw it".
- What it did: it released "HIV?" with no message, though no screen of the coordinator's had ever shown those words. It did the same when the save's reply was lost, when Save was pressed offline and Ann's edit came ten seconds later, and when her edit came a second before Save, just after a restart. On a good connection, an edit 100 ms before Save does stop it.

**3. A code that was only in a discarded draft is given again.** This one is minor, since a draft isn't meant for the field.
- Input: the coordinator releases a form with one Yes or No question of their own, starts version 2, and adds the answer "Maybe", which gets code 3. They discard that draft, start version 2 again, and add "Refused".
- Right answer: code 4. NOTES.md says of codes that "one that was only in a draft is never given again". The owner may prefer to exempt discarded drafts from that rule.
- What it did: "Refused" got code 3.

### For the owner to decide
These look deliberate. Each was tried, and could hurt someone.
- **Other people's skips aren't carried,** though the ticket asks for every skip (the first open question in NOTES.md). When Ann removes Water, Bo's skip to it breaks, and his list of forms shows nothing waiting for him. So teams that trim a shared form still mend by hand.
- **Carrying a sent-back question's skips returns it to the officer unmended.** Ann's Roof is sent back with a note, and she removes Water, which it skips to. Roof is then "Awaiting approval", and the note has gone from its card. The confirmation only says that it "will need approval". The note is still in Approvals.
- **A skip can break without the confirmation saying so.** If Bo points a skip at Water while Ann's confirmation is open, it doesn't mention his, and the removal goes ahead.
- **A sent-back question can be released unmarked.** After Ann's "HIV?" was sent back and removed, Bo wrote it again, and it was released with no consent or approval. Ann could do so herself in the next version.
- **Rewording a consent leaves the questions that name it approved.** "Health?" became "Photo?", and "HIV?" stayed approved. Only the consent goes back to the officer.
- **Retyping answers to change their order swaps their meanings in the results.** Yes and No were retyped as No and Yes in version 2, so code 1 meant Yes in one release and No in the next, with no warning.
- **A draft from before column names can be released with another question's name.** q1 was Roof in version 1, and Water in version 2.

### What else was tried, with nothing wrong
- 327 random removals by two authors, among moves, checked against a separate model of the answers and the number of history lines.
- Fourteen removals at once, a repeated one, lost and late requests, and removals by a stranger and by each role that isn't the author.
- The ticket's case 1 in Chromium, and case 7 on data that the build at 5f85f3a had saved.
- An open editor, and an unsaved draft, while that question's skip was carried. Removing a middle answer, and reloading.
- The largest form, with 249 consents that 249 sensitive questions each name, in four-byte letters. Carrying 498 questions' skips took 0.4 s and a restart 6 s. It was then approved, released and downloaded. Its screens weren't opened.
- Blank and look-alike words, markup and line breaks in a download, odd column names, the largest answer ids, inviting an address that's taken, and restarting with ADMIN_EMAIL set to someone who already has an account.

No real tablet was tried, nor filling the server's memory with history.

## 2027-01-09, a second review, at f1ad15a
This looked where the first didn't: sessions and accounts, the editor, what the officer is told has changed, and the screens in a real browser. It found four more bugs, of which only the first is serious. The code hasn't changed since the first review, so its three stand too.

### Bugs, worst first
**1. After signing in again, a question that was reworded meanwhile is released or approved with no warning.** It needs no long wait and no slow connection, unlike the first review's two. It was seen in Chromium on the built server, and in scenes.
- Input, for a release: Ann has written "Is your roof sound?", unmarked. The coordinator reads Questions and goes to Release. They change their password on another device, so this tab says "Your session has ended". Ann rewords her question to "Is anyone here HIV positive?". The coordinator signs in on that dialog, which doesn't reload the page, and presses Release form and Release it.
- Input, for an approval: the same, but the question is sensitive, and it's the officer who has Approvals open, signs in again and presses Approve Q1.
- Right answer: the press is stopped once. NOTES.md says "Nobody approves or releases something that has changed since they saw it", and only a reload counts as opening a form afresh.
- What it did: it released the HIV question for good, at the first press and with no message, though no screen of the coordinator's had shown those words. It approved it likewise, with the new words in the queue and nothing pointing to them. In scenes, a release also went through after a session ran out at its 30 days, and an approval after the officer was disabled and enabled. Both presses are stopped if the session doesn't end, and a release is if the edit reached the page before it ended.

**2. The officer is told "No changes" of a question whose answers have changed.** Seen in Chromium.
- Input: Ann's sensitive "Who threatened you?" has the answers "Police", "Army / Militia" and "Nobody", and is approved. She edits the first two to "Police / Army" and "Militia". The officer opens Approvals.
- Right answer: both answers are marked as changed. Codes 1 and 2 now mean something else.
- What it did: "Changes since it was last approved: No changes", and then "Answers: Police / Army / Militia / Nobody", with nothing marked. The card above had the new answers. In a scene it also said "No changes" after Yes and No were removed and written again, which took their codes from 1 and 2 to 3 and 4.

**3. With Arabic answers, the officer's list of changes puts a skip on the wrong answer.** Seen in Chromium.
- Input: Ann's approved question has the answers نعم (yes) and لا (no). She changes the second to end the interview. The officer opens Approvals.
- Right answer: the new "→ End the interview" is beside the no.
- What it did: from left to right it drew "Answers:", the no, a slash, the yes, and then the highlighted arrow. So it reads as if the yes ends the interview. The card above it and the paper copy are right.

**4. A tick that can't be seen cancels an approval.** This one is minor, and was seen in a scene.
- Input: Ann opens her approved sensitive question, chooses Consent, clicks "Gives consent" on an answer, goes back to Sensitive, which hides that box, and saves.
- Right answer: it stays approved. Every field is as it was, and NOTES.md says that saving a question unchanged isn't an edit.
- What it did: the question went back to waiting, which holds up the release, and the officer was shown "No changes".

### For the owner to decide
These may be deliberate. Each was tried, and could hurt someone.
- **Anyone can take a colleague's name, and a release keeps it.** Ann renamed herself "bo", added a question, and changed back after the release. The released form names "bo" as its author for good, though its history says "ann". NOTES.md's "Nobody can put a question in someone else's name" holds of accounts, but not of the names that people see. Hand over also lists two people of one name with nothing to tell them apart.
- **A question that's removed by mistake from a next version loses its column for good.** Ann removed Water from version 2 and wrote it again, and `water_source` was refused as taken in version 1. The draft couldn't be discarded and begun again, since it had Bo's question. The confirmation doesn't warn of this, and the history shows only a removed question's wording.
- **One author can fill the server's memory quickly.** NOTES.md accepts that there's no quota, but gives no rate. A script that moved one question of the largest size made 27,000 moves in 30 s. Memory went from 25 MB to 630 MB, and the data folder to 819 MB. It was stopped there. That history can't be removed while the draft has their question, nor once it's released.
- **An officer approved their own words,** after the coordinator disabled them, handed their question to Ann and enabled them again, and the form was released. NOTES.md has this as decided.
- **A diagram with many skips opens with no question in sight.** On a phone, one question whose 20 answers lead to different places is enough, and only lines show until it's scrolled sideways. On a desktop, 500 questions of 30 answers left the first screenful of it blank.

### What else was tried, with nothing wrong
- All nine screens of forms of 500 questions, in Chromium, one with 30 answers each and one with 250 consents. Each opened in under 3 s, and a key in the editor took at most 0.35 s.
- The warning of a change, after the question was also renumbered, after a second edit, a hidden or offline tab, a restart, a cancelled confirmation, and a visit to the paper copy. A double click on Approve approves only one question.
- One question edited in two tabs, a reload during a save, and an unsaved edit through a release, a restart and someone else's sign-in. Seconds in Arabic digits. 150 random steps by each role, from each of six screens.
- Two coordinators demoting each other at once, 30 times. Invitations that were replaced, withdrawn, disabled or used twice. A disabled officer's open page, which was sent no more edits, and a restart with ADMIN_EMAIL set to a disabled coordinator.
- Killing the server while four callers added questions, which lost none that it had confirmed. It refuses to start on a data file that's cut short, a folder that's in use, or a missing one with DATA_THERE set.
- The paper copy in dark mode and in Arabic, the screens at a phone's width, a download through Chromium under an odd title, and a list of 1,000 forms.

No real tablet was tried, nor a backup, since this toolchain lacks the tool that `stet deploy docker` needs.
