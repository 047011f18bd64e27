# Notes

There are no open questions. README.md has the limits that the owner has decided to let stand.

## Rules that always hold
### Who may see and do what
- Only people whom a coordinator has invited can sign in. A visitor sees nothing.
- Everyone who is signed in sees every form, can add questions to a draft, and can download a released form. Nobody can download a draft.
- Each account has one role. Only a coordinator sees email addresses, invites people, gives roles and disables accounts.
- Only its author can edit or remove a question, whatever anyone's role. Nobody can put a question under someone else's account, except that a coordinator can hand over a leaver's.
- Only a data protection officer approves a question or sends it back, and never their own.
- Only a coordinator starts, renames, discards or releases a form, or moves someone else's question.
- No answer is kept from any household. The app holds only the questions.

### Releases
- A form can't be released unless every route to a sensitive question passes through a yes to a consent question that it names, with no refusal of any consent question after that yes. A consent question has an answer that gives consent, and one that doesn't.
- A form can't be released until every sensitive question and every consent question is approved. Nor can it with no questions, or with a skip that leads nowhere.
- A released form never changes. It keeps its coordinator's, authors' and officers' names as they were at release.

### Approvals
- An edit cancels that question's approval, and no other's. Nothing else puts a question back to waiting.
- A question that has needed approval always needs it, so taking off its mark doesn't get it past the officer.
- Once an officer has sent back one of an author's questions in a draft, whatever that author adds or edits in that draft needs approval, marked or not.
- The officer is shown every change to a question since it was last decided on, each with the answer that it belongs to.

### The stop before a sign-off
- Nobody approves or releases something that has changed since they saw it.
- Nobody releases a form that someone else has changed since they opened it, or decides on a question that has changed while their queue was open, without being stopped once. That's so however long they wait, whatever else they do there, and whatever becomes of their session or connection.

### Removals
- A removal changes no answer but those that skipped to the removed question, which keep their words and codes. A carried skip leads to a later question or ends the interview, and is saved with the removal or not at all.

### Versions and history
- A form keeps its version number, and the form that it follows.
- Every change to a form raises its revision, and is in its history, which nobody can alter.

### Tablets
- Whatever a family answers, the downloaded form asks just the questions that the released form does, in the same order. It shows nothing after an unanswered question.
- A released form's download is the same every time, byte for byte.
- No two questions in a form share a column name, and no two answers of a question share a code.
- No released column name passes to another question in a later version, nor a code to another answer of its question. Versions that were saved before there were names needn't match each other.

## Other rules
### Writing questions
- Each question names the team that's asking, and has its author's estimate of its time. An interview's length is the sum of those.
- A question's answers have to differ by more than capitals, outer spaces or how an accent was typed. Team names that differ only so are one team.
- A title, question or answer can't be written with a character that XML can't carry: U+FFFE, U+FFFF, or one below a space other than a tab or a line break. One that's already saved doesn't stop edits to other words, and is downloaded as U+FFFD.
- Saving a question or a form's details unchanged isn't an edit. Changing its column name or the consents that it names is one. So is changing a "Gives consent" tick, even if the question is then saved as a kind that hides it.
- A question that's removed and written again is a new one, with no review behind it, and no question names it.

### Consent
- A sensitive question can name any consent questions before it, whoever wrote them, and a yes to any one is enough. It can be saved and approved naming none, but every route to it is then a bypass. Saving it as another kind drops them.
- A named question that's removed, unmarked or moved after the sensitive one covers nothing, though it stays named until the author drops it.
- Refusing even a narrow consent, such as for a photo, rules out the sensitive questions after it, until there's a yes to one that they name.
- Each bypass in Routes names the last answer on it that refuses any consent, or skips over one that covers the question, with that answer's author. If no consent covers it, it names the sensitive question's author.

### Skips, moves and removals
- Skips only go forward, so a move that would turn one backward is refused.
- Removing a question carries its author's own skips to it on to the question that followed it, wherever its answers led, or ends the interview if it was the last. They're ordinary skips from then on. Each question that's carried counts as edited by the remover, and has a line in the history after the removal's.
- The confirmation of a removal says whose skips will be carried and where to, and which of those questions will need approval. If what would be carried changes while it's open, nothing is removed.
- A broken skip stays so until its author mends it, whatever else is removed. Until then, routes and times count it as going to the next question.

### Approvals
- The officer doesn't sign off a whole form, so an unmarked question is ordinarily released without approval. They can send back any question but their own, even one that's approved or unmarked, and it then holds up the release until an officer approves it.
- A send-back counts against whoever is the question's author at the time, even if the question is then approved or removed. It doesn't affect their untouched questions.
- An approval stays if the question is moved or handed over, or if its officer leaves or changes role.
- The queue shows each sensitive question's consents in full, and each consent's questions. After three consents, or ten questions, the rest open with a button.
- If any answer has changed, the officer sees each on a line of its own, with its code, its skip and whether it gives consent, whichever way its script runs. It's marked as added, removed or changed, and a changed one shows what it was. Removed answers come first, and one that's written again is a removed one and an added one. A changed column name is shown beside the old one.

### The stop before a sign-off
- After a stop, the next press goes through if nothing more has changed. A stop on one question counts for both Approve and Send back, and for no other question.
- A form is open on any of its screens. A reload opens it afresh, and so does leaving it and coming back, or going to another version. Signing in again at the same address doesn't, even if the page has reloaded as a visitor's.
- A person's own changes on that page don't stop them. One from another tab may.
- An edit, a carried skip, a handover or another officer's decision changes a question. Adding it or moving it doesn't.
- A change that came while the queue was open still stops a decision after a look at the form's other screens. One that came during that look doesn't.

### Column names and codes
- A column name is a letter from a to z, then up to 31 such letters, digits or underscores, and isn't `meta`. Left blank, it stays as it was, and a new question gets the first of q1, q2 and so on that isn't taken.
- A name is taken if another question has it in this form, or had it when an earlier version was released, and the refusal says which. One that a question only had in a draft isn't taken.
- Nobody chooses codes. A new question's answers are coded 1, 2 and so on, and a new answer gets the next above any that its question has had, even in a draft. A discarded draft's don't count, since it never went to the field, so one of those may be given again.
- Moves, handovers and next versions keep names and codes. The editor shows both, though a new answer has no code until it's saved.
- A download has one id for all of a form's versions. Each question is a required single choice, and a consent question has the hint "Read this out in full".

### Versions and history
- A released form can have one next version. That's a draft with the same questions and authors, and no approvals.
- A draft can only be discarded if all its questions are the coordinator's own. Its history goes with it.
- The history and drafts show people's current names.
- The history shows up to 1,000 lines at a time, or fewer if they're long, and its search covers only those.

### Screens
- On a phone, all six tabs are in sight, and the diagram comes before its cards.

### Forms that older builds saved
- If a form is from before questions named their consents, each sensitive question names every consent question that was before it.
- If it's from before column names, its questions can keep the names that they were given then. Any new name or code avoids those of every earlier version.
- Neither upgrade cancels an approval, and the officer isn't shown either as a change. An answer that was removed before there were codes is shown with none, or with the one that it has in the version before.
- An old question with two answers the same can't be saved again until they differ, and its skips aren't carried.
- A send-back that was saved before forms remembered them doesn't count against its author.
- A form that was released before names were kept shows people's current ones.
