# Notes

## Decided
The ticket on carrying skips is silent on these, and the owner has decided them.

- **A removal doesn't carry the skips in other people's questions,** since authors change only their own. Those break, for their authors to mend, and the confirmation says which.
- **A question doesn't keep its approval when its skips are carried.** That's an edit like any other, since the officer approved where its answers led. The confirmation says so.

Two reviews left these to the owner, who has decided that they stay. REVIEWS.md has an example of each.

- **Carrying a sent-back question's skips returns it to the officer unmended.** The note is still in Approvals.
- **A skip that someone adds while a removal's confirmation is open can break unmentioned.**
- **A question that was sent back can be written again unmarked, and released,** by a colleague or in the next version.
- **Rewording a consent leaves the questions that name it approved.**
- **Retyping answers to change their order swaps what their codes mean.**
- **A draft from before column names can be released with a name that was another question's.**
- **Anyone can take a colleague's name, and a release keeps it.**
- **A question that's removed from a next version can't get its column name back.**
- **A diagram with many skips may open with no question in sight,** until it's scrolled sideways.

The ticket on tablets is silent on these, and the owner has decided them.

- **A name that a question only had in a draft isn't taken.** An earlier version counts as it was released. Codes are stricter: one that was only in a draft isn't given again.
- **A code that was only in a discarded draft may be given again,** since that draft never went to the field.
- **An old character that the file can't carry doesn't stop other edits.** Only a title, question or answer whose own words are new or changed is refused for one.
- **Versions from before column names may disagree.** Each question may keep the name that the upgrade gave it. Any name or code that's given afterward avoids those of every earlier version.

The brief is silent on these, and the owner has decided them.

- **A later "no" takes back an earlier "yes",** whichever consent question it answers. So refusing a narrow consent, such as for a photo, also rules out the sensitive questions after it, until there's a yes to one that they name.
- **Consent questions need approval.** Their authors mark them, so any yes-or-no question could otherwise be made to count.
- **The officer doesn't sign off a whole form.** An unmarked question that hasn't been sent back is released without approval, unless its author had been sent back in that draft when they wrote it.
- **A move isn't an edit,** so the question's approval stays. The routes are checked again at release.
- **An unreachable question, or an interview that runs over its target, only warns.** The coordinator decides whether to release.
- **Coordinators are trusted with handovers.** Once someone's account is disabled, a coordinator can hand each of their questions to someone else, and can then enable them again. So an officer could approve words that they wrote. The history shows the handover.
- **Coordinators are trusted with roles.** Each account has one, so a coordinator isn't also the officer, but they could appoint a second account of their own.
- **There's no quota,** only the 500 questions in a form. One author's moves and edits can lengthen the history until the server's memory is full and it refuses changes, and a script can do that quickly. A coordinator can disable them.

## Rules that always hold
### Who may see and do what
- Only people whom a coordinator has invited can sign in. A visitor sees nothing.
- Everyone who is signed in sees every form, can add questions to a draft, and can download a released form. Nobody can download a draft.
- Only a coordinator sees email addresses, invites people, gives roles and disables accounts.
- Only its author can edit or remove a question. That goes for coordinators and officers too.
- Nobody can put a question in someone else's name, except that a coordinator can hand over a leaver's.
- Only a data protection officer approves a question or sends it back, and never their own.
- Only a coordinator starts, renames, discards or releases a form, or moves someone else's question.

### Forms
- A form can't be released unless every route to a sensitive question passes through a yes to a consent question that it names, with no refusal of any consent question after that yes.
- A form can't be released until every sensitive question and every consent question is approved.
- A form can't be released with no questions, or with a skip that leads nowhere.
- An edit cancels that question's approval, and no other's. Nothing else puts a question back to waiting.
- A removal changes no answer but those that skipped to the removed question, and those keep their words and codes.
- A carried skip always leads to a later question, or ends the interview.
- A removal and its carried skips are saved together or not at all.
- A consent question has an answer that gives consent, and one that doesn't.
- A question that has needed approval always needs it, so taking off its mark doesn't get it past the officer.
- Once an officer has sent back one of an author's questions in a draft, whatever that author adds or edits in that draft needs approval, marked or not. Nothing that they write there afterward is released unapproved.
- A released form never changes, nor do the names on it. It keeps its coordinator's, authors' and officers' as they were at release.
- Every change to a form is in its history, which nobody can alter.
- Nobody approves or releases something that has changed since they saw it. A form's revision goes up with each change.
- Nobody releases a form that someone else has changed since they opened it, or decides on a question that has changed while their queue was open, without being stopped once. That's so however long they wait, whatever else they do there, and whatever becomes of their session or connection.
- The officer is shown every change to a question since it was last decided on, each with the answer that it belongs to.
- A form keeps its version number, and the form that it follows.
- No answer is kept from any household. The app holds only the questions.

### Tablets
- Whatever a family answers, the downloaded form asks just the questions that the released form does, in the same order. It shows nothing after an unanswered question.
- A released form's download is the same every time, byte for byte.
- No two questions in a form share a column name, and no two answers of a question share a code.
- No released column name passes to another question in a later version, nor a code to another answer of its question. Versions that were saved before there were names needn't match each other.

## Other rules that you'd notice
- A question has 2 to 30 different answers, of which one is chosen. A form has at most 500 questions.
- A sensitive question's author names the consent questions that cover it, from those before it, whoever wrote them. A yes to any one is enough. It can be saved and approved naming none, but every route to it is then a bypass.
- Changing which consents a question names is an edit. Saving it as another kind drops them.
- A named question that's removed, unmarked or moved after the sensitive one covers nothing, though it stays named until the author drops it. Changing a consent question cancels only its own approval.
- The officer's queue shows each sensitive question's consents in full, and each consent's questions. After three consents, or ten questions, the rest open with a button.
- In a form that was saved before questions named their consents, each sensitive question names every consent question that was before it. The officer's earlier decisions count as having been on those.
- Skips only go forward, so a move that would turn one backward is refused.
- Removing a question carries its author's own skips to it on to the question that followed it, wherever its answers led. If it was the last, they end the interview. A carried skip is an ordinary one from then on.
- Carrying a question's skips is an edit by the remover. So it waits for approval again if it had been approved or sent back, or if its author has been sent back in that draft.
- Other people's skips to a removed question are left broken. So are those of an old question that has two answers the same, which can't be saved again until they differ.
- A broken skip stays so until its author mends it, whatever else is removed. Until then it's counted as going to the next question.
- The confirmation of a removal says whose skips will be carried and where to, which of those questions will need approval, and whose skips will break. If what would be carried changes while it's open, nothing is removed.
- The history has a line for a removal, and then one for each question whose skips were carried.
- An interview's length is the sum of its questions' times, which their authors estimate.
- Each question names the team that's asking. Names that differ only in capitals, outer spaces or how an accent was typed are one team. Answers are compared in the same way.
- Saving a question or a form's details unchanged isn't an edit. Changing a "Gives consent" tick is one, even if the question is then saved as a kind that hides it.
- After a release or a decision has been stopped, the next press goes through if nothing more has changed. A stop on one question counts for both Approve and Send back, and for no other question.
- A form is open on any of its screens. A reload opens it afresh, and so does leaving it and coming back. Signing in again at the same address doesn't, even if the page has reloaded as a visitor's.
- A coordinator's own changes on that page don't stop their release. One from another tab may.
- An edit, a carried skip, a handover or another officer's decision changes a question. Adding it or moving it doesn't.
- A change that came while the queue was open still stops a decision after a look at the form's other screens. One that came during that look doesn't.
- If any answer has changed, the officer sees each on a line of its own, with its code, its skip and whether it gives consent, whichever way its script runs. It's marked as added, removed or changed, and a changed one shows what it was. Removed answers come first. An answer that's written again is a removed one and an added one.
- An officer can send back any question but their own, even one that's approved or unmarked. It then holds up the release until an officer approves it.
- A question that's removed and written again is a new one, with no review behind it, and no question names it.
- A send-back counts against whoever is the question's author at the time, until the draft is released, even if the question is then approved or removed. It doesn't affect their untouched questions, other drafts or the next version. Send-backs that were saved before this rule don't count.
- An approval stays if its officer leaves or changes role, or if the question is handed over.
- History and drafts show people's current names, and so does a form that was released before names were kept.
- A released form can have one next version. That's a draft with the same questions and authors, and no approvals.
- The download is an ODK XForm, with one id for all of a form's versions. Each question is a required single choice, and a consent question has the hint "Read this out in full".
- A title, question or answer can't be written with a character that XML can't carry: U+FFFE, U+FFFF, or one below a space other than a tab or a line break. One that's already saved is downloaded as U+FFFD.
- A column name is a letter from a to z, then up to 31 such letters, digits or underscores, and isn't `meta`. Changing it is an edit, and the officer is shown both names.
- A name is taken if another question has it in this form, or had it in an earlier version, and the refusal says which. Left blank, it stays as it was, and a new question gets the first of q1, q2 and so on that isn't taken.
- A new question's answers are coded 1, 2 and so on. An answer keeps its code however it's reworded, and a new one gets the next above any that its question has had, other than in a discarded draft. Nobody chooses codes.
- Moves, handovers and next versions keep names and codes. The editor and the paper copy show both, though a new answer has no code until it's saved.
- In a form that was saved before there were names, questions are named q1, q2 by position, and answers are numbered in order. Approvals stay, and the officer isn't shown that as a change. An answer that was removed before then is shown with no code, or with the one that it has in the version before.
- Each bypass that's listed in Routes names an answer and its author: the last on that route that refuses any consent, or skips over one that covers the question. If none covers it, it names the sensitive question's author.
- On a phone, all six tabs are in sight, and the diagram comes before its cards.
- A draft can only be discarded if all its questions are the coordinator's own. Its history goes with it.
- The history shows up to 1,000 lines at a time, or fewer if they're long, and its search covers only those.
