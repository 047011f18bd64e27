# Notes

## Open questions
The brief is silent on these. Each has the answer that the app gives today.

- **Does a later "no" take back an earlier "yes"?** It does. Read literally, the brief would let a family that agreed at the start, and then refused a second consent question, be asked sensitive questions anyway. Here the latest answer to a consent question has to be a yes. The cost is that a narrow consent, such as for a photo, has to come after the other sensitive questions.
- **Who says that a question asks for consent?** Its author marks it, and the officer has to approve it. Otherwise any yes-or-no question could be made to count.
- **Is moving a question an edit?** No, so its approval stays. The routes are checked again at release.
- **Should an unreachable question, or an interview that runs over its target, stop a release?** Neither does. The coordinator is warned, and decides.
- **What happens to the questions of someone who has left?** Once their account is disabled, a coordinator can hand each one to someone else. Otherwise one of them could hold up a form for good.
- **May a coordinator also be the officer?** Not at once, since each account has one role. A coordinator gives out the roles, though, so the agency has to trust them not to appoint a second account of their own.

## Rules that always hold
### Who may see and do what
- Only people whom a coordinator has invited can sign in. A visitor sees nothing.
- Everyone who is signed in sees every form, and can add questions to a draft.
- Only a coordinator sees email addresses, invites people, gives roles and disables accounts.
- Only its author can edit or remove a question. That goes for coordinators and officers too.
- Nobody can put a question in someone else's name, except that a coordinator can hand over a leaver's.
- Only a data protection officer approves a question or sends it back, and never their own.
- Only a coordinator starts, renames, discards or releases a form, or moves someone else's question.

### Forms
- A form can't be released unless every route to a sensitive question passes through a yes to consent, with no refusal after it.
- A form can't be released until every sensitive question and every consent question is approved.
- A form can't be released with no questions, or with a skip that leads nowhere.
- An edit cancels that question's approval, and no other's. Nothing else puts a question back to waiting.
- A consent question has an answer that gives consent, and one that doesn't.
- A question that has needed approval always needs it, so taking off its mark doesn't get it past the officer.
- A released form never changes.
- Every change to a form is in its history, which nobody can alter.
- Nobody approves or releases something that has changed since they saw it. A form's revision goes up with each change.
- A form keeps its version number, and the form that it follows.
- No answer is kept from any household. The app holds only the questions.

## Other rules that you'd notice
- A question has 2 to 30 different answers, of which one is chosen. A form has at most 500 questions.
- Skips only go forward, so a move that would turn one backward is refused.
- Removing a question leaves the skips to it broken, for their authors to mend. Until then they're counted as going to the next question.
- An interview's length is the sum of its questions' times, which their authors estimate.
- Each question names the team that's asking. Names that differ only in capitals, outer spaces or how an accent was typed are one team. Answers are compared in the same way.
- Saving a question unchanged isn't an edit.
- An officer can send back any question but their own, even one that's approved or unmarked. It then holds up the release until an officer approves it.
- A question that's removed and written again is a new one, with no review behind it.
- An approval stays if its officer leaves or changes role, or if the question is handed over.
- A released form can have one next version. That's a draft with the same questions and authors, and no approvals.
- A draft can only be discarded if all its questions are the coordinator's own. Its history goes with it.
- People can change their own names, and the new name then shows on their earlier work, even in a released form.
