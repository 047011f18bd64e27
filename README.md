# Field Forms

Field Forms is a web app in which a relief agency's teams write one household questionnaire together. It draws the form's routes, finds the longest interview and the questions that can't be reached, and shows each *bypass*, which is a route to a sensitive question without consent.

Authors write the questions, and each sensitive one names the consent questions that cover it. A data protection officer approves both kinds. A coordinator then releases the form, to be printed or downloaded for tablets, and it never changes again. SPEC.md is the brief, and NOTES.md has the detailed rules.

## From a draft to a release
Start the server in this folder. It keeps its data in data/.

    ADMIN_EMAIL=you@example.com ADMIN_PASSWORD=a-long-password stet run

1. Open http://127.0.0.1:8080, and sign in with that address and password. You're the first coordinator.
2. Under **People**, invite Omar, at omar@example.com, as a **Data protection officer**. The server prints his mail in place of sending it. Open the link from that mail in a private window, choose a password, and sign in there as Omar.
3. In your own window, go to **Forms**, press **Load an example**, and open **Routes**. It says "Consent can be bypassed" and "To mend: Q2 “Yes”", because that answer skips the consent question.
4. Under **Questions**, press **Edit** on Q2. Change where Yes leads to **Next question**, and press **Save**. Routes now says "Consent comes first".
5. In Omar's window, open the example and go to **Approvals**. Press **Approve** on Q3, Q4, Q6, Q7 and Q8.
6. In your own window, open **Release**. It warns that the longest interview is 30 s over its target and that Q11 will never be asked, but neither stops a release. Press **Release form**, and then **Release it**.
7. If you've had the form open since step 4, you're stopped once, because Omar has changed it meanwhile. Press both buttons again.
8. Press **Download for tablets** to save the form as an ODK XForm, or **Paper copy** to print it.

## Before you take a form to tablets
The results have a column for each question, which holds the code of the answer. The paper copy shows the same names and codes.

- **No real tablet has been tried,** and nor have ODK's own tools. Play a form through on yours before it goes to the field.
- **The file relies on a tablet reading a hidden question's answer as empty.** On one that still counted hidden answers, going back to change a yes to a no could leave a sensitive question showing.
- **Versions that were saved before there were column names needn't match each other.** Each had its questions named q1, q2 by position, and its answers numbered in order. Such a draft can still be released with a name that was another question's, so compare the paper copies before you join their results. A version that's started now matches the one that it follows.
- **A code stays with its answer, whatever that's reworded to.** If you reorder Yes and No by typing each over the other, code 1 means Yes in one version and No in the next, and nothing warns you.
- **A question that's removed from a later version can't get its column name back.** Written again, it's a new question, and the released name is taken.

## Limits
A form has at most 500 questions, and each has 2 to 30 answers, of which a family chooses one. The owner has decided to let these other limits stand.

- **The app can't tell whether a question is marked truthfully, or timed well.** An officer can send back an unmarked one, but that only holds its author to approval, and only in that draft. A colleague could write it again unmarked, as could its author in the next version, and it would be released without approval.
- **Rewording a consent question doesn't cancel the approvals of the questions that name it.** The officer has to judge whether the new words still cover them.
- **Discard, Remove and Hand over have a weaker warning than a release or an officer's decision has.** They're refused if the page is out of date, but may not warn you of a change that has already reached it, such as one that came during a save or a sign-in, or over ten minutes ago.
- **Removing a question breaks other people's skips to it,** since only your own are carried on to the next question. Their authors aren't notified, and the release waits until they mend them. The confirmation lists those skips, but not one that's added while it's open. Look at Routes afterward too, since a carried refusal can land on a sensitive question.
- **Carrying a skip is an edit of its question.** So one that was sent back returns to the officer unmended, though Approvals still shows the note.
- **Anyone can rename themselves to a colleague's name.** The screens don't tell the two apart, and a release keeps that name for good.
- **Coordinators are trusted.** One could appoint a second account of their own as an officer. They could also disable an officer, hand that officer's question to someone else and enable them again, so that the officer approves their own words. The history shows such a handover.
- **There's no quota on changes.** Each lengthens the history, so one author's script can quickly fill the server's memory, and the server then refuses changes. A coordinator can disable that author.
- **A diagram with many skips may open with no question in sight,** until you scroll it sideways.

## What's proved
`stet prove` shows that these hold for a form of any size.

- The consent check passes if, and only if, every route to a sensitive question has a yes to a consent that it names, and no refusal of any consent after that yes.
- The longest and shortest interviews are right, and so are the lists of questions that can't be reached, have a bypass or need approval. A broken skip is reported just if there is one.
- The list of forms is right about each one's longest interview, whether it has a bypass and whether it's ready. A rehearsal follows the answers that were picked, adds up their time, and finds consent missing just where the consent check would.
- Each bypass that's listed is a real route, and the answer to mend is the last on it that refuses a consent, or skips over one that covers the question. The diagram is given every bypass to draw in red, from its last refusal on.
- The words for a working skip name the question that it leads to, and “Needs a yes to…” is given just the consents that cover the question.
- When the officer compares a question's answers, none is left out, and each is under its own code.
- Whatever a family answers, the conditions that are worked out for a tablet show just the questions that the form's skips lead to, if it reads a hidden answer as empty.

These hold for every change to the saved data, even in code that's added later.

- Only a coordinator releases a form, and only if it passes the consent check, has no broken skip and has every approval that it needs. A release alters no question, and keeps the names of its coordinator, authors and officers. A released form is never changed or removed.
- Nobody edits, removes or takes someone else's question, or adds one in their name. The exceptions are a coordinator's handover of a leaver's question, and the copies in a next version, which has no approvals.
- Only an officer approves a question or sends it back, and never their own. An edit cancels that question's verdict and no other's. A question that has needed approval always needs it, and so does whatever an author writes in a draft after being sent back there.
- A question is only written with answers that differ, and a consent question can be both agreed to and refused.
- No two questions in a form share a column name, nor two answers of a question a code. No question is given a name that another had in an earlier version, and no new answer gets a code that its question has had in this draft or an earlier version.
- Only a coordinator starts, renames or discards a form, sets someone else's name or says who has left.
- Each change to a form raises its revision, and adds a line to its history that says who made it and when. No line is altered, or removed unless its form is discarded.

These are proved of today's calls only.

- The server only releases or discards a form, or decides on a question, if it's just as the page last had it. It also refuses a release or a decision if the parts of the history that the page names show that someone else has changed that form or question.
- A removal carries its author's skips to the question that followed, or ends the interview there, and changes no other answer. An old question with two answers the same is left as it was.
- A released form is sent to its screens with the names that its release kept.
- Only a released form can be downloaded, and its file is the same every time.

The proofs are about calls that return, and they end at the values that a screen is given. They don't show that anyone read what they approved or released. They trust Stet's store, its sign-in library and its comparison of spellings. Some rely on saved forms having distinct ids, names and codes, and a yes and a no in each consent question, which is checked whenever a new build starts. A new question's id, and the example's names and codes, are checked on every call, and so is the rule that only a coordinator moves someone else's question.

## What's only tested
`stet test --scripts` runs the tests, and needs Node 22.15 or later, Python 3 and Chromium. They cover everything else, including the example above and these:

- Valid requests succeed. A server that refused everything would satisfy the proofs about changes.
- The screens draw the right things, such as the diagram, the checklist, the paper copy, who has to mend a bypass, and what the officer is told has changed.
- The page names the right parts of the history, so a release or a decision is stopped just once, through waits, sign-ins, slow saves and outages. A script that names none gets no such stop.
- A line of the history says what was done to which question, and a removal does what its confirmation said.
- The questions and conditions are written into a download correctly, and this build writes the same bytes as earlier ones for one sample form.
- Signing in works, only coordinators see email addresses, and a rehearsal's answers aren't kept.
- The right consents, column names and characters are accepted.
- Forms that older builds saved are upgraded correctly, which the proofs about changes don't cover.
- Races, lost replies and crashes never save a change twice, or only part of one.
- The built server handles a form of 500 questions, and a history of 15,000 lines.

## Working on it
AGENTS.md says where things are in the code. The page uses Stet's look, dialogs, menus, tabs, toasts, combobox, sortable list, data table and diff view. It leaves out these parts:

- extra/zoomable fits a whole picture into its frame, but a long form's diagram has to be read by scrolling.
- extra/panes resizes a column, but the side column only has to stack on a phone.
- Tooltips would only be needed for dates and shortened text, and a `title` does for those.
- The diff view isn't used for answers, which have to be matched by code and not by their words.
- MultiSelect isn't used for naming consents, since there are few and each has to be read in full.

## Putting it online
Stet's pages are experimental, and `stet doc KNOWN.pages` lists their known bugs. Backups haven't been tried with this app, so restore one before you rely on them.

For a hosting service, run `stet release --verify --target x86_64-linux-gnu` and then `stet deploy docker`, which adds a Dockerfile and out/backup. Ship everything in out/, and give it these settings. `stet doc DEPLOY BACKUPS` has the rest.
- HOST=0.0.0.0 serves other machines, and PORT is 8080 by default. HOSTS lists the names that people call it by, separated by commas, such as notes.example.com or a router's nas.lan or nas.fritz.box. The server refuses any other, apart from an address or a local name such as localhost.
- STET_BEHIND_PROXY=https says that a proxy in front of it handles TLS. With no proxy, as on a local network, set it to `none`. Passwords and cookies then travel unencrypted.
- DATA is the folder that it saves in, which has to be on a disk that lasts. After the first start, set DATA_THERE=1, so that it won't start empty if that disk is missing. Back it up with `out/backup --from FOLDER --to NEW_FOLDER`, and never with cp. Each change saves its whole form, so the largest form that's allowed can take 4 GB there for a while.
- A release from before questions named their consents, or from before they had column names, can't start on data that a later one has written, so take a backup before either upgrade. Likewise, one from before skips were carried refuses data in which any has been.
- ADMIN_EMAIL and ADMIN_PASSWORD add a coordinator. Use an address that's yours, since its mail can reset the password. If no coordinator can sign in, a new address adds another. Any coordinator can demote or disable the others.
- SMTP is the mail relay's HOST:PORT, and SMTP_LOGIN is user:password@HOST if it needs a login. MAIL_FROM is the sender's address, and SITE_URL is where a mail's links lead.
