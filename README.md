# Field Forms

A relief agency's teams build one household questionnaire together. The app draws its routes, finds the questions that can't be reached and the longest interview, and shows every way that a sensitive question could be asked without consent. A data protection officer approves the sensitive questions, and a coordinator releases the form, to be printed or downloaded for tablets. SPEC.md is the brief, and NOTES.md has the rules and the open questions.

## Starting it
    ADMIN_EMAIL=you@example.com ADMIN_PASSWORD=a-long-password stet run --watch

Sign in with those at http://127.0.0.1:8081. You're the first coordinator. **Load an example** gives you a form with a few mistakes to find. Invite an officer and some authors under **People**, and `stet run` prints their mail. The server also starts with no settings, but nobody can sign in until there's a coordinator.

    stet test --scripts    # needs Node 22.15 or later, Python 3 and Chromium
    stet prove

## Trimming a form
When you remove a question, your own skips to it are carried on to the question that followed it, or end the interview if it was the last. The confirmation says which, and where to.

- **Other people's skips to it still break,** since authors change only their own questions. They hold up the release until their authors mend them.
- **Carrying is an edit,** so a question that was approved needs approval again.
- **Look at Routes afterward.** A refusal that's carried can land on a sensitive question, which is a bypass.

## Taking a form to tablets
**Download for tablets**, on a released form, gives an ODK XForm. Its results have a column for each question, with the code of the answer. The paper copy shows the same names and codes.

- **No real tablet has been tried,** nor any of ODK's own tools. Play a form through on yours before it goes to the field.
- **It relies on a tablet reading a hidden question's answer as empty.** Each condition only tests the answers that lead straight to its question. On a tablet that still counted hidden answers, going back to change a yes to a no could leave a sensitive question showing.
- **Versions that were saved before there were column names needn't match each other.** Each has its questions named q1, q2 by position, and its answers numbered in order, so q2 may be another question in the next one. That goes for a draft too. Compare their paper copies before you join their results. A version that's started now matches the one that it follows.

## What's proved
For a form of any size:
- The consent check passes if, and only if, every route to a sensitive question has a yes to a consent that it names, and no refusal of any consent after that yes.
- The longest and shortest interviews are real routes, their times are the sums of their questions' estimates, and no route is longer or shorter.
- Three lists of questions are exact: those that can't be reached, those that still need approval, and the sensitive ones that can be reached without consent. Each of the last comes with a real route that does so, which is called a bypass.
- A broken skip is reported if, and only if, the form has one. Which questions the release checklist then names is only tested.
- The list of forms is right about each one's longest interview, whether it has a bypass, and whether it's ready to release.
- The steps that the diagram is given to draw in red include every bypass, from its last refusal on. That they include nothing else is only tested.
- A rehearsal follows the answers that were picked, adds up their time, and finds consent missing just where the consent check would.
- The consents that are found for “Needs a yes to…”, on the screens and the paper copy, are just the earlier consent questions that the question names. Marking the others “covers nothing”, for its author and the officer, is only tested.
- When a question's answers are compared for the officer, no old or new one is left out, and each goes under its own code. Marking what has changed in it is only tested.
- The words for a working skip, as on the paper copy, name the question that the routes go to. A skip is only said to lead to a removed question if it does.
- The answer that Routes says to mend is the last on the bypass that refuses any consent, or skips over one that covers the question. There always is one, unless no consent covers the question. Naming the author is only tested.
- Whatever a family has answered, changed or left out, the conditions that are worked out for a tablet show just the questions that the form's skips lead them to, provided that the tablet reads a hidden answer as empty. Writing the conditions and the questions into the file, in order, is only tested.

For every mutation, including any that's added later:
- A form is only released by a coordinator, and only if it passes the consent check, has no broken skip, and has every question approved that needs it, including each sensitive and consent question. A release changes none of its questions or details.
- A released form is never changed or removed. Its release keeps the names of its coordinator, authors and officers as they then were.
- Every consent question has an answer that gives consent and one that doesn't. A question is only written if its answers all differ, by more than capitals, outer spaces or how an accent was typed.
- Nobody edits, removes or takes someone else's question, or adds one in their name. The exceptions are that a coordinator can hand over a leaver's question unchanged, and that a new version copies the last one's.
- Only an officer approves a question or sends it back, and never their own. An edit cancels that question's verdict. Nothing but its own edit, or a new verdict, changes a question's review.
- A question that has needed approval always needs it, for as long as it's in the form.
- A form remembers just the authors who have had a question sent back in it. Whatever they then add or edit there needs approval, so it isn't released without.
- A form's revision goes up with each change, and its version and the form that it follows never change. A next version has a released form's questions, with no approvals.
- Every question has a column name, no two in a form share one, and no two answers of a question share a code.
- No question is given a name that another had in an earlier version. An answer keeps its code, and a new answer never gets a code that its question has had in this draft or in an earlier version. A discarded draft's codes don't count.
- Only a coordinator starts, renames or discards a form, sets someone else's name or says who has left.
- Each change to a form adds a line to its history, with who made it and when, and a form is never saved unchanged. No line is altered, or removed unless its form is discarded. What a line says was done is only tested.

For today's mutations, but not for one that's added later:
- The server only releases or discards a form if it's just as the page last had it.
- A released form is sent to its screens with the names that its release kept. Those released before names were kept have none, and show the current ones.
- The server only approves or sends back a question if it's just as the page last had it, and changes no other.
- With a release or a decision, the page says which parts of the form's history its user hasn't been warned about. The server only releases the form if nobody else has a line there. It only decides on a question if nobody else has a line there about it, other than for adding or moving it. That an edit's line names its question is only tested.
- When an author removes a question, their own skips to it then lead to the one that followed it, or end the interview if it was the last. No other answer changes, nor any words, codes or column names. The exception is an old question with two answers the same, whose skips are left as they were.
- A carried skip leads to a later question, or ends the interview.
- The search for the questions whose skips will be carried finds just those. That the confirmation names them and where they'll lead, and that the history gets a line for each, is only tested.
- For someone who is signed in, a download succeeds just if the form is released. The file is the same every time. That a later build of the app writes the same file is only tested, on one form.

### Where the proofs stop
- They're about calls that return, and they end at the values that a screen is given. Drawing those is only tested.
- **They don't show that anyone read what they approved or released.** An open page takes in other people's changes by itself. That it names the right parts of the history, and so is stopped just once, is only tested, on drawn sequences of waits, sign-ins, slow saves and outages. A script that names none gets no such stop.
- Routes and times count a broken skip as going to the next question.
- A question is "sensitive", or asks for "consent", if it's marked so. Whether a consent's words really cover the questions that name it is for the officer to judge.
- They take the store's and the sign-in library's word for the rows, for which of them a change touched, and for who is calling, and `unicode.name_key`'s for which spellings are the same.
- They tell questions apart by id. No mutation gives two in a form the same one, but only because `add` checks each new id on every call. The example's names and codes are likewise checked each time that it's loaded.
- Answers go by id too. A question or an answer that's reworded to mean something else is still the same one, and keeps its name or its code.
- Some assume that the saved forms begin with distinct ids, names and codes, and with a yes and a no in each consent question. `State.invariants` checks that when a new release starts, which it won't if a form fails.
- A server that refused everything would keep the rules about mutations, so the scenes check that valid requests succeed.

## What's checked on every save
That only a coordinator moves someone else's question. That's in `State.rules` too, but isn't proved. The proved rules there are also checked on every save, and src/state.tests breaks each of them on purpose.

## What's only tested
Everything that the page draws, including the diagram's layout, the figures, each team's share and the paper copy. So are signing in, which consents an author may name, how a column name may be spelled, that a blank name or a new code is the first that's free, which characters are refused, what the officer is told has changed, that a removal is stopped if it wouldn't carry what its confirmation said, who sees email addresses, that the list of leavers matches the disabled accounts, and that a rehearsal's answers aren't kept. The route searches, the findings, the rehearsal, the diagram's red lines and the conditions in a download's text are compared with a slow model that plays every interview. So is the upgrade of forms that were saved before questions named their consents, which the rules about mutations don't cover. Nor do they cover the upgrade that gives names and codes, which has its own tests. Drawn edits to a question's answers are read back from the officer's list of changes. Scenes cover races, lost replies and crashes, including that a removal and its carried skips are saved together or not at all. The scripts in test/ run a form of 500 questions, another in which half name the other half as their consents, and a history of 15,000 lines, on the built server. They also carry every skip in the largest form, and download one and read it back with Python's XML reader.

Nothing can check that an author has marked a question truthfully, or timed it well. The officer sees the unmarked questions too, and can send any of them back. That only holds its author to approval in that draft, so a colleague could still write the same question unmarked, and it would be released without.

## Finding your way around
- share/ has what a question is and the route searches, which the server and the page both use. Start at interview.stet and consent.stet. removal.stet carries skips.
- src/ is the server. state.stet has the data and the rules, and access.stet says who may do what. columns.stet gives out names and codes, xform.stet writes a download, and sign_offs.stet stops a release or a decision after someone else's change. No table is private, since everyone who is signed in may read every form.
- site/ is the page, which starts in site/src/app.stet. visit.stet remembers which changes its user has been warned about.

It uses Stet's look, dialogs, menus, tabs, toasts, combobox, sortable list, data table and diff view. It leaves out extra/zoomable, which begins by fitting a whole picture into its frame, where a long form's diagram has to be read by scrolling. It also leaves out extra/panes, since the side column has to stack on a phone and needs no resizing, and tooltips, since only text that's cut short or a date needs one, and a `title` does for those. The diff view compares a question's wording, but not its answers, which have to be matched by code and not by their words. An author names consents with checkboxes, and not the combobox's MultiSelect, since there are few and each has to be read in full.

## Putting it online
Stet's pages are experimental, and `stet doc KNOWN.pages` lists their known bugs.

For a hosting service, run `stet release --verify --target x86_64-linux-gnu` and then `stet deploy docker`, which adds a Dockerfile and out/backup. Ship everything in out/, and give it these settings. `stet doc DEPLOY BACKUPS` has the rest.
- HOST=0.0.0.0 serves other machines, and PORT is 8080 by default. HOSTS lists the names that people call it by, separated by commas, such as notes.example.com or a router's nas.lan or nas.fritz.box. The server refuses any other, apart from an address or a local name such as localhost.
- STET_BEHIND_PROXY=https says that a proxy in front of it handles TLS. With no proxy, as on a local network, set it to `none`. Passwords and cookies then travel unencrypted.
- DATA is the folder that it saves in, which has to be on a disk that lasts. After the first start, set DATA_THERE=1, so that it won't start empty if that disk is missing. Back it up with `out/backup --from FOLDER --to NEW_FOLDER`, and never with cp. Each change saves its whole form, so the largest form that's allowed can take 4 GB there for a while.
- A release from before questions named their consents, or from before they had column names, can't start on data that a later one has written, so take a backup before either upgrade. Likewise, one from before skips were carried refuses data in which any has been.
- ADMIN_EMAIL and ADMIN_PASSWORD add a coordinator. Use an address that's yours, since its mail can reset the password. If no coordinator can sign in, a new address adds another. Any coordinator can demote or disable the others.
- SMTP is the mail relay's HOST:PORT, and SMTP_LOGIN is user:password@HOST if it needs a login. MAIL_FROM is the sender's address, and SITE_URL is where a mail's links lead.
