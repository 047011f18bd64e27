# Field Forms

A relief agency's teams build one household questionnaire together. The app draws its routes, finds the questions that can't be reached and the longest interview, and shows every way that a sensitive question could be asked without consent. A data protection officer approves the sensitive questions, and a coordinator releases the form and prints it for the field. SPEC.md is the brief, and NOTES.md has the rules and the open questions.

## Starting it
    ADMIN_EMAIL=you@example.com ADMIN_PASSWORD=a-long-password stet run --watch

Sign in with those at http://127.0.0.1:8081. You're the first coordinator. **Load an example** gives you a form with a few mistakes to find. Invite an officer and some authors under **People**, and `stet run` prints their mail. The server also starts with no settings, but nobody can sign in until there's a coordinator.

    stet test --scripts    # needs Node 22.15 or later, Python 3 and Chromium
    stet prove

## What's proved
For a form of any size:
- The consent check passes if, and only if, no route reaches a sensitive question without a yes to consent, or with a refusal after that yes. Each sensitive question that such a route reaches is reported, with a route that really does.
- The longest and shortest interviews are real routes, their times are the sums of their questions' estimates, and no route is longer or shorter. The search finds no route to a question just when there's none.

For every mutation, including any that's added later:
- A form is only released by a coordinator, and only if it passes the consent check, has no broken skip, and has every sensitive and consent question approved.
- A released form is never changed or removed.
- Nobody edits, removes or takes someone else's question, or adds one in their name. The exceptions are that a coordinator can hand over a leaver's question unchanged, and that a new version copies the last one's.
- No edit leaves a question approved, and only an officer approves one or sends it back, never their own.

Those last proofs take the store's and the sign-in library's word for the rows and for who is calling. They tell questions apart by id.

## What's checked on every save
That ids are distinct, that only a coordinator moves someone else's question or starts, renames or discards a form, that a question which has needed approval still does, and that each change is in the history. These are in `State.rules` too, but aren't proved.

## What's only tested
Everything on the page, including the diagram, the figures and the paper copy. So are signing in, who sees email addresses, keeping track of who has left, and refusing a decision from a screen that's out of date. The route searches and the diagram's red lines are compared with a slow model that plays every interview. Scenes cover races, lost replies and crashes, and test/largest.py runs a form of 500 questions on the built server.

Nothing can check that an author has marked a question truthfully, or timed it well. The officer sees the unmarked questions too, and can send any of them back.

## Finding your way around
- share/ has what a question is and the route searches, which the server and the page both use. Start at interview.stet and consent.stet.
- src/ is the server. state.stet has the data and the rules, and access.stet says who may do what. No table is private, since everyone who is signed in may read every form.
- site/ is the page, which starts in site/src/app.stet.

It uses Stet's look, dialogs, menus, tabs, toasts, combobox, sortable list, data table and diff view. It leaves out extra/zoomable, which begins by fitting a whole picture into its frame, where a long form's diagram has to be read by scrolling. It also leaves out extra/panes, since the side column has to stack on a phone and needs no resizing, and tooltips, since only text that's cut short or a date needs one, and a `title` does for those.

## Putting it online
Stet's pages are experimental, and `stet doc KNOWN.pages` lists their known bugs.

For a hosting service, run `stet release --verify --target x86_64-linux-gnu` and then `stet deploy docker`, which adds a Dockerfile and out/backup. Ship everything in out/, and give it these settings. `stet doc DEPLOY BACKUPS` has the rest.
- HOST=0.0.0.0 serves other machines, and PORT is 8080 by default. HOSTS lists the names that people call it by, separated by commas, such as notes.example.com or a router's nas.lan or nas.fritz.box. The server refuses any other, apart from an address or a local name such as localhost.
- STET_BEHIND_PROXY=https says that a proxy in front of it handles TLS. With no proxy, as on a local network, set it to `none`. Passwords and cookies then travel unencrypted.
- DATA is the folder that it saves in, which has to be on a disk that lasts. After the first start, set DATA_THERE=1, so that it won't start empty if that disk is missing. Back it up with `out/backup --from FOLDER --to NEW_FOLDER`, and never with cp.
- ADMIN_EMAIL and ADMIN_PASSWORD add a coordinator. Use an address that's yours, since its mail can reset the password. If no coordinator can sign in, a new address adds another. Any coordinator can demote or disable the others.
- SMTP is the mail relay's HOST:PORT, and SMTP_LOGIN is user:password@HOST if it needs a login. MAIL_FROM is the sender's address, and SITE_URL is where a mail's links lead.
