@import "stet/look";

@palette { color: #1d5fa8; gray: warm }

/* The frame */
.account { height: auto; padding-block: .25rem; text-align: start; line-height: 1.2 }
.account small { display: block; color: var(--muted-foreground); font-weight: 400 }
.with-aside { display: grid; grid-template-columns: minmax(0, 1fr) 22rem; gap: 2rem; align-items: start }
.with-aside > aside { display: grid; gap: 1rem; min-width: 0 }
.with-aside > aside > * { margin: 0 }

@media (max-width: 60rem) {
  .with-aside { grid-template-columns: minmax(0, 1fr) }
}

@media (max-width: 32rem) {
  [role=tablist] { display: grid; grid-template-columns: repeat(3, 1fr); gap: 0 }
  [role=tab] { justify-content: center }
}

.people > li { gap: .75rem }
.alert { max-width: none }

/* Signing in */
.welcome { display: flex; flex-wrap: wrap; gap: 2rem 5rem; place-content: center; align-items: center; min-height: 100dvh; padding: 1.5rem; background: linear-gradient(160deg, var(--selected), var(--background) 65%) }
.welcome > :first-child { max-width: 29rem; --gap: 1.25rem }
.welcome h1 { font-size: 2.1rem; line-height: 1.15 }
.welcome ul { display: grid; gap: .6rem; padding: 0; margin: 0; font-size: 1rem }
.welcome li, .eyebrow { display: flex; gap: .6rem; align-items: center }
.welcome svg, .eyebrow { color: var(--primary-text); font-weight: 600 }
.sign-in { width: 100%; max-width: 24rem }
.signed-out { visibility: hidden }
.sign-in-again { width: 26rem; border: 0; background: none; box-shadow: none }
.sign-in-again[open] { display: grid; gap: 1rem }
.sign-in-again > .row { order: -1 }
.sign-in-again::backdrop { background: var(--background) }

/* What makes a question sensitive has one color, on every screen. */
:root { --sensitive: light-dark(#7434b3, #cba6f7); --sensitive-soft: light-dark(#f4ecfd, #33234a) }
.badge.sensitive { color: var(--sensitive); background: var(--sensitive-soft) }
.kind-ordinary { --kind: var(--muted-foreground); --kind-soft: var(--secondary) }
.kind-sensitive { --kind: var(--sensitive); --kind-soft: var(--sensitive-soft) }
.kind-consent { --kind: var(--primary-text); --kind-soft: var(--selected) }

/* Questions */
.filter { margin-bottom: .75rem }
.question-list { display: grid; grid-template-columns: minmax(0, 1fr); gap: .6rem; padding: 0; margin: 0; list-style: none }
.question-list > li, .review { gap: 0; margin: 0; padding: 0; border: 1px solid var(--border); border-radius: var(--radius); background: var(--card) }
.question { display: flex; flex: 1; gap: .9rem; align-items: start; min-width: 0; padding: .9rem 1rem; scroll-margin-top: 5rem }
.question.linked { border-radius: var(--radius); outline: 2px solid var(--ring) }
.question-number { flex: none; min-width: 2.4rem; padding: .15rem .3rem; border-radius: .4rem; color: var(--kind); background: var(--kind-soft); font-size: .8rem; font-weight: 650; text-align: center }
.question h3, .prompt h2, .paper h2 { white-space: pre-line; text-wrap: wrap }
.question-body { display: grid; flex: 1; gap: .45rem; min-width: 0; overflow-wrap: anywhere }
.question h3 { margin: 0; font-size: 1rem; font-weight: 550; line-height: 1.4 }
.question-facts { display: flex; flex-wrap: wrap; gap: .3rem .5rem; align-items: center; margin: 0; color: var(--muted-foreground); font-size: .82rem }
.needs { margin: 0; color: var(--sensitive); font-size: .85rem; font-weight: 550 }
.question-buttons { display: flex; gap: .25rem; align-items: center }
.answers { display: flex; flex-wrap: wrap; gap: .35rem; padding: 0; margin: 0; list-style: none }
.answers li { margin: 0; padding: .15rem .6rem; border: 1px solid var(--border); border-radius: .8rem; font-size: .85rem }
.answers b { color: var(--primary-text); font-weight: 550 }
.answers .yes { color: var(--success) }
.answers .broken { border-color: var(--destructive); background: var(--destructive-soft) }
.answers .broken b { color: var(--destructive) }

@media (max-width: 40rem) {
  .stats dt + dd { font-size: 1.35rem }
  .question { flex-wrap: wrap; gap: .5rem; padding: .75rem }
  .question-body { flex-basis: 100%; order: 1 }
  .question-buttons { margin-inline-start: auto }
}

/* Writing a question */
.titled { --gap: .35rem }
.back { display: flex; gap: .35rem; align-items: center; width: fit-content; text-decoration: none }
.kinds { display: grid; grid-template-columns: repeat(auto-fit, minmax(11rem, 1fr)); gap: .5rem }
.kinds label { display: flex; gap: .55rem; align-items: start; padding: .65rem .75rem; border: 1px solid var(--border); border-radius: var(--radius); cursor: pointer }
.kinds label:has(:checked) { border-color: var(--kind); background: var(--kind-soft) }
.kinds small { display: block; color: var(--muted-foreground); font-weight: 400 }
.consent-fields { display: grid; grid-template-columns: minmax(0, 1fr); gap: .5rem; overflow-wrap: anywhere }
.consent-fields label { display: flex; flex-wrap: nowrap; gap: .55rem; align-items: start }
.consent-fields input { flex: none; margin-top: .15rem }
.consent-fields p { margin: 0 }
.preview .bar { margin-block: .25rem }
.answer-fields { display: grid; grid-template-columns: minmax(0, 1fr); gap: .5rem }
.answer-fields > button { justify-self: start }
.answer-row { display: flex; flex-wrap: wrap; gap: .5rem; align-items: center }
.answer-row > div, .answer-row > select { flex: 1 1 9rem; width: 0 }
.answer-row > .code { min-width: 3.9rem; color: var(--muted-foreground) }
.answer-row > div > input { width: 100% }

@media (max-width: 32rem) {
  .answer-row > div, .answer-row > select { flex-basis: calc(100% - 5rem) }
}

/* Rehearsing */
.prompt { --gap: .6rem; outline: none; overflow-wrap: anywhere }
.prompt h2 { margin-block: 0 .5rem; font-size: 1.4rem; line-height: 1.3 }
.prompt .choice { padding: .75rem 1rem; font-size: 1rem }
.so-far .list { margin: 0; overflow-wrap: anywhere }
.so-far .list li { min-height: 0; padding-block: .45rem }

/* Approvals */
.piles { display: grid; grid-template-columns: minmax(0, 1fr); gap: .6rem; margin-block: .5rem 2rem; outline: none }
.pile > hgroup { margin-block: 0 .75rem }
.pile + .pile > hgroup { margin-top: 1.4rem }
.alert + .piles { margin-top: 1.5rem }
.changes { display: grid; gap: .25rem; padding: .75rem 1rem; border-top: 1px solid var(--border); border-radius: 0 0 var(--radius) var(--radius); background: var(--muted) }
.changes p, .coverage p { max-width: none; margin-block: 0; overflow-wrap: anywhere }
.answer-changes { padding: 0; margin: .25rem 0; border: 1px solid var(--border); border-radius: var(--radius); background: var(--card); list-style: none }
.answer-changes > li { display: grid; grid-template-columns: 9rem minmax(0, 1fr); gap: .15rem .5rem; align-items: baseline; margin: 0; padding: .45rem .75rem }
.answer-changes > li + li { border-top: 1px solid var(--border) }
.answer-changes p { margin-block: .1rem; color: var(--muted-foreground) }
.answer-changes .leads-to::before { content: "→ " }
.answer-changes .code { color: var(--muted-foreground) }

/* A long queue can list 30,000 answers, so those far down are only laid out once they're near. */
.pile:nth-child(n + 20) .answer-changes { content-visibility: auto; contain-intrinsic-height: auto 10rem }

/* An inline block keeps its script's direction to itself, whatever characters it has. */
.fact { display: inline-block; max-width: 100%; color: var(--foreground); white-space: pre-wrap }
del.fact, ins.fact { padding-inline: .25rem; border-radius: .25rem }
del.fact { background: var(--destructive-soft) }
ins.fact { background: var(--success-soft); text-decoration: none }

@media (max-width: 32rem) {
  .answer-changes > li { grid-template-columns: minmax(0, 1fr) }
}

.coverage { display: grid; gap: .4rem; justify-items: start; padding: .75rem 1rem; border-top: 1px solid var(--border); overflow-wrap: anywhere }
.coverage > ul { display: grid; gap: .5rem; padding: 0; margin: 0; list-style: none }
.coverage > ul:empty { display: none }
.coverage > ul > li { display: grid; gap: .3rem; margin: 0 }
.coverage bdi { white-space: pre-line }
.note { margin: 0; padding: .5rem .75rem; border-radius: var(--radius); background: var(--destructive-soft); white-space: pre-line }

/* The list of forms */
.form-cards { display: grid; grid-template-columns: repeat(auto-fill, minmax(min(19rem, 100%), 1fr)); gap: 1rem; padding: 0; list-style: none }
.form-cards > li { position: relative; display: grid; gap: .6rem; align-content: start; margin: 0; overflow-wrap: anywhere }
.form-cards > li:hover { border-color: var(--ring) }
.form-cards p, .form-cards h2 { margin: 0; --gap: .35rem }
.form-cards a { color: inherit; text-decoration: none }
.form-cards a::after { content: ""; position: absolute; inset: 0 }
.to-do:empty { display: none }
.bar { height: .4rem; overflow: hidden; border-radius: 1rem; background: var(--secondary) }
.bar > div { height: 100%; border-radius: inherit; background: var(--chart-1) }
.bar.over > div { background: var(--warning-mark) }

/* The diagram. Its heights are set by site/src/diagram_layout.stet. */
.diagram { position: relative; overflow-x: auto; padding-inline-end: 2px; --lit: var(--chart-1); --lit-text: var(--primary-text) }
.diagram.is-danger { --lit: var(--destructive); --lit-text: var(--destructive) }
.diagram > svg { position: absolute; top: 0; left: 0; max-width: none; height: auto; pointer-events: none }
.diagram > svg path { fill: none; stroke: var(--input); stroke-width: 1.25; stroke-linecap: round; stroke-linejoin: round }
.diagram > svg .lit { stroke: var(--lit); stroke-width: 2.75 }
.diagram ol { min-width: 15rem; margin-block: 0; padding: 0; list-style: none }
.node { margin: 0 }
.node .box { border-radius: var(--radius); outline: 1px solid var(--border); outline-offset: -1px; background: var(--card) }
.node.lit .box { outline: 1.5px solid var(--lit) }
.node.unreachable .box { outline: 1.5px dashed var(--input); background: none; color: var(--muted-foreground) }
.node a, .finish .box { display: flex; gap: .5rem; align-items: center; padding-inline: .65rem; color: inherit; text-decoration: none }
.node .wording { display: -webkit-box; flex: 1; overflow: hidden; overflow-wrap: anywhere; -webkit-box-orient: vertical; -webkit-line-clamp: 2; font-weight: 500; line-height: 1.25 }
.node a:hover .wording { text-decoration: underline }
.node small { min-width: 2.2rem; color: var(--muted-foreground); text-align: end; white-space: nowrap }
.finish .box { width: fit-content; padding-inline: 1.4rem; font-weight: 600 }
.exit { display: flex; align-items: center; max-width: none; margin: 0; padding-inline: .75rem; border-top: 1px solid var(--border); color: var(--muted-foreground); font-size: .8rem; white-space: pre }
.exit bdi { overflow: hidden; text-overflow: ellipsis }
.exit.down { height: 2rem; padding-left: 2.6rem; border: 0 }
.exit.lit { color: var(--lit-text); font-weight: 600 }

@media (max-width: 40rem) {
  .node a { gap: .3rem }
  .node .badge > span { position: absolute; clip-path: inset(50%); width: 1px; overflow: hidden }
}

/* What's been found in the routes */
aside .card { --gap: .4rem }
aside .card h2 { display: flex; gap: .45rem; align-items: center; margin-block: 0 .25rem }
aside .card h3 { margin-block: .75rem .1rem; font-size: .875rem }
aside .card p { margin: 0 }
.choice { display: grid; grid-template-columns: minmax(0, 1fr); gap: .1rem; width: 100%; padding: .45rem .7rem; border: 1px solid var(--border); border-radius: var(--radius); text-align: start; overflow-wrap: anywhere }
.choice b { font-weight: 550 }
.choice small { color: var(--muted-foreground) }
.choice[aria-pressed=true] { border-color: var(--chart-1); background: var(--selected) }
.bypasses .choice[aria-pressed=true] { border-color: var(--destructive); background: var(--destructive-soft) }
.mender { font-size: .85rem }
.bypasses { max-height: 26rem; overflow-y: auto }
.shares { display: grid; grid-template-columns: fit-content(45%) 1fr auto; gap: .3rem .6rem; padding: 0; margin: 0; list-style: none }
.shares li { display: grid; grid-column: 1 / -1; grid-template-columns: subgrid; align-items: center; margin: 0; overflow-wrap: anywhere }
.shares small { color: var(--muted-foreground); text-align: end }

@media screen and (width > 60rem) {
  .routes > aside { position: sticky; top: 4.25rem; max-height: calc(100dvh - 5rem); overflow-y: auto }
}

/* Where the cards go below the diagram, which may be long, these links lead from one to the other. */
.routes, .routes > aside { row-gap: 1rem; scroll-margin-top: 5rem }

@media print, (width > 60rem) {
  .jump { display: none }
}

@media print and (max-width: 60rem) {
  .routes > aside { order: -1 }
}

/* Release */
.checklist { padding: 0; margin: 0; border: 1px solid var(--border); border-radius: var(--radius); background: var(--card); list-style: none }
.checklist > li { display: flex; flex-wrap: wrap; gap: .75rem; align-items: start; margin: 0; padding: .9rem 1rem; overflow-wrap: anywhere }
.checklist > li + li { border-top: 1px solid var(--border) }
.checklist > li > div { flex: 1 1 14rem }
.checklist svg { flex: none; width: 1.3rem; height: 1.3rem }
.checklist h3 { margin: 0; font-size: .95rem; font-weight: 550 }
.checklist p { margin: .3rem 0 0 }
.checklist .needs { display: block }
.checklist small { color: var(--muted-foreground) }
.met > svg { color: var(--success) }
.unmet > svg { color: var(--destructive) }
.caution > svg { color: var(--warning) }
aside .card.roomy { --gap: .75rem }

/* History */
.entry-note { display: block; color: var(--muted-foreground) }

/* The paper copy */
.paper { width: 100%; max-width: 50rem; margin-inline: auto; color: var(--foreground); overflow-wrap: anywhere }
.paper > p { margin-block: .5rem }
.paper ol { padding: 0; margin-block: 1rem; list-style: none }
.paper li { display: grid; grid-template-columns: 3rem minmax(0, 1fr); margin: 0; padding-block: .7rem; border-top: 1px solid var(--input); break-inside: avoid }
.paper h2 { margin: 0 0 .3rem; font-size: 1rem }
.paper small { font-style: italic }
.paper .column { margin: 0 0 .3rem; color: var(--muted-foreground); font-size: .85rem }
.tick { margin: .15rem 0 }
.tick::before { content: ""; display: inline-block; width: .85em; height: .85em; margin-inline-end: .5em; border: 1px solid; vertical-align: -.05em }
.draft-mark { max-width: none; padding: .5rem .75rem; border: 2px solid; color: var(--destructive); font-weight: 700 }

@media screen {
  .paper { padding: clamp(1rem, 5vw, 3rem); border: 1px solid var(--border); background: var(--card) }
}

@media print {
  .screen-only, .shell > header { display: none }
}
