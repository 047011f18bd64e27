@import "stet/look";

@palette { color: #1d5fa8; gray: warm }

/* The frame */
.account { height: auto; padding-block: .25rem; text-align: start; line-height: 1.2 }
.account small { display: block; color: var(--muted-foreground); font-weight: 400 }
.with-aside { display: grid; grid-template-columns: minmax(0, 1fr) 22rem; gap: 2rem; align-items: start }
.with-aside > aside { display: grid; gap: 1rem; min-width: 0 }

@media (max-width: 60rem) {
  .with-aside { grid-template-columns: minmax(0, 1fr) }
}

/* Signing in */
.welcome { display: flex; flex-wrap: wrap; gap: 2rem 5rem; place-content: center; align-items: center; min-height: 100dvh; padding: 1.5rem; background: linear-gradient(160deg, var(--selected), var(--background) 65%) }
.welcome > :first-child { max-width: 29rem; --gap: 1.25rem }
.welcome h1 { font-size: 2.1rem; line-height: 1.15 }
.welcome ul { display: grid; gap: .6rem; padding: 0; margin: 0; font-size: 1rem }
.welcome li, .eyebrow { display: flex; gap: .6rem; align-items: center }
.welcome svg, .eyebrow { color: var(--primary-text); font-weight: 600 }
.sign-in { width: 100%; max-width: 24rem }
.signed-out { visibility: hidden }
.sign-in-again { width: 26rem; border: 0; background: none; box-shadow: none }
.sign-in-again[open] { display: grid; gap: 1rem }
.sign-in-again > .row { order: -1 }
.sign-in-again::backdrop { background: var(--background) }
