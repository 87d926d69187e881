@import "stet/look";

@palette { color: #14608a }

:root { --font-heading: Charter, "Bitstream Charter", Cambria, Georgia, serif }

/* The frame */
.shell > header { background: #0d2b3e }
.account, .account > a { flex-wrap: nowrap; min-width: 0; color: inherit; text-decoration: none }
.account small { display: block }
.doorway { max-width: 28rem; padding-top: 12vh }
.wordmark { display: flex; gap: .6rem; align-items: center; justify-content: center; font: 600 1.3rem var(--font-heading); color: var(--primary-text) }

/* Signing in */
.sign-in { width: 100%; max-width: 24rem; margin-inline: auto }
.signed-out { visibility: hidden }
.sign-in-again { width: 26rem; border: 0; background: none; box-shadow: none }
.sign-in-again[open] { display: grid; gap: 1rem }
.sign-in-again > .row { order: -1 }
.sign-in-again::backdrop { background: var(--background) }

/* Forms */
.short-form { max-width: 28rem }
.boat-form { max-width: 48rem }
.field-row { display: grid; gap: 1rem; grid-template-columns: repeat(auto-fit, minmax(12rem, 1fr)); align-items: start }
.field-row label[for] { margin-bottom: .375rem }
.new-owner { --gap: .5rem; padding: .75rem 1rem; border-radius: var(--radius); background: var(--muted) }
.catch-line { display: grid; gap: .75rem; grid-template-columns: 1fr 10rem auto; align-items: center }
