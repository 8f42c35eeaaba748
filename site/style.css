@import "stet/look";

/* The green of a banknote, on warm paper. */
@palette { color: #1d6b4a; gray: warm }

:root { --radius: 10px; --font-size: 15px }

/* Signing in */
.doorway { max-width: 28rem; padding-top: 12vh }
.app-name { display: grid; justify-items: center; gap: .5rem; font-size: 1.35rem; font-weight: 650; color: var(--primary-text) }
.app-name svg { width: 3rem; height: 3rem }
.sign-in { width: 100%; max-width: 24rem; margin-inline: auto }
.signed-out { visibility: hidden }
.sign-in-again { width: 26rem; border: 0; background: none; box-shadow: none }
.sign-in-again[open] { display: grid; gap: 1rem }
.sign-in-again > .row { order: -1 }
.sign-in-again::backdrop { background: var(--background) }
fieldset[name=code] { display: contents }

/* A machine's number, drawn like the light above its lane. */
.lane-light {
  display: grid; place-items: center; flex: none; min-width: 2.9rem; height: 2.9rem; padding-inline: .3rem;
  border-radius: .7rem; background: #1d6b4a; color: white; font-size: 1.45rem; font-weight: 700;
}
.stopped .lane-light { background: #c22a22 }

/* A field for a number of rolls, which is big enough for a thumb. */
input.count { width: 4.2rem; height: 2.6rem; text-align: center; font-size: 1.1rem; font-weight: 600; appearance: textfield }
input.count::-webkit-inner-spin-button { appearance: none }

/* A dialog that opens from a table's cell would inherit these. */
dialog { text-align: start; white-space: normal }

.one-column { width: 100%; max-width: 38rem; margin-inline: auto }
.tally { margin-inline-start: .35em; padding: 0 .45em; border-radius: 1em; background: var(--primary); color: var(--primary-foreground); font-size: .85em }
form > .list, .card > .list { margin: 0 }
.list > li { align-items: center }
input.count::placeholder { font-weight: 400; opacity: .6 }

/* A long dialog scrolls under its buttons. */
dialog form > footer { position: sticky; bottom: 0; background: var(--popover); box-shadow: 0 1.5rem var(--popover) }

@media (max-width: 40rem) {
  .stats { grid-template-columns: repeat(3, 1fr); gap: .75rem }
  .stats dd { font-size: 1.25rem }
}

/* A screen that's filed on paper prints without the bar and its menu. */
@media print {
  .shell > header:has(+ main > .for-paper), .toasts { display: none }
}
