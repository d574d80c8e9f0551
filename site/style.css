@import "stet/look";

@palette { color: #0a7a4b; gray: warm }

:root { --radius: 12px }

.me { text-decoration: none }

.sign-in { width: 100%; max-width: 24rem; margin-inline: auto }
.signed-out { visibility: hidden }
.sign-in-again { width: 26rem; border: 0; background: none; box-shadow: none }
.sign-in-again[open] { display: grid; gap: 1rem }
.sign-in-again > .row { order: -1 }
.sign-in-again::backdrop { background: var(--background) }
fieldset[name=code] { display: contents }

.emoji { margin-inline-end: .5em }
.pair { display: grid; grid-template-columns: 1fr 1fr; gap: 1rem }

.ladder-form { max-width: 34rem }
.rung-field { grid-template-columns: 4.5rem 1fr; align-items: center }
