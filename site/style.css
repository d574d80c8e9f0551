@import "stet/look";

@palette { color: #0a7a4b; gray: warm }

:root { --radius: 12px }

.me { text-decoration: none }

.sign-in { width: 100%; max-width: 24rem; margin-inline: auto }
.sign-in button { width: 100% }
.signed-out { visibility: hidden }
.sign-in-again { width: 26rem; border: 0; background: none; box-shadow: none }
.sign-in-again[open] { display: grid; gap: 1rem }
.sign-in-again > .row { order: -1 }
.sign-in-again::backdrop { background: var(--background) }
fieldset[name=code] { display: contents }

/* A report may have a line for each of many books, and mustn't cover a phone's menu. */
.toast > :not(button) {
  max-height: 40dvh;
  overflow-y: auto;
  overflow-wrap: anywhere;
  white-space: pre-line;
}
@media (width < 52rem) {
  .toasts { --toasts-inset: auto 1rem 5rem auto }
}

.emoji { margin-inline-end: .5em }
.pair { display: grid; grid-template-columns: 1fr 1fr; gap: 1rem }

.rung-field { display: flex; gap: 1rem; align-items: center; white-space: nowrap }
.rung-field .input { flex: 1 }

/* Orders */
.columns { align-items: start }
.grow { flex: 1; min-width: 0; overflow-wrap: anywhere }
h1 .badge { vertical-align: middle; letter-spacing: normal }
.thumbnail {
  flex: none;
  display: grid;
  place-items: center;
  width: 2.75rem;
  height: 2.75rem;
  border-radius: 10px;
  background: var(--muted);
  font-size: 1.5rem;
}
.orders li { position: relative; flex-wrap: nowrap }
.orders a { color: inherit; font-weight: 500; text-decoration: none }
.orders a::after { content: ""; position: absolute; inset: 0 }
.orders li:hover a { text-decoration: underline }
.list small { overflow: visible; white-space: normal }
.figures { flex: none; display: grid; justify-items: end; gap: .25rem }
.total { display: flex; max-width: none; justify-content: space-between; font-size: 1.15rem }
address {
  display: grid;
  gap: .4rem;
  padding: .9rem 1rem;
  border-radius: 10px;
  background: var(--muted);
  font-style: normal;
}
address p { display: flex; margin: 0; gap: .6rem; overflow-wrap: anywhere }
address svg { flex: none; margin-top: .2em; color: var(--muted-foreground) }
.suggestions { --gap: .4rem }
.suggestions button { border-radius: 99px }

.timeline { margin: 0; padding: 0 0 0 .4rem; list-style: none }
.timeline li {
  position: relative;
  margin: 0;
  padding: 0 0 1.1rem 1.4rem;
  border-inline-start: 2px solid var(--border);
}
.timeline li:last-child { padding-bottom: 0; border-color: transparent }
.timeline li::before {
  content: "";
  position: absolute;
  inset: 0 auto auto -7px;
  width: 12px;
  height: 12px;
  border-radius: 50%;
  background: var(--primary);
}
.timeline p { margin: 0; line-height: 1.3; translate: 0 -.25em }
.timeline blockquote {
  width: fit-content;
  margin: 0 0 .25rem;
  padding: .4rem .7rem;
  border: 0;
  border-radius: 8px;
  background: var(--muted);
  color: inherit;
  overflow-wrap: anywhere;
}

/* Limits and the ladder */
.banner {
  display: grid;
  gap: .5rem;
  padding: clamp(1.25rem, 4vw, 2.25rem);
  border-radius: 18px;
  background: linear-gradient(120deg, #06412a, #0a7a4b);
  color: #fff;
}
.banner p { margin: 0; color: #d3eee0 }
.ladder { display: grid; gap: .25rem; margin: 0; padding: 0; list-style: none }
.ladder li {
  display: grid;
  grid-template-columns: auto auto 1fr;
  gap: .3rem .75rem;
  align-items: center;
  margin: 0;
  padding: .5rem .6rem;
  border-radius: 10px;
}
.ladder .rung {
  grid-row: span 2;
  display: grid;
  place-items: center;
  width: 2rem;
  height: 2rem;
  border: 2px solid var(--border);
  border-radius: 50%;
  font-weight: 600;
}
.ladder .remark {
  justify-self: end;
  color: var(--muted-foreground);
  font-size: .875rem;
  text-align: end;
}
.ladder .bar {
  grid-column: 2 / -1;
  min-width: .5rem;
  height: .5rem;
  border-radius: 99px;
  background: color-mix(in srgb, var(--primary) 25%, var(--muted));
}
.ladder :is(.reached, [aria-current]) .bar { background: var(--primary) }
.ladder :is(.reached, [aria-current]) .rung {
  border-color: var(--primary);
  background: var(--primary);
  color: var(--primary-foreground);
}
.ladder [aria-current] { background: var(--selected) }
.rules { display: grid; gap: .4rem; margin: 0; padding: 0; list-style: none }
.rules li { display: flex; gap: .6rem; align-items: center; margin: 0 }
.rules svg { flex: none }
.thumbnail.up { background: var(--success-soft); color: var(--success) }
.thumbnail.down { background: var(--destructive-soft); color: var(--destructive) }
.meter {
  display: flex;
  height: .7rem;
  overflow: hidden;
  border-radius: 99px;
  background: var(--border);
}
.meter span { transition: width .2s }
.on-order { background: var(--primary) }
.in-basket { background: #e9a820 }
.over .in-basket { background: var(--destructive) }

/* The shop */
.banner a { color: #ffd97a; white-space: nowrap }
.finder { display: flex; flex-wrap: wrap; gap: .75rem; justify-content: space-between }
.finder input { flex: 1 1 14rem }
.chips { display: flex; gap: .4rem; overflow-x: auto; padding: 3px; margin: -3px }
.chips button { flex: none; border-radius: 99px }
.chips [aria-pressed=true] {
  border-color: var(--primary);
  background: var(--selected);
  color: var(--primary-text);
}
.products {
  display: grid;
  grid-template-columns: repeat(auto-fill, minmax(clamp(9.5rem, 20vw, 13rem), 1fr));
  gap: clamp(.6rem, 2vw, 1rem);
  padding: 0;
  list-style: none;
}
.product { display: flex; flex-direction: column; gap: .6rem; margin: 0; padding: .75rem }
.product h2 { font-size: 1rem }
.product p { margin: .15rem 0 0; font-size: .85rem }
.product > .number { font-size: 1.15rem; text-align: start }
.picture {
  display: grid;
  place-items: center;
  aspect-ratio: 16 / 9;
  border-radius: 8px;
  background: var(--tint-6);
  font-size: 3.25rem;
}
.picture.food { background: var(--warning-soft) }
.picture.electronics { background: var(--tint-1) }
.picture.home { background: var(--tint-2) }
.picture.fashion { background: var(--tint-3) }
.picture.care { background: var(--tint-4) }
.locked .picture { opacity: .6 }
.obstacle {
  display: flex;
  gap: .4rem;
  align-items: center;
  min-height: 2.25rem;
  color: var(--muted-foreground);
}
.obstacle svg { flex: none }
.stepper {
  flex: none;
  display: flex;
  align-items: center;
  justify-content: space-between;
  border-radius: var(--radius);
  background: var(--selected);
  font-weight: 600;
}
.stepper output { min-width: 1.5rem; text-align: center }
/* On a phone, this has to clear the nav at the bottom. */
.basket-bar {
  position: sticky;
  bottom: max(1rem, var(--look-bars) - 2.75rem);
  display: flex;
  gap: 1rem;
  align-items: center;
  padding: .8rem 1rem;
  box-shadow: 0 6px 30px #0003;
}
.basket-bar p {
  display: flex;
  flex-wrap: wrap;
  justify-content: space-between;
  gap: 0 1rem;
  max-width: none;
  margin-bottom: .4rem;
}
.legend {
  display: flex;
  max-width: none;
  flex-wrap: wrap;
  gap: .25rem 1rem;
  color: var(--muted-foreground);
  font-size: .85rem;
}
.legend i {
  display: inline-block;
  width: .65em;
  height: .65em;
  margin-inline-end: .4em;
  border-radius: 50%;
}

/* A rider's round */
.stops {
  display: grid;
  margin-top: 1.5rem;
  grid-template-columns: repeat(auto-fill, minmax(min(20rem, 100%), 1fr));
  gap: 1rem;
  padding: 0;
  list-style: none;
}
.stop { --gap: .75rem; margin: 0 }
.stop .total { align-items: baseline }
.stop h2 { font-size: inherit }
.door-buttons { display: grid; grid-template-columns: 1fr 1fr; gap: .5rem; margin-top: auto }
.door-buttons button { min-height: 2.75rem }
.door-buttons :is(.primary, .ghost) { grid-column: 1 / -1 }

/* Cash books */
.waiting .danger { color: var(--destructive) }
.book small { display: block; color: var(--muted-foreground); font-weight: normal }

/* The manager's overview */
.days {
  display: flex;
  gap: clamp(3px, 1vw, 14px);
  margin: 0;
  padding: 1.25rem 0 0;
  list-style: none;
}
.days li { flex: 1; min-width: 0; margin: 0; color: var(--muted-foreground); text-align: center }
.column {
  display: flex;
  flex-direction: column-reverse;
  height: 8rem;
  border-bottom: 1px solid var(--border);
}
.column > * { flex: none }
.column b { font-size: .8rem; font-weight: 500 }
.accepted { background: var(--primary) }
.refused { background: var(--destructive-fill) }
.shop-fault { background: var(--input) }

/* A visitor's first screen */
.welcome {
  display: grid;
  gap: 1.5rem 5rem;
  align-content: center;
  max-width: 62rem;
  min-height: 100dvh;
  margin-inline: auto;
  padding: 1.5rem;
}
.welcome .pitch h1 { font-size: clamp(1.75rem, 4vw, 2.6rem); line-height: 1.1 }
.wordmark {
  display: flex;
  gap: .5rem;
  align-items: center;
  color: var(--primary-text);
  font-weight: 600;
}
@media (width >= 52rem) {
  .welcome { grid-template-columns: 1fr 24rem }
  .welcome .sign-in { grid-area: 1 / 2 / span 2; align-self: center }
}
