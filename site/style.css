@import "stet/look";

/* The build works out the rest of the colors from this one. */
@palette { color: #3552c8; gray: cool }

.shell > header { padding-inline: 1.25rem; background: var(--night) }

.account-links { --gap: 0; flex-wrap: nowrap }
.account-links .button { padding-inline: 0.5rem }

.sign-in { width: 100%; max-width: 24rem; margin-inline: auto }
.sign-in button { width: 100% }
.signed-out { visibility: hidden }
.sign-in-again { width: 26rem; border: 0; background: none; box-shadow: none }
.sign-in-again[open] { display: grid; gap: 1rem }
.sign-in-again > .row { order: -1 }
.sign-in-again::backdrop { background: var(--background) }
fieldset[name=code] { display: contents }

/* Each status has one color, wherever it's shown. Amber is kept for what needs the lead. */
:root {
  --night: #0e1533;
  --open: var(--primary-text);
  --confirmed: light-dark(#b4234f, #ff8fae);
  --cleared: light-dark(#0b7261, #5fd4bd);
  --supposed: light-dark(#7231c4, #c9a6ff);
  --attention: light-dark(#92580a, #f5bd5c);
  --attention-fill: light-dark(#fff3d6, #3a2c12);
}

.is-open { --tone: var(--open) }
.is-confirmed { --tone: var(--confirmed) }
.is-ruled_out, .is-moot { --tone: var(--muted-foreground) }
.status-icon { flex: none; color: var(--tone) }
.status-badge { color: var(--tone); background: color-mix(in srgb, var(--tone) 11%, transparent) }

.eyebrow {
  color: var(--muted-foreground);
  font-size: 0.72rem;
  font-weight: 600;
  letter-spacing: 0.07em;
  text-transform: uppercase;
}

/* Text that someone typed keeps its line breaks. */
.prose { white-space: pre-wrap; overflow-wrap: anywhere }

/* A list whose rows are each one link. */
.links { margin: 0 -0.5rem; padding: 0; list-style: none }

.links > li {
  position: relative;
  display: flex;
  align-items: center;
  gap: 0.6rem;
  padding: 0.45rem 0.5rem;
  border-radius: var(--radius);
}

.links > li:hover { background: var(--muted) }
.links > li > .badge { flex: none }
.links > li > small { flex: none; margin-inline-start: auto }

/* A shared cause's badges and status can leave its title no room. */
.links > li:has(.shared), .links.places > li { flex-wrap: wrap; row-gap: 0.2rem }
.links > li:has(.shared) > a, .links.places a { flex: 1 1 7rem }

.links a { color: inherit; text-decoration: none }
.links a::after { content: ""; position: absolute; inset: 0 }

.form-dialog { width: 38rem }
.form-dialog > h2 { margin-bottom: 1rem }
.form-dialog textarea { min-height: 5.5rem }

.badge.shared { color: var(--primary-text); background: color-mix(in srgb, var(--primary) 11%, transparent) }
.badge.attention { color: var(--attention); background: var(--attention-fill) }
.old-title { display: block; color: var(--foreground); font-style: italic; overflow-wrap: anywhere }
.exhibits:focus { outline: none }
.exhibits { display: grid; gap: 0.5rem; margin: 0; padding: 0; list-style: none }

/* Radio buttons that each have a line of explanation. */
.choices {
  display: grid;
  grid-template-columns: repeat(auto-fit, minmax(10rem, 1fr));
  gap: 0.5rem;
  padding: 0;
  border: 0;
}

.choices label {
  display: flex;
  align-items: start;
  gap: 0.5rem;
  padding: 0.6rem 0.7rem;
  border: 1px solid var(--input);
  border-radius: var(--radius);
  cursor: pointer;
}

.choices label:has(:checked) {
  border-color: var(--primary);
  background: color-mix(in srgb, var(--primary) 7%, transparent);
}

.choices.stacked { grid-template-columns: 1fr; gap: 0.35rem }
.choices input { margin-top: 0.2rem }
.choices small { display: block; color: var(--muted-foreground); font-weight: 400 }

.notice {
  display: flex;
  align-items: start;
  gap: 0.55rem;
  margin: 0;
  padding: 0.6rem 0.75rem;
  border-radius: var(--radius);
  background: var(--attention-fill);
  color: var(--attention);
  font-size: 0.88rem;
}

.notice > svg { flex: none; margin-top: 0.15rem }
.notice > button { flex: none; margin-inline-start: auto }

.flow.reading { max-width: 52rem }

@media print {
  .shell > header { display: none }
}
