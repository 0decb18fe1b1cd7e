@import "stet/look";

@palette { color: #d9531e; gray: warm }

:root { --radius: 0.55rem; --font-size: 15px }

/* People's own words may have no spaces in them. */
main { overflow-wrap: anywhere }

/* The main buttons have a keycap's lip, and travel when they're pressed. */
button.primary, .button.primary { box-shadow: inset 0 -3px rgb(0 0 0 / 0.22) }
button.primary:active, .button.primary:active { box-shadow: none; translate: 0 1px }

.keycap {
  display: inline-grid;
  flex: none;
  place-items: center;
  width: 2.3rem;
  height: 2.3rem;
  padding-bottom: 3px;
  border: 1px solid var(--border);
  border-radius: 0.5rem;
  background: var(--card);
  box-shadow: inset 0 -4px rgb(0 0 0 / 0.14);
  font: 700 0.85rem ui-monospace, monospace;
}

.brand .keycap { width: 2rem; height: 2rem; border: 0; background: var(--primary); color: var(--primary-foreground) }

.wide-form { max-width: none; margin-top: 1.75rem }

/* A card spaces its own contents. */
.card :where(h2, h3, p, form) { margin-block: 0 }

.error-page { padding-block: 2rem }
.error-page .empty h1 { color: var(--foreground); font-size: 1.4rem }

.sign-in { width: 100%; max-width: 24rem; margin-inline: auto }
.sign-in-dialog { width: 24rem; padding: 0; border: 0 }
.signed-out { visibility: hidden }
.sign-in-again { width: 26rem; border: 0; background: none; box-shadow: none }
.sign-in-again[open] { display: grid; gap: 1rem }
.sign-in-again > .row { order: -1 }
.sign-in-again::backdrop { background: var(--background) }
fieldset[name=code] { display: contents }
