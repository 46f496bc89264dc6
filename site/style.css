@import "stet/look";

/* The blue of a ticking stripe, on unbleached linen. */
@palette { color: #2f5d8a; gray: warm }

:root {
  --radius: 10px;
  --font-size: 15px;
  --font-heading: "Iowan Old Style", "Palatino Linotype", Palatino, Georgia, serif;
}

.brand { font-family: var(--font-heading) }
.short-form { max-width: 34rem }
.days-input { width: 8rem }

.porch { --gap: 1.5rem; max-width: 26rem; margin-inline: auto; padding: 10vh 1rem 2rem }
.porch > hgroup { justify-items: center; text-align: center }
.porch > hgroup > svg { width: 3.5rem; height: 3.5rem; color: var(--primary-text); stroke-width: 1.25 }

.sign-in { width: 100%; max-width: 24rem; margin-inline: auto }
.signed-out { visibility: hidden }
.sign-in-again { width: 26rem; border: 0; background: none; box-shadow: none }
.sign-in-again[open] { display: grid; gap: 1rem }
.sign-in-again > .row { order: -1 }
.sign-in-again::backdrop { background: var(--background) }
