@import "stet/look";

/* The indigo of a night through which the laptop sleeps. */
@palette { color: #4f46b8; gray: cool }

:root { --radius: 10px }

.short-form { max-width: 30rem }
.account-menu { margin-inline-start: auto }

/* Signing in */
.sign-in { width: 100%; max-width: 24rem; margin-inline: auto }
.signed-out { visibility: hidden }
.sign-in-again { width: 26rem; border: 0; background: none; box-shadow: none }
.sign-in-again[open] { display: grid; gap: 1rem }
.sign-in-again > .row { order: -1 }
.sign-in-again::backdrop { background: var(--background) }
fieldset[name=code] { display: contents }

/* Text that someone typed, which may have line breaks or a very long word. */
.typed { white-space: pre-line; overflow-wrap: anywhere }
