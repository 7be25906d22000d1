@import "stet/look";

/* The indigo of a night through which the laptop sleeps. */
@palette { color: #4f46b8; gray: cool }

:root { --radius: 8px; --font-size: 15px }

main > section { border-top: 0 }

.list > li { column-gap: 0.75rem }
.short-form { max-width: 30rem }
.account-menu { margin-inline-start: auto }

/* Signing in */
.sign-in { width: 100%; max-width: 24rem; margin-inline: auto }
.signed-out { visibility: hidden }
.sign-in-again { width: 26rem; border: 0; background: none; box-shadow: none }
.sign-in-again[open] { display: grid; gap: 1rem }
.sign-in-again > .row { order: -1 }
.sign-in-again::backdrop { background: var(--background) }
fieldset[name=code] { display: contents }

/* Text that someone typed, which may have line breaks or a very long word. */
.typed { white-space: pre-line; overflow-wrap: anywhere }

/* Each status has a tone, which colors its badge, its meter and its card. */
.is-open { --tone: light-dark(#5b6275, #9aa2b8) }
.is-watching { --tone: light-dark(#4f46b8, #a5a0f5) }
.is-confirmed { --tone: light-dark(#12744a, #5fd39b) }
.is-reopened { --tone: light-dark(#b93324, #ff9282) }

.status-badge { color: var(--tone); background: color-mix(in srgb, var(--tone) 12%, transparent); border: 0 }

.meter { display: flex; gap: 3px; height: 0.55rem }
.meter > span { flex-basis: 0; overflow: hidden; border-radius: 4px; background: color-mix(in srgb, var(--tone) 16%, transparent) }
.meter > span > span { display: block; height: 100%; background: var(--tone) }
@media (prefers-reduced-motion: no-preference) { .meter > span > span { transition: width 600ms ease-out } }
