@import "stet/look";

/* The build works out the colors for light and dark from this one. */
@palette { color: #1d5c8f; gray: cool }

.sign-in { width: 100%; max-width: 24rem; margin-inline: auto }
.signed-out { visibility: hidden }
.sign-in-again { width: 26rem; border: 0; background: none; box-shadow: none }
.sign-in-again[open] { display: grid; gap: 1rem }
.sign-in-again > .row { order: -1 }
.sign-in-again::backdrop { background: var(--background) }
fieldset[name=code] { display: contents }

.entrance { padding-block-start: 12vh }
.emblem { width: 2.75rem; height: 2.75rem; color: var(--primary-text) }
.short-form { max-width: 28rem }
.account-link { text-decoration: none }
