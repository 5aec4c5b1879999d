@import "stet/look";

/* The green of the river, on warm paper. Each screen's own rules are in a .css file beside it. */
@palette { color: #0e6b62; gray: warm }

:root {
  --font-heading: "Iowan Old Style", Charter, Georgia, "Noto Serif", serif;
  --font-size: 15px;
}

main > form { max-width: none }
.columns { align-items: start }
.doorway { padding-block-start: 10vh }

.sign-in { width: 100%; max-width: 26rem; margin-inline: auto }
.welcome { width: 100%; max-width: 32rem; margin: 8vh auto 0 }
.emblem { width: 2.5rem; height: 2.5rem; color: var(--primary-text) }
.signed-out { visibility: hidden }
.sign-in-again { width: 28rem; border: 0; background: none; box-shadow: none }
.sign-in-again[open] { display: grid; gap: 1rem }
.sign-in-again > .row { order: -1 }
.sign-in-again::backdrop { background: var(--background) }
