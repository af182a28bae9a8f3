@import "stet/look";

@palette { color: #1f7a6d; gray: warm }

:root {
  --radius: 0.75rem;
  --font-heading: ui-rounded, "Nunito", var(--font-sans);
}

.me { display: flex; align-items: center; gap: 0.5rem; color: inherit; text-decoration: none }

.sign-in { width: 100%; max-width: 24rem; margin: 8vh auto 0 }
.sign-in .brand { display: flex; align-items: center; gap: 0.5rem; font-weight: 600; color: var(--primary-text) }
.signed-out { visibility: hidden }
.sign-in-again { width: 26rem; border: 0; background: none; box-shadow: none }
.sign-in-again[open] { display: grid; gap: 1rem }
.sign-in-again > .row { order: -1 }
.sign-in-again::backdrop { background: var(--background) }
