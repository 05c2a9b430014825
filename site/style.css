@import "stet/look";

@palette { color: #4338a8; gray: warm }

:root {
  --font-heading: "Iowan Old Style", "Palatino Linotype", Charter, Georgia, serif;
  --radius: 0.6rem;
}

/* The frame */
.account { display: flex; align-items: center; gap: 0.5rem; color: inherit; text-decoration: none }
.lobby { padding-top: 10vh }
.lobby .brand {
  display: flex; justify-content: center; align-items: center; gap: 0.5rem;
  font: 600 1.5rem var(--font-heading); text-decoration: none;
}

/* Layout */
.tight { --gap: 0.375rem }
.top { align-items: start }
.actions { justify-content: end; flex-wrap: nowrap }

/* A candidate */
.person { display: flex; align-items: center; gap: 0.625rem; width: 100%; min-width: 0 }
.who { display: grid; flex: 1; min-width: 0; line-height: 1.3; overflow-wrap: anywhere }
.who small { color: var(--muted-foreground) }
.profile { display: grid; gap: 0.375rem; width: 100%; min-width: 0 }
.statement { color: var(--muted-foreground); white-space: pre-line; overflow-wrap: anywhere }

/* The ballot */
.facts { --gap: 0.25rem 1.5rem; color: var(--muted-foreground) }
.facts > span { display: inline-flex; align-items: center; gap: 0.4rem }
.paper { position: sticky; top: 5rem; border-top: 3px solid var(--primary) }
.place { flex: none; width: 1.5rem; text-align: center; font: 600 1.2rem var(--font-heading); color: var(--primary-text) }
.ranked .avatar { display: none }

/* Signing in */
.sign-in { width: 100%; max-width: 24rem; margin-inline: auto }
.signed-out { visibility: hidden }
.sign-in-again { width: 26rem; border: 0; background: none; box-shadow: none }
.sign-in-again[open] { display: grid; gap: 1rem }
.sign-in-again > .row { order: -1 }
.sign-in-again::backdrop { background: var(--background) }
fieldset[name=code] { display: contents }
