@import "stet/look";

@palette { color: #1f5f6b; gray: warm }

:root {
  --font-heading: "Iowan Old Style", Charter, "Palatino Linotype", Georgia, serif;
}

/* An answer or a status has the same color wherever it's drawn. */
.is-agreed, .is-cleared { --tint: light-dark(#2f9463, #46b57f); }
.is-rewritten, .is-cheap { --tint: light-dark(#3f86cf, #62a3e6); }
.is-asked, .is-waiting, .is-optional { --tint: light-dark(#e2a72e, #d9a63c); }
.is-refused, .is-blocked { --tint: light-dark(#d1503f, #e56f5f); }
.is-unreachable { --tint: light-dark(#8a6cb3, #a68bd0); }
.is-unasked { --tint: light-dark(#969087, #8d8880); }

.page {
  display: grid;
  grid-template-columns: minmax(0, 1fr);
  gap: 1rem;
  max-width: 90rem;
  margin-inline: auto;
  padding: 1rem clamp(0.75rem, 2vw, 2rem) 4rem;
}

.dot::before {
  content: "";
  display: inline-block;
  width: 0.5rem;
  height: 0.5rem;
  margin-inline-end: 0.375rem;
  border-radius: 50%;
  background: var(--tint);
}

.verdict {
  display: inline-flex;
  gap: 0.3125rem;
  align-items: center;
  color: color-mix(in oklab, var(--tint) 58%, var(--foreground));
  font-size: 0.8125rem;
  font-weight: 600;
  vertical-align: middle;
  white-space: nowrap;
}

.avatar.company { border-radius: 0.375rem; }

.page p { margin-block: 0; }
.section { display: grid; grid-template-columns: minmax(0, 1fr); gap: 0.75rem; margin: 0; padding: 0; }

.identity { display: flex; gap: 0.5rem; align-items: center; min-width: 0; }
.identity > div { display: grid; justify-items: start; line-height: 1.3; }
.identity small { color: var(--muted-foreground); }
.name { font-weight: 600; text-align: start; }
.path { max-width: 100%; font-family: var(--font-mono); font-size: 0.8125rem; font-weight: 600; overflow-wrap: anywhere; }
.name:hover, .path:hover, .title:hover { text-decoration: underline; }

.one-line { display: grid; grid-template-columns: minmax(0, 1fr) auto; gap: 0.5rem; max-width: none; }
.toast { overflow-wrap: anywhere; }
.project-panel { --popover-width: 24rem; }
.stats > div { padding-top: 0; border: 0; }
.limit { display: inline-block; width: 4.5rem; margin-inline: 0.25rem; text-align: center; }
