<style>
:root { color-scheme: light dark; --faint: #8882; --muted: #767676; }
body { font: 16px/1.55 system-ui, sans-serif; max-width: 50rem; margin: 2rem auto; padding: 0 1rem; overflow-wrap: anywhere; }
a { color: #2470c8; text-decoration: none; }
a:hover { text-decoration: underline; }
code, pre { font-family: ui-monospace, monospace; font-size: 0.92em; }
pre code { font-size: 1em; }
pre { background: var(--faint); padding: 0.7rem 1rem; border-radius: 6px; overflow-x: auto; }
h1 { margin: 0.5rem 0; }
h2 { border-bottom: 1px solid var(--faint); margin-top: 2.2rem; }
h3 { font-size: 1.05rem; font-weight: 500; border-left: 4px solid #2470c8; padding-left: 0.7rem; }
h4 { margin: 1rem 0 0.3rem; }
section { margin-top: 2.2rem; }
dl { display: grid; grid-template-columns: fit-content(40%) 1fr; gap: 0.3rem 1.5rem; margin: 0; }
dd, dd p, h4 + p, h4 + ul, figure { margin: 0; }
nav, small, figcaption, .kind, .overrides { color: var(--muted); }
.kind { font-weight: 400; }
section:target h3, dt:target { background: #fc04; }
@media (prefers-color-scheme: dark) { :root { --muted: #aaa; } a { color: #7ab4f5; } }
</style>
