<style>
  :root { color-scheme: light dark; --desk: #f3efe6; --paper: #fffefa; --ink: #22201c; --faint: #6b655a; --rule: #d9d2c3; --link: #1d5a46; }
  @media (prefers-color-scheme: dark) {
    :root { --desk: #191a19; --paper: #232523; --ink: #e4e1d8; --faint: #a09c90; --rule: #3a3d39; --link: #8fd0b4; }
  }
  body { max-width: 74rem; margin: 0 auto; padding: 1.5rem 1rem; background: var(--desk); color: var(--ink); font: 1.1rem/1.5 Georgia, serif; }
  h1 { margin: 1.5rem 0 0; font-weight: normal; line-height: 1.2; overflow-wrap: anywhere; }
  a { color: var(--link); }
  nav { display: flex; gap: 1.5rem; }
  ol { padding-left: 3em; }
  li { margin: .6rem 0; overflow-wrap: anywhere; }
  small { display: block; color: var(--faint); font-size: .9rem; }
  pre { margin: 1.25rem 0; padding: 1.25rem; overflow-x: auto; background: var(--paper); border: 1px solid var(--rule); font: .85rem/1.35 ui-monospace, "DejaVu Sans Mono", Menlo, Consolas, monospace; }
  @media print { nav { display: none; } pre { border: 0; white-space: pre-wrap; } pre + pre { break-before: page; } }
</style>
