dialog.scroll {
  width: min(46rem, 100vw - 16px);
  max-width: none;
  padding: 1.2rem clamp(1rem, 4vw, 2.2rem) 1.8rem;
  color: var(--ink);
  background: var(--vellum);
  border: 0;
  box-shadow: inset 0 0 46px #a9793555, 0 24px 60px #000a;
}

dialog.scroll::backdrop { background: #0b0e1acc }
.scroll header { display: flex; align-items: center; justify-content: space-between }
.scroll h2 { margin: 0; color: var(--vermilion); font-size: 1.7rem; font-style: italic; font-weight: 400 }
.scroll h3 { margin: 0.6rem 0 0; font-size: 1.05rem }
.scroll small { color: var(--sepia); font-size: 0.85rem; font-style: italic; font-weight: 400 }

.pages { columns: 17rem; column-gap: 2rem; margin: 0; padding: 0; list-style: none }
.pages li { margin: 0 }

.pages a, .loose {
  display: flex;
  align-items: center;
  justify-content: space-between;
  gap: 0.3rem;
  min-height: 2.4rem;
  padding: 0 0.3rem;
  color: inherit;
  text-decoration: none;
  border-bottom: 1px solid #8d827044;
  break-inside: avoid;
}

.pages a:hover { background: #e9bf4f33 }
.pages a[aria-current] { color: var(--vermilion) }
.pages .title, .loose span { flex: 1 }
.pages .seal { font-size: 1.6rem }
.loose button { padding-inline: 0.45rem; color: var(--ink); background: #fffaee }

.example { display: flex; flex-wrap: wrap; align-items: center; gap: 0.6rem }
.example .tile { font-size: 3.6rem }
.example p { flex: 1 1 16rem; margin: 0 }
.example .words { flex: none; margin-right: 1rem; font-size: 1.25rem; line-height: 1.35; letter-spacing: 0.04em }
.help section { font-size: 0.95rem }
.help ul, .help section p { margin: 0.3rem 0 }
.help ul { padding-left: 1.1rem }
.help li::marker { color: var(--vermilion) }
.help .shortcuts { display: grid; grid-template-columns: 1fr 1fr; gap: 0 2rem }
