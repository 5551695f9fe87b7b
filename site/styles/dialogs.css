dialog.scroll {
  width: min(46rem, 100vw - 16px);
  max-width: none;
  padding: 1.2rem clamp(1rem, 4vw, 2.2rem) 1.8rem;
  color: var(--ink);
  background: var(--vellum);
  border: 0;
  box-shadow: inset 0 0 46px #a9793555, 0 24px 60px #000a;
}

dialog.scroll::backdrop { background: #0b0e1acc }
.scroll header { display: flex; align-items: center; justify-content: space-between }
.scroll h2 { margin: 0; color: var(--vermilion); font-size: 1.7rem; font-style: italic; font-weight: 400 }
.scroll h3 { margin: 0.6rem 0 0; font-size: 1.05rem }
.scroll small { color: var(--sepia); font-size: 0.85rem; font-style: italic; font-weight: 400 }

.pages { columns: 17rem; column-gap: 2rem; margin: 0; padding: 0; list-style: none }
.pages li { margin: 0 }

.pages a, .loose {
  display: flex;
  align-items: center;
  justify-content: space-between;
  gap: 0.3rem;
  min-height: 2.4rem;
  padding: 0 0.3rem;
  color: inherit;
  text-decoration: none;
  border-bottom: 1px solid #8d827044;
  break-inside: avoid;
}

.pages a:hover { background: #e9bf4f33 }
.pages a[aria-current] { color: var(--vermilion) }
.pages .title, .loose span { flex: 1 }
.pages .seal { font-size: 1.6rem }
.loose button { padding-inline: 0.45rem; color: var(--ink); background: #fffaee }

.example { display: flex; flex-wrap: wrap; align-items: center; gap: 0.6rem }
.example .tile { font-size: 3.6rem }
.example p { flex: 1 1 16rem; margin: 0 }
.example .words { flex: none; margin-right: 1rem; font-size: 1.25rem; line-height: 1.35; letter-spacing: 0.04em }
.help section { font-size: 0.95rem }
.help ul, .help section p { margin: 0.3rem 0 }
.help ul { padding-left: 1.1rem }
.help li::marker { color: var(--vermilion) }
.help .shortcuts { display: grid; grid-template-columns: 1fr 1fr; gap: 0 2rem }

/* It hangs from its top, so that the arrows stay put whatever number of weeks a month has. */
dialog.calendar { width: min(30rem, 100vw - 16px); margin-top: max(1rem, 50dvh - 16rem) }
.calendar .streak { margin: 0 }
.months { display: flex; align-items: center; justify-content: space-between }
.months h3 { margin: 0; font-size: 1.2rem }

.calendar table { display: table; width: 100%; margin: 0; table-layout: fixed; border-collapse: collapse }
.calendar tr, .calendar th, .calendar td { height: auto; padding: 2px; text-align: center; background: none; border: 0 }
.calendar th { color: var(--sepia); font-size: 0.8rem; font-style: italic; font-weight: 400 }

.day {
  display: grid;
  align-content: center;
  height: 3.1rem;
  color: var(--ink);
  line-height: 1.2;
  text-decoration: none;
  background: #fffaeecc;
  border: 1px solid #8d827088;
  border-radius: 3px;
}

a.day:hover { filter: brightness(1.06); border-color: var(--ink) }
a.day:focus-visible { outline: 2px solid var(--ink); outline-offset: 1px }
.day.begun { border: 1px dashed var(--sepia) }
.day.finished { background: #e9bf4f33 }
.day.on_time { background: var(--gold-leaf) }
.day.later { color: var(--sepia); background: none; border-color: transparent }
.day[aria-current] { font-weight: 700; border: 3px solid var(--lapis) }
.marks { display: flex; align-items: center; justify-content: center; gap: 1px; height: 1.1rem; font-size: 0.8rem }
.calendar .seal { font-size: 1.1rem }
.star { display: flex }
.star svg { fill: currentColor }

.legend { display: flex; flex-wrap: wrap; justify-content: center; gap: 0.2rem 0.9rem; margin: 0; padding: 0; font-size: 0.85rem; list-style: none }
.legend li { display: flex; align-items: center; gap: 0.25rem; margin: 0 }
