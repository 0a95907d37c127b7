.inspector { display: grid; gap: 0.75rem; font-size: 0.9rem; overflow-wrap: anywhere; }
.inspector p { margin: 0; text-wrap: wrap; }

.decoded { display: grid; grid-template-columns: repeat(3, 1fr); gap: 0 0.3rem; margin: 0; }
.decoded dt {
  display: grid;
  padding: 0.35rem 0 0.2rem;
  border-radius: 0.4rem;
  background: light-dark(var(--navy), var(--hull));
  color: white;
  text-align: center;
}
.decoded small { color: #b9cbdb; font-size: 0.7rem; letter-spacing: 0.1em; text-transform: uppercase; }
.decoded b { font-size: 2.3rem; line-height: 1.1; }
.decoded dd { margin: 0.35rem 0.15rem 0; font-size: 0.8rem; line-height: 1.3; text-align: center; }

.container, .vacancy { padding-top: 0.75rem; border-top: 1px solid var(--border); }
.container { display: grid; gap: 0.55rem; }
.container header { display: flex; flex-wrap: wrap; align-items: center; gap: 0.2rem 0.6rem; }
.container h3 { flex: auto; margin: 0; font-family: var(--font-digits); font-size: 1.15rem; }
.fault { padding: 0.45rem 0.65rem; border-radius: 0.4rem; background: color-mix(in srgb, var(--fault) 11%, var(--card)); }
.roommates { display: flex; flex-wrap: wrap; gap: 0 0.6rem; }

.beside-stack { display: grid; grid-template-columns: 7.5rem minmax(0, 1fr); gap: 0.9rem; align-items: start; }
.lifts, .blocked { display: grid; gap: 0.4rem; margin: 0; padding: 0; list-style: none; }
.blocked:not(:empty) { margin-bottom: 0.75rem; }
.lifts li, .blocked li { margin: 0; }
.blocked li { display: flex; flex-wrap: wrap; align-items: baseline; gap: 0 0.75rem; }
.lifts li { display: grid; grid-template-columns: auto 1fr auto; gap: 0 0.5rem; align-items: center; justify-items: start; }
.lifts small { display: flex; grid-column: 2 / -1; align-items: center; gap: 0.5rem; }
.lid { width: 1.35rem; height: 0.5rem; border: 1.5px solid var(--foreground); border-radius: 2px; background: var(--open-hatch); }
.fate { font-size: 0.8rem; white-space: nowrap; }
.turn {
  grid-row: span 2;
  min-width: 1.35rem;
  padding-inline: 0.15rem;
  border-radius: 1rem;
  white-space: nowrap;
  background: var(--foreground);
  color: var(--card);
  font-size: 0.8rem;
  font-weight: 700;
  line-height: 1.35rem;
  text-align: center;
}
