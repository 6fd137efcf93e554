.timeline {
  --lane-height: 3rem;
  --axis-height: 1.75rem;
  --minute-width: clamp(0.28rem, 0.5vw, 0.45rem);
  display: grid;
  grid-template-columns: auto minmax(0, 1fr);
}

ul { list-style: none; margin: 0; padding: 0 }

.computers { padding-top: var(--axis-height); border-right: 1px solid var(--border) }

.computers li { height: var(--lane-height); margin: 0; border-top: 1px solid var(--border) }

.lane {
  display: flex;
  align-items: center;
  justify-content: start;
  gap: 0.4rem;
  width: 100%;
  height: 100%;
  padding: 0 0.6rem 0 0;
  white-space: nowrap;
}

.lane b { text-decoration: underline dotted var(--muted-foreground); text-underline-offset: 0.25em }
.lane:hover b { text-decoration-style: solid }

.out-of-service .lane {
  flex-direction: column;
  align-items: start;
  justify-content: center;
  gap: 0;
  line-height: 1.2;
  color: var(--muted-foreground);
}

.scroller { overflow: auto hidden; scrollbar-width: thin }

.track {
  position: relative;
  min-width: calc(var(--minutes) * var(--minute-width));
  height: calc(var(--axis-height) + var(--lanes) * var(--lane-height));
  overflow: hidden;
}

.blocks {
  position: absolute;
  inset: var(--axis-height) 0 0;
  background: linear-gradient(var(--border) 1px, transparent 0) 0 0 / 100% var(--lane-height);
}

.tick, .closed, .now { position: absolute; top: var(--axis-height); bottom: 0 }
.tick { border-left: 1px dotted var(--border); color: var(--muted-foreground); font-size: 0.75rem }
.tick.hour { border-left-style: solid; color: var(--foreground); font-weight: 600 }
.tick span { position: absolute; top: -1.4rem; translate: -50% }
.tick .cut { opacity: 0 }

.closed {
  right: 0;
  padding: 0.8rem;
  border-left: 2px solid var(--muted-foreground);
  background: var(--hatch);
  color: var(--muted-foreground);
  font-weight: 600;
}

.now { top: calc(var(--axis-height) - 4px); border-left: 2px solid var(--rule) }

.now::before {
  content: "";
  position: absolute;
  top: 0;
  left: -6px;
  border: 5px solid transparent;
  border-top: 6px solid var(--rule);
}

.slot {
  position: absolute;
  top: calc(var(--lane) * var(--lane-height));
  height: var(--lane-height);
  margin: 0;
  padding: 5px 1px 4px;
  container-type: inline-size;
}

@media (prefers-reduced-motion: no-preference) {
  .slot { transition: left 0.25s, width 0.25s, top 0.25s }
  .tick, .closed { transition: left 0.25s }
}

.block {
  display: grid;
  align-content: center;
  justify-content: start;
  gap: 0;
  width: 100%;
  height: 100%;
  min-height: 0;
  padding: 0;
  overflow: hidden;
  border-radius: 5px;
  font-size: 0.8125rem;
  line-height: 1.2;
  text-align: start;
  text-indent: 0.4rem;
  white-space: nowrap;
}

.block:hover { filter: brightness(0.94) }
.block > * { overflow: hidden; text-overflow: ellipsis }
.block small { color: inherit; font-size: 0.6875rem; font-weight: 400 }
.block :global(.equipment) { margin-left: 0.25rem; text-indent: 0 }

/* A sliver has no room for words, and its tooltip has them. */
@container (max-width: 2.4rem) {
  .block > * { visibility: hidden }
}

[data-role] { border: 1px solid transparent }
[data-role="session"] { background: var(--session); color: var(--on-session) }
[data-role="reservation"] { background: var(--reserved-soft); border-color: var(--reserved); color: var(--reserved) }
[data-role="turn"] { background: var(--card); border: 1px dashed var(--muted-foreground); color: var(--foreground) }
[data-role="continuation"], [data-role="extra"] { background: var(--extra); color: var(--on-extra) }

.legend {
  display: flex;
  flex-wrap: wrap;
  gap: 0.25rem 1rem;
  color: var(--muted-foreground);
  font-size: 0.75rem;
}

.legend li { display: flex; align-items: center; gap: 0.35rem; margin: 0 }
.legend i { width: 1.1rem; height: 0.7rem; border-radius: 3px }

.late { margin-left: 0.4rem; color: var(--within-limit) }
.late.over { color: var(--over-limit) }

.block:has(.late) {
  --fill: var(--within-limit-fill);
  border: 1px solid var(--fill);
  background: color-mix(in srgb, var(--fill) 20%, var(--card));
}

.block:has(.late.over) { --fill: var(--over-limit-fill) }

.notice { margin-left: 0.5rem; color: var(--muted-foreground) }
.previewing { padding: 0.1rem 0.6rem; border-radius: 1rem; background: var(--extra); color: var(--on-extra); font-size: 0.8125rem; font-weight: 600; overflow-wrap: anywhere }

/* The suggestion is below this, and would be pushed from under the pointer if the header grew. */
small.notice, .of-move { flex: 1 1 0; max-width: max-content; overflow: hidden; text-overflow: ellipsis; white-space: nowrap }

@media (max-width: 63.99rem) {
  small.notice { display: none }
}

@media (max-width: 40rem) {
  .of-move { position: absolute; align-self: start; max-width: 80vw; margin: 0; translate: 0 -1.7rem }
}
