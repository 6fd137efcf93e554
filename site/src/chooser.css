.seatings { display: flex; flex-wrap: wrap; gap: 0.3rem }
.seatings button { max-width: 100%; height: auto; padding-block: 0.15rem; border: 1px solid var(--border); border-radius: 1rem; background: none; white-space: normal }
.seatings [aria-pressed="true"] { border-color: var(--session); background: var(--session); color: var(--on-session) }

[data-verdict="harmless"] { --fill: var(--harmless-fill); --ink: var(--harmless) }
[data-verdict="within_limit"] { --fill: var(--within-limit-fill); --ink: var(--within-limit) }
[data-verdict="over_limit"] { --fill: var(--over-limit-fill); --ink: var(--over-limit) }
[data-verdict="impossible"] { --fill: var(--muted-foreground); --ink: var(--foreground) }

.ruler { position: relative; height: 2.6rem }

.notches { display: flex; align-items: center; height: 1.6rem }
.notches i { flex: 1; height: 0.6rem; margin-inline: 0.5px; border-radius: 1px; background: var(--fill); opacity: 0.6 }
.notches i:nth-child(5n) { height: 0.9rem }
.notches i.taken { height: 1.1rem; opacity: 1 }
.notches i[data-verdict="impossible"] { height: 3px; opacity: 0.4 }

/* The slider is widened so that the middle of its thumb is over the middle of each notch. */
input {
  --thumb: 14px;
  --overhang: calc(var(--thumb) / 2 - 100% / 120);
  position: absolute;
  top: 0;
  left: calc(-1 * var(--overhang));
  width: calc(100% + 2 * var(--overhang));
  max-width: none;
  height: 1.6rem;
  min-height: 0;
  margin: 0;
  padding: 0;
  appearance: none;
  background: none;
  cursor: ew-resize;
}

input:focus-visible { border-radius: 5px; outline: 2px solid var(--ring); outline-offset: 1px }
input:focus-visible::-webkit-slider-thumb { outline: none; box-shadow: none }

input::-webkit-slider-runnable-track { height: 1.6rem; background: none }
input::-moz-range-track { background: none }

input::-webkit-slider-thumb {
  width: var(--thumb);
  height: 1.6rem;
  margin: 0;
  appearance: none;
  border: 2px solid var(--foreground);
  border-radius: 5px;
  background: var(--card);
}

input::-moz-range-thumb {
  box-sizing: border-box;
  width: var(--thumb);
  height: 1.6rem;
  border: 2px solid var(--foreground);
  border-radius: 5px;
  background: var(--card);
}

.asked {
  position: absolute;
  top: 1.55rem;
  left: calc((var(--minute) - 0.5) * 100% / 60);
  translate: -50%;
  font-size: 0.6875rem;
  line-height: 1;
  text-align: center;
  white-space: nowrap;
}

.asked::before { content: ""; display: block; width: 1px; height: 5px; margin: auto; background: currentColor }

.consequences {
  margin-top: -0.3rem;
  padding: 0.35rem 0.6rem;
  border-radius: 5px;
  background: color-mix(in srgb, var(--fill) 14%, transparent);
  font-size: 0.875rem;
  line-height: 1.35;
}

.consequences p { margin: 0 }
.consequences b { color: var(--ink) }
.consequences .over { color: var(--over-limit) }
