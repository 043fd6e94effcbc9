.chart {
  --track: transparent;
  --before: 11.5rem;
  --after: 14rem;
  position: relative;
}

.line {
  position: relative;
  display: grid;
  grid-template-columns: var(--before) minmax(0, 1fr) calc(var(--after) - 5.25rem) 5.25rem;
  align-items: center;
}

.head { color: var(--muted-foreground); font-size: 0.78rem; }

.track { min-height: 2.4rem; border-top: 1px solid var(--border); }

.backdrop { position: absolute; inset: 0 var(--after) 0 var(--before); pointer-events: none; }

.band, .cursor { position: absolute; inset-block: 0; }

.band { background: color-mix(in srgb, var(--primary-text) 8%, transparent); }

.cursor { top: 3.5rem; z-index: 3; border-inline-start: 1px solid var(--foreground); }

.calls { position: relative; height: 1.6rem; }

.calls button {
  position: absolute;
  inset-block: 0;
  display: block;
  min-width: 0;
  min-height: 0;
  padding: 0 2px;
  overflow: hidden;
  border-inline: 1px solid var(--card);
  border-radius: 4px 4px 0 0;
  background: var(--primary);
  color: var(--primary-foreground);
  font-size: 0.68rem;
  text-align: center;
  text-overflow: ellipsis;
  direction: rtl; /* Case numbers differ at their ends, so it's the start that is cut off. */
  white-space: nowrap;
}

.calls button:hover { background: var(--primary-hover); }

.axis { position: relative; height: 2.7rem; }

.axis span { position: absolute; top: 0.2rem; translate: -50%; }

/* The slider overhangs by half of its thumb, so that the thumb's middle is on the cursor. */
.axis input {
  position: absolute;
  bottom: 0.2rem;
  left: -8px;
  width: calc(100% + 16px);
  max-width: none;
  height: 1rem;
  min-height: 0;
  margin: 0;
}

.name { display: grid; padding: 0.15rem 0.6rem 0.15rem 0; line-height: 1.25; overflow-wrap: anywhere; }

.name b { font-weight: 600; }

small { color: var(--muted-foreground); font-size: 0.75rem; }

[data-kind="unidentified"] .name b { font-style: italic; }

[data-kind="unidentified"] .name small { color: var(--warning); font-weight: 600; }

.lanes { display: grid; gap: 2px; padding-block: 0.3rem; }

.moment, .now { padding-inline-start: 1rem; }

.head b { color: var(--foreground); }

.now { font-size: 0.8rem; }

.now-attending { color: var(--success); font-weight: 600; }

.now-courtroom { color: var(--courtroom); font-weight: 600; }

.now-waiting { color: var(--warning); font-weight: 600; }

.now-dropout { color: var(--destructive); font-weight: 600; }

.now-away { color: var(--muted-foreground); }

.sum, .moment { font-variant-numeric: tabular-nums; }

.sum { text-align: end; }

/* On a narrow screen, each bar gets the whole width, under its words. */
@media (max-width: 54rem) {
  .chart { --before: 0px; --after: 0px; }
  .line { grid-template-columns: minmax(0, 1fr) auto 5rem; }
  .head > span { display: none; }
  .calls, .axis, .lanes { grid-column: 1 / -1; }
  .lanes { grid-row: 2; }
  .moment { grid-column: 2; }
  .cursor { z-index: 0; opacity: 0.35; }
  .axis span:nth-child(even) { display: none; }
}
