.strip {
  position: relative;
  height: 0.8rem;
  border-radius: 2px;
  background: var(--track, var(--secondary));
}

.strip, .mark { print-color-adjust: exact; }

.strip .mark { position: absolute; inset-block: 0; min-width: 1px; }

/* The marks differ in shape as well as color, so that they survive a black and white printer. */
.mark-attending { background: var(--attending); }

.mark-courtroom {
  background: radial-gradient(circle, white 1px, transparent 1.5px) center / 6px 6px, var(--courtroom);
}

.mark-waiting {
  background: repeating-linear-gradient(135deg, var(--waiting) 0 4px, color-mix(in srgb, var(--waiting) 35%, white) 4px 7px);
}

.mark-dropout { background: var(--dropout); }

.mark-away { background: var(--accent); }

/* A dropout of one second in a three-hour session still has to be seen. */
.strip .mark-dropout { z-index: 2; inset-block: -3px; min-width: 3px; border-radius: 1px; }

.strip .mark-waiting { z-index: 1; min-width: 3px; }

.plain-bars .mark { background: var(--input); }

.legend {
  display: flex;
  flex-wrap: wrap;
  gap: 0.25rem 1.1rem;
  margin: 0;
  padding: 0;
  color: var(--muted-foreground);
  font-size: 0.8rem;
  list-style: none;
}

.legend li { display: flex; align-items: center; gap: 0.4rem; margin: 0; }

.legend .mark { width: 1.3rem; height: 0.7rem; border-radius: 2px; }

.legend .mark-dropout { width: 0.3rem; height: 1rem; }
