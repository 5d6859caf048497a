.share { display: flex; align-items: center; gap: 0.5rem; min-width: clamp(11rem, 20vw, 20rem) }
.share strong { width: 2.75rem; text-align: end }
.track { position: relative; flex: 1; height: 1.1rem; border-radius: 4px; background: var(--muted) }
.fill { height: 100%; border-radius: 4px; background: color-mix(in srgb, var(--primary) 65%, var(--background)) }
.faint .fill { opacity: 0.35 }

.range {
  position: absolute;
  inset-block: 30%;
  border-inline: 1px solid var(--foreground);
  background: linear-gradient(var(--foreground) 0 0) center / 100% 1px no-repeat;
}
