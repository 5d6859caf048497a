ul { display: grid; gap: 0.5rem; padding: 0; list-style: none }
li { display: flex; flex-wrap: wrap; align-items: center; gap: 0.75rem 1.25rem; margin: 0; padding: 0.75rem 1rem }
.about { flex: 1 1 13rem; min-width: 0 }
.about p, .days-left { margin: 0 }
.name { color: inherit; font-size: 1rem; font-weight: 600; text-decoration: none; overflow-wrap: anywhere }
.name:hover { text-decoration: underline }
.call-back { margin-block: 0.2rem }

.days-left {
  flex: none;
  width: 4.25rem;
  padding-block: 0.5rem;
  border-radius: var(--radius);
  background: var(--muted);
  font-size: 0.75rem;
  line-height: 1.2;
  text-align: center;
}

.days-left strong { display: block; font-size: 1.35rem }
.to-call .urgent { background: var(--primary); color: var(--primary-foreground) }
