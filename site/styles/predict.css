.progress { display: flex; align-items: center; justify-content: space-between; color: var(--muted-foreground) }
.progress div { display: flex; gap: 0.3rem }
.progress i { display: grid; place-items: center; width: 1.1rem; height: 1.1rem; border-radius: 50%; background: var(--secondary); color: var(--night); font: bold 0.7rem/1 var(--font-sans) }
.progress .right { background: var(--success) }
.progress .right::before { content: "✓" }
.progress .wrong { background: var(--destructive) }
.progress .wrong::before { content: "×" }

.options { display: grid; grid-template-columns: repeat(3, 1fr); gap: 0.5rem }
.options button { display: grid; gap: 0.1rem; justify-items: center; height: auto; padding: 0.8rem 0.3rem }
.options .face { width: 3.25rem; height: 3.25rem; margin-bottom: 0.3rem }
.options small { color: var(--muted-foreground); font-weight: normal }

.mystery {
  position: absolute;
  top: 78%;
  left: 50%;
  translate: -50% -50%;
  color: var(--assumed);
  font: bold 3rem/1 var(--font-heading);
}

/* The soundings appear from the middle outward, in the order that their echoes come back. */
@media (prefers-reduced-motion: no-preference) {
  .arriving { animation: arrive 1.2s ease-out }
}

@keyframes arrive {
  from { clip-path: inset(-100% 50%) }
  to { clip-path: inset(-100% -5%) }
}
