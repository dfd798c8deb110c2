/* Lesson 2 alone. */

.options { display: grid; grid-template-columns: repeat(3, 1fr); gap: 0.5rem }
.options button { display: grid; gap: 0.1rem; justify-items: center; height: auto; padding: 0.8rem 0.3rem }
.options .face { width: 3.25rem; height: 3.25rem; margin-bottom: 0.3rem }
.options small { color: var(--muted-foreground); font-weight: normal }

.mystery {
  position: absolute;
  top: 78%;
  left: 50%;
  translate: -50% -50%;
  color: var(--assumed);
  font: bold 3rem/1 var(--font-heading);
}

/* The soundings appear from the middle outward, in the order that their echoes come back. */
@media (prefers-reduced-motion: no-preference) {
  .arriving { animation: arrive 1.2s ease-out }
}

@keyframes arrive {
  from { clip-path: inset(-100% 50%) }
  to { clip-path: inset(-100% -5%) }
}
