.job-form { width: 100%; max-width: 38rem; margin-inline: auto }
details { margin-block: -0.75rem; border: 0 }

.choices, .weekdays { display: flex; flex-wrap: wrap; gap: 0.5rem }
:is(.choices, .weekdays) label {
  display: flex;
  align-items: center;
  padding: 0.35rem 0.8rem;
  border: 1px solid var(--border);
  border-radius: 2rem;
  cursor: pointer;
}
:is(.choices, .weekdays) input { margin: 0 }
:is(.choices, .weekdays) label:has(:checked) {
  border-color: var(--primary);
  background: color-mix(in oklab, var(--primary) 9%, transparent);
}
