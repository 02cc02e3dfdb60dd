.job-form { width: 100%; max-width: 38rem; margin-inline: auto }

.choices { display: flex; flex-wrap: wrap; gap: 0.5rem }
.choices label {
  display: flex;
  align-items: center;
  padding: 0.35rem 0.8rem;
  border: 1px solid var(--border);
  border-radius: 2rem;
  cursor: pointer;
}
.choices input { margin: 0 }
.choices label:has(:checked) {
  border-color: var(--primary);
  background: color-mix(in oklab, var(--primary) 9%, transparent);
}
