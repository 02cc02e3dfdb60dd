.chance {
  display: flex;
  flex-wrap: wrap;
  align-items: center;
  gap: 0.5rem 1rem;
  padding: 0.6rem 0.8rem;
  border-radius: var(--radius);
  background: var(--paper);
}
.chance p { flex: 1 1 14rem; max-width: none; margin: 0 }
