.masthead { display: flex; flex-wrap: wrap; gap: 0.5rem 1rem; align-items: center; justify-content: space-between; }
.masthead .row { --gap: 0.375rem; }
h1 { font-size: 1.625rem; letter-spacing: -0.01em; overflow-wrap: anywhere; }

hgroup p {
  display: flex;
  gap: 0.375rem;
  align-items: center;
  margin: 0;
  color: var(--primary-text);
  font-size: 0.8125rem;
  font-weight: 600;
}

.unreadable { flex-wrap: wrap; align-items: center; }
