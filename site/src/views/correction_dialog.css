.gains { max-height: 40dvh; overflow-y: auto }

li {
  display: flex;
  flex-wrap: wrap;
  justify-content: space-between;
  gap: 0 1rem;
  padding: 0.4rem 0;
  border-bottom: 1px solid var(--border);
}

.name { min-width: 0; font-weight: 600; overflow-wrap: anywhere }
