.computer {
  display: flex;
  flex-wrap: wrap;
  align-items: center;
  justify-content: space-between;
  gap: 0.2rem 0.6rem;
  padding-block: 0.35rem;
  border-top: 1px solid var(--border);
  font-size: 0.875rem;
}

.computer b { width: 2.8rem }
.computer label { gap: 0.3rem; margin: 0; font-size: inherit }

/* In a long form this stays in sight of the field that's being changed. */
.put-off { position: sticky; bottom: 0; max-height: 30dvh; overflow-y: auto }
.put-off ul { margin: 0; padding: 0; list-style: none }
