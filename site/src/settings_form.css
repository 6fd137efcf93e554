.computer {
  display: flex;
  flex-wrap: wrap;
  align-items: center;
  justify-content: space-between;
  gap: 0.2rem 0.6rem;
  padding-block: 0.35rem;
  border-top: 1px solid var(--border);
  font-size: 0.875rem;
}

.computer b { width: 2.8rem }
.computer label { gap: 0.3rem; margin: 0; font-size: inherit }
