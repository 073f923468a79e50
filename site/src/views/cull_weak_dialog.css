/* If it were centered, the field would move whenever a key changed the list's length. */
.weak-dialog { margin-top: min(6dvh, 4rem); }

#weak-summary p { margin: 0; }

/* A long list scrolls by itself, so that the fields and the buttons stay in sight. */
@media screen {
  .weaklings { max-height: clamp(6rem, 100dvh - 26rem, 24rem); overflow-y: auto; }
}

.weaklings {
  margin: 0;
  padding: 0 0.75rem;
  border: 1px solid var(--border);
  border-radius: var(--radius);
}

.weaklings li {
  display: flex;
  justify-content: space-between;
  gap: 0.75rem;
  margin: 0;
  padding-block: 0.3rem;
}

.weaklings li + li { border-top: 1px solid var(--border); }
.weaklings span { overflow-wrap: anywhere; }
.weaklings b { white-space: nowrap; font-variant-numeric: tabular-nums; }
