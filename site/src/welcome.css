.briefing {
  display: grid;
  grid-template-columns: 100%;
  gap: 0.7rem;
  align-content: center;
  padding: 1rem 1.5rem;
}

p { max-width: none; margin: 0; font-size: 1.1rem; line-height: 1.4 }

.invitation { color: var(--primary-text); font-size: 1rem; font-style: italic }

.market-rules { font-size: 1rem }

.segmented { flex-wrap: wrap; max-width: 100% }
.segmented button { white-space: nowrap }

.kinds .market-rules { flex: 1 1 14rem }

@media (max-width: 640px), (max-height: 560px) {
  .briefing { padding: 1rem var(--gutter) }
  p { font-size: 1rem }
  .segmented, .primary, #glimpse { width: 100% }
  .segmented button { flex: 1; padding-inline: 0.25rem }
}

@media (min-width: 641px) and (max-height: 560px) {
  .briefing { gap: 0.4rem; padding-block: 0.5rem }
  .row { gap: 0.2rem }
  p, .invitation, .market-rules { font-size: 0.9rem; line-height: 1.25 }
}
