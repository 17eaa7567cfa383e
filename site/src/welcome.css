.briefing {
  display: grid;
  gap: 0.7rem;
  align-content: center;
  padding: 1rem 1.5rem;
}

p { max-width: none; margin: 0; font-size: 1.1rem; line-height: 1.4 }

.invitation { color: var(--primary-text); font-size: 1rem; font-style: italic }

@media (max-width: 640px) {
  .briefing { padding: 1rem }
  p { font-size: 1rem }
  .segmented, .primary, #glimpse { width: 100% }
  .segmented button { flex: 1; padding-inline: 0.25rem }
}
