article { --tone: var(--gap); padding: 0.7rem 0; border-top: 1px solid var(--border); overflow-wrap: anywhere }
article:last-child { padding-bottom: 0 }
article[data-topic="clock"], article[data-topic="delay"], article[data-topic="start"] { --tone: var(--primary-text) }
article[data-topic="model"] { --tone: var(--departs) }
article[data-topic="agreement"] { --tone: var(--agrees) }

.topic {
  display: flex;
  align-items: center;
  gap: 0.35rem;
  margin: 0;
  color: var(--tone);
  font-size: 0.78rem;
  font-weight: 600;
}

h3 { margin: 0.1rem 0; font-size: 0.97rem }
.detail { margin: 0; color: var(--muted-foreground); font-size: 0.86rem }
article button { margin-top: 0.5rem }
