.choice { width: 100%; justify-content: start; gap: 1rem; height: auto; padding: .9rem 1rem; text-align: start; white-space: normal }
.choice b { display: block; font-size: 1.15rem }
.choice small { display: block; color: var(--muted-foreground); font-weight: 400 }
