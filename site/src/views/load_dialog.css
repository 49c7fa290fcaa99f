.roomy { width: min(40rem, 100vw - 1.5rem); max-width: none }
pre, p { margin: 0; font-size: 0.84rem }
