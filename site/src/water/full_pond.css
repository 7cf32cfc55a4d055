p { margin: 0; color: var(--primary-text); font-weight: 600; text-align: center }
