.rules { margin: 0; padding: 0; list-style: none }
.rules li { margin: 0.15rem 0 }
.rules b { color: var(--primary-text) }

.chart { --sign-height: 3.3rem }
