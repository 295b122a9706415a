.benches { display: grid; grid-template-columns: 1fr 1fr; gap: 1.2rem }
.bench { display: grid; gap: 0.5rem; align-content: start }
.tools { display: flex; flex-wrap: wrap; align-items: center; gap: 0.3rem }
.tools b { margin-right: 0.4rem }

.tray { display: grid; grid-template-columns: repeat(auto-fill, minmax(2.3rem, 1fr)); gap: 0.2rem }
.tray button { --sign-height: 1.9rem; height: 2.4rem; padding: 0 }
.tray button[aria-pressed="true"] { background: #f7d98f; box-shadow: inset 0 0 0 2px var(--primary) }
.guide { stroke: #c9b991; stroke-width: 0.07 }

@media (forced-colors: active) {
  .tray button[aria-pressed="true"] { background: Highlight; box-shadow: none }
  .guide { stroke: currentColor; opacity: 0.35 }
}

@container (max-width: 44rem) {
  .tools b { width: 100% }
}

@media (max-width: 34rem) {
  .tools button { flex: 1; padding-inline: 0 }
  .tools :global(svg) { display: none }
}
