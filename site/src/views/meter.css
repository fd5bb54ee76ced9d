.share-meter { display: block; height: 0.5rem; border-radius: 0.25rem; overflow: hidden; background: var(--accent) }
.share-meter span { display: block; height: 100%; background: var(--overdue) }

@media (forced-colors: active) {
  .share-meter { forced-color-adjust: none; border: 1px solid CanvasText; background: Canvas }
}
