.scrubber { position: absolute; inset: 0; cursor: ew-resize; touch-action: pan-y; user-select: none }
.playhead { position: absolute; inset-block: -1.35rem 0; width: 2px; margin-left: -1px; background: var(--foreground) }

.playhead span {
  position: absolute;
  display: flex;
  align-items: center;
  gap: 0.3rem;
  width: max-content;
  padding: 0.1rem 0.4rem;
  border-radius: 0 0.3rem 0.3rem 0;
  background: var(--foreground);
  color: var(--card);
  font-size: 0.6875rem;
}

.playhead.on-right span { right: 0; border-radius: 0.3rem 0 0 0.3rem }

@media (forced-colors: active) {
  .playhead, .playhead span { forced-color-adjust: none; background: CanvasText; color: Canvas }
}
