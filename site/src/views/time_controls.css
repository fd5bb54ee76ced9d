.time-controls { display: flex; flex-wrap: wrap; align-items: center; align-self: center; gap: 0.25rem }
.time-controls :is(select, input) { width: auto; height: 1.75rem; min-height: 0; padding-block: 0 }
.time-controls input { width: 3.75rem; padding-inline: 0.25rem; text-align: center }
.time-controls input:invalid { color: var(--destructive) }
.time-controls .primary { width: 5.25rem }

.scrubber { position: absolute; inset: 0; cursor: ew-resize; touch-action: pan-y; user-select: none }
.playhead { position: absolute; inset-block: -1.35rem 0; width: 2px; margin-left: -1px; background: var(--foreground) }

.playhead span {
  position: absolute;
  display: flex;
  align-items: center;
  gap: 0.3rem;
  width: max-content;
  padding: 0.1rem 0.4rem;
  border-radius: 0 0.3rem 0.3rem 0;
  background: var(--foreground);
  color: var(--card);
  font-size: 0.6875rem;
}

.playhead.on-right span { right: 0; border-radius: 0.3rem 0 0 0.3rem }

@media (forced-colors: active) {
  .playhead, .playhead span { forced-color-adjust: none; background: CanvasText; color: Canvas }
}
