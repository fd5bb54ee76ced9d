/* No team has the color of a clock's state. */
.by-front_desk { --mark: light-dark(#4d5560, #b9c0ca) }
.by-billing { --mark: light-dark(#a184e0, #8a6bd1) }
.by-engineering { --mark: light-dark(#c2568f, #e58ab9) }
.by-logistics { --mark: light-dark(#3f8f4f, #78c486) }

.split-bar { display: flex; gap: 2px; height: 0.75rem; border-radius: 0.25rem; overflow: hidden }
.split-bar span { min-width: 2px; background: var(--mark) }

@media (forced-colors: active) {
  .split-bar { forced-color-adjust: none }
  .by-billing { --mark: light-dark(#8a6bd1, #9a7be1) }
}
