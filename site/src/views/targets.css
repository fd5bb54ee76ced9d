.targets { display: flex; flex-wrap: wrap; align-items: center; gap: 0.25rem 0.75rem; font-size: 0.8125rem }
.targets p { display: grid; margin: 0; line-height: 1.3; text-align: end }
.targets label { display: flex; align-items: center; gap: 0.35rem }
.targets select { width: auto; background-color: var(--card) }

@media (width < 75rem) {
  .targets p { text-align: start }
}

@media (width < 44rem) {
  .targets p { width: 100% }
}
