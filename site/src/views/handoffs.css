.handoffs :global(h3) { margin: 0; font-size: 0.875rem }

.team-misses { display: grid; grid-template-columns: repeat(auto-fit, minmax(14rem, 1fr)); gap: 1rem 2rem }
.team-misses article { display: grid; gap: 0.35rem; align-content: start }
.team-misses h4 { margin: 0; font-size: 0.8125rem }
.team-misses small { font-weight: 400 }

.kinds { display: flex; gap: 1rem; font-size: 0.75rem }
.kinds b { font-size: 1.125rem }
.meanings span { display: block }

@media (40rem <= width < 70rem) {
  .team-misses { grid-template-columns: 1fr 1fr }
}
