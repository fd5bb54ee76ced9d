.routes { display: grid; grid-template-columns: minmax(0, 1fr); gap: 0.4rem; margin-top: 0.5rem }
.earlier { font-size: 0.8125rem }
