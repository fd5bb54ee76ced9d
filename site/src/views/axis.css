.axis { position: relative; height: 1.25rem; overflow: hidden; container-type: inline-size }

/* A tick with no room for its label wraps out of sight, below an empty line, so it's never cut in half. */
.axis span { position: absolute; right: 0; display: flex; flex-wrap: wrap; line-height: 1.25rem }
.axis span::before { content: ""; height: 1.25rem }
.axis small { padding-left: 0.25rem; border-left: 1px solid var(--idle); font: inherit }

/* These widths have room for eight labels, for four and for two, at axis.stet's label_width. */
@container (width < 38rem) {
  .axis span:not(.second) { display: none }
}

@container (width < 19rem) {
  .axis span:not(.fourth) { display: none }
}

@container (width < 9.5rem) {
  .axis span:not(.main) { display: none }
}
