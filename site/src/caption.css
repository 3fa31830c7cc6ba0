.caption { min-height: 3.1rem; margin-top: 0.4rem; text-align: center; font-size: 0.95rem; line-height: 1.4 }
p { margin: 0 }
.need { font-weight: 700 }

/* This line hangs into the space below, so that it doesn't bring on a scrollbar and move the keys. */
.count { margin-bottom: -1rem; color: var(--primary-text); font-style: italic; font-weight: 700 }

@media (width < 46rem), (height < 30rem) {
  .caption { min-height: 0; margin-top: 0; font-size: 0.85rem; line-height: 1.25 }
  .count { margin-bottom: 0 }
}
