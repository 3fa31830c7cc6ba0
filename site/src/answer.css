.answer {
  position: absolute;
  inset: 38.1% 12.4% 3.9%;
  display: flex;
  flex-direction: column;
  align-items: center;
  justify-content: safe center;
  gap: max(0.4rem, 6cqw - 0.75rem);
  padding: 3cqw 4cqw;
  overflow-y: auto;
  border-radius: 6cqw;
  text-align: center;
  animation: arrive 1s;
}

p { margin: 0; font-size: max(0.8rem, 3.4cqw) }
blockquote { margin: 0; padding: 0; border: 0; color: inherit; font: italic 5.2cqw / 1.25 var(--font-heading) }
.answer :global(.stars) { font-size: 10cqw }
.finished { font-weight: 700 }
.row { justify-content: center; --gap: 0.4rem }

/* A small telephone's card overhangs it, to leave room for the buttons. */
@media (width < 46rem), (height < 30rem) {
  .answer { inset: 37.5% 0 0; gap: max(0.3rem, 6cqw - 0.75rem); padding: 1.5cqw 3cqw }
}

/* The card waits for the ring, which is `ring_time` in answer.stet. */
@keyframes arrive {
  0%, 65% { opacity: 0; scale: 0.9 }
}
