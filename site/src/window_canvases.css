/* The crystal is uncovered from its middle, which gives away nothing about earlier generations. */
.crystal { animation: freeze 0.9s ease-out }

@keyframes freeze {
  from { clip-path: circle(0%); filter: brightness(2.5) }
  to { clip-path: circle(75%) }
}

@media (prefers-reduced-motion: reduce) {
  .crystal { animation: none }
}
