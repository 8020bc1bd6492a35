/* A tall, narrow cave shows more of the valley, so that it doesn't push the controls away. */
.picture { display: block; width: 100%; max-height: 48cqw; user-select: none }
text { font-weight: 700; text-anchor: middle }

.wheel { pointer-events: none; transition: translate var(--beat) linear, opacity var(--beat) var(--beat) }
.wheel.gone { opacity: 0 }
.tumbler { transform-origin: 0 -18px; transition: rotate calc(var(--beat) + 120ms) }
.age-label { fill: #fffaf0; stroke: #3a2a1c66 }
.tag { fill: #ffce73 }
.age, .wheel-name { fill: var(--ink); font-size: 14px }
.ripe .age-label { fill: #2f7d3b; stroke: #fff }
.overripe .age-label { fill: #b3261e; stroke: #fff }
.ripe .age, .overripe .age { fill: #fff }
.waiting { fill: #fffaf0; stroke: var(--ink); stroke-width: 0.22em; stroke-linejoin: round; paint-order: stroke; font-size: 30px; text-anchor: start }

.suds, .answer { pointer-events: none }
.suds { fill: #d6f1ffb0; stroke: #fff; stroke-width: 1.5 }
.answer rect { fill: #f6d3c8 }
.answer.yes rect { fill: #cdeebb }
.answer text { fill: var(--ink); font-size: 15px }

/* A phone gives up some of the valley, so that the shelves can be larger. */
@media (width < 46rem) {
  .picture { width: 118%; max-width: none; max-height: none; margin-left: -12.5% }
  .waiting { font-size: 42px }

  /* A long cave has less valley to spare, and is drawn so small that its labels have to grow. */
  .picture.long { width: 116%; margin-left: -11% }
  .long .waiting { font-size: 48px }
  .long .age-label, .long .age { scale: 1.7 }
}
