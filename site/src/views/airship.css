svg {
  display: block;
  width: 100%;
  overflow: visible;
}

.part {
  --paint: #f7ecd0;
  fill: none;
  stroke: #dce9f8;
  stroke-linejoin: round;
  stroke-width: 1.6;
}

:is(.bow, .aft) {
  --paint: var(--yellow);
}

:is(.fins, .pennant, .gondola) {
  --paint: #d9503c;
}

:is(.parasol, .lifeboat) {
  --paint: #5fb8a5;
}

.engine {
  --paint: #aab6c4;
}

.detail {
  stroke-width: 0.7;
}

.marks-0 {
  stroke: #8aa6c8;
  stroke-dasharray: 4 4;
  stroke-width: 1;
}

.marks-0 .detail {
  display: none;
}

/* Unpainted parts are filled in too, so that the hull hides the roots of the fins. */
.marks-0 .outline {
  fill: #1b3a61;
}

.marks-1 .outline {
  fill: #3a6294;
}

.marks-2:not(.rigging) {
  stroke: #111d2e;
}

.marks-2 .outline {
  fill: var(--paint);
}

.marks-2:is(.gondola, .lifeboat) .detail {
  fill: #fff6cf;
}

.part.rigging .outline {
  fill: none;
}

.tiny .part {
  stroke-dasharray: none;
  stroke-width: 6;
}

.callout circle {
  fill: #fff;
  stroke: #111d2e;
}

.callout text {
  fill: #111d2e;
  font: 700 12px var(--font-heading);
  text-anchor: middle;
}

.flying:not(.tiny) {
  animation: bob 3s ease-in-out infinite alternate;
}

.flying:not(.tiny) .rigging {
  stroke: #111d2e;
}

.flying .callout {
  display: none;
}

.flying:not(.tiny) .propeller {
  transform-box: fill-box;
  transform-origin: center;
  animation: whirl 0.14s linear infinite alternate;
}

@keyframes bob {
  from { translate: 0 5px; rotate: 0.5deg }
  to { translate: 0 -5px; rotate: -1.5deg }
}

@keyframes whirl {
  to { scale: 1 0.15 }
}
