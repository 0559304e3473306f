/* The box has the scene's shape, with room on top for speech. */
.dining-table {
  container-type: inline-size;
  position: relative;
  display: grid;
  align-content: end;
  aspect-ratio: 270 / 215;
}

.scene { width: 100%; overflow: visible }
text { text-anchor: middle }
.name { font: italic 13px var(--font-heading); fill: #5d4636 }
.regular .name { font-weight: 700; fill: var(--ink) }

.sitter { animation: sit-down 500ms ease-out }
.leaving { translate: 0 -14px; opacity: 0; transition: translate 400ms, opacity 1s 1.5s }
@keyframes sit-down { from { translate: 30px -16px; opacity: 0 } }

.thought, .reminder, .outcome, .plate {
  transform-box: fill-box;
  transform-origin: center;
  animation: pop 300ms ease-out;
}

@keyframes pop { from { scale: 0.4; opacity: 0 } 70% { scale: 1.08 } }

.countdown { fill: none; stroke: #2f7f6f; stroke-width: 4; transition: stroke-dasharray 500ms }
.imminent .countdown { stroke: #e02d26; stroke-width: 6 }
.imminent { filter: drop-shadow(0 0 4px #e02d26); animation: fidget 400ms infinite alternate }
@keyframes fidget { to { scale: 1.1 } }

.plate { transition: opacity 400ms, scale 400ms }
.cooking { opacity: 0.45; scale: 0.75 }

.outcome {
  font: 700 17px var(--font-sans);
  fill: var(--ink);
  stroke: #fff;
  stroke-width: 4;
  stroke-linejoin: round;
  paint-order: stroke;
}

.outcome.best { font-size: 21px; fill: #1d7a42 }
.outcome.bad { font-size: 13px; fill: #c4211b }

.speech {
  position: absolute;
  bottom: 85%;
  left: var(--speaker);
  translate: calc(-1 * var(--speaker));
  width: max-content;
  max-width: 100%;
  margin: 0;
  padding: 0.25em 0.7em;
  border-radius: 0.9em;
  background: #fff;
  font: clamp(0.62rem, 6cqw, 1.15rem)/1.15 var(--font-heading);
  text-align: center;
  filter: drop-shadow(0 2px 2px #0004);
  animation: pop 250ms ease-out;
}

.speech b { color: var(--wine) }

.speech::after {
  content: "";
  position: absolute;
  top: calc(100% - 1px);
  left: calc(var(--speaker) - 0.4em);
  border: 0.4em solid transparent;
  border-top-color: #fff;
}
