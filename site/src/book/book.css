/* --side is 1 if the unread leaves lie on the right, and -1 if they lie on the left. */
.reader {
  --side: 1;
  display: grid;
  gap: 1.25rem;
  width: 100%;
}

.spine-right { --side: -1 }

.stage {
  perspective: 2200px;
  border-radius: 4px;
  cursor: grab;
  touch-action: pan-y;
  user-select: none;
}

.book {
  position: relative;
  aspect-ratio: 200 / 141;
  transform-style: preserve-3d;
  pointer-events: none;
}

/* A shut book slides to the middle. */
.at-front .leaf { translate: calc(var(--side) * -50%) }
.at-back .leaf { translate: calc(var(--side) * 50%) }

.leaf {
  position: absolute;
  inset: 0 0 0 50%;
  transform: rotateY(calc(var(--turn) * var(--side) * -180deg)) translateZ(calc((var(--depth) - 0.5) * 1px));
  transform-origin: left;
  transform-style: preserve-3d;
  transition: transform 0.7s cubic-bezier(0.3, 0.1, 0.2, 1), translate 0.7s;
}

.spine-right .leaf {
  inset: 0 50% 0 0;
  transform-origin: right;
}

.held .leaf { transition-duration: 0.08s, 0.7s }

.front, .back {
  position: absolute;
  inset: 0;
  background: white;
  box-shadow: 0 6px 14px #0001, 0 0 1px #0004;
  backface-visibility: hidden;
}

.back { transform: rotateY(180deg) }

/* The shade where the paper curves into the spine. */
.front::after, .back::after {
  content: "";
  position: absolute;
  inset: 0;
  background: linear-gradient(calc(var(--toward) * var(--side)), #0003, #0000000d 3%, #0000 12%);
}

.front { --toward: 90deg }
.back { --toward: -90deg }

.controls {
  display: flex;
  gap: 0.75rem;
  align-items: center;
  justify-content: center;
}

.spine-right .controls { flex-direction: row-reverse }

.controls button {
  width: 4rem;
  min-height: 3.4rem;
}

.caption {
  flex: 0 1 18rem;
  margin: 0;
  font-weight: 600;
  text-align: center;
}
