.face {
  container-type: inline-size;
  position: relative;
  display: block;
  width: 100%;
  aspect-ratio: 100 / 141;
  overflow: hidden;
  background: white;
  color: var(--ink);
  direction: ltr;
}

.art {
  position: absolute;
  inset: 0;
  width: 100%;
  height: 100%;
  object-fit: contain;
}

.mono .art { filter: grayscale(1) }

.title {
  position: absolute;
  inset: 5cqw 7cqw auto;
  display: grid;
  align-content: safe center;
  height: 44cqw;
  overflow: hidden;
  font-size: 12.5cqw;
  font-weight: 800;
  line-height: 1.1;
  text-align: center;
  white-space: normal;
  overflow-wrap: anywhere;
}

.folio {
  position: absolute;
  bottom: 3cqw;
  left: 50%;
  translate: -50%;
  min-width: 1.7em;
  padding-inline: 0.4em;
  border-radius: 1em;
  background: white;
  box-shadow: 0 0 0 1px #0003;
  font-size: clamp(0.7rem, 14cqw, 1rem);
  font-weight: 700;
  line-height: 1.4;
  text-align: center;
}

.blank .folio {
  bottom: 50%;
  translate: -50% 50%;
  box-shadow: none;
  color: #6f6a62;
  font-weight: 500;
}

.filler { background: repeating-linear-gradient(135deg, white 0 9px, #f1eee7 9px 11px) }
