.strip {
  position: relative;
  height: var(--strip-height, 0.45rem);
  overflow: hidden;
  border-radius: 3px;
  background: var(--track);
}

span { position: absolute; inset-block: 0 }
.ran { background: var(--tone) }
.missed { background: var(--hatch) }
