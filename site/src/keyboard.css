.mat { position: relative; aspect-ratio: 2.15; border-radius: var(--mat-radius, 1rem) }

svg {
  position: absolute;
  inset: 10% 6%;
  width: 88%;
  height: 80%;
  overflow: visible;
  direction: ltr;
  filter: drop-shadow(0 0.4rem 0.45rem rgb(0 0 0 / 0.28));
}

.case { stroke: rgb(128 128 128 / 0.45); stroke-width: 1.5 }
.skirt { stroke: rgb(0 0 0 / 0.4) }
text { font-size: 10px; font-weight: 600; opacity: 0.8; user-select: none }
text.word { font-size: 7.5px }
