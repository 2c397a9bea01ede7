.stage {
  flex: 1;
  display: grid;
  grid-template-rows: minmax(0, 4fr) minmax(0, 5fr);
  min-height: 0;
  overflow: hidden;
  border: 1px solid var(--rule);
  border-radius: 14px;
  background: #050408;
}

figure {
  position: relative;
  margin: 0;
  cursor: pointer;
  touch-action: none;
  user-select: none;
  -webkit-user-select: none;
}

canvas {
  position: absolute;
  inset: 0;
  width: 100%;
  height: 100%;
}

figcaption {
  position: absolute;
  z-index: 1;
  top: 8px;
  left: 12px;
  width: 10%;
  margin: 0;
  color: var(--faint);
  font-size: 0.72rem;
  line-height: 1.3;
}

.section {
  grid-area: 2 / 1;
  border-top: 1px solid var(--rule);
  background: linear-gradient(#0f0c16, #1b1620);
}

@media (width < 860px) {
  figcaption {
    width: calc(12% - 18px);
  }

  .plan figcaption {
    top: 4px;
    width: auto;
  }

  .plan canvas {
    top: 20px;
    height: calc(100% - 20px);
  }
}

@media (width < 600px) {
  .stage {
    grid-template-rows: minmax(0, 4fr) minmax(0, 7fr);
  }

  /* There's no margin for a caption beside the block, so each has a strip over its picture. */
  .stage figcaption {
    top: 4px;
    width: auto;
  }

  .stage canvas {
    top: 24px;
    height: calc(100% - 24px);
  }
}
