#toy {
  display: block;
  width: 100%;
  height: 100%;
  cursor: grab;
  touch-action: none;
  user-select: none;
  -webkit-user-select: none;
  -webkit-tap-highlight-color: transparent;
}

#base { fill: transparent; cursor: pointer; }

.planks { stroke: rgb(40 20 5 / 0.3); stroke-width: 0.4; }
