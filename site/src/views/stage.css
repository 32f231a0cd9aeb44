#toy {
  display: block;
  width: 100%;
  height: 100%;
  overflow: visible;
  cursor: grab;
  touch-action: none;
  user-select: none;
  -webkit-user-select: none;
  -webkit-tap-highlight-color: transparent;
}

#base { fill: transparent; cursor: pointer; }

.planks { stroke: rgb(40 20 5 / 0.3); stroke-width: 0.4; }
.click { stroke: #fff3c4; stroke-width: 0.6; stroke-linecap: round; }

/* When the plate snaps home, the whole toy hops and rattles on the table. */
@media (prefers-reduced-motion: no-preference) {
  .sprung { transform-origin: 0 60px; animation: hop 0.5s ease-out; }
}

@keyframes hop {
  15% { transform: translateY(-2px) rotate(-0.9deg); }
  35% { transform: rotate(0.8deg); }
  55% { transform: rotate(-0.45deg); }
  78% { transform: rotate(0.2deg); }
}
