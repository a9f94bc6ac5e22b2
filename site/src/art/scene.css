.scene {
  width: 100%;
  height: 100%;
  min-height: 0;
  overflow: visible;
  stroke-linecap: round;
  stroke-linejoin: round;
  user-select: none;
}

.spot { fill: transparent; cursor: pointer; -webkit-tap-highlight-color: transparent; }
