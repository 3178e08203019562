svg { display: block; width: 100%; max-width: 28rem; height: auto; margin-inline: auto }
path {
  fill: currentColor;
  fill-opacity: 0;
  stroke: currentColor;
  stroke-opacity: .45;
  stroke-width: 1.5;
  stroke-linecap: round;
  stroke-linejoin: round;
  transition: color .3s, fill-opacity .3s;
}
.colored { fill-opacity: .2; stroke-opacity: 1 }
.colored[data-area=roof] { fill-opacity: .8 }
