svg { position: absolute; inset: 0; width: 100%; height: 100%; }
.light { fill: url(#daylight); }
.far { fill: #0a3148; opacity: 0.8; }
.near { fill: #062233; }
.weed { fill: none; stroke: #0b4149; stroke-width: 7; stroke-linecap: round; }
