.wedge { fill: #7cc41f; opacity: 0.17 }
.wedge-edges { fill: none; stroke: #4d8a12; stroke-width: 2; stroke-dasharray: 6 4 }

.coil-edge, .coil, .spots, .tongue, .features { fill: none; stroke-linecap: round }
.coil-edge { stroke: #174d33; stroke-width: 21 }
.coil { stroke: #45b06c; stroke-width: 17 }
.tail { fill: #45b06c; stroke: #174d33; stroke-width: 2; stroke-linejoin: round }
.spots { stroke: #d6ef7a; stroke-width: 6; stroke-dasharray: 1 12 }

.scales { fill: #45b06c; stroke: #174d33; stroke-width: 3 }
.frill { fill: #e2593f; stroke: #7d2418; stroke-width: 3; stroke-linejoin: round }
.crown { fill: #f5cb54; stroke: #8d6413; stroke-width: 3; stroke-linejoin: round }
.tongue { stroke: #f0506e; stroke-width: 5 }
.fangs { fill: white }
.features { stroke: #174d33; stroke-width: 4 }
.eye { fill: #f1ff66; stroke: #174d33; stroke-width: 3 }
.pupil { fill: #10200f }

.phantom { opacity: 0.45 }

.portrait { display: block; width: 100%; overflow: visible }
.portrait .tongue { animation: flick 3.2s infinite }
.staring .glasses { rotate: -7deg; transition: translate 0.5s, rotate 0.5s }
.staring .eye { filter: drop-shadow(0 0 9px #f1ff66) }

@keyframes flick {
  0%, 70%, 100% { translate: 0 -30px }
  78%, 92% { translate: 0 0 }
  85% { translate: 0 -10px }
}
