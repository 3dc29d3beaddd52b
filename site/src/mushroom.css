.mushroom {
  --flesh: #f8efd9;
  --edge: #b59f78;
  width: var(--mushroom-size, 3rem);
  height: var(--mushroom-size, 3rem);
  flex: none;
  stroke-linecap: round;
  stroke-linejoin: round;
}

.blue { --flesh: #3f74f0; --edge: #1b3a9c }

.foxcap { --skin: #d9692b }
.plumbell { --skin: #9a4f96 }
.mossgill { --skin: #628a38 }
.honeyhorn { --skin: #dba320 }
.rubydome { --skin: #c9343f }
.sootpuff { --skin: #756a63 }

.tall .top { transform: translate(50px, 37px) scale(0.9) }
.stout .top { transform: translate(50px, 54px) scale(1.1) }
.crooked .top { transform: translate(56px, 45px) rotate(18deg) scale(0.92) }
.little .top { transform: translate(50px, 66px) scale(0.68) }

.stem { fill: var(--flesh); stroke: var(--edge); stroke-width: 1.5 }
.cap { fill: var(--flesh); stroke: var(--skin); stroke-width: 4 }
.whole .cap { fill: var(--skin) }
.whole .stem { fill: #e2cfa8 }
circle { fill: #fff8e8; opacity: 0.85 }
.gills { fill: none; stroke: var(--edge); stroke-width: 1.3 }
.ground { fill: #6b7f3f; opacity: 0.25 }
.grass { fill: none; stroke: #7c9a48; stroke-width: 2 }

@media (prefers-reduced-motion: no-preference) {
  .cap, .stem, .gills { transition: fill 2s, stroke 2s }
}
