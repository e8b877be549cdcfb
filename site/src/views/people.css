path { stroke-linecap: round; stroke-linejoin: round }

.shadows { fill: #0003 }
.body { fill: var(--coat); stroke: var(--seam); stroke-width: 2.5 }
.arms { stroke: color-mix(in oklab, var(--coat), var(--seam) 35%) }
.sleeve-edges { stroke: var(--seam); stroke-width: 10 }
.sleeves { stroke: var(--coat); stroke-width: 6.5 }
.feet { stroke: #34262c; stroke-width: 11 }
.hands { stroke: var(--skin); stroke-width: 11 }

.face { fill: var(--skin); stroke: #0003 }
.eye-whites { stroke: white; stroke-width: 9.5 }
.pupils { fill: none; stroke: #231a22; stroke-width: 4.8 }
.mood-worried .eye-whites, .mood-dizzy .eye-whites { stroke-width: 12 }
.mood-startled .eye-whites { stroke-width: 14 }
.mood-startled .pupils { stroke-width: 3 }
.mood-worried .pupils { stroke-width: 3.6 }
.mood-delighted .pupils, .mood-squashed .pupils { stroke-width: 2 }
.mood-dizzy .pupils { stroke-width: 1.3 }

.hair { fill: var(--hair) }
.bun, .parting { stroke: #fff4; stroke-width: 1.2 }
.parting { fill: none }
.cap { fill: var(--seam); stroke: var(--coat) }
.peak { fill: var(--coat); stroke: var(--seam) }
.straw { fill: #f7e3a8; stroke: #b99650 }
.crown { stroke: var(--seam); stroke-width: 2.5 }

.skin-0 { --skin: #ffdcc0 }
.skin-1 { --skin: #f3c299 }
.skin-2 { --skin: #dca070 }
.skin-3 { --skin: #b97a4e }
.skin-4 { --skin: #94603d }

.hair-0 { --hair: #b4502a }
.hair-1 { --hair: #2d2229 }
.hair-2 { --hair: #603c28 }
.hair-3 { --hair: #e3b54f }
.hair-4 { --hair: #e4e2e6 }
