.rider-ada { --quilt: #35b8a6; --hat: #f2766b; --skin: #c98c5f }
.rider-bo { --quilt: #7d8cf0; --hat: #f6c453; --skin: #ffd9b8 }
.quilt { fill: var(--quilt) }
.hat { fill: var(--hat) }
.skin { fill: var(--skin) }

.stencil { fill: var(--ink); stroke: none; font-weight: 700; text-anchor: middle }
.snore { fill: #fff6e5; stroke: none; font-size: 13px; font-weight: 700 }
.steam { fill: none; stroke: #fff; stroke-width: 3 }

@media (prefers-reduced-motion: no-preference) {
  .snore, .steam { animation: waft 1.8s infinite linear }
  .hop { animation: hop 0.15s ease-in }
}

@keyframes waft {
  0% { opacity: 0; translate: 0 4px }
  40% { opacity: 0.9 }
  100% { opacity: 0; translate: 0 -10px }
}

@keyframes hop {
  from { opacity: 0; translate: -30px -70px }
}
