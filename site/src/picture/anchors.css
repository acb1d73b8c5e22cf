.burst { opacity: 0; animation: burst 1.1s ease-out }

@keyframes burst {
  0% { opacity: 1; scale: 0.3 }
  15%, 75% { opacity: 1; scale: 1.1 }
  100% { opacity: 0; scale: 1.2 }
}
