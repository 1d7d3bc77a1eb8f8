.dawn {
  position: absolute;
  inset: 0 0 auto;
  height: var(--belfry-height);
  background:
    repeating-conic-gradient(at 50% 105%, #fffbe866 0 5deg, transparent 5.2deg 11.8deg, #fffbe866 12deg),
    radial-gradient(70% 130% at 50% 100%, #fff3c4e6, #ffc86bb3 60%, #e8903c80);
}

.dove { stroke: var(--ink); stroke-width: 1.5 }
