.medal {
  flex: none;
  height: var(--rosette-height, 38px);
  stroke-width: 2;
  stroke-linejoin: round;
}

.star-gold { fill: #f3b823; stroke: #c07d08 }
.star-silver { fill: #c9d1dd; stroke: #7d889b }
.star-none { fill: none; stroke: #e0d0ac }
