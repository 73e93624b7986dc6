.rosette {
  flex: none;
  height: var(--rosette-height, 46px);
}

.ribbon-gold { --light: #ffe38a; --middle: #f3b823; --deep: #c07d08 }
.ribbon-silver { --light: #f4f6fa; --middle: #b9c2d0; --deep: #7d889b }
.ribbon-bronze { --light: #f3c59c; --middle: #cf8449; --deep: #96521f }
.ribbon-none { --light: #fffdf8; --middle: #f3ead6; --deep: #ebdfc5 }

.face { fill: var(--light) }
.pleat { fill: var(--middle) }
.tails { fill: var(--deep) }
