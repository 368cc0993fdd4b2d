cable-spacing      500   # meters
anchorage-spacing  1000
exempt             750   # on each side of a crossing that passes
max-bend           1/2   # rise/run, about 26.6°
min-crossing       1/1   # 45°

cable Power Link
  5000 -6000
  6000 0
  6500 7000

cable Old Telegraph
  10000 -2500
  22000 4500

anchorage Outer Roads
  24000 -3000
  28000 -3000
  28000 400
  24000 400
