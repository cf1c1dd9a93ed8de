# A small house. Each wall is seen from the side that it's laid out from.
Front: 16'x97-1/8 | D38x82-1/2 L24 | W36x48 S34-1/2 P4' R46
Back: 16'x97-1/8 | W24x36 S46-1/2 | W5'x48 S34-1/2 P3' R2'
East: 12'x97-1/8
West: 12'x97-1/8 | W30x36 S46-1/2 R4'9"
