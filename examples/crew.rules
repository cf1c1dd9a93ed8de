# Sample rules. Take your own header sizes from the house's drawings.
spacing 16
lumber 2x4 thickness 1-1/2
top-plates 2
longest-wall 60'
lowest-wall 2'
tallest-wall 16'
smallest-opening 10

header up-to 4' lumber 2x6  depth 5-1/2 plies 2 jacks 1
header up-to 8' lumber 2x10 depth 9-1/4 plies 2 jacks 2

stock 2x4 92-5/8 8' 12' 16'
stock 2x6 8' 12'
stock 2x10 8' 12'
kerf 1/8
plate-lap 4'
