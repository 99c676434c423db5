// Pivot bracket
units in
max-loss 10%
tolerance .XX ±.01
tolerance fraction ±1/64

width: 2.50
thickness: 1/4
slot: .375 +.004 -0
bore: .5000/.5010, max-loss 2%
pin: .4985 to .4995

fit pin in bore
