# The inks for maguey.png. Red, green and indigo are opaque enough to go in any order.
paper #f6efdd
ink amarillo #f2b632
ink grana    #d1402f covers amarillo verde añil
ink verde    #3f9a6b covers amarillo grana añil
ink añil     #27417d covers amarillo grana verde
ink negro    #1c1a1c covers all
