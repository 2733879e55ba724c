# Nothing is kept yet, so that there's one to try from the start.
rect 0 0 110 84 Living room
rect 110 0 80 56 Kitchen
polygon 110,56 190,56 190,84 136,84 136,140 110,140 Hall
rect 20 84 90 56 Bedroom
rect 136 84 54 56 Bathroom
rect -24 8 24 56 Balcony
line 116,140 130,140 Front door
line 110,63 110,77
line 120,56 134,56
line 110,92 110,104
line 136,92 136,104
line 0,28 0,44
rect 22 5 48 16 Sofa
circle 88 26 11 Table
rect 34 76 30 4 Television
rect 25 100 26 36 Bed
rect 78 128 28 8 Wardrobe
rect 114 4 54 11 Counter
rect 172 4 14 14 Cooker
rect 142 122 44 14 Bath
circle 181 94 5 Basin
