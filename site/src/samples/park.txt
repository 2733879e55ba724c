# What's kept
area polygon 0,0 110,0 110,66 0,66 Lawn
area polygon 132,0 240,0 240,150 132,150 Lawn
area polygon 150,62 156,44 170,32 190,28 208,34 220,50 222,70 216,90 204,106 186,114 168,110 158,98 156,80 Pond
area polygon 0,88 62,88 62,150 0,150 Playground
area polygon 62,88 110,88 110,150 62,150 Scented garden
area circle 76 32 19 Bandstand
route line 121,151 121,77 -11,77 Main path
landmark circle 121 151 3 South gate
landmark circle -11 77 3 Bus stop

# What's left out
circle 194 88 8 Island
rect 142 66 26 7 Jetty
rect 112.5 20 3 12 Bench
rect 126.5 100 3 12 Bench
circle 128 116 1.5 Bin
rect 8 96 20 10 Swings
circle 44 136 8 Sandpit
circle 16 14 9 Oak
circle 34 52 7 Birch
circle 226 132 9 Willow
circle 148 134 8 Maple
circle 146 14 7 Birch
