# Rooms
area rect 0 96 96 60 Waiting room
area rect 146 96 62 60 Reception
area rect 120 0 84 58 Training kitchen
area rect 208 96 44 60 Toilet
area rect 0 0 60 58 Exam room
area rect 60 0 60 58 Exam room
area rect 204 0 48 58 Stairs
area polygon 0,58 252,58 252,96 146,96 146,156 96,156 96,96 0,96 Hall

# The way in
landmark circle 121 142 3 You are here
route line 121,142 121,77 162,77 162,46 Route

# Doors
doorway line 108,156 134,156
doorway line 62,96 78,96
doorway line 146,108 146,124
doorway line 214,96 228,96
doorway line 38,58 52,58
doorway line 68,58 82,58
doorway line 153,58 171,58
doorway line 212,58 228,58

# What a sighted visitor's plan has too
circle 245 77 4 Fountain
rect 6 143 42 9 Chairs
rect 52 143 38 9 Chairs
rect 4 102 9 36 Chairs
circle 30 112 7 Coffee table
polygon 160,140 192,140 192,104 202,104 202,150 160,150 Desk
rect 5 5 34 13 Couch
rect 81 5 34 13 Couch
circle 48 12 4 Stool
circle 72 12 4 Stool
polygon 124,4 200,4 200,40 190,40 190,14 124,14 Counter
circle 134 44 7 Table
rect 238 102 10 14 Sink
circle 230 146 6 Bowl
line 208,7 248,7 Step
line 208,13 248,13 Step
line 208,19 248,19 Step
circle 9 68 5 Plant
circle 9 86 5 Plant
rect 104 160 34 8 Doormat
circle -13 20 9 Tree
circle -12 44 7 Tree
circle 265 136 9 Tree
