area rect 0 0 60 45 Classroom
area rect 60 0 25 25 Cloakroom
doorway line 8,45 16,45 Entrance
doorway line 60,9 60,16
landmark circle 50 35 2 Your desk
circle 20 15 6 Table
