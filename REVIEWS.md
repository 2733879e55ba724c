# Reviews

## 2027-01-08, at 55ec430

**Tried,** in Chromium: odd names and typed keys, two names with one number, SVG labels and ids, renaming
and deleting, undo, reloading, two tabs, a working copy that's cut short, and the layout at 1440 by 900.
On 300 random drawings, on every paper, I read all 1,580 keys back from their dots. Each matched its
row, no line left the paper, and nothing panicked. With 500 rooms and 20,000 corners, the built page
opens in 4 s and takes 2 s a keystroke. No saved work was lost.

### Bugs, worst first

Each is on wide A4, at full size, with a finger spacing of 4 mm. For the SVGs, put the writing in this,
paste it and press **Keep all**:

    <svg><rect width="130" height="120"/><rect x="130" width="129" height="120"/> … </svg>

1. **A doorway's number is written at the next doorway, with no warning.**

       area rect 0 0 24 45 Office
       area rect 24 0 24 45 Office
       area rect 0 45 259 25 Corridor
       doorway line 7,45 17,45 Door 101
       doorway line 31,45 41,45 Door 102

   *Right:* each key is plainly at its own doorway, or has a lead line, or there's a warning. README.md
   says that a part's key is in it or beside it, and the number is there to teach the client which door it is.
   *Seen:* 101 runs from x = 15 to 37, so it's under 6 mm of Door 102's gap and only 2 mm of its own. 102
   runs from 45 to 67, under plain wall and mostly past its room. A finger that comes out of Door 102 meets
   101. Neither has a lead line, and the page says "No crowding and no clashes". In longer rows of rooms, from
   18 to 32 mm wide, some keys were also nearer the next doorway than their own.

2. **A span in an SVG's writing splits a word, so a room gets another room's number.**

       <text x="30" y="50">Room 1<tspan>12</tspan></text><text x="160" y="50">Room 12</text>

   *Right:* Room 112 and Room 12, as a browser shows them, with the keys 112 and 12. Drawing programs
   start a span wherever the kerning or the style changes.
   *Seen:* the first is named "Room 1 12" and gets the key 12, and the real Room 12 gets ro. There's no
   warning. Likewise `Room 12<tspan font-size="8">b</tspan>` gets 12, though TICKET.md gives "Room 12b"
   letters, and `<tspan x="30" y="50">T</tspan><tspan x="38" y="50">oilet</tspan>` is named "T oilet".
   Two tests in svg_reader.tests touch this: one expects "Tea room" where a browser shows "Tearoom", and
   another has "Lift" and "shaft" in the same form.

3. **A span that's placed in another room names the first room.**

       <text y="50"><tspan x="30">101</tspan><tspan x="160">102</tspan></text>

   *Right:* the left room is 101 and the right one 102, which is where a browser shows them. That's
   what happens if the second span has `y="50"` too.
   *Seen:* the left room is named "101 102" and gets the key 102. The right one has no name, and the only
   warning is "Area 2 isn't in the legend."

4. **A description that's never shown becomes part of a name, and gives the key.**

       <text x="30" y="50">101<desc>Seats 30</desc></text><text x="160" y="50">Gym</text>

   *Right:* the name and the key are 101, which is all that a browser shows.
   *Seen:* the name is "101 Seats 30" and the key is 30, with no warning.

5. **The PDF's captions lose a dash and some letters.** Name a room "Room 14 – Čajovna", and download the PDF.
   *Right:* the legend's caption is that name, since TICKET.md's case 1 has the screen and the files agree.
   *Seen:* it's "Room 14 ? ?ajovna", with no warning. Only the print is affected.

6. **With names of 31 characters, only three warnings show whole at 1440 by 900.** Paste 34 lines of
   `landmark circle X Y 1 Entrance to consulting room N`, in rows of seven, 40 apart across and 30 down,
   with N from 101.
   *Right:* four of the 30 warnings show whole, by TICKET.md's case 7.
   *Seen:* "Scroll for more" covers most of the fourth's last line.

### For the owner to decide

Each of these follows a rule in README.md or TICKET.md, or isn't ruled out by one. I saw each, and none
gives a warning on the sheet.

- **Any last number becomes the key.** An SVG room with "Room 101" and, under it, "24 m²" gets the key 24.
  Ids that editors make up count too: `Rectangle 12` gives 12, `svg_1` gives 1, and `_x31_01`, which is
  an escaped 101, gives 01. A client would take any of these for the number on the door.
- **A landmark can take a room's number.** If Bus 12 is listed before Room 12, the room gets ro. Typing 12
  for the room is then refused until the bus has another key, though TICKET.md says "her choice wins".
- **A number that was typed stays when the room's number changes.** Type ro and then 12 for Room 12, and
  rename it Room 14. Its key is still 12, and another room that's then named Room 12 gets ro.
- **Deleting one landmark changes other parts' keys and symbols.** Deleting that Bus 12 turned Room 12's
  key from ro to 12, and a lift's triangle to a ring. So a sheet that's printed again may not match the one
  that the client has learned.
- **A route in two pieces goes through a solid wall.** With a wall at x = 130, `route line 30,60 130,60 Way`
  and `route line 130,60 200,60 Way` feel like one route, but each only ends at the wall.
- **What an SVG hides by `#old { display: none }` still comes in,** as a room named "old". A wall that's
  1.2 mm from a room's edge still merges with it. An earlier ticket accepted both.

## 2027-01-08, at 318b498

The code is the same as in the review above, so its findings stand, and aren't repeated here.

**Tried,** in Chromium, on the built page: SVG in the forms that drawing programs write, files in other
encodings, doorways at corners, the tools while zoomed and on tall A3, Undo among text fields, and small
screens. Printing gave the right pages at their true size on all four papers, both ways round, and on A4 in
dark mode, in high contrast and with a dialog open. 200 random routes, many through corners or along walls,
were each reported as blocked, and **Add a doorway** mended them all. On those sheets, just the 842 clashes
that I'd set up were reported, and no line came within 3 mm of a dot.

### Bugs, worst first

Each is on wide A4, at full size, with a finger spacing of 4 mm. For 1 to 3, change this SVG as it says,
paste it and press **Keep all**. In 1 to 4, the page says "No crowding and no clashes".

    <svg><rect width="130" height="120"/><rect x="130" width="129" height="120"/>
    <text x="30" y="50">Room 101</text><text x="160" y="50">Gym</text></svg>

1. **An editor's own name for a shape beats the name that's written in the room.** Give the rects
   `data-name="Rectangle 12"` and `data-name="Rectangle 13"`, as an editor's export may.
   *Right:* Room 101 and Gym, with the keys 101 and gy, since those are all that the plan shows.
   *Seen:* "Rectangle 12" and "Rectangle 13", with the keys 12 and 13. The written names are nowhere on
   the page. Unlike the made-up ids above, this happens to rooms that are properly labelled.

2. **A shape that CSS moves is put in the wrong room, and isn't counted as left out.** Add this:

       <style>.b { transform: translate(200px, 0) }</style>
       <rect id="Toilet" class="b" x="10" y="70" width="40" height="40"/>

   *Right:* the toilet is in Gym, at x = 210, where Chromium draws it. Or else it's left out and the page
   says so, as README.md promises for "shapes that their `style` moves".
   *Seen:* it's in Room 101, at x = 10, with no message. So it is with `style="translate: 200px 0"` or
   `style="x: 210px"` in place of the class, though `style="transform: …"` is counted.

3. **A group's title replaces the name of every room in it.** Put `<g>` before the first rect, and
   `<title>Floor 2</title></g>` after the last text.
   *Right:* Room 101 and Gym, which each have a name of their own.
   *Seen:* both are "Floor 2", with the key 2. The same happens if each rect has its own `<title>`. Yet a
   title that comes first in its group names nothing, so `<g><title>Office</title><rect …/></g>` has no name.

4. **A doorway at a corner leaves a gap that's too narrow to feel, with no warning.** Here Gym is dropped,
   and its door is still kept:

       area rect 0 0 130 120 Office
       rect 130 0 129 120 Gym
       doorway line 130,0 142,0

   *Right:* "Narrow doorway", since README.md says that a doorway is as wide as the gap that it cuts. Or
   "Stray doorway", which it gets from 134,0 to 146,0.
   *Seen:* Office's corner is cut open, with 1.2 mm of bare paper between the ends of its walls.

5. **Writing that's placed in ems names the wrong room.** In place of the SVG's two texts, put:

       <text x="2em" y="3em">101</text><text x="10em" y="3em">102</text>

   *Right:* the left room is 101 and the right one 102, since Chromium draws them at x = 32 and 160.
   *Seen:* the left room is "101 102", with the key 102. The only warning is "Area 2 isn't in the legend."

6. **Some files of text are misread, or are said not to be text.** Use **Open a file**.
   *Right:* each of these opens, or is refused with a message that's true.
   *Seen:* an SVG that declares `encoding="iso-8859-1"` and has a "Café" gets "That file isn't SVG or text.
   A photo or a PDF has to be traced first." So does a list of shapes in UTF-16. A list whose lines end in a
   bare carriage return opens as one room, "Office area rect 130 0 129 120 Gym", with the key 120.

### For the owner to decide

I saw each of these. Each follows a rule in README.md or the code, or isn't ruled out by one.

- **A window becomes a doorway.** Any short line on a room's edge does, whatever its name, unless its
  kind is given. Paste `rect 0 0 130 120 Office`, `rect 130 0 129 120 Gym`, `line 130,50 130,70 Window` and
  `route line 30,60 200,60 Way`, and keep all. The wall opens, and the route through the window gets no
  warning. The list does say "Doorway", but README.md never mentions the guess.
- **What an SVG doesn't paint still comes in.** With `<text x="30" y="70" opacity="0">Room 7</text>` in the
  SVG above, Room 101 is "Room 101 Room 7" and gets the key 7, with no warning. A label's box that has
  `fill="none" stroke="none"` takes the room's name, and is raised as a room with walls.
- **A label that's wider than its room names the room where it starts.** "Room 102" at x = 116, over a room
  from 120 to 144, makes its neighbor "Room 101 Room 102", with the key 102.
- **A narrow room's number can be written inside the next room,** just like a second line of that room's
  own number. Only a 7 mm lead line tells them apart, and there's no warning. With `area rect 0 0 259 120 Hall`,
  `area rect 20 30 40 60 Room 101`, `area rect 60 40 20 40 Room 102` and `area rect 80 30 60 60 Room 103`,
  102 is directly under 101, in Room 101.
- **A short route can be a single dash,** with no warning. `route line 100,60 113,60 Way`, between
  landmarks at its ends in that Hall, is one 3.5 mm stroke, though its swatch is a dashed line.
- **A chosen key and texture can be left behind by renaming.** Choose them for Gym, clear its name, press
  Tab, and then name it Sports hall. Both go back to the page's choice. So they do if the clinic's two
  Exam rooms are renamed Clinic, one after the other.
- **Nested areas can take minutes, where README.md says seconds.** With `circle 0 0 R Level R` for each R
  up to 500, **Keep all** froze the page for 125 s. It took 6 s for 100 circles, and 10 s for a map of 30
  contours with 600 corners each.
