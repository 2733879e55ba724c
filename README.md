# Diagram for Fingertips

A web page that turns a drawing into a raised diagram, with textures, braille keys and a legend. It
has no server, and nothing leaves the browser. It's written in Stet, whose pages are experimental.

    stet run --watch    # serves it, and prints its address
    stet test           # runs the tests, some of them in Chromium
    stet prove          # proves the claims

## Using it

Open a sample, or use **Paste shapes** for SVG or for lines such as `rect 0 0 40 30 Kitchen`.

1. **Pick** the parts that matter by clicking them. The rest are dropped.
2. **Name** each one, and say what it is. An *area* gets a texture, a *wall* is a solid line and a
   *route* a dashed one. A *doorway* cuts a gap in the walls under it, and a *landmark* becomes a
   small symbol. Parts with the same name share a key and a texture.
3. **See it raised.** You can change any key or texture by hand.
4. **Check it** against your client's finger spacing. Trouble spots are ringed on the sheet. The paper,
   its way round and the drawing's size are above the warnings, and stay put as those come and go.

Print on swell paper at 100%, or download a PDF or SVGs. "Fit to page" would change the size of the
braille. The browser keeps the open drawing, and the page asks before it opens another over your work.
A downloaded working copy keeps any other.

## Keys

A key is two letters, or a number of one to three digits. In braille a number is the number sign and then a
cell for each digit, so 101 is ⠼⠁⠚⠁. Zeros in front are kept.

If a name has a word that's just one to three digits, the page's first choice for its key is that number,
whatever kind of part it is. Of several such words the last counts. Other names get letters, such as "Room
12b" and "Suite 2104". You can type either kind of key for any name, and clear it to let the page choose again.

The legend lists the numbers first, by value, with the shorter first in a tie. The letters follow.

A doorway's key goes without a lead line only if every doorway that doesn't share its name, named or not, is
at least twice as far away as its own, from middle to middle. Otherwise it has a lead line to its own gap, or
else gets "No room for a key".

An area's key that won't fit inside it goes on bare paper, or in an area that surrounds it, if a lead line of
up to 28 mm can reach such a place. Failing that, its middle may be in some other area. If that has another
name, there's a "Key in another room" warning, which is ringed at the key and comes straight after any "No
room for a key".

## Names from an SVG

A shape takes the first name that it has: its own `<title>`, its `aria-label`, the writing in it, a `<title>`
that follows it in a group round it, its `inkscape:label`, its `data-name`, and last its `id`.

Writing names the smallest shape that it starts in. Within one text, spans at one height join with no space
added, and keep the spaces that they have. A span at another height starts a new word. A span that's placed
in another shape names that shape. The page doesn't measure letters, so **a gap with no space in it parts no
words.**

## Marking up the sheet

The tools above the sheet add what a building's plan lacks. All lengths here are on the sheet.

- A **landmark** takes one click.
- A **doorway** takes one click within 5 mm of a kept wall or an area's edge. It lies along the nearest
  straight stretch, and is twice the finger spacing plus 4 mm long. It slides to stay a finger spacing
  from that stretch's ends, or is centred on one that's too short. It also opens any wall alongside within
  the finger spacing, which a pasted doorway doesn't until it's moved.
- A **route** takes a click for each point, and Enter or **Finish route** ends it. A click within 5 mm of
  a kept landmark's or doorway's centre goes to the nearest. Otherwise a leg within 10° of level or upright
  is made so.

A new part is kept, comes last in the list and is ready to be named. If it's outside the building, the
sheet is fitted again. One that would pass 500 parts or 20,000 corners is refused. Escape cancels.

Drag any kept landmark, doorway or point of a route by its blue dot. It lands as a click would, but a
doorway keeps its length, and goes back if no wall is near. Where two parts share a dot, a click
switches between them. Any landmark, doorway or route can be deleted, in the list or above the sheet.
Rooms and walls stay fixed. Each addition, move or deletion is one step of Undo.

By keyboard, an arrow moves 1 mm, or 10 with Shift, and Space is a click. To move a part, Tab to its dot,
use the arrows, and press Enter or leave it. Delete removes it. The keys +, - and 0 zoom, and the view
follows the arrows.

A route that passes through a wall where no doorway has opened it gets a "Route blocked" warning, straight
after any "Same symbol". Ending up to 1 mm past a wall isn't crossing it, and a route's crossings within a
finger spacing of each other get one warning. Its **Add a doorway** centres one on the crossing.

## The rules

The page draws everything from `Plan.new`, so its claims, in layout/plan.stet, are the place to start.
A "Same texture" warning is always listed. Any other may be behind **Show more**.

**Touching regions with different labels never share a texture, or the clash is reported.**
- *Proved:* every two kept areas are checked for touching, at the chosen finger spacing. If they're
  found to touch, and have two labels but one texture, there's a "Same texture" warning. It picks out a
  touching pair with those labels, and gives their names and the texture. No other pair counts as a clash.
- *Proved:* the texture that's checked for clashes is the one that's passed on to be drawn in the area,
  and the one in its label's row of the legend. One that was chosen by hand is kept. When a grid is cut
  to fit an area, each line that's left meets another at a right angle.
- *Only tested:* measuring whether two areas touch, and that the search avoids a clash where it can.
  That an area's marks on the sheet feel like its swatch and like no other texture, or that you're
  warned if it has too few, is tested on narrow rooms and on generated drawings.

**Braille cells keep their size when the drawing is scaled, and never overlap a line.**
- *Proved:* each dot that a cell calls for is in its own place, and there's no other. Dots are 1.5 mm
  wide and 2.5 mm apart, and cells 6 mm. On any sheet, every point of every line and texture is over
  3 mm from every dot. Two words are over 3 mm apart down the sheet, or else a blank cell apart across
  it. The ink that's given to the screen and the files has all of a sheet's lines and dots, and nothing
  else. The captions in print aren't part of that ink, and none of this covers them.
- *Checked at run time:* the sheet keeps that distance by checking each word and stroke as it's added.
  A texture's mark that it refuses is left out. Any other refusal would be a bug, and panics.
- *Only tested:* that titles, names and keys of letters are spelled right, that each part's line is on the
  sheet and within the paper, and that the screen, the printout and the files show that ink at its true size.

**Every key is unique and appears once in the legend.**
- *Proved:* each kept part that has a name has just one row in the legend, and each row has a kept
  part's name. No two rows have the same key, in print or in braille. The column of keys on the
  legend's pages has each row's key once, in the rows' order. Any key that's written for a part on the
  diagram is the one in that part's row.
- *Proved:* a name's row has a swatch for the texture, the symbol or the kind of line of each kept part
  that has the name, and no other swatch.
- *Checked at run time:* running out of keys would panic. A test shows that the largest drawing has
  enough.
- *Only tested:* which names count as one label, that a named part gets a key or else a warning, that no
  kind of swatch is in a row twice, and that a row's name and swatches are drawn by its key, on one page.
- *Only tested:* that a key is written in its own part or beside it.

**A doorway's key is plainly at its own doorway, or has a lead line to it, or you're warned.**
- *Proved:* if a doorway's key has no lead line, every doorway that doesn't share its name is at least twice
  as far from it as its own.
- *Only tested:* measuring those distances, that a lead line is drawn and reaches the gap, and that a doorway
  gets a key or else a warning.

**A room's key is never in a neighboring room with another name without a warning.**
- *Proved:* every area's key is checked. If its middle is found to be in an area that has another name and
  isn't found to surround its own, there's a "Key in another room" warning. That picks out both areas, and is
  ringed at the key.
- *Only tested:* finding which area a point is in, and whether one area surrounds another. So are the warning's
  words and its place in the list, that it's only given when it's due, and that a key gets clear where it can.

**A number key reads as the same number in braille as in print.**
- *Proved:* a key that's a number is spelled as the number sign and then the standard cell for each of its
  digits, and a key of letters never has that sign. Those are the cells that are written for it, on the
  diagram and in the legend.
- *Proved:* the legend's rows have the numbers first, by value and then by length, and then the letters.
- *Only tested:* the print beside a key, and that a number never cuts a name short.

**A name gets the key that you chose, or else its own number, or else letters.**
- *Proved,* of the step that gives out keys: a name gets the key that you chose for it, unless that's easy
  to misread or was chosen for another name too. If you chose none, it gets the number that's found in it,
  unless another name has that or you chose it for another. The page never makes up a number for it.
- *Proved:* choosing a key for one name takes it out of every other name's choices. Renaming a part leaves
  the keys and textures that you chose for the other parts.
- *Only tested:* that your choices reach that step, and that the sheets use the keys that it gives out. So
  are finding the number in a name, that the first of two names gets it, and what may be typed as a key.
  A drawing with no numbers gives the same sheets as before there were number keys, which is tested on the
  samples and two other drawings.

**Landmarks with different names never share a symbol without a warning.**
- *Proved:* if two landmarks on the sheet have different names and one symbol, there's a "Same symbol"
  warning that picks out a part with one of those names.
- *Only tested:* that it's for the later name, what it says and where it's ringed, and that a name gets
  just one, and only if it's due. That a landmark is drawn as the symbol that it was given, both here and
  for the legend's rule, is only tested too.

**A route never crosses a wall without a doorway there or a warning.**
- *Proved:* every kept route is checked against every kept wall and area. For each crossing that's found,
  there's a "Route blocked" warning that picks out that route, and is ringed within a finger spacing of it.
  Each route is checked by itself, so two that meet end to end at a wall get no warning.
- *Only tested:* finding the crossings, which includes telling one from a touch, an end or a doorway. So
  are the warning's words, its place in the list, and that **Add a doorway** mends it.

**Adding, moving or deleting a part leaves the other parts, and your choices, as they were.**
- *Proved:* each of those changes leaves every other part's corners, name and kind, and every key and
  texture that you chose by hand. A moved part keeps its own name and kind. A new part comes last, and
  can take a drawing up to 500 parts and 20,000 corners, but not past them.
- *Not promised:* the keys, textures and symbols that the page chose. Those are chosen afresh after each
  change, so deleting one landmark can change another's symbol. Print the legend again with the diagram.
- *Only tested:* where a click or a drag lands, and that the page changes the part that you meant.

A marked-up sheet is made from its drawing like any other, so all the rules above cover it.

**Splitting a line of an SVG's writing into spans, within one room, never changes that room's name.**
- *Only tested,* on generated splits into twelve forms of span. A span whose own `x` is on a desk in that room
  is in another shape, and so names the desk.

It's also proved that nothing which is pasted or opened from a file has over 20,000 corners. That a drawing
with just that many does open is only tested.

Everything else is only tested: the other warnings, undo, saving, all that the views do, and the rest of
reading a drawing. That includes the names that come from an SVG, so read them over, since a wrong name can
give a wrong number. The proofs are about calls that return, and don't rule out a panic. Nobody has yet
read a printed sheet by touch, so have a braille reader try your first one.

## What the brief left open

- Regions *touch* if they overlap, if one lies directly in the other, or if the gap between them is
  under the finger spacing. Where they overlap, the smaller is on top. An area with no name is smooth.
- There are six raised textures and four symbols. With more labels than that, some are used again, and
  their keys tell them apart. Each name whose landmarks have an earlier name's symbol gets one "Same
  symbol" warning, which is ringed at its first landmark. Landmarks with no name use up a symbol too, but
  are only warned of as having no name.
- A name has one row in the legend, with a swatch for each kind of kept part that has the name. They're
  at full size, one under another and at least 4 mm apart, with the key and the name beside the first. A
  row is never split between pages.
- Where an area is too narrow to catch a grid's lines both ways, each line gets a crossbar, or else is
  left out. You're warned of an area that has fewer than three marks, where level or slanting lines
  count once however they're cut. You're also warned if some of an area, such as a thin arm, is more
  than 20 to 30 mm from all of its marks. A shorter bare stretch gets no warning.
- Two labels that clash get one warning, however many of their areas touch. The list stops after 30
  warnings, or after the last clash if that's later, and **Show more** lists the next 30.
- Two features are *crowded* if there's bare paper between them, but less than the finger spacing.
  Where lines meet, a gap only counts if it's over twice its own width from there, as in a slit or a very
  sharp corner. A line that doubles back can crowd itself. A route that touches any line for over
  10 mm is reported too, since its dashes are lost there.
- A key's lead line doesn't count as crowding. It may pass within half a millimetre of another line, and
  touch one in its first 4 mm.
- An area *surrounds* one that lies wholly inside it, even along its edge or about half a millimetre over. A
  key that's in a neighbor with no name gets no warning, since that neighbor is already warned of as having none.
- Walls and areas' edges whose ink touches are one wall. So a passage under about 1.5 mm vanishes with no
  warning, and so does a rail along a wall.
- A doorway is as wide as the gap that it cuts, so one that's drawn across its wall is narrow.
- A doorway's length and its reach across a thick wall are set as it's placed, and then scale with the
  drawing. A later finger spacing changes neither. A wall is *alongside* if it's within 20° of parallel.
  That reach, the 5 mm of a click and the 1 mm past a wall are all measured from the middle of a line.
- A *stretch* is a straight run of one part's outline. Of two that are as near a click, the shorter is taken.
- A route that goes no more than 0.3 mm into a wall and comes back only touches it. One that runs along a
  wall and leaves on the other side crosses at one end of that run. A wall's round end blocks a route too.
- Crossings are taken in the route's order, and each is ringed unless it's within a finger spacing of an
  earlier ring on that route. So a long row of close walls gets a warning every finger spacing or so.
- A dragged point of a route is straightened against the point before it, so an open route's first point
  isn't. A route whose points would all be in one place is refused.
- The tools are off until a part is kept. A part is refused if it's over 10,000 times the pasted drawing's
  size away, which takes many additions, each outside the last.
- A key of letters has a dot in the bottom row, and isn't one of braille's short forms. Any other two
  letters in a working copy are passed over, and a copy with a key of neither kind is refused.
- Where two names have one number, the first in the list of parts gets it, unless it was chosen by hand for
  another. A name that can't have its number gets letters, and never some other number. 7 and 007 are two keys.
- Typing a key that another name has on the sheet is refused, with that name, even if the page chose it.
- A number of two or three digits is wider than two letters, so it needs a wider room, or else gets a lead
  line or a warning. The legend's names all start a blank cell after its widest key.
- A key or a texture that's chosen by hand belongs to its name, even while that's dropped. It follows a
  part that's renamed, unless another part has either name. Giving a key to one name takes it from any
  dropped one.
- Braille is uncontracted Unified English Braille, with no capitals or accents. You're warned of any
  other character that's left out, and of a name that's cut off at four lines. A name that would fit in
  four beside a key of letters is never cut, and takes more lines if a number has narrowed its column.
- A pasted line or polygon is refused, with its line's number, if what follows its points begins with two
  numbers or has a point such as `0,60` anywhere in it, since a point was probably mistyped. "101 Office"
  is still a name, and any name at all can be typed in the list of parts.
- A drawing may have 500 shapes. With hundreds kept at once, or thousands of corners, each change takes
  seconds. Pasted shapes and working copies may have 20,000 corners in all. A larger drawing that the
  browser has already kept still comes back.
- In an SVG, a rounded rectangle gets square corners. Images, `<use>`, shapes that only CSS gives a size and
  lengths in units other than pixels are left out, and the page says how many. A shape that lacks a size is
  counted if any rule in the SVG might give it one.
- Whatever CSS moves, turns or resizes is left out and counted too, whether by a `style` or by a rule for a
  plain class, its own or a group's. A group counts as one thing, even if everything is in it. CSS on the
  `<svg>` itself does no harm. **No other selector is followed, so what `#old` or `g.old` moves comes in
  unmoved,** and so does what an animation moves.
- What an SVG hides with `display: none` or `visibility: hidden`, its own or a group's, gives no part and
  no name, and isn't counted as left out. A child's `visibility: visible` undoes a group's `visibility`.
  These are read from attributes, from `style`, and from a style sheet's rules for plain class names such
  as `.a, .b`, and are ranked as in a browser. **No other selector is followed,** so what `#old` or `g.old`
  hides still comes in. Nor are linked sheets, or rules inside anything but an `@media` for every screen.
- A span that's outside every shape goes on with the one before it, unless it has a `y` at another height. A
  `dx` alone only takes a span to another shape if it's enough to carry the line's start rightward out of the
  one that it's in, and never in writing that's centred or anchored at its end. A `<desc>` isn't writing.
- A *hole*, such as a courtyard, is a closed piece of an SVG's path that lies wholly inside another closed
  piece of that path, even if it touches that one's edge. It's a part of its own, and only writing inside
  it can name it. Kept with no name, it's smooth. **If it's dropped, the building covers it,** texture
  and all.

## The code

In site/src, rules/ has the three rules and the saved drawing, geometry/ measures shapes, layout/ turns
a drawing into sheets and clicks into parts, formats/ reads and writes files, and ui/ has the state and
the views.

It uses Stet's look, icons, dialog, menus, tabs, toasts, tooltips, shortcuts, uploads, zoomable,
gestures, code_view and undo. It leaves out extra/data_table, since the list of parts is a form in the
drawing's own order, with nothing to sort. It leaves out extra/panes, since the columns have to stack on
a phone, and combobox, since a name is free text with no list to pick from.
