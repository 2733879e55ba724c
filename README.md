# Diagram for Fingertips

This web page is for a vision rehabilitation trainer whose client needs a building plan that can be read by
touch. You bring a drawing, pick the parts that matter and name them. The page gives each room a texture and
each name a short braille key, and warns you of whatever a finger couldn't tell apart. Then you print the
sheet and its legend on swell paper, whose black ink rises when it's heated.

The page has no server, and nothing leaves the browser. It's written in Stet, whose pages are experimental.

    stet run --watch    # serves the page, and prints its address
    stet test           # runs the tests, some of them in Chromium
    stet prove          # proves the claims

## From pasted shapes to a printed sheet

1. Open the page, which starts on a sample. Press **Paste shapes**, paste these lines, and press **Use these
   shapes**.

       area rect 0 0 130 80 Room 101
       area rect 130 0 129 80 Kitchen
       area rect 0 80 259 50 Hall
       doorway line 55,80 75,80
       landmark circle 30 105 3 You are here
       route line 30,105 195,105 195,55 Way
       rect 20 20 30 15 Desk

2. The page keeps six of the seven parts, and drops the desk, whose line doesn't say what kind of part it
   is. You could click a part to keep it, or name it in the list, but leave these as they are. The sheet has
   the keys 101, hl, ki, wa and ya.
3. **Check it** has one warning, "Route blocked", which says "Way crosses a wall with no doorway." Press
   **Add a doorway**. The kitchen's wall opens, and the page says "No crowding and no clashes".
4. Type `Day centre` as the **Title**, and choose **Legend** above the sheet. It has these rows:

   | Swatch | Key | Name |
   |-|-|-|
   | Coarse dots | 101 | Room 101 |
   | Grid | hl | Hall |
   | Level lines | ki | Kitchen |
   | A dashed line | wa | Way |
   | A ring | ya | You are here |

5. Press **Print** for two pages of wide A4, the sheet and its legend, or **Download** them as a PDF or as
   SVGs. Print at 100%, since "Fit to page" would change the size of the braille.

For a real client, set the **Finger spacing** to the narrowest gap that they can feel. Nobody has yet read a
printed sheet by touch, so have a braille reader try your first one.

## What is proved, and what is only tested

A proof covers every drawing, but only for calls that return, so it doesn't rule out a panic.

**Touching areas with different names never share a texture, or the clash is reported.** It's proved that
every two kept areas are checked at your finger spacing. If they're found to touch, and have two names but
one texture, a "Same texture" warning gives those names and the texture, and is never behind **Show more**.
No other pair counts as a clash. The texture that's checked is the one that's passed on to be drawn and the
one in the legend, and a texture that you chose is kept. Each line of a grid meets another at a right angle.
Measuring whether areas touch, avoiding a clash, and that an area feels like its swatch or gets a warning,
are only tested.

**Braille keeps its size, and never overlaps a line.** It's proved that each dot that a cell calls for is in
its place, and that there's no other. Dots are 1.5 mm wide and 2.5 mm apart, and cells are 6 mm apart. Every
line and texture is over 3 mm from every dot, and two words are over 3 mm apart down the sheet or a blank
cell apart across it. That holds because the sheet checks each word and stroke as it's added. It leaves out
a texture's mark that's too near, and panics at anything else. It's also proved that the ink that's made for
the screen and the files has those lines and dots, and nothing else. None of this covers the captions in
print. The spelling of titles, names and keys of letters, that each part's line is on the paper, and that
the screen, the printout and the files show that ink at its true size, are only tested.

**Every key is unique, and appears once in the legend.** It's proved that each kept name has just one row,
that there's no other row, and that no two keys are alike in print or in braille. The legend's pages have
each key once, in the order that's given below, and a key on the diagram is the one in its part's row. A row
has a swatch for each kind of kept part with that name, and no other. Which names count as one, that a named
part gets a key in or beside it or else a warning, that no swatch is repeated, and the rest of a row's
layout, are only tested. Running out of keys would panic, and a test shows that the largest drawing has
enough.

**A name gets the key that you chose, or else its own number, or else letters.** This is proved of the step
that gives out keys. It only passes over a choice that's easy to misread or was made for two names, or a
number that another name has or was given, and it never makes up a number. It's also proved that a number's
braille has the same digits as the key, and that a key of letters has no number sign. Choosing a key takes
it from every other name's choices, and renaming a part leaves your choices for the other parts. Finding the
number in a name, which of two names gets it, what may be typed, the print beside a key, and that your
choices reach that step and its keys reach the sheets, are only tested.

**A doorway's key is at it or leads to it, and a room's key is never next door without a warning.** It's
proved that a doorway's key with no lead line is at least twice as far from any other name's doorway as from
its own. It's also proved that an area's key gets a ringed warning if it's found in an area that has another
name and isn't found to surround its own. The measuring under both, that a lead line reaches its part, and
that a key gets clear where it can, are only tested.

**Landmarks with different names never share a symbol without a warning.** That's proved of the symbols that
they're given. That each is drawn as its symbol is only tested.

**A route never crosses a wall without a doorway or a warning.** It's proved that every kept route is
checked against every kept wall and area, and that each crossing that's found is ringed within a finger
spacing. Finding the crossings, and that **Add a doorway** mends one, are only tested.

**Adding, moving or deleting a part leaves the other parts and your choices alone.** That's proved, and so
is that a moved part keeps its name and kind. A new part comes last, and is refused just when it would pass
500 parts or 20,000 corners. Where a click or a drag lands, and which part it changes, are only tested.

It's also proved that nothing which is pasted or opened has over 20,000 corners. Everything else is only
tested. That includes the other warnings, and the words and order of those above, that they're only given
when they're due, undo, saving, all that the views do, and the rest of reading a drawing. So read over the
names that come from an SVG, since a wrong name can give a wrong number.

## The rules

All the lengths here are on the printed sheet.

### Parts

An *area* gets a texture, a *wall* is a solid line and a *route* is a dashed one. A *doorway* cuts a gap in
the walls under it, and a *landmark* becomes a small symbol. Parts with the same name share a key and a
texture. Walls and areas' edges whose ink touches are one wall.

A drawing may have 500 parts and 20,000 corners, though a larger one that the browser has already kept still
comes back. The browser keeps only the open drawing, so the page asks before it opens another over your
work. To keep several, download a working copy of each.

A typed shape is a `rect`, a `circle`, a `line` or a `polygon`, in any units, and the dialog shows each
form. It's kept at once if its line begins with a kind of part. A line or a polygon is refused, with its
line's number, if its name begins with two numbers or has a point such as `0,60` in it, since a point was
probably mistyped. "101 Office" is still a name, and any name can be typed in the list of parts.

### SVG

A shape takes the first name that it has: its own `<title>`, its `aria-label`, the writing in it, a
`<title>` that follows it in a group round it, its `inkscape:label`, its `data-name`, and last its `id`. A
blank `inkscape:label` hides the `data-name` too.

Writing names the smallest shape that it starts in, and a `<desc>` isn't writing. Within one text, spans at
one height join with just the spaces that they have, and a span at another height starts a new word. So
splitting a line into spans within one room never changes that room's name. But a span that's placed in
another shape names that shape, so one whose own `x` is on a desk in the room names the desk. A `dx` alone
only does that if it carries the line's start rightward out of its shape, and never in writing that's
centred or anchored at its end. A span that's outside every shape goes on with the one before it, unless it
has a `y` at another height.

A *hole*, such as a courtyard, is a closed piece of a path that lies wholly inside another closed piece of
that path, even if it touches the edge. It's a part of its own, which only writing inside it can name. If
it's dropped, the building covers it, texture and all.

A rounded rectangle gets square corners. The page leaves out images, `<use>`, an inner `<svg>`, lengths in
units other than pixels, and whatever CSS moves, turns or resizes, and it says how many things it left out.
A shape that lacks a size is counted if any rule might give it one. A group counts as one thing, even if
everything is in it, but CSS on the outer `<svg>` does no harm.

Whatever is hidden by `display: none` or `visibility: hidden`, its own or a group's, gives no part and no
name, and isn't counted. A child's `visibility: visible` undoes a group's `visibility`.

The page reads attributes, `style`, and rules for plain classes such as `.a, .b`, and ranks them as a
browser does. It follows no other selector, no linked sheet and no animation, and no rule inside anything
but an `@media` for every screen. So what `#old` or `g.old` hides or moves still comes in, unmoved.

### Textures and symbols

There are six raised textures and four symbols. With more names than that, some are used again, and their
keys tell them apart. An area with no name is smooth, and a landmark with no name still uses up a symbol.

Areas *touch* if they overlap, if one lies directly in the other, or if the gap between them is under the
finger spacing. Where they overlap, the smaller is on top. Where an area is too narrow to catch a grid's
lines both ways, each line gets a crossbar or is left out.

### Keys

A key is two letters, or a number of one to three digits. Zeros in front are kept, so 7 and 007 are two
keys. Letters must have a dot in the bottom row, and mustn't be one of braille's short forms.

If a word of a name is just one to three digits, that number is its key, and of several the last counts.
Other names get letters, as "Room 12b" and "Suite 2104" do. Where two names have one number, the first in
the list of parts gets it, unless you chose it for another. A name that can't have its number gets letters.

You can type either kind of key for any name, or clear it to let the page choose. A key that another name
has on the sheet is refused, even if the page chose it, but one that a dropped name has is taken from it. A
key or a texture that you chose belongs to its name, even while that's dropped. It follows a part that's
renamed, unless another part has either name. In a working copy, two letters that can't be a key are passed
over, and a copy with a key of neither kind is refused.

An area's key goes inside it if it fits, and two or three digits need more room than letters. Otherwise it
has a *lead line* of up to 28 mm, to bare paper or to an area that surrounds its own, or failing that to any
area. An area *surrounds* one that lies wholly inside it, even along its edge or about half a millimetre
over.

A doorway's key has a lead line to its gap, unless every doorway that doesn't share its name, named or not,
is at least twice as far away as its own, from middle to middle. A lead line may pass within half a
millimetre of another line, and may touch one in its first 4 mm.

### Braille and the legend

Braille is uncontracted Unified English Braille, with no capitals or accents. A number is the number sign
and then a cell for each digit, so 101 is ⠼⠁⠚⠁.

The legend lists the numbers first, by value, with the shorter first in a tie, and then the letters. A row's
swatches are at full size, one under another and at least 4 mm apart, with the key and the name beside the
first. A row is never split between pages. The names all start a blank cell after the widest key. A name is
cut off only if it wouldn't fit in four lines beside a key of letters, so it may take more beside a number.

### Marking up the sheet

The tools above the sheet add what a plan lacks, once some part is kept. They measure to the middle of a
wall's ink.

- A **landmark** takes one click.
- A **doorway** takes one click within 5 mm of a kept wall or an area's edge. It lies along the nearest
  *stretch*, which is a straight run of one part's outline, or the shorter of two that are as near. It's
  twice the finger spacing plus 4 mm long. It slides to stay a finger spacing from the stretch's ends, or is
  centred on one that's too short. It also opens any wall that's within the finger spacing and within 20° of
  parallel, as a pasted doorway does once it's moved. Its length and that reach are set as it's placed, and
  then scale with the drawing.
- A **route** takes a click for each point, and Enter or **Finish route** ends it. A click within 5 mm of a
  kept landmark's or doorway's centre goes to the nearest. Otherwise a leg within 10° of level or upright is
  made so. A route whose points would all be in one place is refused.

A new part is kept, and is ready to be named. If it's outside the building, the sheet is fitted again, but a
part that's over 10,000 times the pasted drawing's size away is refused.

You can drag a kept landmark, doorway or point of a route by its blue dot, and it lands as a click would. A
doorway keeps its length, and goes back if no wall is near. A route's point is straightened against the one
before it, if there is one. Where two parts share a dot, a click switches between them. Those three kinds
can be deleted too, but rooms and walls stay fixed. Each addition, move or deletion is one step of Undo.

By keyboard, an arrow moves 1 mm, or 10 with Shift, Space is a click and Escape cancels. To move a part, Tab
to its dot, use the arrows, and press Enter or leave it. Delete or Backspace removes it. The keys +, - and 0
zoom, and the view follows the arrows.

### Warnings

Trouble spots are ringed on the sheet. The warnings are listed in this order, under the paper and the sizes,
which stay put as warnings come and go. The list stops after 30, or after the last clash if that's later,
and **Show more** lists the next 30.

1. **Same texture** is given once for two names that clash, however many of their areas touch.
2. **Same symbol** is given once for each name that has an earlier name's symbol, at its first landmark.
3. **Route blocked** marks where a route passes through a wall, or its round end, with no doorway. A route
   may end up to 1 mm past the middle of a wall's ink, or go 0.3 mm into it and come back. One that runs
   along a wall and leaves on the other side crosses at one end of that run. Crossings are taken in the
   route's order, and one within a finger spacing of an earlier ring on that route gets none. **Add a
   doorway** centres a doorway on the crossing.
4. **No room for a key** means that a named part has no key on the sheet.
5. **Key in another room** means that the middle of an area's key is in an area that has another name and
   doesn't surround its own. It's ringed at the key. A key in a neighbor with no name gets no warning, since
   that neighbor is already warned of as having none.
6. **Too close** means that there's bare paper between two lines, or two pieces of one, but less than the
   finger spacing. Where lines meet, a gap only counts if it's over twice its own width from there, as in a
   slit. A route that touches a line for over 10 mm is reported too, since its dashes are lost, and so is a
   symbol that touches any line but a route to it. Lead lines don't count.
7. **Too small** means that an area is under a finger spacing across, or has fewer than three marks of its
   texture. A level or slanting line counts once, however it's cut.
8. **Left bare** means that some of an area, such as a thin arm, is more than 20 to 30 mm from all of its
   marks.
9. **Narrow doorway** means that the gap which a doorway cuts is under the finger spacing, as it is when the
   doorway is drawn across its wall.
10. **Stray doorway** means that it opens no wall.
11. **No name** is given for an area, a route or a landmark that has none.
12. **Missing from the braille** means that a character is left out, or that a name or a title is cut off.

## Limits

The page has no warning for these, so look for them before you print.

- **A number may not be the one on the door.** "24 m²" under a room's name gives the key 24, and an editor's
  name such as `Rectangle 12` or `svg_1` gives 12 or 1. Bus 12 takes 12 from a Room 12 that's listed later.
  A number that you typed stays when the room is renumbered.
- **The page chooses afresh after each change,** so deleting one landmark can change other keys and symbols.
  Print the legend again with the diagram. Your own choices are left behind if you clear a name and leave
  the field before you type another, or rename two rooms of one name in turn.
- **A window is guessed to be a doorway,** as is any short line on a room's edge whose kind isn't given.
- **A gap can be too narrow to feel.** A doorway that only clips a corner leaves a sliver of a gap. A
  passage under about 1.5 mm vanishes, and so does a rail along a wall.
- **Each route is checked by itself,** so two that meet end to end at a wall pass through it. A very short
  route can be a single dash.
- **An SVG's letters aren't measured.** A gap with no space in it parts no words, and a label that's wider
  than its room names the room where it starts. Writing that's placed in ems can name the wrong room.
- **What an SVG doesn't paint still comes in,** such as writing with `opacity="0"`, or a label's box with no
  fill and no stroke. A `<title>` that comes first in its group names nothing.
- **The PDF's captions have only Western letters,** and show any other, or a long dash, as a question mark.

There are also some limits that you'll notice for yourself.

- A file that isn't UTF-8 is said not to be text. Lines that end in a bare carriage return are read as one.
- With long names, only three warnings show whole in a window of 1440 by 900.
- With hundreds of parts kept, or thousands of corners, each change takes seconds. With hundreds of areas
  nested in each other, it can take minutes.

## The code

The code is in site/src, and each file's tests are beside it. The page draws everything from `Plan.new`, in
layout/plan.stet, so its claims are the place to start.

- rules/ has the saved drawing, and the rules for textures, braille and keys.
- geometry/ measures shapes.
- layout/ turns a drawing into sheets and warnings, and clicks into parts. Its two files of promises have
  the words in which the claims are made.
- formats/ reads and writes files.
- ui/ has the state and the views.

The page uses Stet's look, icons, dialog, menus, tabs, toasts, tooltips, shortcuts, uploads, zoomable,
gestures, code_view and undo. It leaves out extra/data_table, since the list of parts is a form in the
drawing's own order, with nothing to sort. It leaves out extra/panes, since the columns have to stack on a
phone, and combobox, since a name is free text with no list to pick from.
