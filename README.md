# Diagram for Fingertips

A web page that turns a drawing into a raised diagram, with textures, braille keys and a legend. It
has no server, and nothing leaves the browser. It's written in Stet, whose pages are experimental.

    stet run --watch    # serves it, and prints its address
    stet test           # runs the tests, some of them in Chromium
    stet prove          # proves the claims

## Using it

Open a sample, or use **Paste shapes** for SVG or for lines such as `rect 0 0 40 30 Kitchen`.

1. **Pick** the parts that matter by clicking them. The rest are dropped.
2. **Name** each one, and say what it is. An *area* gets a texture, a *wall* is a solid line and a
   *route* a dashed one. A *doorway* cuts a gap in the walls under it, and a *landmark* becomes a
   small symbol. Parts with the same name share a key and a texture.
3. **See it raised.** You can change any key or texture by hand.
4. **Check it** against your client's finger spacing. Trouble spots are ringed on the sheet.

Print on swell paper at 100%, or download a PDF or SVGs. "Fit to page" would change the size of the
braille. The browser keeps the open drawing, and a downloaded working copy keeps any other.

## The rules

**Touching regions with different labels never share a texture, or the clash is reported.**
- *Proved:* of the pairs that were found to touch, each has one label, has two textures, or is listed
  as a clash. Every listed clash is real, and becomes a warning. A texture that was chosen by hand is
  kept.
- *Only tested:* finding which regions touch, that the search avoids a clash where it can, and that
  the texture which is drawn is the one in the legend.

**Braille cells keep their size when the drawing is scaled, and never overlap a line.**
- *Proved:* every dot is on braille's standard grid, with dots 2.5 mm apart and cells 6 mm. On any
  sheet, every point of every line and texture is over 3 mm from all braille, and so is other braille.
  The sheet checks each word and stroke as it's added, and refuses one that would break this.
- *Only tested:* that a key finds a place (you're warned if it doesn't), that the cells spell the right
  thing, and that the screen, the printout and the files show the sheet at its true size.

**Every key is unique and appears once in the legend.**
- *Proved:* each label that's given to the legend has just one entry, and no two have the same key.
  Sorting the rows and splitting them into pages loses none and repeats none.
- *Only tested:* collecting the labels, that there are enough keys for the largest drawing, and
  writing the right key on each row and each part.

The crowding warnings, the readers of both formats, undo and saving are only tested. The proofs are
about calls that return, and don't rule out a panic. Nobody has yet read a printed sheet by touch, so
have a braille reader try your first one.

## What the brief left open

- Regions *touch* if they overlap, if one lies directly in the other, or if the gap between them is
  under the finger spacing. Where they overlap, the smaller is on top. An area with no name is smooth.
- There are six raised textures and four symbols. With more labels than that, some are used again, and
  their keys tell them apart.
- Two features are *crowded* if there's bare paper between them, but less than the finger spacing.
  Lines that meet aren't crowded near where they meet. A line that doubles back on itself isn't checked.
- A key is two letters, with a dot in the bottom row, and isn't one of braille's short forms.
- Braille is uncontracted Unified English Braille, with no capitals or accents. You're warned of any
  other character that's left out, and of a name that's cut off at four lines.
- A drawing may have 500 shapes. With hundreds kept at once, each change takes seconds.
- In an SVG, a hole becomes a shape of its own, and a rounded rectangle gets square corners. Images,
  `<use>` and lengths in units other than pixels are left out, and the page says how many.

## The code

In site/src, rules/ has the three rules and the saved drawing, geometry/ measures shapes, layout/ turns
a drawing into sheets, formats/ reads and writes files, and ui/ has the state and the views.

It uses Stet's look, icons, dialog, menus, tabs, toasts, tooltips, shortcuts, uploads, zoomable,
code_view and undo. It leaves out extra/data_table, since the list of parts is a form in the drawing's
own order, with nothing to sort. It leaves out extra/panes, since the columns have to stack on a phone,
and combobox, since a name is free text with no list to pick from.
