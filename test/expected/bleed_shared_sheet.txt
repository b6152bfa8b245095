Book    12 pages, in 2 signatures
Page    148 x 210 mm
Bleed   4 mm, cut short on some pages: head 3 mm, foot 3 mm, face 3 mm
Creep   up to 0.1 mm

Signature 1: 8 pages
Sheet   614 x 447 mm
Method  sheetwise, 1 copy per sheet
1. Print the front plate. Turn the sheet sideways, grip the same edge, and print the back plate.
2. With the first side up and its gripped edge at the bottom, cut out 302 x 432 mm at x 156, y 10.
3. Without turning the paper, fold its top half behind.
4. Without turning the paper, fold its left half behind.

Signature 2: 4 pages
Sheet   614 x 447 mm
Method  work-and-turn, 2 copies per sheet
1. Print the plate. Turn the sheet sideways, grip the same edge, and print it again.
2. With the first side up and its gripped edge at the bottom, cut out 302 x 216 mm at x 5, y 10.
3. Turn the rest sideways, and cut the second copy from the same place.
4. Without turning the paper, fold its left half behind.

Binding
1. Rotate each signature, same side up, until its last fold is on the left, and put it behind the one before.
2. Trim 3 mm off the head and 3 off the foot, and cut the face 148 from the spine.

Each plate is shown as it prints, with the gripped edge at the bottom. An arrow points to a
page's head, and rotation is in degrees clockwise. x and y are in mm, from the bottom left of
the sheet to the bottom left of the rotated page. They include the page's creep: clip that
much off its spine side.
left, bottom, right and top are the edges of the area to print, with its bleed.

Signature 1, front plate

  5 ↓    4 ↓
  8 ↑    1 ↑

page        x        y  rotation  depth  creep     left   bottom    right      top
   1  307.000   13.000         0      0  0.000  307.000   10.000  459.000  226.000
   4  306.900  229.000       180      1  0.100  307.000  226.000  458.900  442.000
   5  159.100  229.000       180      1  0.100  155.100  226.000  307.000  442.000
   8  159.000   13.000         0      0  0.000  155.000   10.000  307.000  226.000

Signature 1, back plate

  3 ↓    6 ↓
  2 ↑    7 ↑

page        x        y  rotation  depth  creep     left   bottom    right      top
   2  159.000   13.000         0      0  0.000  155.000   10.000  307.000  226.000
   3  159.100  229.000       180      1  0.100  155.100  226.000  307.000  442.000
   6  306.900  229.000       180      1  0.100  307.000  226.000  458.900  442.000
   7  307.000   13.000         0      0  0.000  307.000   10.000  459.000  226.000

Signature 2, common plate

  12 ↑    9 ↑    10 ↑    11 ↑

page        x       y  rotation  depth  creep     left  bottom    right      top
   9  156.000  13.000         0      0  0.000  156.000  10.000  307.000  227.000
  10  310.000  13.000         0      0  0.000  307.000  10.000  458.000  227.000
  11  458.000  13.000         0      0  0.000  458.000  10.000  609.000  227.000
  12    8.000  13.000         0      0  0.000    5.000  10.000  156.000  227.000
