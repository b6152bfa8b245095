Book    12 pages, in 2 signatures
Page    148 x 210 mm
Bleed   4.5 mm, cut short on some pages: head 3 mm, face 3 mm
Creep   up to 0.1 mm

Signature 1: 8 pages
Sheet   320 x 453 mm
Method  sheetwise, 1 copy per sheet
1. Print the front plate. Turn the sheet sideways, grip the same edge, and print the back plate.
2. With the first side up and its gripped edge at the bottom, cut out 302 x 438 mm at x 9, y 10.
3. Without turning the paper, fold its top half behind.
4. Without turning the paper, fold its left half behind.

Signature 2: 4 pages
Sheet   616 x 240 mm
Method  work-and-turn, 2 copies per sheet
1. Print the plate. Turn the sheet sideways, grip the same edge, and print it again.
2. With the first side up and its gripped edge at the bottom, cut out 302 x 219 mm at x 6, y 10.
3. Turn the rest sideways, and cut the second copy from the same place.
4. Without turning the paper, fold its left half behind.

Binding
1. Rotate each signature, same side up, until its last fold is on the left, and put it behind the one before.
2. Trim 3 mm off the head and 6 off the foot, and cut the face 148 from the spine.

Each plate is shown as it prints, with the gripped edge at the bottom. An arrow points to a
page's head, and rotation is in degrees clockwise. x and y are in mm, from the bottom left of
the sheet to the bottom left of the rotated page. They include the page's creep: clip that
much off its spine side.
left, bottom, right and top are the edges of the area to print, with its bleed.

Signature 1, front plate

  5 ↓    4 ↓
  8 ↑    1 ↑

page        x        y  rotation  depth  creep     left   bottom    right      top
   1  160.000   16.000         0      0  0.000  160.000   11.500  312.500  229.000
   4  159.900  232.000       180      1  0.100  160.000  229.000  312.400  446.500
   5   12.100  232.000       180      1  0.100    7.600  229.000  160.000  446.500
   8   12.000   16.000         0      0  0.000    7.500   11.500  160.000  229.000

Signature 1, back plate

  3 ↓    6 ↓
  2 ↑    7 ↑

page        x        y  rotation  depth  creep     left   bottom    right      top
   2   12.000   16.000         0      0  0.000    7.500   11.500  160.000  229.000
   3   12.100  232.000       180      1  0.100    7.600  229.000  160.000  446.500
   6  159.900  232.000       180      1  0.100  160.000  229.000  312.400  446.500
   7  160.000   16.000         0      0  0.000  160.000   11.500  312.500  229.000

Signature 2, common plate

  12 ↑    9 ↑    10 ↑    11 ↑

page        x       y  rotation  depth  creep     left  bottom    right      top
   9  157.000  16.000         0      0  0.000  157.000  11.500  308.000  230.500
  10  311.000  16.000         0      0  0.000  308.000  11.500  459.000  230.500
  11  459.000  16.000         0      0  0.000  459.000  11.500  611.000  230.500
  12    9.000  16.000         0      0  0.000    5.000  11.500  157.000  230.500
