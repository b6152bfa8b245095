Book    11 pages and 1 blank, in 2 signatures
Page    148 x 210 mm
Bleed   3 mm
Creep   up to 0.2 mm

Signature 2: 8 pages
Sheet   320 x 450 mm
Method  sheetwise, 1 copy per sheet
1. Print the front plate. Turn the sheet sideways, grip the same edge, and print the back plate.
2. With the first side up and its gripped edge at the bottom, cut out 302 x 432 mm at x 9, y 10.
3. Without turning the paper, fold its top half behind.
4. Without turning the paper, fold its left half behind.

Signature 1: 4 pages
Sheet   640 x 240 mm
Method  work-and-turn, 2 copies per sheet
1. Print the plate. Turn the sheet sideways, grip the same edge, and print it again.
2. With the first side up and its gripped edge at the bottom, cut out 302 x 216 mm at x 18, y 10.
3. Turn the rest sideways, and cut the second copy from the same place.
4. Without turning the paper, fold its left half behind.

Binding
1. Rotate each signature, same side up, until its last fold is on the left, and put it inside the one before.
2. Trim 3 mm off the head and 3 off the foot, and cut the face 148 from the spine.

Each plate is shown as it prints, with the gripped edge at the bottom. An arrow points to a
page's head, and rotation is in degrees clockwise. x and y are in mm, from the bottom left of
the sheet to the bottom left of the rotated page. They include the page's creep: clip that
much off its spine side.
left, bottom, right and top are the edges of the area to print, with its bleed.

Signature 1, common plate

  12 ↑    1 ↑    2 ↑    11 ↑

page        x       y  rotation  depth  creep     left  bottom    right      top
   1  169.000  13.000         0      0  0.000  169.000  10.000  320.000  226.000
   2  323.000  13.000         0      0  0.000  320.000  10.000  471.000  226.000
  11  471.000  13.000         0      0  0.000  471.000  10.000  622.000  226.000
  12   21.000  13.000         0      0  0.000   18.000  10.000  169.000  226.000  blank

Signature 2, front plate

   7 ↓    6 ↓
  10 ↑    3 ↑

page        x        y  rotation  depth  creep     left   bottom    right      top
   3  159.900   13.000         0      1  0.100  160.000   10.000  310.900  226.000
   6  159.800  229.000       180      2  0.200  160.000  226.000  310.800  442.000
   7   12.200  229.000       180      2  0.200    9.200  226.000  160.000  442.000
  10   12.100   13.000         0      1  0.100    9.100   10.000  160.000  226.000

Signature 2, back plate

  5 ↓    8 ↓
  4 ↑    9 ↑

page        x        y  rotation  depth  creep     left   bottom    right      top
   4   12.100   13.000         0      1  0.100    9.100   10.000  160.000  226.000
   5   12.200  229.000       180      2  0.200    9.200  226.000  160.000  442.000
   8  159.800  229.000       180      2  0.200  160.000  226.000  310.800  442.000
   9  159.900   13.000         0      1  0.100  160.000   10.000  310.900  226.000
