Book    7 pages and 1 blank, in 1 signature of 8 pages
Page    148 x 210 mm
Sheet   320 x 900 mm
Method  work-and-tumble, 2 copies per sheet
Creep   up to 0.1 mm

1. Print the plate. Turn the sheet end over end, grip the opposite edge, and print it again.
2. With the first side up and its gripped edge at the bottom, cut out 302 x 432 mm at x 9, y 18.
3. Turn the rest end over end, and cut the second copy from the same place.
4. Without turning the paper, fold its top half behind.
5. Without turning the paper, fold its left half behind.
6. Rotate each signature, same side up, until its last fold is on the left, and put it behind the one before.
7. Trim 3 mm off the head and 3 off the foot, and cut the face 148 from the spine.

Each plate is shown as it prints, with the gripped edge at the bottom. An arrow points to a
page's head, and rotation is in degrees clockwise. x and y are in mm, from the bottom left of
the sheet to the bottom left of the rotated page. They include the page's creep: clip that
much off its spine side.

Signature 1, common plate

  7 ↓    2 ↓
  6 ↑    3 ↑
  5 ↓    4 ↓
  8 ↑    1 ↑

page        x        y  rotation  depth  creep
   1  160.000   21.000         0      0  0.000
   2  160.000  669.000       180      0  0.000
   3  159.900  453.000         0      1  0.100
   4  159.900  237.000       180      1  0.100
   5   12.100  237.000       180      1  0.100
   6   12.100  453.000         0      1  0.100
   7   12.000  669.000       180      0  0.000
   8   12.000   21.000         0      0  0.000  blank
