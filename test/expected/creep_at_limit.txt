Book    16 pages, in 2 signatures of 8 pages
Page    148 x 210 mm
Sheet   640 x 450 mm
Method  sheetwise, 1 copy per sheet
Creep   up to 1.5 mm

1. Print the front plate. Turn the sheet sideways, grip the same edge, and print the back plate.
2. With the first side up and its gripped edge at the bottom, cut out 302 x 432 mm at x 169, y 10.
3. Without turning the paper, fold its top half behind.
4. Without turning the paper, fold its left half behind.
5. Rotate each signature, same side up, until its last fold is on the left, and put it inside the one before.
6. Trim 3 mm off the head and 3 off the foot, and cut the face 148 from the spine.

Each plate is shown as it prints, with the gripped edge at the bottom. An arrow points to a
page's head, and rotation is in degrees clockwise. x and y are in mm, from the bottom left of
the sheet to the bottom left of the rotated page. They include the page's creep: clip that
much off its spine side.

Signature 1, front plate

  13 ↓    4 ↓
  16 ↑    1 ↑

page        x        y  rotation  depth  creep
   1  320.000   13.000         0      0  0.000
   4  319.500  229.000       180      1  0.500
  13  172.500  229.000       180      1  0.500
  16  172.000   13.000         0      0  0.000

Signature 1, back plate

  3 ↓    14 ↓
  2 ↑    15 ↑

page        x        y  rotation  depth  creep
   2  172.000   13.000         0      0  0.000
   3  172.500  229.000       180      1  0.500
  14  319.500  229.000       180      1  0.500
  15  320.000   13.000         0      0  0.000

Signature 2, front plate

   9 ↓    8 ↓
  12 ↑    5 ↑

page        x        y  rotation  depth  creep
   5  319.000   13.000         0      2  1.000
   8  318.500  229.000       180      3  1.500
   9  173.500  229.000       180      3  1.500
  12  173.000   13.000         0      2  1.000

Signature 2, back plate

  7 ↓    10 ↓
  6 ↑    11 ↑

page        x        y  rotation  depth  creep
   6  173.000   13.000         0      2  1.000
   7  173.500  229.000       180      3  1.500
  10  318.500  229.000       180      3  1.500
  11  319.000   13.000         0      2  1.000
