Book    16 pages, in 1 signature of 16 pages
Page    148 x 210 mm
Sheet   640 x 450 mm
Method  sheetwise, 1 copy per sheet
Creep   up to 0.3 mm

1. Print the front plate. Turn the sheet sideways, grip the same edge, and print the back plate.
2. With the first side up and its gripped edge at the bottom, cut out 592 x 420 mm at x 24, y 10.
3. Without turning the paper, fold its left half behind.
4. Without turning the paper, fold its top half behind.
5. Without turning the paper, fold its left half behind.
6. Rotate each signature, same side up, until its last fold is on the left, and put it behind the one before.
7. Trim 0 mm off the head and 0 off the foot, and cut the face 148 from the spine.
8. Slit the folds at the head, which the trim leaves closed.
9. Slit the folds at the face, which the trim leaves closed.

Each plate is shown as it prints, with the gripped edge at the bottom. An arrow points to a
page's head, and rotation is in degrees clockwise. x and y are in mm, from the bottom left of
the sheet to the bottom left of the rotated page. They include the page's creep: clip that
much off its spine side.

Signature 1, front plate

  5 ↓    12 ↓     9 ↓    8 ↓
  4 ↑    13 ↑    16 ↑    1 ↑

page        x        y  rotation  depth  creep
   1  468.000   10.000         0      0  0.000
   4   24.100   10.000         0      1  0.100
   5   24.200  220.000       180      2  0.200
   8  467.700  220.000       180      3  0.300
   9  320.300  220.000       180      3  0.300
  12  171.800  220.000       180      2  0.200
  13  171.900   10.000         0      1  0.100
  16  320.000   10.000         0      0  0.000

Signature 1, back plate

  7 ↓    10 ↓    11 ↓    6 ↓
  2 ↑    15 ↑    14 ↑    3 ↑

page        x        y  rotation  depth  creep
   2   24.000   10.000         0      0  0.000
   3  467.900   10.000         0      1  0.100
   6  467.800  220.000       180      2  0.200
   7   24.300  220.000       180      3  0.300
  10  171.700  220.000       180      3  0.300
  11  320.200  220.000       180      2  0.200
  14  320.100   10.000         0      1  0.100
  15  172.000   10.000         0      0  0.000
