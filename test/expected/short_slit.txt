Book    23 pages and 1 blank, in 2 signatures
Page    148 x 210 mm
Creep   up to 0.3 mm

Signature 1: 16 pages
Sheet   640 x 450 mm
Method  sheetwise, 1 copy per sheet
1. Print the front plate. Turn the sheet sideways, grip the same edge, and print the back plate.
2. With the first side up and its gripped edge at the bottom, cut out 604 x 426 mm at x 18, y 10.
3. Without turning the paper, fold its left half behind.
4. Without turning the paper, fold its top half behind.
5. Without turning the paper, fold its left half behind.

Signature 2: 8 pages
Sheet   640 x 450 mm
Method  sheetwise, 1 copy per sheet
1. Print the front plate. Turn the sheet sideways, grip the same edge, and print the back plate.
2. With the first side up and its gripped edge at the bottom, cut out 302 x 426 mm at x 169, y 10.
3. Without turning the paper, fold its bottom half behind.
4. Without turning the paper, fold its left half behind.

Binding
1. Rotate each signature, same side up, until its last fold is on the left, and put it behind the one before.
2. Trim 3 mm off the head and 0 off the foot, and cut the face 148 from the spine.
3. Slit the folds at the foot, which the trim leaves closed.

Each plate is shown as it prints, with the gripped edge at the bottom. An arrow points to a
page's head, and rotation is in degrees clockwise. x and y are in mm, from the bottom left of
the sheet to the bottom left of the rotated page. They include the page's creep: clip that
much off its spine side.

Signature 1, front plate

  5 ↓    12 ↓     9 ↓    8 ↓
  4 ↑    13 ↑    16 ↑    1 ↑

page        x        y  rotation  depth  creep
   1  471.000   10.000         0      0  0.000
   4   21.100   10.000         0      1  0.100
   5   21.200  226.000       180      2  0.200
   8  470.700  226.000       180      3  0.300
   9  323.300  226.000       180      3  0.300
  12  168.800  226.000       180      2  0.200
  13  168.900   10.000         0      1  0.100
  16  323.000   10.000         0      0  0.000

Signature 1, back plate

  7 ↓    10 ↓    11 ↓    6 ↓
  2 ↑    15 ↑    14 ↑    3 ↑

page        x        y  rotation  depth  creep
   2   21.000   10.000         0      0  0.000
   3  470.900   10.000         0      1  0.100
   6  470.800  226.000       180      2  0.200
   7   21.300  226.000       180      3  0.300
  10  168.700  226.000       180      3  0.300
  11  323.200  226.000       180      2  0.200
  14  323.100   10.000         0      1  0.100
  15  169.000   10.000         0      0  0.000

Signature 2, front plate

  24 ↑    17 ↑
  21 ↓    20 ↓

page        x        y  rotation  depth  creep
  17  320.000  223.000         0      0  0.000
  20  319.900   13.000       180      1  0.100
  21  172.100   13.000       180      1  0.100
  24  172.000  223.000         0      0  0.000  blank

Signature 2, back plate

  18 ↑    23 ↑
  19 ↓    22 ↓

page        x        y  rotation  depth  creep
  18  172.000  223.000         0      0  0.000
  19  172.100   13.000       180      1  0.100
  22  319.900   13.000       180      1  0.100
  23  320.000  223.000         0      0  0.000
