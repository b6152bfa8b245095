Book    16 pages, in 1 signature of 16 pages
Page    148 x 210 mm
Sheet   640 x 460 mm
Method  sheetwise, 1 copy per sheet
Creep   up to 0.3 mm

1. Print the front plate. Turn the sheet sideways, grip the same edge, and print the back plate.
2. With the first side up and its gripped edge at the bottom, cut out 604 x 432 mm at x 18, y 12.
3. Without turning the paper, fold its right half behind.
4. Without turning the paper, fold its bottom half behind.
5. Without turning the paper, fold its right half behind.
6. Rotate each signature, same side up, until its last fold is on the left, and put it behind the one before.
7. Trim 3 mm off the head and 3 off the foot, and cut the face 148 from the spine.

Each plate is shown as it prints, with the gripped edge at the bottom. An arrow points to a
page's head, and rotation is in degrees clockwise. x and y are in mm, from the bottom left of
the sheet to the bottom left of the rotated page. They include the page's creep: clip that
much off its spine side.

Signature 1, front plate

  1 ↓    16 ↓    13 ↓    4 ↓
  8 ↑     9 ↑    12 ↑    5 ↑

page        x        y  rotation  depth  creep
   1   21.000  231.000       180      0  0.000
   4  470.900  231.000       180      1  0.100
   5  470.800   15.000         0      2  0.200
   8   21.300   15.000         0      3  0.300
   9  168.700   15.000         0      3  0.300
  12  323.200   15.000         0      2  0.200
  13  323.100  231.000       180      1  0.100
  16  169.000  231.000       180      0  0.000

Signature 1, back plate

  3 ↓    14 ↓    15 ↓    2 ↓
  6 ↑    11 ↑    10 ↑    7 ↑

page        x        y  rotation  depth  creep
   2  471.000  231.000       180      0  0.000
   3   21.100  231.000       180      1  0.100
   6   21.200   15.000         0      2  0.200
   7  470.700   15.000         0      3  0.300
  10  323.300   15.000         0      3  0.300
  11  168.800   15.000         0      2  0.200
  14  168.900  231.000       180      1  0.100
  15  323.000  231.000       180      0  0.000
