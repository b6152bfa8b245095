Book    36 pages, in 3 signatures
Page    148 x 210 mm
Creep   up to 0.8 mm

Signatures 2-3: 16 pages
Sheet   640 x 450 mm
Method  sheetwise, 1 copy per sheet
1. Print the front plate. Turn the sheet sideways, grip the same edge, and print the back plate.
2. With the first side up and its gripped edge at the bottom, cut out 604 x 432 mm at x 18, y 10.
3. Without turning the paper, fold its left half behind.
4. Without turning the paper, fold its top half behind.
5. Without turning the paper, fold its left half behind.

Signature 1: 4 pages
Sheet   640 x 240 mm
Method  work-and-turn, 2 copies per sheet
1. Print the plate. Turn the sheet sideways, grip the same edge, and print it again.
2. With the first side up and its gripped edge at the bottom, cut out 302 x 216 mm at x 18, y 10.
3. Turn the rest sideways, and cut the second copy from the same place.
4. Without turning the paper, fold its left half behind.

Binding
1. Rotate each signature, same side up, until its last fold is on the left, and put it inside the one before.
2. Trim 3 mm off the head and 3 off the foot, and cut the face 148 from the spine.

Each plate is shown as it prints, with the gripped edge at the bottom. An arrow points to a
page's head, and rotation is in degrees clockwise. x and y are in mm, from the bottom left of
the sheet to the bottom left of the rotated page. They include the page's creep: clip that
much off its spine side.

Signature 1, common plate

  36 ↑    1 ↑    2 ↑    35 ↑

page        x       y  rotation  depth  creep
   1  169.000  13.000         0      0  0.000
   2  323.000  13.000         0      0  0.000
  35  471.000  13.000         0      0  0.000
  36   21.000  13.000         0      0  0.000

Signature 2, front plate

  7 ↓    30 ↓    27 ↓    10 ↓
  6 ↑    31 ↑    34 ↑     3 ↑

page        x        y  rotation  depth  creep
   3  470.900   13.000         0      1  0.100
   6   21.200   13.000         0      2  0.200
   7   21.300  229.000       180      3  0.300
  10  470.600  229.000       180      4  0.400
  27  323.400  229.000       180      4  0.400
  30  168.700  229.000       180      3  0.300
  31  168.800   13.000         0      2  0.200
  34  323.100   13.000         0      1  0.100

Signature 2, back plate

  9 ↓    28 ↓    29 ↓    8 ↓
  4 ↑    33 ↑    32 ↑    5 ↑

page        x        y  rotation  depth  creep
   4   21.100   13.000         0      1  0.100
   5  470.800   13.000         0      2  0.200
   8  470.700  229.000       180      3  0.300
   9   21.400  229.000       180      4  0.400
  28  168.600  229.000       180      4  0.400
  29  323.300  229.000       180      3  0.300
  32  323.200   13.000         0      2  0.200
  33  168.900   13.000         0      1  0.100

Signature 3, front plate

  15 ↓    22 ↓    19 ↓    18 ↓
  14 ↑    23 ↑    26 ↑    11 ↑

page        x        y  rotation  depth  creep
  11  470.500   13.000         0      5  0.500
  14   21.600   13.000         0      6  0.600
  15   21.700  229.000       180      7  0.700
  18  470.200  229.000       180      8  0.800
  19  323.800  229.000       180      8  0.800
  22  168.300  229.000       180      7  0.700
  23  168.400   13.000         0      6  0.600
  26  323.500   13.000         0      5  0.500

Signature 3, back plate

  17 ↓    20 ↓    21 ↓    16 ↓
  12 ↑    25 ↑    24 ↑    13 ↑

page        x        y  rotation  depth  creep
  12   21.500   13.000         0      5  0.500
  13  470.400   13.000         0      6  0.600
  16  470.300  229.000       180      7  0.700
  17   21.800  229.000       180      8  0.800
  20  168.200  229.000       180      8  0.800
  21  323.700  229.000       180      7  0.700
  24  323.600   13.000         0      6  0.600
  25  168.500   13.000         0      5  0.500
