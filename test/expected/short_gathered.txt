Book    43 pages and 1 blank, in 4 signatures
Page    148 x 210 mm
Creep   up to 0.3 mm

Signatures 1, 4: 16 pages
Sheet   640 x 450 mm
Method  sheetwise, 1 copy per sheet
1. Print the front plate. Turn the sheet sideways, grip the same edge, and print the back plate.
2. With the first side up and its gripped edge at the bottom, cut out 604 x 432 mm at x 18, y 10.
3. Without turning the paper, fold its left half behind.
4. Without turning the paper, fold its top half behind.
5. Without turning the paper, fold its left half behind.

Signature 2: 8 pages
Sheet   640 x 450 mm
Method  work-and-turn, 2 copies per sheet
1. Print the plate. Turn the sheet sideways, grip the same edge, and print it again.
2. With the first side up and its gripped edge at the bottom, cut out 302 x 432 mm at x 18, y 10.
3. Turn the rest sideways, and cut the second copy from the same place.
4. Without turning the paper, fold its top half behind.
5. Without turning the paper, fold its left half behind.

Signature 3: 4 pages
Sheet   320 x 460 mm
Method  work-and-tumble, 2 copies per sheet
1. Print the plate. Turn the sheet end over end, grip the opposite edge, and print it again.
2. With the first side up and its gripped edge at the bottom, cut out 302 x 216 mm at x 9, y 14.
3. Turn the rest end over end, and cut the second copy from the same place.
4. Without turning the paper, fold its left half behind.

Binding
1. Rotate each signature, same side up, until its last fold is on the left, and put it behind the one before.
2. Trim 3 mm off the head and 3 off the foot, and cut the face 148 from the spine.

Each plate is shown as it prints, with the gripped edge at the bottom. An arrow points to a
page's head, and rotation is in degrees clockwise. x and y are in mm, from the bottom left of
the sheet to the bottom left of the rotated page. They include the page's creep: clip that
much off its spine side.

Signature 1, front plate

  5 ↓    12 ↓     9 ↓    8 ↓
  4 ↑    13 ↑    16 ↑    1 ↑

page        x        y  rotation  depth  creep
   1  471.000   13.000         0      0  0.000
   4   21.100   13.000         0      1  0.100
   5   21.200  229.000       180      2  0.200
   8  470.700  229.000       180      3  0.300
   9  323.300  229.000       180      3  0.300
  12  168.800  229.000       180      2  0.200
  13  168.900   13.000         0      1  0.100
  16  323.000   13.000         0      0  0.000

Signature 1, back plate

  7 ↓    10 ↓    11 ↓    6 ↓
  2 ↑    15 ↑    14 ↑    3 ↑

page        x        y  rotation  depth  creep
   2   21.000   13.000         0      0  0.000
   3  470.900   13.000         0      1  0.100
   6  470.800  229.000       180      2  0.200
   7   21.300  229.000       180      3  0.300
  10  168.700  229.000       180      3  0.300
  11  323.200  229.000       180      2  0.200
  14  323.100   13.000         0      1  0.100
  15  169.000   13.000         0      0  0.000

Signature 2, common plate

  21 ↓    20 ↓    19 ↓    22 ↓
  24 ↑    17 ↑    18 ↑    23 ↑

page        x        y  rotation  depth  creep
  17  169.000   13.000         0      0  0.000
  18  323.000   13.000         0      0  0.000
  19  323.100  229.000       180      1  0.100
  20  168.900  229.000       180      1  0.100
  21   21.100  229.000       180      1  0.100
  22  470.900  229.000       180      1  0.100
  23  471.000   13.000         0      0  0.000
  24   21.000   13.000         0      0  0.000

Signature 3, common plate

  27 ↓    26 ↓
  28 ↑    25 ↑

page        x        y  rotation  depth  creep
  25  160.000   17.000         0      0  0.000
  26  160.000  233.000       180      0  0.000
  27   12.000  233.000       180      0  0.000
  28   12.000   17.000         0      0  0.000

Signature 4, front plate

  33 ↓    40 ↓    37 ↓    36 ↓
  32 ↑    41 ↑    44 ↑    29 ↑

page        x        y  rotation  depth  creep
  29  471.000   13.000         0      0  0.000
  32   21.100   13.000         0      1  0.100
  33   21.200  229.000       180      2  0.200
  36  470.700  229.000       180      3  0.300
  37  323.300  229.000       180      3  0.300
  40  168.800  229.000       180      2  0.200
  41  168.900   13.000         0      1  0.100
  44  323.000   13.000         0      0  0.000  blank

Signature 4, back plate

  35 ↓    38 ↓    39 ↓    34 ↓
  30 ↑    43 ↑    42 ↑    31 ↑

page        x        y  rotation  depth  creep
  30   21.000   13.000         0      0  0.000
  31  470.900   13.000         0      1  0.100
  34  470.800  229.000       180      2  0.200
  35   21.300  229.000       180      3  0.300
  38  168.700  229.000       180      3  0.300
  39  323.200  229.000       180      2  0.200
  42  323.100   13.000         0      1  0.100
  43  169.000   13.000         0      0  0.000
