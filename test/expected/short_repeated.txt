Book    26 pages and 2 blanks, in 4 signatures
Page    148 x 210 mm
Creep   up to 0.6 mm

Signature 4: 16 pages
Sheet   640 x 450 mm
Method  sheetwise, 1 copy per sheet
1. Print the front plate. Turn the sheet sideways, grip the same edge, and print the back plate.
2. With the first side up and its gripped edge at the bottom, cut out 604 x 432 mm at x 18, y 10.
3. Without turning the paper, fold its left half behind.
4. Without turning the paper, fold its top half behind.
5. Without turning the paper, fold its left half behind.

Signatures 1-3: 4 pages
Sheet   640 x 450 mm
Method  work-and-turn, 2 copies per sheet
1. Print the plate. Turn the sheet sideways, grip the same edge, and print it again.
2. With the first side up and its gripped edge at the bottom, cut out 216 x 302 mm at x 104, y 10.
3. Turn the rest sideways, and cut the second copy from the same place.
4. Without turning the paper, fold its top half behind.

Binding
1. Rotate each signature, same side up, until its last fold is on the left, and put it inside the one before.
2. Trim 3 mm off the head and 3 off the foot, and cut the face 148 from the spine.

Each plate is shown as it prints, with the gripped edge at the bottom. An arrow points to a
page's head, and rotation is in degrees clockwise. x and y are in mm, from the bottom left of
the sheet to the bottom left of the rotated page. They include the page's creep: clip that
much off its spine side.

Signature 1, common plate

  28 →    27 ←
   1 →     2 ←

page        x        y  rotation  depth  creep
   1  107.000   13.000        90      0  0.000
   2  323.000   13.000       270      0  0.000
  27  323.000  161.000       270      0  0.000  blank
  28  107.000  161.000        90      0  0.000  blank

Signature 2, common plate

  26 →    25 ←
   3 →     4 ←

page        x        y  rotation  depth  creep
   3  107.000   13.100        90      1  0.100
   4  323.000   13.100       270      1  0.100
  25  323.000  160.900       270      1  0.100
  26  107.000  160.900        90      1  0.100

Signature 3, common plate

  24 →    23 ←
   5 →     6 ←

page        x        y  rotation  depth  creep
   5  107.000   13.200        90      2  0.200
   6  323.000   13.200       270      2  0.200
  23  323.000  160.800       270      2  0.200
  24  107.000  160.800        90      2  0.200

Signature 4, front plate

  11 ↓    18 ↓    15 ↓    14 ↓
  10 ↑    19 ↑    22 ↑     7 ↑

page        x        y  rotation  depth  creep
   7  470.700   13.000         0      3  0.300
  10   21.400   13.000         0      4  0.400
  11   21.500  229.000       180      5  0.500
  14  470.400  229.000       180      6  0.600
  15  323.600  229.000       180      6  0.600
  18  168.500  229.000       180      5  0.500
  19  168.600   13.000         0      4  0.400
  22  323.300   13.000         0      3  0.300

Signature 4, back plate

  13 ↓    16 ↓    17 ↓    12 ↓
   8 ↑    21 ↑    20 ↑     9 ↑

page        x        y  rotation  depth  creep
   8   21.300   13.000         0      3  0.300
   9  470.600   13.000         0      4  0.400
  12  470.500  229.000       180      5  0.500
  13   21.600  229.000       180      6  0.600
  16  168.400  229.000       180      6  0.600
  17  323.500  229.000       180      5  0.500
  20  323.400   13.000         0      4  0.400
  21  168.700   13.000         0      3  0.300
