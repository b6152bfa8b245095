Book    14 pages and 2 blanks, in 2 signatures of 8 pages
Page    148 x 210 mm
Sheet   640 x 450 mm
Method  work-and-turn, 2 copies per sheet
Creep   up to 0.3 mm

1. Print the plate. Turn the sheet sideways, grip the same edge, and print it again.
2. With the first side up and its gripped edge at the bottom, cut out 302 x 432 mm at x 18, y 10.
3. Turn the rest sideways, and cut the second copy from the same place.
4. Without turning the paper, fold its top half behind.
5. Without turning the paper, fold its left half behind.
6. Rotate each signature, same side up, until its last fold is on the left, and put it inside the one before.
7. Trim 3 mm off the head and 3 off the foot, and cut the face 148 from the spine.

Each plate is shown as it prints, with the gripped edge at the bottom. An arrow points to a
page's head, and rotation is in degrees clockwise. x and y are in mm, from the bottom left of
the sheet to the bottom left of the rotated page. They include the page's creep: clip that
much off its spine side.

Signature 1, common plate

  13 ↓    4 ↓    3 ↓    14 ↓
  16 ↑    1 ↑    2 ↑    15 ↑

page        x        y  rotation  depth  creep
   1  169.000   13.000         0      0  0.000
   2  323.000   13.000         0      0  0.000
   3  323.100  229.000       180      1  0.100
   4  168.900  229.000       180      1  0.100
  13   21.100  229.000       180      1  0.100
  14  470.900  229.000       180      1  0.100
  15  471.000   13.000         0      0  0.000  blank
  16   21.000   13.000         0      0  0.000  blank

Signature 2, common plate

   9 ↓    8 ↓    7 ↓    10 ↓
  12 ↑    5 ↑    6 ↑    11 ↑

page        x        y  rotation  depth  creep
   5  168.800   13.000         0      2  0.200
   6  323.200   13.000         0      2  0.200
   7  323.300  229.000       180      3  0.300
   8  168.700  229.000       180      3  0.300
   9   21.300  229.000       180      3  0.300
  10  470.700  229.000       180      3  0.300
  11  470.800   13.000         0      2  0.200
  12   21.200   13.000         0      2  0.200
