Book    7 pages and 1 blank, in 1 signature of 8 pages
Page    148 x 210 mm
Sheet   640 x 450 mm
Method  work-and-turn, 2 copies per sheet
Creep   up to 0.1 mm

1. Print the plate. Turn the sheet sideways, grip the same edge, and print it again.
2. With the first side up and its gripped edge at the bottom, cut out 302 x 432 mm at x 18, y 10.
3. Turn the rest sideways, and cut the second copy from the same place.
4. Without turning the paper, fold its top half behind.
5. Without turning the paper, fold its left half behind.
6. Rotate each signature, same side up, until its last fold is on the left, and put it behind the one before.
7. Trim 3 mm off the head and 3 off the foot, and cut the face 148 from the spine.

Each plate is shown as it prints, with the gripped edge at the bottom. An arrow points to a
page's head, and rotation is in degrees clockwise. x and y are in mm, from the bottom left of
the sheet to the bottom left of the rotated page. They include the page's creep: clip that
much off its spine side.

Signature 1, common plate

  5 ↓    4 ↓    3 ↓    6 ↓
  8 ↑    1 ↑    2 ↑    7 ↑

page        x        y  rotation  depth  creep
   1  169.000   13.000         0      0  0.000
   2  323.000   13.000         0      0  0.000
   3  323.100  229.000       180      1  0.100
   4  168.900  229.000       180      1  0.100
   5   21.100  229.000       180      1  0.100
   6  470.900  229.000       180      1  0.100
   7  471.000   13.000         0      0  0.000
   8   21.000   13.000         0      0  0.000  blank
