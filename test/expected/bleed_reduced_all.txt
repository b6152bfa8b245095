Book    16 pages, in 1 signature of 16 pages
Page    148 x 210 mm
Bleed   5 mm, cut short on some pages: head 3 mm, foot 3 mm, face 3 mm
Sheet   640 x 450 mm
Method  sheetwise, 1 copy per sheet
Creep   up to 0.3 mm

1. Print the front plate. Turn the sheet sideways, grip the same edge, and print the back plate.
2. With the first side up and its gripped edge at the bottom, cut out 604 x 432 mm at x 18, y 10.
3. Without turning the paper, fold its left half behind.
4. Without turning the paper, fold its top half behind.
5. Without turning the paper, fold its left half behind.
6. Rotate each signature, same side up, until its last fold is on the left, and put it behind the one before.
7. Trim 3 mm off the head and 3 off the foot, and cut the face 148 from the spine.

Each plate is shown as it prints, with the gripped edge at the bottom. An arrow points to a
page's head, and rotation is in degrees clockwise. x and y are in mm, from the bottom left of
the sheet to the bottom left of the rotated page. They include the page's creep: clip that
much off its spine side.
left, bottom, right and top are the edges of the area to print, with its bleed.

Signature 1, front plate

  5 ↓    12 ↓     9 ↓    8 ↓
  4 ↑    13 ↑    16 ↑    1 ↑

page        x        y  rotation  depth  creep     left   bottom    right      top
   1  471.000   13.000         0      0  0.000  471.000   10.000  624.000  226.000
   4   21.100   13.000         0      1  0.100   16.100   10.000  169.000  226.000
   5   21.200  229.000       180      2  0.200   16.200  226.000  169.000  444.000
   8  470.700  229.000       180      3  0.300  471.000  226.000  623.700  444.000
   9  323.300  229.000       180      3  0.300  320.000  226.000  471.000  444.000
  12  168.800  229.000       180      2  0.200  169.000  226.000  320.000  444.000
  13  168.900   13.000         0      1  0.100  169.000   10.000  320.000  226.000
  16  323.000   13.000         0      0  0.000  320.000   10.000  471.000  226.000

Signature 1, back plate

  7 ↓    10 ↓    11 ↓    6 ↓
  2 ↑    15 ↑    14 ↑    3 ↑

page        x        y  rotation  depth  creep     left   bottom    right      top
   2   21.000   13.000         0      0  0.000   16.000   10.000  169.000  226.000
   3  470.900   13.000         0      1  0.100  471.000   10.000  623.900  226.000
   6  470.800  229.000       180      2  0.200  471.000  226.000  623.800  444.000
   7   21.300  229.000       180      3  0.300   16.300  226.000  169.000  444.000
  10  168.700  229.000       180      3  0.300  169.000  226.000  320.000  444.000
  11  323.200  229.000       180      2  0.200  320.000  226.000  471.000  444.000
  14  323.100   13.000         0      1  0.100  320.000   10.000  471.000  226.000
  15  169.000   13.000         0      0  0.000  169.000   10.000  320.000  226.000
