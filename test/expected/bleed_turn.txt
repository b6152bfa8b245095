Book    6 pages and 2 blanks, in 1 signature of 8 pages
Page    148 x 210 mm
Bleed   2.5 mm
Sheet   640 x 460 mm
Method  work-and-turn, 2 copies per sheet
Creep   up to 0.25 mm

1. Print the plate. Turn the sheet sideways, grip the same edge, and print it again.
2. With the first side up and its gripped edge at the bottom, cut out 306 x 440 mm at x 14, y 10.
3. Turn the rest sideways, and cut the second copy from the same place.
4. Without turning the paper, fold its top half behind.
5. Without turning the paper, fold its left half behind.
6. Rotate each signature, same side up, until its last fold is on the left, and put it behind the one before.
7. Trim 4 mm off the head and 6 off the foot, and cut the face 148 from the spine.

Each plate is shown as it prints, with the gripped edge at the bottom. An arrow points to a
page's head, and rotation is in degrees clockwise. x and y are in mm, from the bottom left of
the sheet to the bottom left of the rotated page. They include the page's creep: clip that
much off its spine side.
left, bottom, right and top are the edges of the area to print, with its bleed.

Signature 1, common plate

  5 ↓    4 ↓    3 ↓    6 ↓
  8 ↑    1 ↑    2 ↑    7 ↑

page        x        y  rotation  depth  creep     left   bottom    right      top
   1  167.000   16.000         0      0  0.000  167.000   13.500  317.500  228.500
   2  325.000   16.000         0      0  0.000  322.500   13.500  473.000  228.500
   3  325.250  234.000       180      1  0.250  322.750  231.500  473.000  446.500
   4  166.750  234.000       180      1  0.250  167.000  231.500  317.250  446.500
   5   19.250  234.000       180      1  0.250   16.750  231.500  167.000  446.500
   6  472.750  234.000       180      1  0.250  473.000  231.500  623.250  446.500
   7  473.000   16.000         0      0  0.000  473.000   13.500  623.500  228.500  blank
   8   19.000   16.000         0      0  0.000   16.500   13.500  167.000  228.500  blank
