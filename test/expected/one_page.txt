Book    1 page and 3 blanks, in 1 signature of 4 pages
Page    148 x 210 mm
Sheet   640 x 450 mm
Method  sheetwise, 1 copy per sheet
Creep   up to 0 mm

1. Print the front plate. Turn the sheet sideways, grip the same edge, and print the back plate.
2. With the first side up and its gripped edge at the bottom, cut out 302 x 216 mm at x 169, y 10.
3. Without turning the paper, fold its left half behind.
4. Rotate each signature, same side up, until its last fold is on the left, and put it behind the one before.
5. Trim 3 mm off the head and 3 off the foot, and cut the face 148 from the spine.

Each plate is shown as it prints, with the gripped edge at the bottom. An arrow points to a
page's head, and rotation is in degrees clockwise. x and y are in mm, from the bottom left of
the sheet to the bottom left of the rotated page. They include the page's creep: clip that
much off its spine side.

Signature 1, front plate

  4 ↑    1 ↑

page        x       y  rotation  depth  creep
   1  320.000  13.000         0      0  0.000
   4  172.000  13.000         0      0  0.000  blank

Signature 1, back plate

  2 ↑    3 ↑

page        x       y  rotation  depth  creep
   2  172.000  13.000         0      0  0.000  blank
   3  320.000  13.000         0      0  0.000  blank
