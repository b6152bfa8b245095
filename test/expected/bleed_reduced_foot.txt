Book    4 pages, in 1 signature of 4 pages
Page    148 x 210 mm
Bleed   4 mm, cut short on some pages: foot 3 mm
Sheet   640 x 232 mm
Method  sheetwise, 1 copy per sheet
Creep   up to 0 mm

1. Print the front plate. Turn the sheet sideways, grip the same edge, and print the back plate.
2. With the first side up and its gripped edge at the bottom, cut out 302 x 216 mm at x 169, y 10.
3. Without turning the paper, fold its left half behind.
4. Rotate each signature, same side up, until its last fold is on the left, and put it behind the one before.
5. Trim 3 mm off the head and 3 off the foot, and cut the face 148 from the spine.

Each plate is shown as it prints, with the gripped edge at the bottom. An arrow points to a
page's head, and rotation is in degrees clockwise. x and y are in mm, from the bottom left of
the sheet to the bottom left of the rotated page. They include the page's creep: clip that
much off its spine side.
left, bottom, right and top are the edges of the area to print, with its bleed.

Signature 1, front plate

  4 ↑    1 ↑

page        x       y  rotation  depth  creep     left  bottom    right      top
   1  320.000  13.000         0      0  0.000  320.000  10.000  472.000  227.000
   4  172.000  13.000         0      0  0.000  168.000  10.000  320.000  227.000

Signature 1, back plate

  2 ↑    3 ↑

page        x       y  rotation  depth  creep     left  bottom    right      top
   2  172.000  13.000         0      0  0.000  168.000  10.000  320.000  227.000
   3  320.000  13.000         0      0  0.000  320.000  10.000  472.000  227.000
