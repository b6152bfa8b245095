Book    4 pages, in 1 signature of 4 pages
Page    148 x 210 mm
Bleed   6 mm, cut short on some pages: head 3 mm
Sheet   320.001 x 460.001 mm
Method  work-and-tumble, 2 copies per sheet
Creep   up to 0 mm

1. Print the plate. Turn the sheet end over end, grip the opposite edge, and print it again.
2. With the first side up and its gripped edge at the bottom, cut out 302 x 216 mm at x 9, y 14.
3. Turn the rest end over end, and cut the second copy from the same place.
4. Without turning the paper, fold its left half behind.
5. Rotate each signature, same side up, until its last fold is on the left, and put it behind the one before.
6. Trim 3 mm off the head and 3 off the foot, and cut the face 148 from the spine.

Each plate is shown as it prints, with the gripped edge at the bottom. An arrow points to a
page's head, and rotation is in degrees clockwise. x and y are in mm, from the bottom left of
the sheet to the bottom left of the rotated page. They include the page's creep: clip that
much off its spine side.
left, bottom, right and top are the edges of the area to print, with its bleed.

Signature 1, common plate

  3 ↓    2 ↓
  4 ↑    1 ↑

page        x        y  rotation  depth  creep     left   bottom    right      top
   1  160.000   17.000         0      0  0.000  160.000   11.000  314.000  230.000
   2  160.000  233.001       180      0  0.000  160.000  230.001  314.000  449.001
   3   12.000  233.001       180      0  0.000    6.000  230.001  160.000  449.001
   4   12.000   17.000         0      0  0.000    6.000   11.000  160.000  230.000
