Book    8 pages, in 2 signatures of 4 pages
Page    148 x 210 mm
Bleed   2 mm
Sheet   240 x 640 mm
Method  work-and-tumble, 2 copies per sheet
Creep   up to 0.1 mm

1. Print the plate. Turn the sheet end over end, grip the opposite edge, and print it again.
2. With the first side up and its gripped edge at the bottom, cut out 216 x 302 mm at x 12, y 18.
3. Turn the rest end over end, and cut the second copy from the same place.
4. Without turning the paper, fold its top half behind.
5. Rotate each signature, same side up, until its last fold is on the left, and put it inside the one before.
6. Trim 3 mm off the head and 3 off the foot, and cut the face 148 from the spine.

Each plate is shown as it prints, with the gripped edge at the bottom. An arrow points to a
page's head, and rotation is in degrees clockwise. x and y are in mm, from the bottom left of
the sheet to the bottom left of the rotated page. They include the page's creep: clip that
much off its spine side.
left, bottom, right and top are the edges of the area to print, with its bleed.

Signature 1, common plate

  2 →
  7 →
  8 →
  1 →

page       x        y  rotation  depth  creep    left   bottom    right      top
   1  15.000   21.000        90      0  0.000  13.000   19.000  227.000  169.000
   2  15.000  471.000        90      0  0.000  13.000  471.000  227.000  621.000
   7  15.000  323.000        90      0  0.000  13.000  321.000  227.000  471.000
   8  15.000  169.000        90      0  0.000  13.000  169.000  227.000  319.000

Signature 2, common plate

  4 →
  5 →
  6 →
  3 →

page       x        y  rotation  depth  creep    left   bottom    right      top
   3  15.000   21.100        90      1  0.100  13.000   19.100  227.000  169.000
   4  15.000  470.900        90      1  0.100  13.000  471.000  227.000  620.900
   5  15.000  323.100        90      1  0.100  13.000  321.100  227.000  471.000
   6  15.000  168.900        90      1  0.100  13.000  169.000  227.000  318.900
