# Reviews

## 2027-01-08, of d5d0e6a
Two small bugs. No panic, wrong balance or wrong Undo turned up. Places are in meters, as in TICKET.md.

**Tried** on the built page in Chromium, with a software GPU and emulated touch, and on no real phone:
- 150 random gestures, Examples, Clears and Undos, and then Undo back to the bare cliff. Every Undo gave back the kept cliff exactly, and the four figures added up whenever they were read.
- Letting go over the toolbar and outside the window, C and H in mid-gesture, double clicks, two fingers, and Z with Caps Lock and on Russian and German keyboards. In a test's tab, Z and H under the question do nothing.
- Winning Gale, and then Clear, a reload, Best twice and Undo. Fourteen window sizes.
- Without the page, a search for the heaps of 4, 7 and 14 ledges that hold most water, one of them in Gale. All leveled off, at 25 L or less. Rings with a crack held more (bug 2).

### Bugs
1. **On a touch screen, Undo does nothing in the middle of a gesture.**
   - Input: at 390 by 800, lay (-4, 30) to (8, 33). Put a finger on (20, 50), drag to (30, 52), and keep it down. Tap Undo, which is enabled, with a second finger. Drag on to (35, 60), and lift.
   - Right: only the first ledge, and "13 ledges left". README.md and the ticket say that Undo ends the gesture and takes it back, and that the pointer then shapes nothing. This is the ticket's case 5 on a phone, which has no keys for it.
   - Seen: the tap is ignored and the drag goes on. There are "12 ledges left", and (20, 50) to (35, 60) is kept.
2. **A ring with a crack holds twice what README.md says.**
   - Input: in Free play, chip a full notch at 0, and place these ledges in order. At 1920 by 1050 a pixel is 0.1 m, and each can be laid 20 m lower and carried up by its middle. Reload, and leave it running.

         (-20, 30.3) to (-15, 30.7)   (-14.8, 30.4) to (0, 30.6)    (0, 30.6) to (15, 30.8)
         (15, 30.8) to (30, 31)       (30, 31) to (45, 31.2)        (45, 30.7) to (41, 30.8)
         (41, 30.5) to (37, 30.6)     (37, 30.2) to (21, 30.4)      (21, 30) to (5, 30.2)
         (5, 29.8) to (-5, 30)        (-5, 29.6) to (-14.4, 29.7)

   - Right: the ring's lowest end lets the water go. Limits makes one exception, for a gap of "a few centimeters", and says that such a ring "holds about 25 L".
   - Seen: the gap is 20 cm, and the ring isn't opened. Falling is 37.5 L after a minute, and 56.5 L after three. Run without the page in still air, its ledges hold 54 L after five minutes.

### For the owner to decide
- **Undo can lose another tab's work for good.** Change Gale in one tab, and leave it for Free play. Build Gale's cliff in a second tab. In the first, choose Gale, which shows that newer cliff, and press Undo. The whole cliff gives way to the first tab's old one, in storage too, with no question and no redo. README.md allows this, and a test in controls.tests, which I ran, expects it.
- **A double click in a dialog shapes the cliff behind it.** One on "Give them up" leaves a cleared cliff with a new ledge, and one on Far Corners in the list opens it with "4 ledges left". Both are kept. Undo takes them back.
- **On a short upright phone, the panels cover what's played on.** At 375 by 553, the journal lies over the whole lip, though presses pass through it. There, at 360 by 640 and at 320 by 568, the message about weak rock overlaps all seven signposts. README.md promises neither at those sizes.
- **A phone on its side that's under 568 wide gets the large panels.** At 540 by 300 and 480 by 320, the toolbar overlaps the Jacarandas and their signpost, and the journal runs off the bottom. The ticket says "on a phone", but its cases and README.md start at 568. In a window of 800 by 510, the toolbar overlaps all seven signposts.
- **An end jumps to the pointer.** Lay (-4, 30) to (8, 33), press at (7, 34), and move one pixel. The end goes to (7.2, 34), over a meter from where it was aimed.

## 2027-01-09, of e2aa742
Two more small bugs. No panic or wrong balance turned up. The code is as it was for the review above, so this one looked elsewhere.

**Tried** on the built page in Chromium, with emulated input and a software GPU that drew only for screenshots, and on no real device:
- The middle, Back and Forward buttons, two buttons at once, a pen, a cancelled touch, and C and H while a finger is down. Ctrl+Shift+Z, Shift+Z and Alt+Z take nothing back, nor does Z under the list, and Enter held on Undo takes back one change.
- Pressing where two ledges are in reach. Leaving the page and coming back. Storage that throws on any use. Turning a phone with its journal open. Windows from 1 by 1 to 5120 by 1440, and a message over the list in nine of them.
- Dragging a ledge in a maze of 14, and clearing 165 L at once. No frame took over 70 ms, without the drawing.
- Without the page, about 20 rings that include a fall, and the Example for 20 minutes, in which no garden left bloom.

### Bugs
1. **A mouse's Back button shapes the cliff as it leaves the page, and the change is kept.**
   - Input: come to the game from another page. Lay (-4, 30) to (8, 33), and choose Mend. With the pointer at (2, 31.5), press the mouse's Back button. Open the game's address again.
   - Right: the ledge is there, with "13 ledges left". The player only left the page, and README.md says that only a change replaces what's kept.
   - Seen: the ledge is gone, with "14 ledges left", and Undo is disabled. With Shape, Back on bare rock lays a ledge, and so do Forward and the middle button. Undo was still enabled on a return by the browser's Forward.
2. **A ring with no gap in it fills to over 160 L.** It's like bug 2 above, but has no crack and holds three times as much.
   - Input: in Free play, chip a full notch at 0, and place these ledges in order, in the same way as there. The third one's tip stands 1 cm over the first, under the last one's fall. Reload, and leave it running.

         (-16, 30.3) to (-13, 30.6)   (-13, 30.4) to (0, 30.6)   (-14.9, 30.4) to (-11.9, 33.4)
         (0, 30.6) to (15, 30.8)      (15, 30.8) to (30, 31)     (30, 31) to (45, 31.2)
         (45, 30.7) to (41, 30.8)     (41, 30.5) to (37, 30.6)   (37, 30.2) to (21, 30.4)
         (21, 30) to (5, 30.2)        (5, 29.8) to (-5, 30)      (-5, 29.6) to (-14.4, 29.7)

   - Right: the ring lets its water go. README.md says that no layout traps water or piles it up, and excepts only a ring with a gap, at "about 25 L". Without the third ledge, or with it 10 cm to the left, the ledges level off at 14 L.
   - Seen: Falling is 49.3 L after a minute, 109.6 L after three, and 164.7 L after eight, when it's still rising by 6 L a minute. After three minutes, only 11.5 L of 216.4 L has been delivered.

### For the owner to decide
- **A press right on one ledge can move or remove another.** Lay (0, 30) to (10, 32), and then (20, 34) to (10, 32), to make a chute. Mend at (8.3, 31.7), which is on the first, removes the second, 1.7 m away. With (0, 30) to (10, 30) and then (0, 31.8) to (10, 31.8), a drag from (5, 30) carries off the lower one. The proved rule allows any ledge within 2 m. A mouse shows which it will be, but a finger gets no warning. Undo puts it back.
- **A message still covers the list of challenges, except on a phone on its side.** With "The cliff that was kept for Gale couldn't be read." showing, at 390 by 664 it hides nearly all of Whole Oasis, and a tap there does nothing. At 800 by 600 it hides Close. It can be dismissed, and the ticket asks only about a phone on its side.
