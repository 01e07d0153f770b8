# Reviews

## 2027-01-08, of d5d0e6a
Two small bugs. No panic, wrong balance or wrong Undo turned up. Places are in meters, as in TICKET.md.

**Tried** on the built page in Chromium, with a software GPU and emulated touch, and on no real phone:
- 150 random gestures, Examples, Clears and Undos, and then Undo back to the bare cliff. Every Undo gave back the kept cliff exactly, and the four figures added up whenever they were read.
- Letting go over the toolbar and outside the window, C and H in mid-gesture, double clicks, two fingers, and Z with Caps Lock and on Russian and German keyboards. In a test's tab, Z and H under the question do nothing.
- Winning Gale, and then Clear, a reload, Best twice and Undo. Fourteen window sizes.
- Without the page, a search for the heaps of 4, 7 and 14 ledges that hold most water, one of them in Gale. All leveled off, at 25 L or less. Rings with a crack held more (bug 2).

### Bugs
1. **On a touch screen, Undo does nothing in the middle of a gesture.**
   - Input: at 390 by 800, lay (-4, 30) to (8, 33). Put a finger on (20, 50), drag to (30, 52), and keep it down. Tap Undo, which is enabled, with a second finger. Drag on to (35, 60), and lift.
   - Right: only the first ledge, and "13 ledges left". README.md and the ticket say that Undo ends the gesture and takes it back, and that the pointer then shapes nothing. This is the ticket's case 5 on a phone, which has no keys for it.
   - Seen: the tap is ignored and the drag goes on. There are "12 ledges left", and (20, 50) to (35, 60) is kept.
2. **A ring with a crack holds twice what README.md says.**
   - Input: in Free play, chip a full notch at 0, and place these ledges in order. At 1920 by 1050 a pixel is 0.1 m, and each can be laid 20 m lower and carried up by its middle. Reload, and leave it running.

         (-20, 30.3) to (-15, 30.7)   (-14.8, 30.4) to (0, 30.6)    (0, 30.6) to (15, 30.8)
         (15, 30.8) to (30, 31)       (30, 31) to (45, 31.2)        (45, 30.7) to (41, 30.8)
         (41, 30.5) to (37, 30.6)     (37, 30.2) to (21, 30.4)      (21, 30) to (5, 30.2)
         (5, 29.8) to (-5, 30)        (-5, 29.6) to (-14.4, 29.7)

   - Right: the ring's lowest end lets the water go. Limits makes one exception, for a gap of "a few centimeters", and says that such a ring "holds about 25 L".
   - Seen: the gap is 20 cm, and the ring isn't opened. Falling is 37.5 L after a minute, and 56.5 L after three. Run without the page in still air, its ledges hold 54 L after five minutes.

### For the owner to decide
- **Undo can lose another tab's work for good.** Change Gale in one tab, and leave it for Free play. Build Gale's cliff in a second tab. In the first, choose Gale, which shows that newer cliff, and press Undo. The whole cliff gives way to the first tab's old one, in storage too, with no question and no redo. README.md allows this, and a test in controls.tests, which I ran, expects it.
- **A double click in a dialog shapes the cliff behind it.** One on "Give them up" leaves a cleared cliff with a new ledge, and one on Far Corners in the list opens it with "4 ledges left". Both are kept. Undo takes them back.
- **On a short upright phone, the panels cover what's played on.** At 375 by 553, the journal lies over the whole lip, though presses pass through it. There, at 360 by 640 and at 320 by 568, the message about weak rock overlaps all seven signposts. README.md promises neither at those sizes.
- **A phone on its side that's under 568 wide gets the large panels.** At 540 by 300 and 480 by 320, the toolbar overlaps the Jacarandas and their signpost, and the journal runs off the bottom. The ticket says "on a phone", but its cases and README.md start at 568. In a window of 800 by 510, the toolbar overlaps all seven signposts.
- **An end jumps to the pointer.** Lay (-4, 30) to (8, 33), press at (7, 34), and move one pixel. The end goes to (7.2, 34), over a meter from where it was aimed.
