# The Waterfall That Vanishes
This is a game for the browser. A thin river falls from a desert cliff, and dries up before it lands. You chip notches in the cliff's lip and lay ledges on its face, so that the water lives long enough to reach the seven gardens below.

Fast drops shatter, and small ones dry quickly, but their vapor makes a damp corridor that protects those that follow. In Free play you have 14 ledges to bring every garden into bloom. Six challenges each ask for certain gardens with fewer ledges, and remember your best.

## Running it
You need Stet, and a browser that has WebGPU.

    stet run     # serves the game at http://127.0.0.1:8080
    stet prove   # proves the claims
    stet test    # takes up to half an hour, since the page's tests draw in software
                 # --scripts adds the test of a mouse's buttons, which needs node

## A first game
The page opens on Free play. The river slips over the lip as a thin veil, and none of it reaches the ground.

1. Press **Challenges**, and choose **First Water**. The signposts of the Oranges, the Dates and the Sunflowers now have stars, and the journal says "0 of 3 in bloom".
2. Press and hold the lip for a second, straight above the Oranges. That chips a notch, which gathers the veil into a stream of large drops.
3. Do the same above the Dates, and above the Sunflowers.
4. Wait. The three gardens turn green, and the journal says "3 of 3 in bloom" and counts down from "Win in 30 s". Leave the cliff alone, or the count starts over.
5. Within a minute, the page says "You won First Water with 0 ledges, a new best!"

The outer gardens need ledges. To see how those work, choose Free play and press **Example**.

## What is proved, and what is only tested
Stet proves some rules for every possible game. These are the main ones.
- Falling water, vapor and delivered water always add up to what the river supplied.
- A drop breaks in the air only when its size and speed together pass the limit, and its fragments total its volume exactly.
- No drop falls through a ledge or the ground.
- A challenge is won only by 30 seconds of bloom on an unchanged cliff, within that challenge's limits.
- Undo gives back exactly the cliff from before the last change, and a cliff that's written down reads back exactly.

The rest is only tested. That includes how fast drops fall, how vapor drifts, how gardens grow, and that each challenge can be won. It also includes the picture, where the panels lie, and that the page passes each press to the game and shows what the game holds. Nothing has been tried on a real phone or a real GPU.

The rules come next. [The proofs](#the-proofs) and [Only tested](#only-tested) then say just how far each check goes.

## The rules
### Shaping the cliff
- **Press and hold on the lip** to chip a notch. A deeper one takes more of the river, and pours larger drops.
- **Drag across the cliff** to lay a ledge, which gathers spray and pours it from its low end. One that's nearly level pours from both ends, unless it's backed up. Drag an end to tilt it, or the middle to move it, and let an end touch another ledge to make a chute.
- A ledge is 3 to 16 m wide, and no steeper than 45 degrees.
- A press takes the nearest ledge in reach, measured in a straight line to its top, and of two that are equally near, the one that was laid later. That's also the one that's lit under a mouse. The reach is 2 m above or below the top, and 2 m past each end.
- If Shape is pressed on rock and can do nothing, the page says why for three seconds: there are no ledges left, the lip is hard, or that rock can't bear a ledge. For the last it outlines the rock that can, even if there are no ledges left.

### Commands
- **Mend** (M, or the right button) fills a notch or takes back a ledge, and **Shape** (S) goes back to building.
- **Air** (A) charts the damp corridor, and reddens the drops that are about to break. The chart fades out at the foot of the gardens, and 64 m to either side of the lip's middle, and the rest is only dimmed.
- **Example** (E) builds one way to water every garden, and **Clear** (C) leaves the bare cliff. In a challenge, Example becomes **Best** (still E), which rebuilds your best cliff, and is disabled until there's a win. All three ask first if there's a notch or a ledge to lose, even one from an earlier visit, and do nothing without WebGPU.
- **Undo** (Z, Ctrl+Z or Cmd+Z) takes back the last change, and never asks first.
- **Challenges** (H) lists Free play and the six challenges, with their goals and bests. The game goes on behind the list.

### Presses that do nothing
- Only a mouse's main and right buttons act on the cliff. Back, Forward and the middle button are left to the browser, and don't keep a gesture going.
- A press that closes the list or the journal does nothing else.
- After a click or a tap closes the question or the list, the next press does nothing if it comes within half a second and 20 pixels, in a straight line, of where that one was let go. That holds on the cliff and on a button, even if it's then held or dragged. So a double click in a dialog shapes nothing.

### Changes and Undo
A *change* is one whole gesture, from press to release, or one Example, Best or Clear. One that leaves the tab's cliff as it was isn't a change, and nor is opening the page or choosing a challenge.

- Undo leaves the notches and ledges exactly as they were before the change, with the ledges in the same order. Each further Undo goes one change further back, as far as the last reload. There's no redo.
- It only takes back a change that was made in this tab, to the cliff that's shown. Free play and each challenge have their own changes, which outlast a visit to another, even if the browser won't keep cliffs. But if choosing opens a cliff that isn't the one that this tab left there, such as another tab's newer one, that challenge's changes are forgotten.
- In the middle of a gesture, its keys first end that gesture, as letting go would, and the pointer shapes nothing until its next press. With nothing to take back, it's disabled, and its keys do nothing, not even that.
- It leaves Shape, Mend and Air as they are.
- Time doesn't go back. A ledge that stays in place keeps its water. The water on one that's removed or moved falls from where it was, and one that's put back starts dry.

### Challenges
| Challenge | Gardens wanted | Ledges allowed | What differs |
|-|-|-|-|
| First Water | Oranges, Dates, Sunflowers | 0 | |
| Far Corners | Almonds, Jacarandas | 5 | |
| Gale | Almonds, Lavender, Oranges | 4 | A steady wind of 4 m/s, rightward, replaces the breeze. |
| Drought | Lavender, Oranges, Sunflowers, Roses | 6 | The river brings 0.6 L/s, and not 1.2. |
| Hard Rock | Lavender, Dates, Roses | 7 | The lip can't be chipped. |
| Whole Oasis | All seven | 8 | |

- Choosing another opens its kept cliff, as a reload would. A gesture that's under way ends, and is kept in the challenge where it began. Choosing the present one changes nothing.
- The journal counts only the wanted gardens, whose signposts have a star.
- A challenge is won when its wanted gardens have all been in bloom for 30 seconds of game time on end, with the cliff unchanged. The countdown starts over if one of them leaves bloom, or a notch or a ledge changes, even by Undo or in a drag that puts it back. Free play has no countdown and no best.
- A win is celebrated once, and stands until the cliff changes, even if a garden wilts. A cliff that's opened again can be won again.
- The best is the win with the fewest ledges, and a tie leaves the earlier one. Clear and Undo never remove a best.

### What the browser keeps
- Free play and each challenge have their own cliff. It's kept as soon as a change is over or has been taken back, and at no other time. Each open tab goes on with its own cliff, and the one that was changed last is kept.
- The page opens on the one that was last chosen, with every notch at its depth, and every ledge exactly where it lay, in the order that they were laid. No water is kept, so a cliff opens in the morning, with the river at 0 L and everything dry.
- A new best is kept at once, and the other open tabs take it up. A tab looks at the kept best just before it writes, and replaces it only with a better one.
- If what's kept can't be read, or has a notch or a ledge that's out of bounds, or breaks its challenge's limits, the page says so, once in a visit, and loses only that one. Such a cliff opens bare, and stays in the browser until the next change. Such a best counts as none, and stays until the next win.
- If the browser won't keep a cliff or a best, the game goes on, and the page says so once in that visit. The tab remembers them until it's reloaded, whatever is chosen meanwhile, and each later change or win is still offered to the browser.

### What the page shows
- The gauge under a garden shows how much of its thirst is being met.
- A day lasts 200 seconds. A rainbow hangs in the finest mist while the sun is up, and moss grows where the air stays damp. Gardens in bloom bring doves and butterflies, and fireflies at night.
- If the browser takes its GPU away, as it may after a sleep, the hand lets go and the world waits until there's another.
- On a small phone on its side, from 568 by 280 to 932 by 430, the journal and the toolbar cover no garden, no signpost, none of the lip and no rock that can bear a ledge. On an upright phone from 320 to 430 wide, and 548 or more high, the journal covers none of the lip or that rock.
- If a phone is on its side, or too short for the whole journal, the challenge's name, the counts and the countdown stay in view, and the game's title goes. The book beside them opens the advice and the four figures, in the sky over the lip.
- A phone shows only the newest message, and an older one comes back when that has gone. On its side, no message covers the title or the Close button of the list of challenges.

### The water
Water is counted in whole microliters, so none is lost to rounding. The journal shows it as three kinds.
- *Falling* water includes what's hanging at the lip or running along a ledge.
- *Vapor* includes what has blown away into the desert.
- *Delivered* water is all that has reached the ground, including the sand between the gardens.

A drop's limit is on its width times the square of its speed, and one that's 20 mm wide reaches it at 16 m/s. The drops are larger than real ones so that they can be seen.

Water dries on a ledge too, and damp air slows that, as it does a drop's drying. A *tick* is a sixtieth of a second of game time. In one tick, a level ledge that's 10 m wide and wet all along loses 120 microliters to dry air, 48 to air that's half damp, and none to saturated air.

### Where a drop lands
- A drop lands on a ledge if it began the tick above the line of its top, ends it on or under that line, and was between the two ends for some of the tick. So one that clips a corner is caught, and so may be one that misses it by less than a tick's sideways drift, which is usually a few centimeters.
- If it crosses several in one tick, the uppermost at that spot takes it, and of two that are equally high, the one that was laid first.
- A splash may rise through a ledge from below, and a ledge that's being dragged catches nothing by its own movement.
- A garden gets the drops that come down on its soil. One that blows against the terrace's wall runs to the sand, with no splash.

### Where ledges meet
- A ledge's end *touches* another ledge when it's within 0.6 m, in any direction, of that ledge's top, ends included.
- Water that leaves such an end goes onto the ledge that it touches, and runs on like any other water there. If it touches several, the nearest takes it, and of two that are equally near, the one that was laid first.
- Where two low ends are within 0.6 m of each other, as in a V, neither takes the other's water. It falls from there, unless a third ledge touches too. A ledge that slopes by less than 1% has no low end.
- Joints alone never trap water. Where they would lead it round a ring, the ring's lowest end lets it go: to the next nearest ledge that leads out, or else into the air. The trickle from the high end of a nearly level ledge doesn't count as a way out.
- Water is also led out of a maze, such as a stack of level shelves that each send half of it back. If a ledge's water would cross more than 400 m of ledges, on average, before it's clear of them, the ledge is *backed up*. It then runs all of its water toward the nearest way out, though never uphill. Its joints stay as they are.
- Moving or removing a ledge makes or breaks a joint at once, and ledges stay where they're put.
- Ledges that only cross, with no end touching, aren't joined. Each carries its own water to its own ends.

## Limits
- **Shaping needs a pointer.** A keyboard reaches the seven commands, but can't chip, lay, move or mend.
- **A ring that includes a fall may keep filling, with a gap in it or without.** The game looks for such a ring, or such a maze, by following one average drop in still air, and opens one that it finds as it does any other. If that drop goes another way than the stream, the ring isn't opened. One ring of 12 ledges had 110 L falling after three minutes, and 165 L after eight, when it was still filling. No bound is known. The four figures still add up.
- **While one finger is down, another can't press Undo.** The tap is ignored, and the drag goes on. Lift the finger first.
- **An end jumps to the pointer** as soon as it's dragged, if it was taken from a little way off.
- **A message may cover something until it goes or is dismissed.** On a short upright phone, such as 375 by 553 or 360 by 640, it lies over the signposts. Except on a phone on its side, it may cover part of the list of challenges, such as Whole Oasis at 390 by 664, or Close at 800 by 600.
- **Some small windows get the large panels.** On a phone on its side that's under 568 wide, the toolbar overlaps the Jacarandas and their signpost, and the journal runs off the bottom. At 800 by 510, the toolbar overlaps the signposts.
- **A browser that's killed may lose its last minute of changes,** since it writes them to disk in its own time. A reload, or closing the tab, loses only a gesture that hasn't ended.
- **Two tabs that win the same challenge within a few milliseconds** can miss each other's write, since a browser has no lock on its storage. The worse best may then be the one that's kept, until the tab with the better one wins again.
- **A best that's put in the browser by hand is believed,** if it's within its challenge's limits.

## The proofs
A *world* is the game without the page around it, and most of the proofs are about that. They take Stet's libraries on trust.

### Water
- **The water adds up** after every tick, after anything that the player does, and on any cliff that the page opens with, in every challenge. Each tick supplies a sixtieth of 1.2 L, or of 0.6 L in Drought, and never lowers the total that's been delivered. The four rounded figures that are worked out for the page add up too. Printing them is only tested. (waterfall.stet, world.stet, report.stet)
- **A drop shatters if it's past the limit once it has moved and dried, and only then,** in each whole tick of any challenge. Its fragments total its volume exactly. Otherwise it stays one drop, less at most 19 microliters of vapor, unless it lands. Then it leaves at most one splash, of up to a fiftieth of it. A tick pours new drops only at the lip or at an end with no joint, and nothing that the player does divides a drop, or starts one anywhere but on a ledge's top. How a drop's speed changes is only tested. (tick.stet, breakup.stet, world.stet)
- **Damper air never takes more from a drop than drier air would.** Saturated air takes nothing, and air that's at most 80% damp takes something. The step that dries a drop goes by the damp of the 2 m square that it's in, and puts its vapor there. How damp that makes the square is only tested. (drops.stet, waterfall.stet, air.stet)
- **No drop or splash goes down through a ledge or the ground.** The rule for landing catches every straight path from a millimeter over a ledge's top to a millimeter under it. The step that lands a drop gives all but the splash to the uppermost ledge that it crossed, or else to the ground, where it waters the garden whose soil it came down on. It gives none to any other ledge or garden, and none ever climbs to a garden from below its soil. (span.stet, waterfall.stet, ground.stet)
- **An end that touches a ledge which reaches lower pours no drops,** unless the two make a V. It's joined to that ledge, or to one that's nearer, or as near and laid earlier. No end is joined to a ledge that it doesn't touch, or makes a V with. That holds after anything that the player does, and the distance is measured to the nearest point of the ledge's top. That an end is also joined to a ledge which reaches no lower is only tested. (joints.stet, distance.stet)
- **Water that has reached a joined end arrives on the joined ledge,** all of it, and on no other. A free end lets go of all but a drop's worth, none of it straight to the air or the ground, and every end has its turn in each tick. Where on the ledge it arrives, that it runs along to an end, and how much dries on the way are only tested. (waterfall.stet)
- **Joints never shut water in.** In any group of ledges, some end gets half or more of its ledge's water and isn't joined to a ledge in the group. A ledge that's backed up never sends water to the high end of a slope. The proof doesn't follow falls, or say how soon the water gets out. (traps.stet)

### Play
- **A cliff is always within its limits,** whether it's played, read or rebuilt. Each ledge is within the cliff's bounds, and has a width and a slope that the rules allow. There are no more ledges than the challenge allows, and Hard Rock has no notch. The limit refuses a ledge only when they've all been used. (span.stet, waterfall.stet, challenges.stet, keeping.stet)
- **A press takes the nearest ledge in reach, and a drag moves only that one.** If any is in reach, Shape takes hold of the nearest and Mend removes it, and of two that are equally near, the later. Distances are compared by their squares, rounded up to a square millimeter. If none is, the press changes no ledge, though Shape may lay one and hold that. Until the next press, the pointer holds that ledge or none. From the end of a gesture until then, only Example, Best, Clear and Undo change the cliff. That a press does lay a ledge, where one is dragged to, and which is lit, are only tested. (hand.stet, distance.stet, world.stet)
- **A win is earned.** A challenge is won exactly when 30 seconds of bloom have been counted, and the win is for the cliff that's there. A tick counts if and only if the wanted gardens were in bloom before and after it, on an unchanged cliff. The count goes back to 0 whenever the cliff changes, and until the win, whenever a tick doesn't count. Free play is never won. Which gardens each challenge wants is only tested. (world.stet)
- **Undo gives back exactly the cliff from before the last change,** and the one before that is next. A world remembers the cliff from before each change, and no other. It forgets one only by going back to it, and never touches another challenge's. It can undo exactly when there's one to go back to. That the page disables the button is only tested. (world.stet, history.stet)
- **Undo only takes back a change that was made to the cliff that's there.** A world that's opened on the cliff that its challenge's changes led to keeps them all. Opened on any other, it forgets them, and no other challenge's. That the page carries the changes from one challenge to the next, and only this tab's, is only tested. (world.stet, history.stet)
- **Taking back a gesture disturbs no other ledge.** Where Undo moves one ledge, takes away the last or puts one back, every other keeps its order and its water, on each part of it. After any Undo, a ledge that stays in place keeps its water, if no other lies exactly there. The river, the gardens and the day are left as they are. If Mend removed one of two ledges in the very same place, this rests on its having taken the later one, which is proved above. (relaying.stet, world.stet)
- **No tick, and nothing that the player does, crashes or hangs a world,** except that the river stops the game once it has brought 4 billion liters, which takes over a century. In the rest of the page's own code, no index is out of range and no sum overflows, short of a counter that runs out. That leaves out running out of memory, what the libraries do in drawing the page, the browser and the GPU. (world.stet, app.stet)

### What's kept
- **A cliff that's written down reads back exactly, and a world that's opened on it has just those notches and ledges,** in that order, with the river at 0. No cliff that can be read makes that panic or hang, and each has at most 14 ledges and no notch over 12 chips deep. (keeping.stet, layouts.stet, world.stet)
- **A best never gets worse.** A tab's best gives way only to a cliff with fewer ledges, and after a win it has no more than that win. What's written as a best is the win, or the best that the tab already had, and it has fewer ledges than any readable best that the tab found there just before. Rebuilding a best gives exactly its notches and ledges. Only two functions can give a tab a best. That they take it from a win or from what's kept, that every new best gets written, and that the Best button picks the right cliff, are only tested. (bests.stet, keeping.stet, world.stet, app.stet)
- **Only three functions write to the browser's storage: for a cliff, a best and the choice.** Each writes only under its own key, and no two challenges share one. A cliff that's handed over to be kept is written under its own challenge, if and only if it differs from the one that the tab opened with or last handed over. A win changes no other challenge's best, and opening a cliff writes nothing. That the page hands over its cliff at the end of each gesture and before another is chosen, and opens on the one that it read, is only tested. (app.stet, keeping.stet, world.stet)

## Only tested
- **The fall.** The bare river never lands, a notch gets some of it down, and a ladder of ledges gets most of it down. Small drops dry sooner, vapor drifts with the wind, and damp air protects both drops and wet ledges. The lip and the ledges share out their water as the rules say.
- **Joints.** Chutes carry the stream to their ends, and an end passes over a ledge that it touches only for a nearer one, a V or a ring. Water drains from the rings, mazes and random heaps that were tried, and levels off under a running stream. Which ledges are backed up is tested on examples.
- **Gardens and challenges.** Gardens grow and wilt with their water, the Example keeps all seven in bloom, and each challenge can be won. The first game above plays out as it says. The countdown and Undo each agree with a plain model in random play.
- **Presses and keys.** The tests try each gesture and command, with a mouse or a finger, and each press that should do nothing. A key that's held down acts once, and an interrupted drag leaves its ledge where it was. A script tries all five of a mouse's buttons in Chromium. A pen isn't tested.
- **The page.** The tests read the counts, the stars, the figures, the advice and the messages. They try Undo, bests and kept cliffs with a reload, a second tab, damaged text, full storage and no WebGPU. The game outlasts a lost GPU, even in a hidden tab, and a page that's left running doesn't grow.
- **The panels.** On phones of many sizes, the panels and the messages fit and leave clear what the rules say, and every command and challenge can be reached. That's measured in Chromium's fonts.
- **The picture.** The tests look for the cliff, the water, the ledges, the gardens, the rainbow, the creatures, the chart of the air and what differs in each challenge. Most read fixed places in the page's one seeded world, and one asks a world with another seed where things should be. They run on a software GPU, and the frame rate on a real one hasn't been measured.

## The code
It's all in site/src, apart from site/style.css, which names the layouts and gives each one's windows.

- **The world** runs on the CPU. Start with waterfall.stet, which moves the water, and world.stet, which adds the gardens, the wind, the player's hand, the countdown and Undo. moves.stet lists what the player can do, layouts.stet builds whole cliffs, and challenges.stet says what each challenge asks for. history.stet holds the cliffs that Undo goes back to, and relaying.stet finds the ledges that it leaves in place. joints.stet finds where ledges meet, and drainage.stet which of them are backed up. tick.stet and traps.stet only state rules for the prover.
- **The page** is app.stet, with its toolbar in controls.stet and its journal in panels.stet. double_clicks.stet stops the second half of a double click in a dialog, and pointer.stet turns the other presses into moves. play.stet makes those moves, messages.stet says what comes of them, and keeping.stet keeps the cliffs and the bests in the browser.
- **The frames** are run by frames.stet. device.stet finds the GPU, and pace.stet counts each frame's ticks. scene/painter.stet draws the world with no images, since every shape is cut out by a shader.
- **The tests** of x.stet are in x.tests. Three files cut across the modules: undo.tests, choosing.tests and picture.tests. What tests share is in helpers/. For a new test of the page, start with `open_game` in helpers/tabs.tests, and for one of a world, with helpers/worlds.tests. The script that drives Chromium is test/mouse_buttons.mjs, at the project's top.

The page uses Stet's look, icons, dialog, floating panel, toasts, tooltips and shortcuts. It leaves out the popover, which lets the press that closes it through to the page, extra/gestures, since nothing pans or zooms, and extra/data_table, since the balance is a sum of four fixed lines and the list is seven buttons, and neither is a table to sort. It uses `Storage` and not `storage.slot`, since a slot follows what other tabs save.
