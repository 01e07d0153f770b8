# The Waterfall That Vanishes
A thin river falls from a desert cliff, and dries up before it lands. Fast drops shatter, small ones shrink quickly, and their vapor makes a damp corridor that protects those that follow. Shape the cliff until all seven gardens below are in bloom.

A rainbow hangs in the finest mist, and moss grows where the air stays damp. A day lasts 200 seconds. Gardens in bloom bring doves and butterflies, and fireflies at night.

    stet run     # serves it at http://127.0.0.1:8080, for a browser that has WebGPU
    stet prove   # proves the claims
    stet test    # takes a few minutes, since the page's tests draw in software

## Playing
- **Press and hold on the lip** to chip a notch. A deeper one takes more of the river, and pours larger drops.
- **Drag across the cliff** to lay a ledge, which gathers spray and pours it from its low end. One that's nearly level pours from both ends. Drag an end to tilt it, or the middle to move it, and let an end touch another ledge to make a chute. There are 14.
- **Mend** (M, or the right button) fills a notch or takes back a ledge, and **Shape** (S) goes back to building.
- **Air** (A) charts the damp corridor, and reddens the drops that are about to break. The chart fades out at the foot of the gardens, and 64 m to either side of the lip's middle, and the rest is only dimmed.
- **Example** (E) builds one way to water every garden, and **Clear** (C) leaves the bare cliff.

The gauge under a garden shows how much of its thirst is being met. Shaping needs a mouse, a pen or a finger, and a reload starts afresh.

## The rules
Water is counted in whole microliters, so none is lost to rounding. The brief names three kinds, and this is how they're read here:
- *Falling* water includes what's hanging at the lip or running along a ledge.
- *Vapor* includes what has blown away into the desert.
- *Delivered* water is all that has reached the ground, including the sand between the gardens.

A drop's limit is on its width times the square of its speed, and one that's 20 mm wide reaches it at 16 m/s. The drops are larger than real ones so that they can be seen.

### Where ledges meet
- A ledge's end *touches* another ledge when it's within 0.6 m, in any direction, of that ledge's top, ends included.
- Water that leaves such an end goes onto the ledge that it touches, and runs on like any other water there. If it touches several, the nearest takes it, and of two that are equally near, the one that was laid first.
- Where two low ends are within 0.6 m of each other, as in a V, neither takes the other's water. It falls from there, unless a third ledge touches too. A ledge that slopes by less than 1% has no low end.
- No layout traps water. Where joints would lead it round a ring, even one that includes a fall, the ring's lowest end lets it go: to the next nearest ledge that leads out, or else into the air. The trickle from the high end of a nearly level ledge doesn't count as a way out.
- Nor does water pile up in a maze, such as a stack of level shelves that each send half of it back. If a ledge's water would cross more than 400 m of ledges, on average, before it's clear of them, the ledge is *backed up*. It then runs all of its water toward the nearest way out, though never uphill. Its joints stay as they are.
- Moving or removing a ledge makes or breaks a joint at once, and ledges stay where they're put.
- Ledges that only cross, with no end touching, aren't joined. Each carries its own water to its own ends.

### Proved
These hold for every call that returns. That nothing panics is only tested.
- **Falling water, vapor and delivered water add up to what the river supplied,** after every tick and after anything that the player does. Each tick supplies the same amount, and never lowers the total that's been delivered. (waterfall.stet)
- **A drop's fragments total its volume exactly.** (breakup.stet)
- **A drop breaks in the air only past the limit.** The step that shatters drops breaks every one that's past it, and leaves all the others unchanged. The step that moves them never makes more drops, and a drop only splashes where it's found to have hit a ledge or the ground. Finding that it has hit a ledge is only tested. (breakup.stet, waterfall.stet)
- **An end that touches a ledge which reaches lower pours no drops,** unless the two make a V. It's joined to that ledge, or to one that's at least as near, and no end is joined to a ledge that it doesn't touch. That holds after anything that the player does. Measuring what touches and what makes a V, and that the water arrives on the joined ledge, are only tested. (joints.stet, waterfall.stet)
- Damper air never takes more from a drop than drier air would, and saturated air takes nothing. How damp each place becomes is only tested. (drops.stet)
- Water that reaches the ground is credited to the garden at that spot, and to no other. (ground.stet)
- A ledge is always within the cliff's bounds, 3 to 16 m wide, and no steeper than 45 degrees. (span.stet)
- The four rounded figures that are worked out for the page add up too. Printing them is only tested. (report.stet)

### Only tested
- The bare river never lands, a notch gets some of it down, and a ladder of ledges gets most of it down.
- Small drops dry sooner, and a droplet that would vanish in dry air arrives through the corridor.
- How the lip and the ledges share out their water, how vapor drifts, and what each gesture does.
- Chutes carry the stream to their ends, and no layout traps water, which is tried on rings and on random heaps of ledges.
- Gardens grow and wilt with their water, and the example keeps all seven in bloom.
- The chart shows damp only where there's air.
- What's drawn. The page's tests look in the picture for the cliff, the water, a ledge, the rainbow, the gardens, moss, the creatures and the chart of the air, and they read the page's text. They run on a software GPU, and the frame rate on a real one hasn't been measured.

## The code
It's all in site/src. Start with waterfall.stet, which moves the water, and world.stet, which adds the gardens, the breeze and the player's hand. joints.stet finds where ledges meet. Those run on the CPU. scene/painter.stet draws them, with no images: every shape is cut out by a shader. play.stet runs the frames, and app.stet is the page.

The page uses Stet's look, icons, dialog, toasts, tooltips and shortcuts. It leaves out extra/gestures, since nothing pans or zooms, and extra/data_table, since the balance is a sum of four fixed lines and not a table to sort.
