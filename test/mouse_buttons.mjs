#!/usr/bin/env node
// Only a mouse's main and right buttons act on the cliff. A page test can press no others.
import assert from "node:assert/strict";
import { isDeepStrictEqual } from "node:util";
import { withTab } from "./chromium.mjs";

const bits = { left: 1, right: 2, middle: 4, back: 8, forward: 16 };

await withTab(1260, 840, async ({ send, read, until, visit }) => {
  // Places are in meters, and a meter is eight pixels.
  let at = { x: 0, y: 0 };
  const held = new Set();
  const mouse = (type, button) => {
    const buttons = [...held].reduce((sum, name) => sum + bits[name], 0);
    return send("Input.dispatchMouseEvent", { type, ...at, button, buttons, clickCount: 1 });
  };
  const moveTo = (x, y) => {
    at = { x: 630 + x * 8, y: (y + 2) * 8 };
    return mouse("mouseMoved", [...held][0] ?? "none");
  };
  const down = (button) => (held.add(button), mouse("mousePressed", button));
  const up = (button) => (held.delete(button), mouse("mouseReleased", button));
  const drag = async (button, from, to) => {
    await moveTo(...from);
    await down(button);
    await moveTo(...to);
    await up(button);
  };
  const click = (button, x, y) => drag(button, [x, y], [x, y]);

  const choose = async (command) => {
    const button = `[...document.querySelectorAll("button")].find((it) => it.innerText == "${command}")`;
    await until(`!${button}.disabled`);
    await read(`${button}.click()`);
  };
  const shows = (text) => until(`document.body.innerText.includes("${text}")`);
  const kept = async () => JSON.parse(await read("localStorage.cliff"));

  // The river runs once there's a GPU, and no press is taken before that.
  const openGame = async () => {
    await visit("/");
    await until(`parseFloat(document.querySelector(".balance div:last-child dd").innerText) > 0`);
  };

  await visit("/elsewhere");
  await openGame();
  await drag("left", [20, 60], [32, 63]);
  await shows("13 ledges left");
  const laid = await kept();

  await click("middle", 30, 45);
  await click("forward", 30, 70);
  await click("middle", 0, 17);
  assert.deepEqual(await kept(), laid, "the middle button and Forward shape nothing");

  await choose("Mend");
  await click("back", 26, 61.5);
  await until(`location.pathname == "/elsewhere"`);
  await openGame();
  assert.deepEqual(await kept(), laid, "Back shapes nothing");
  await shows("13 ledges left");

  await click("right", 26, 61.5);
  await shows("14 ledges left");
  assert.deepEqual(await kept(), { ...laid, spans: [] }, "the right button mends");

  // Each button drags from each kind of place with each tool. Back now has nowhere to go.
  await send("Page.resetNavigationHistory");
  await choose("Shape");
  await click("left", 0, 17);
  await drag("left", [20, 60], [32, 63]);
  const start = await kept();
  const places = { lip: [0, 17], rock: [-20, 40], middle: [26, 61.5], end: [32, 63] };
  for (const button of Object.keys(bits)) {
    for (const tool of ["Shape", "Mend"]) {
      await choose(tool);
      for (const [place, [x, y]] of Object.entries(places)) {
        const mends = button == "right" || (button == "left" && tool == "Mend");
        const acts = mends ? place != "rock" : button == "left";
        await drag(button, [x, y], [x + 3, y + 3]);
        assert.equal(!isDeepStrictEqual(await kept(), start), acts, `${button}, ${tool}, ${place}`);
        if (acts) await choose("Undo");
      }
    }
  }

  // No other button ends a drag, or keeps it going once the main one has been let go.
  await choose("Shape");
  for (const other of ["middle", "back", "forward"]) {
    await moveTo(-20, 40);
    await down("left");
    await down(other);
    await up(other);
    await moveTo(-10, 42);
    await down(other);
    await up("left");
    await moveTo(-6, 50);
    await up(other);
    const { right } = (await kept()).spans[1];
    assert.ok(Math.hypot(right.x + 10_000, right.y - 42_000) < 2, `a drag with ${other} down too`);
    await choose("Undo");
  }
});
