@import "stet/look";
@palette { color: #f0b060; gray: warm }

/* # The parts
   These rules hold in every layout. The layouts, in the second half, fit the parts to the window. */

:root {
  --font-heading: "Iowan Old Style", Palatino, Georgia, serif;
  --cream: #fff3e0;

  /* One meter of the world. This has to agree with `framing` in src/camera.stet. */
  --meter: min(100dvh / 105, 100vw / 108);
  --sky-width: clamp(190px, 50vw - 52 * var(--meter) - 20px, 280px);
}

html, body { margin: 0; height: 100%; overflow: hidden; background: #24141f; }
main { color: var(--cream); user-select: none; }
canvas { position: fixed; inset: 0; width: 100%; height: 100%; touch-action: none; cursor: crosshair; }

.glass { position: fixed; border-radius: 12px; background: rgb(28 16 36 / 0.66); }
.notice { inset: 40% auto auto 50%; translate: -50%; padding: 1rem 1.5rem; }

/* The journal lets presses through to what it covers. */
.journal { display: grid; font-size: 13px; line-height: 1.4; pointer-events: none; }
.journal h1 { font: italic 22px/1.1 var(--font-heading); }
.journal :is(h1, h2, p, dl, dt, dd) { margin: 0; color: inherit; }
.journal .score { display: flex; justify-content: space-between; gap: 0 8px; flex-wrap: wrap; color: #ffd28f; }
.journal h2 { font: inherit; font-weight: 600; letter-spacing: 0; }
.journal .standing { display: grid; grid-template-columns: 1fr auto; gap: 0 8px; white-space: nowrap; }
.journal .standing .score { grid-area: 2 / 1 / auto / -1; }
.journal .countdown { font-weight: 600; font-variant-numeric: tabular-nums; color: #a6f0b0; }
.journal .more { display: none; pointer-events: auto; }
.journal .more > button { width: 44px; height: 44px; color: inherit; }

/* The advice and the figures, where they're behind the book. */
.entries { padding: 0; line-height: 1.15; color: var(--cream); }
.entries :is(dt, dd) { font-size: inherit; }

/* The four figures are a sum, written in a row. */
.balance { display: flex; justify-content: space-between; gap: 2px; font-variant-numeric: tabular-nums; }
.balance div { display: flex; justify-content: space-between; }
.balance dt::before { content: "+"; display: inline-block; width: 1.1em; opacity: 0.6; }
.balance div:first-child dt::before { content: none; }
.balance div:last-child dt::before { content: "="; }
.balance div:last-child { color: #a8e2ff; }

.toolbar { bottom: 8px; left: 50%; translate: -50%; display: flex; gap: 2px; padding: 4px; }
.toolbar button { color: inherit; }
.toolbar button[aria-pressed="true"] { color: #30180c; background: #ffd28f; }

/* The toasts fill the sky to the right. At the bottom, they would cover the end of the toolbar. */
.toasts { --toasts-inset: 12px 12px auto auto; width: var(--sky-width); }

/* A refusal has its own OK. */
.toast[data-kind="info"] [aria-label="Dismiss"] { display: none; }

/* Each signpost stands below its garden, and those are 15 meters apart. */
.signposts {
  position: fixed;
  top: calc((100dvh - 105 * var(--meter)) * 0.6 + 91.5 * var(--meter));
  left: 50%;
  translate: -50%;
  display: grid;
  grid-template-columns: repeat(7, calc(15 * var(--meter)));
  justify-items: center;
  gap: 0;
  margin: 0;
  padding: 0;
  list-style: none;
  font-size: clamp(8px, 1.9 * var(--meter), 13px);
  pointer-events: none;
}

.signposts li { min-width: 70%; margin: 0; padding: 0.1em 0.4em 0.4em; border-radius: 0.5em; text-align: center; background: rgb(48 24 24 / 0.7); transition: background 1s; }
.signposts .wanted { position: relative; box-shadow: 0 0 0 1px #ffd28f; }
.signposts .wanted [role="meter"] { margin-left: 0.9em; }
.signposts .star { position: absolute; bottom: -0.4em; left: -0.15em; color: #30180c; }
.signposts .star svg { display: block; width: 1.3em; height: 1.3em; fill: #ffd28f; }
.signposts .blooming { background: rgb(14 62 34 / 0.85); }
.signposts [role="meter"] { height: 3px; background: rgb(255 255 255 / 0.2); }
.signposts [role="meter"] div { height: 100%; background: #8fdcff; transition: width 0.25s linear; }

.challenges { width: min(34rem, 100vw - 24px); max-width: none; max-height: calc(100dvh - 16px); padding: 12px 16px 16px; overflow-y: auto; color: var(--cream); }
.challenges header { display: flex; align-items: center; justify-content: space-between; margin: 0; }
.challenges h2 { margin: 0; font: italic 22px/1.1 var(--font-heading); }
.challenges p { margin: 0 0 8px; font-size: 13px; }
.challenges ul { display: grid; gap: 4px; margin: 0; padding: 0; list-style: none; }
.challenges li { margin: 0; }
.challenges li button { display: grid; grid-template-columns: 1fr auto; gap: 0 12px; width: 100%; padding: 6px 12px; border-radius: 8px; text-align: start; scroll-margin: 12px; background: rgb(255 255 255 / 0.06); }
.challenges li button:hover { background: rgb(255 255 255 / 0.14); }
.challenges li button[aria-current="true"] { color: #30180c; background: #ffd28f; }
.challenges .best { align-self: center; font-size: 13px; }
.challenges .goal { grid-column: 1 / -1; font-size: 13px; }

/* In a window this low the list scrolls, and its title and Close stay in view. */
@media (height <= 500px) and (orientation: landscape) {
  .challenges { padding-top: 0; scroll-padding-top: 36px; }
  .challenges header { position: sticky; top: 0; z-index: 1; padding-block: 6px 2px; background: inherit; }
}

/* # The layouts
   Each has one block below, whose condition gives its windows. It starts from the layout that's
   named beside it here, so it comes after that one, and says only what differs.

   Layout          Such as      Starts from   Journal               Toolbar
   Wide            1260 by 840                left of the cliff     a row at the bottom
   Narrow          800 by 600                 a strip on top        a row at the bottom
   Low             956 by 440   Wide          left of the cliff     a column on the right
   Upright         390 by 800   Narrow        a card on top         a row at the bottom
   Short upright   375 by 553   Upright       a line, with a book   a row at the bottom
   Sideways        667 by 331   Low           a tag, with a book    a thin column

   The last three are for phones, and are nested in the blocks that hold what they share. */

/* ## Wide
   The journal fills the sky to the left of the cliff, and its sum is a column. */
@media (aspect-ratio > 7/5) {
  .journal { top: 12px; left: 12px; gap: 10px; width: var(--sky-width); padding: 14px 16px; }
  .journal > .balance { flex-direction: column; }
  .journal > .balance div:first-child dt::before { content: ""; }
}

/* ## Narrow
   There's no sky beside the cliff, so the journal is a strip along the top. Of the windows that
   aren't Wide, this leaves out only a few that are Sideways. */
@media (aspect-ratio <= 7/5) and ((width < 568px) or (height > 430px)) {
  .journal { inset: 6px 6px auto; width: auto; grid-template-columns: auto 1fr; align-items: center; gap: 2px 20px; padding: 6px 12px; }
  .journal h1 { font-size: 18px; }
  .journal .advice, .journal .standing { grid-row: span 2; }
  .balance { order: 1; }
  .balance div { gap: 0 6px; }

  /* As the window narrows, the buttons close up, and then each label goes under its icon. */
  @media (width < 590px) {
    .toolbar button { padding-inline: 5px; }
  }

  @media (width < 520px) or (aspect-ratio <= 3/4) {
    .toolbar { width: min(100vw - 8px, 424px); }
    .toolbar button { flex: 1 0 auto; flex-direction: column; gap: 2px; min-width: 28px; height: auto; padding: 6px 0; font-size: clamp(11px, 3.3vw, 13px); }
  }
}

/* ## Low
   There's no room below the signposts, so the toolbar is a column on the right. The second line
   takes in those few Sideways windows. One that's exactly 7 to 5 may start from Narrow. */
@media (height <= 500px) and (aspect-ratio >= 7/5),
       (height <= 430px) and (width >= 568px) {
  .toolbar { inset: auto 8px 8px auto; translate: none; flex-direction: column; }
  .toolbar button { justify-content: start; }

  /* The list stays to the left of the toasts. */
  .challenges { --clearance: calc(var(--sky-width) + 20px); width: min(34rem, 100vw - 12px - var(--clearance)); margin-right: max(50vw - 17rem, var(--clearance)); }
}

/* ## Phones
   The first two lines are the Upright windows, and the third is the Sideways ones. */
@media (aspect-ratio <= 3/4),
       (width <= 430px) and (orientation: portrait),
       (568px <= width <= 932px) and (height <= 430px) {
  /* There's room for one toast. An older one comes back when the newest has gone. */
  .toast ~ .toast { display: none; }

  /* ### Upright
     The journal is one column, and the toasts go to the bottom to leave it clear. */
  @media (orientation: portrait) {
    .journal { grid-template-columns: 1fr; gap: 8px; padding: 12px; }
    .journal .advice, .journal .standing { grid-row: auto; }
    .balance div { flex-direction: column; align-items: end; white-space: nowrap; }
    .toasts { --toasts-inset: auto 1rem 5rem auto; width: min(100vw - 2rem, 24rem); }
  }

  /* ### Phones with a book
     The whole journal needs about 200 pixels of sky. With less, it shows only the standing, and
     its entries are behind the book. The first two lines are the Short upright windows, and the
     third is all of the Sideways ones. */
  @media (width <= 430px) and (height < 600px),
         (width <= 430px) and (height < 670px) and (aspect-ratio > 3/5),
         (orientation: landscape) {
    .journal > :is(h1, .advice, .balance) { display: none; }
    .journal .more { display: flex; }

    /* #### Short upright
       There are as few as 130 pixels over the lip. The entries open under the standing. */
    @media (orientation: portrait) {
      .journal { inset: 3px 2px auto; grid-template-columns: 1fr auto; padding: 0 0 0 12px; }

      .entries { --popover-width: calc(100vw - 4px); font-size: 13px; }
      .entries > div { padding: 4px 12px; }
      .entries .balance { margin-top: 2px; }
    }

    /* #### Sideways
       There are as few as 60 pixels beside the gardens, and 45 over the lip. So the toolbar's
       column is thin, and the journal and the toasts stay in the sky. */
    @media (orientation: landscape) {
      .journal { top: 2px; left: 3px; display: flex; align-items: center; gap: 0; width: 144px; padding: 1px 0 1px 8px; font-size: 12px; }
      .journal .standing { display: block; flex: 1; line-height: 14px; }
      .journal .score { flex-direction: column; }

      .entries { --popover-width: min(100vw - 156px, 520px); font-size: clamp(11px, 4 * var(--meter), 13px); }
      .entries > div { padding: 1px 8px; }
      .entries .balance { white-space: nowrap; }
      .entries .balance div { gap: 4px; }

      .toolbar { right: 3px; bottom: 4px; gap: 0; width: 56px; padding: 2px; }
      .toolbar button { flex-direction: column; justify-content: center; gap: 2px; height: min(44px, (100dvh - 62px) / 7); min-height: 0; padding: 0; font-size: 10px; line-height: 1; }
      .toolbar button svg { width: 16px; height: 16px; }

      /* The list starts below the toast. */
      .challenges { width: 64vw; max-height: calc(100dvh - 50px); margin: 46px auto auto; }

      .toasts { --toasts-inset: 4px 64px auto auto; width: 336px; }
      .toast { margin: 0 0 4px; padding: 3px 4px 3px 10px; font-size: 12px; line-height: 1.25; }
    }
  }
}
