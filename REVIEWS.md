# Reviews

## 2027-01-09, of commit 8218037

Places are (column, row), from 0. Each case starts from a new game, paused 10 seconds into day 1,
with 132 coins.

**Tried.** The served page in Chromium, by mouse, keys and emulated touch, and laid out in 33 window
sizes. Undo by held keys, with Caps Lock, behind the ledger, and with two mouse buttons down. The
outlook's real workers, under quick strokes and undos. Eight days of random play on the page, after
which the ledger added up and the next day ended as its outlook said. Twelve random games of three
days, with the water, the fund and each undo checked against a plain count. Nothing panicked, and no
proved rule was broken. No real phone, Mac or GPU was tried.

### Bugs, worst first

1. **A pinch builds or erases if one finger lands on a shop's sign.** At 390 by 800, choose Curb. Put
   one finger on the Bookshop sign and another on (22, 12), and spread them until the second is at
   (22, 23).
   - Right: the map zooms and nothing is built. README.md says "pinch to zoom", and that's what
     happens when the first finger is on the same shop at (22, 7).
   - Seen: no zoom, and 12 curbs dam the road, leaving 84 coins. It's the same whichever finger comes
     first, or if one lands on the Zoom out button. With Take back, a pinch from the Bakery sign and
     (28, 8) down the map removed two of the baker's curbs. With Trace it doesn't zoom either.
2. **Scrolling and panning do nothing over a sign.** At 1280 by 720, turn the wheel with the pointer on
   the Laundry sign. Or zoom in, and drag with Trace from the Bookshop sign.
   - Right: the map zooms, or pans, as README.md says and as it does beside the sign.
   - Seen: the map doesn't move.
3. **Enter can split a drag into several strokes.** With Curb, press the mouse on (5, 17), press Enter,
   drag to (8, 17) and let go, leaving 116 coins. Press Z.
   - Right: all four curbs go, and the fund is 132. README.md says that a drag is one stroke even if
     Enter is pressed on the way, and the ticket counts it "from press to release".
   - Seen: the fund is 128, so one curb stays. Likewise with Drain: drag from (5, 17), and press Enter
     at (8, 17) and at (11, 17). One Z takes the fund from 52 to 92, and leaves a drain.

### For the owner to decide

- **Should a wet drain be able to hold up Undo for most of a day?** Drag curbs from (2, 17) to (24, 17),
  raise one at (44, 21), and sink a drain on it, leaving 0 coins. From 12 seconds until the next dawn,
  every Undo is refused, so the two earlier strokes can't be reached either. The ticket has the fund
  get back the 36 coins. README.md already asks about this, and this is how long it can last.
- **Should a flood be traced to a place that was only hosed after it?** Hold the hose on (22, 4) for 10
  seconds. At 90 seconds the bookshop's trace has 245 L from the hose, starting at the shop's spout.
  Now hose (22, 10) for a quarter of a second, and trace again. No more has come in, but the same 245 L
  now starts at (22, 10), where none of it was poured. README.md calls a route only the likeliest one.
- **Should a stroke that's undone before the water has moved still count as "Worse"?** Run to 52
  seconds, pause and press L. Drag curbs from (18, 11) to (26, 11), and press Z. The bookshop's row
  reads "1,044 L was 1,034 L Worse", since the water that the curbs swept doesn't go back.
- **Should a drag work on cells that are out of view?** At 1280 by 720, zoom all the way in, and drag
  with Curb from just inside the map's right edge across the panel. It raises six curbs, five unseen.
- **Which small windows should fit?** At 375 by 553, a small phone less its browser's bars, only four
  of the outlook's six figures are in view. The panel is 91 pixels high at 640 by 650, and 36 at 500 by
  500. At 320 by 568 and 700 by 500, "Lift paving" and "Take back" spill out of their buttons. At 390
  by 800 the ledger opens scrolled past its title and the line that says its figures are liters.

## 2027-01-09, a second review, of commit 728f8cf

Places and the start of each case are as above. The window is 1280 by 720 unless one is given. The
code hasn't changed since the first review, so its bugs and questions stand.

**Tried.** The built site in Chromium, where the first review didn't look: the picture on a software
GPU, the mouse and keys used together, zooming under a still pointer, resizing while zoomed, Ctrl+Z on
a Russian keyboard, and a drag with the page's text selected. Traces with up to five barriers blamed,
at four window sizes. A worker's script that's missing and then comes back. Fourteen days in a hurry
with the outlook open: day 7 ended as foreseen on day 1, each morning's fund from then on was as
foreseen, and memory stayed level. On the rules alone, each step's inflow against the depth at the
door, for two days with a dam in each column. Nothing panicked, and no proved rule was broken. No real
phone, Mac or GPU was tried.

### Bugs, worst first

1. **A shop can flood while the page shows the water below its threshold.** Press L, and drag curbs
   from (15, 10) to (15, 13). Aim at the laundry's doorstep, (7, 10). Then trace it, and run to 42
   seconds.
   - Right: a shop that floods is shown water that reaches its threshold, here 42 mm. SPEC.md says "a
     shop floods only when the water outside rises above its threshold".
   - Seen: the outlook has "Laundry 2 L was no flood Worse", and "41 mm at its deepest" on the
     doorstep. For three seconds the flood grows while the trace says "41 mm stands at its 42 mm
     threshold", and the gauge stays blue. The laundry gives no thanks. It isn't just the rounding,
     since the day's deepest is 41.988 mm. The claims allow it, as they judge the depth in mid-step.
2. **A notice can move the keyboard's aim to the middle of the map.** Click (12, 31), and leave the
   mouse there. Press 6 for Drain, and aim at (7, 10) with the arrows. Press Enter, and a notice that a
   doorway has to stay clear opens under the mouse. Press Down, and then Enter.
   - Right: the drain is sunk at (7, 11). README.md says "the arrows aim and Enter uses the tool", and
     that's what happens if the mouse was left on (5, 17).
   - Seen: it's sunk at (27, 19), for 40 coins. The morning's notice loses the aim too.
3. **After zooming out, the outline and the depth are another cell's.** Press L and 6, and click Zoom
   in until it's disabled. Put the mouse 792 pixels from the window's left and 284 from its top, and
   turn the wheel until the whole block is in view. The mouse is now on (45, 15).
   - Right: that cell is outlined, and the outlook says "Here: 105 mm at its deepest". README.md says
     that aiming at a cell gives its figure, and it does once the mouse moves by a pixel.
   - Seen: (31, 17) is outlined, and it says "Here: 27 mm at its deepest". A click sinks the drain at
     (45, 15), 14 m from the outline.

### For the owner to decide

- **Should a work be hidden by the scenery?** Sink drains at (13, 1), (39, 1) and (26, 33), and raise
  curbs at (15, 34), (10, 34) and (2, 27). The fund is 0, and none of the six can be seen under the
  trees, stalls and parasol. After 20 more strokes, such a work has to be found from memory.
- **Should a trace bring its words into view?** At 390 by 800, run to 57 seconds, scroll the panel down
  to "Count every drop", and touch the bookshop's doorway. The trace's liters and its blame are written
  above the part of the panel that's in view. Opening the outlook does scroll to it.
- **Should a short drag by a finger work both of its cells?** At 390 by 800, drag with Curb from
  (10, 17) to (11, 17), which is 7 pixels. One curb is raised, where a drag over three cells raises
  three.
- **Should a pinch spray?** At 390 by 800, with Hose and the street running, put two fingers down
  about a tenth of a second apart, and pinch. The ledger has 27 L from the hose.
