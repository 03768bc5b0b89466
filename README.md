# Three Floors Down

A dungeon for tonight's game. The page plans the order of discoveries, fits rooms and corridors onto
three stacked floors, hides the keys, and inks a hatched map with a room key.

It's written in Stet, whose pages are experimental. It has only been tried in Chromium.

    stet run --watch    # serves it, and prints the address. It needs Node 22.15 or later
    stet test           # runs the tests, some of them in Chromium
    stet prove          # proves the claims
    stet release        # writes the site to site/dist

## Using it

- **Turn the dials** for size, branching, loops, locked doors and secrets. **Regrow** (or R) rolls a
  new dungeon, and Undo brings the last one back.
- **Pin** a room, on the map or in the room key, and it keeps its place, shape and name while the
  rest regrows. Its number, doors and stairs may change.
- **Choose a room** to trace the way to it. **All three** stacks the floors, with a plumb line for
  each flight of stairs.
- **Print** your map and room key, or the players' copy. For a screen that faces the table, choose
  Players' copy and then **Show only the map**.
- **Save floor** downloads an SVG of the copy that's showing. **Copy link** shares the whole
  dungeon, secrets included. Your work is also kept in the browser.

## The rules that it keeps

**Every key can be reached without passing its own door.**
- Proved (`rules/keys.stet`): in every dungeon, there's a way from room 1 to each key's room that
  never steps on its door's square. A party that starts there with no keys, and finds no secrets,
  can reach every room that isn't secret.
- The proof relies on each corridor being an unbroken line of squares between its rooms, and on each
  room being joined to an earlier one. That's checked every time a layout is made.
- Only tested: that the entrance leads to room 1, that rooms can be crossed, that keys and locks are
  marked in the right places, and that nothing but a secret gets round a lock. The tests walk
  generated maps a square at a time.

**Stairs occupy the same square on both floors.**
- Proved (`rules/stairs.stet`): on both copies, every flight is charted, and a square has stairs
  down just when that square of the next floor has stairs up.
- That both ends are inside rooms is checked every time a layout is made.
- Only tested: that the ink puts the symbol on the charted square.

**The players' copy gives no hint of a secret door, even in its hatching.** Secrets are dug last,
into the rock that's left over, and the players' copy is drawn from what was there before.
- Proved (`ink/drawing.stet`, `rules/work.stet`): wherever the Secrets dial is turned, even to 0,
  every stroke and label of the players' map is the same.
- Only tested: that the screen, the printout and the saved file use that map, that the printout has
  no word of secrets, and that the room numbers have no gaps across the three floors.
- The proof doesn't cover one case. If you pin a secret room and then regrow, the new dungeon has to
  leave that rock solid. Nothing is drawn there, and a corridor that would hit it is given up and
  not bent round it, which is tested.

All the rest is only tested, including that a dungeon is found at all, that it matches the dials,
that pinned rooms stay, and what the room key says.

## Where the brief is silent

- Size counts the open rooms. Pins outrank the Size and Secrets dials.
- A loop never gets round a lock, so a small dungeon with many locks may have fewer loops than you
  asked for. The line under each dial says what you got.
- A secret passage may get round a lock, and the room key says when it does.
- The players' copy shows which doors are locked, but not where the keys are.
- Pinning changes nothing until you regrow or turn a dial. If the pins can't be joined up, the page
  says so.
- A link or a saved dungeon holds a recipe, not a map. Changing the generator changes what it grows.

## The code

All of it is in site/src. `rules/` grows a dungeon, starting from `dungeon.stet`, and `ink/` turns a
chart of one floor into strokes. Neither has any vars or views. `desk.stet` has the page's state, and
the other files are its views.

The page uses Stet's look, icons, tabs, toasts, tooltips, shortcuts, extra/zoomable and extra/undo.
It leaves out extra/data_table, since the room key is prose in a fixed order; extra/tree_view, since
the order of discoveries needs lines from keys to locks; extra/panes, since the columns have to stack
on a phone; and menus and dialogs, since every action has its own button and changes can be undone.
