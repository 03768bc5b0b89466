# Three Floors Down

A dungeon for tonight's game. The page plans the order of discoveries, fits rooms and corridors onto
three stacked floors, hides the keys, and inks a hatched map with a room key.

It's written in Stet, whose pages are experimental. It has only been tried in Chromium.

    stet run --watch    # serves it, and prints the address. It needs Node 22.15 or later
    stet test           # runs the tests, some of them in Chromium
    stet prove          # proves the claims
    stet release        # writes the site to site/dist

## A question for the owner

Should a pinned secret room keep its place? It does today, so the open rooms are often fitted round
it, and that shapes the players' map. If it could move to the nearest free rock, keeping its shape and
name, no secret would ever affect their map, and that could be proved.

## Using it

- **Turn the dials** for size, branching, loops, locked doors and secrets. **Regrow** (or R) rolls a
  new dungeon. Undo goes back through the last 100 changes, even after a reload or from another tab.
- **Pin** a room, on the map or in the room key, and it keeps its place, shape and name while the
  rest regrows. Its number, doors and stairs may change.
- **Choose a room** to trace the way to it. **All three** stacks the floors, with a plumb line for
  each flight of stairs.
- **Print** your map and room key, or the players' copy. For a screen that faces the table, choose
  Players' copy and then **Show only the map**.
- **Save floor** downloads an SVG of the copy that's showing. **Copy link** shares the whole
  dungeon, secrets included. Your work is also kept in the browser. Opening a link replaces it in
  every tab, as one change that you can undo.

## The rules that it keeps

**Every key can be reached without passing its own door.**
- Proved (`rules/keys.stet`): in every dungeon, there's a way from room 1 to each key's room that
  never steps on its door's square. A party that starts there with no keys, and finds no secrets,
  can reach every room that isn't secret.
- Proved (`rules/chart.stet`): both copies chart the entrance, each open room and corridor, and a
  locked door on each lock's square and on no other. The game master's has each lock's letter on its
  door, the key with that letter inside the key's room, and a secret door where each secret passage
  starts.
- Proved (`rules/loops.stet`): each lock is on the corridor to the room that it guards, and no loop
  joins a room that's behind it to one that isn't.
- Checked every time a dungeon is grown: the entrance leads from outside to room 1, each other open
  room is joined to an earlier one, each secret room is joined to an open one, and every corridor
  and secret passage is an unbroken line of squares between its rooms. The proofs rely on this.
- Only tested: that rooms can be crossed, that no tunnel breaks into another on its way, and that
  the ink puts doors and keys on the charted squares. The tests walk generated maps a square at a
  time, and read their strokes back.

**Stairs occupy the same square on both floors.**
- Proved (`rules/stairs.stet`): on both copies, every flight is charted, and a square has stairs
  down just when that square of the next floor has stairs up.
- That both ends are inside rooms is checked every time a dungeon is grown.
- Only tested: that the ink puts the symbol on the charted square, and that the three floors' sheets
  line up.

**The players' copy gives no hint of a secret door, even in its hatching.** Secrets are dug last,
into the rock that's left over, and the players' copy is drawn from what was there before.
- Proved (`ink/drawing.stet`, `rules/work.stet`): wherever the Secrets dial is turned, even to 0,
  the players still have their map, and every stroke and label of it is the same.
- Proved (`rules/chart.stet`): their chart has only the open rooms, and no secret door, secret
  passage or key. That no secret room is among the open ones is checked every time.
- A pinned secret room needs solid rock when the rest regrows. It's proved that this never changes
  the size of the players' sheet (`rules/dungeon.stet`), and that it changes nothing on it if the
  dungeon that would have grown anyway has a place for the room (`ink/drawing.stet`).
- More often it has no place: in about two regrowths out of three with one secret room pinned, and
  nearly always with three. Then the loops, or else the rooms, are fitted round it, so the map
  differs and has plain rock there. The note beside the players' copy warns of this. If many open
  rooms are pinned too, the dungeon may gain a few rooms, or very rarely fail to grow.
- Proved (`rules/tunnel.stet`): between given rooms, a pinned secret room can rule out a corridor,
  but never changes its course. The same goes for a given room's entrance. That the fitted map gives
  nothing else away isn't proved.
- Only tested: that the screen, the printout and the saved file use that map, that the printout and
  **Show only the map** have no word of secrets, and that the room numbers have no gaps.

**Pinned rooms stay.**
- Proved (`rules/work.stet`, `rules/dungeon.stet`): Regrow, and every dial but Secrets, puts all the
  pins in the recipe, and a dungeon that grows from it has every pinned secret room.
- Proved (`rules/work.stet`): pinning or unpinning a room keeps every pin that doesn't touch it.
- Only tested: that the room itself gets pinned, that the dungeon has the pinned open rooms, and that
  pinned secret rooms stay when Secrets is turned.

No proof covers a call that panics, as a failed check does. All the rest is only tested, including
that a dungeon is found at all, that it matches the dials, and what the room key says.

## Where the brief is silent

- Size counts the open rooms. Pins outrank the Size and Secrets dials.
- A loop never gets round a lock, so a small dungeon with many locks may have fewer loops than you
  asked for. The line under each dial says what you got.
- A secret passage may get round a lock, and the room key says when it does.
- The players' copy shows which doors are locked, but not where the keys are.
- Pinning changes nothing until you regrow or turn a dial. If the pins can't be joined up, the page
  says so, and another Regrow usually works. If that happens to a secret room when Secrets is turned,
  just that room is left out.
- A pinned secret room may lie beyond the players' sheet. Yours is then larger, but only the squares
  that both copies have are lettered and numbered, so a grid reference means the same on each.
- A link or a saved dungeon holds a recipe, not a map. Changing the generator changes what it grows.

## The code

All of it is in site/src. `rules/` grows a dungeon, starting from `dungeon.stet`, and `ink/` turns a
chart of one floor into strokes. Neither has any vars or views. `desk.stet` has the page's state, and
the other files are its views.

The page uses Stet's look, icons, tabs, toasts, tooltips, shortcuts and extra/zoomable. It leaves out
extra/undo, since its history can't be saved; extra/data_table, since the room key is prose in a fixed
order; extra/tree_view, since the order of discoveries needs lines from keys to locks; extra/panes,
since the columns have to stack on a phone; and menus and dialogs, since every action has its own
button and changes can be undone.
