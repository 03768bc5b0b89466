# Three Floors Down

A dungeon for tonight's game. The page plans the order of discoveries, fits rooms and corridors onto
three stacked floors, hides the keys, and inks a hatched map with a room key.

It's written in Stet, whose pages are experimental. It has only been tried in Chromium.

    stet run --watch    # serves it, and prints the address. It needs Node 22.15 or later
    stet test           # runs the tests, some of them in Chromium
    stet prove          # proves the claims
    stet release        # writes the site to site/dist

## Using it

- **Turn the dials** for size, branching, loops, locked doors and secrets. **Regrow** (or R) rolls a
  new dungeon. Undo goes back through the last 100 changes, even after a reload or from another tab.
- **Pin** a room, on the map or in the room key, and it keeps its place, shape and name while the
  rest regrows. Its number, doors and stairs may change, and a secret room may move to make way.
- **Choose a room** to trace the way to it, or to **bring a key** there. **All three** stacks the
  floors, with a plumb line for each flight of stairs.
- **Print** your map and room key, or the players' copy. For a screen that faces the table, choose
  Players' copy and then **Show only the map**.
- **Save floor** downloads an SVG of the copy that's showing. **Copy link** shares the whole
  dungeon, secrets included. Your work is also kept in the browser. Opening a link replaces it in
  every tab, as one change that you can undo.
- **Start exploring** to run the evening from the page. Each room that the party has entered lists its
  ways out in the room key, and the players' copy becomes a map of just what they've seen.

## Moving a key

- The chosen room's entry offers each key that's elsewhere. One press brings it, from any floor, and
  it takes that room's hiding place. Her map, the room key, the order of discoveries and her printout
  follow, and the party finds it there. The players' copy doesn't change.
- **A move that would leave a key out of reach is refused,** as the brief requires. So a key can't go
  behind its own door, behind a door whose key can't be had without it, or in a secret room. A secret
  passage round the lock doesn't count, since the party may never find it.
- A room that has two keys refuses another, and no key moves while she's exploring. A refused key's
  button is off, and the entry says why. Any other move is allowed, even to a room that's numbered after
  the lock. That key's line then runs leftward in the order of discoveries, and no room is renumbered.
- The end of a branch has treasure unless the key that was first hidden there is in it. So a room keeps
  its treasure when it gains a key, and is as it was once its own key comes back.
- A move is one step of Undo, is saved, and goes in a link. Pinning and the Secrets dial keep her moves.
  Regrow and the other dials hide the keys afresh.
- A link with keys where she couldn't have put them is damaged. In a save that was edited by hand, such
  keys are all back where they were first hidden.

## Exploring

- The party starts in room 1. One press takes it along a way out of any room that it has entered.
  In such a room she can mark a key or a secret door as found, or a lock as forced.
- A locked way is refused from either end until they hold its key or she forces it. A secret way is
  refused until the door at that end is found, and taking it finds the other. It's still listed as
  secret afterward.
- Regrow, R and the dials are off meanwhile. Starting, stopping, and each move or mark is one step of
  Undo. Progress is saved, and goes in a link. A link with progress that no party could have made is
  damaged.
- **The party's map** replaces the players' copy everywhere. It has the entrance, the entered rooms,
  numbered in the order entered, and the ways taken. Any other way shows just its first square, and
  stairs have no sign until they're taken. Nothing that they haven't seen changes a stroke of it.
- A floor that they haven't reached says so, and isn't printed. Their sheet grows only to take in a
  secret that they've found.
- A window on **Show only the map** follows each move, and turns to the latest room's floor.

## The rules that it keeps

**Every key can be reached without passing its own door.**
- Proved (`rules/keys.stet`): in every dungeon, wherever she or a link has put the keys, there's a way
  from room 1 to each key's room that never steps on its door's square. A party that starts there with
  no keys, and finds no secrets, can reach every room that isn't secret.
- Proved (`rules/chart.stet`): both copies chart the entrance, each open room and corridor, and a
  locked door on each lock's square and on no other. The game master's has each lock's letter on its
  door, the key with that letter inside the key's room, and a secret door where each secret passage
  starts.
- Proved (`rules/loops.stet`): each lock is on the corridor to the room that it guards, and no loop
  joins a room that's behind it to one that isn't.
- Checked every time a dungeon is grown: the entrance leads from outside to room 1, each other open
  room is joined to an earlier one, each secret room is joined to an open one, and every corridor
  and secret passage is an unbroken line of squares between its rooms. The proofs rely on this.
- Only tested: that rooms can be crossed, that no tunnel breaks into another on its way, and that
  the ink puts doors and keys on the charted squares. The tests walk generated maps a square at a
  time, and read their strokes back.

**Moving a key moves that key, and changes no room, way or door.**
- Proved (`rules/keys.stet`, `rules/key_move.stet`, `rules/work.stet`): unless she's exploring, a move
  is allowed just when it leaves every key in an open room, no room with more than two, and every open
  room within the party's reach. While she's exploring no key moves, and a refused move changes nothing.
- Proved (`rules/work.stet`, `rules/dungeon.stet`): after a move, her work grows a dungeon that has that
  key in that room, and the others where they were. Putting keys in other rooms keeps every room, way
  and locked door, and each lock has one room for its key.
- Proved (`ink/drawing.stet`): where she has put the keys changes no stroke or label of the players' copy.
- Proved (`rules/work.stet`): pinning and Secrets keep her moves in the recipe, and Regrow and the other
  dials drop them. A link that names rooms for its keys opens only if it grows with them there.
- Only tested: the reason that's given for a refusal, the treasure, and that the buttons, the room key,
  the order of discoveries and the printout agree with her chart. So is that each key is drawn once,
  inside its walls, and clear of the number, the stairs and any other key.

**Stairs occupy the same square on both floors.**
- Proved (`rules/stairs.stet`): on both copies, every flight is charted, and a square has stairs
  down just when that square of the next floor has stairs up.
- That both ends are inside rooms is checked every time a dungeon is grown.
- Only tested: that the ink puts the symbol on the charted square, and that the three floors' sheets
  line up.

**The players' copy gives no hint of a secret door, even in its hatching.** Secrets are dug last,
into the rock that's left over, and the players' copy is drawn from what was there before.
- Proved (`ink/drawing.stet`, `rules/work.stet`): neither the Secrets dial nor any pinned secret room
  changes one stroke or label of the players' copy, or whether there is one.
- Proved (`rules/chart.stet`): their chart has only the open rooms, and no secret door, secret
  passage or key. That no secret room is among the open ones is checked every time.
- Only tested: that the screen, the printout and the saved file use that map, that the printout, the
  file and **Show only the map** have no word of a secret, a pin or a move, and that the room numbers
  have no gaps.

**A pinned room is never lost without her being told.** A pinned open room never moves, and a pinned
secret room gives way, as the next section says.
- Proved (`rules/work.stet`): Regrow and every dial keep all the pins. Unless she's exploring, they put
  the secret ones in the recipe, and all but the Secrets dial put the open ones in too.
- Proved (`rules/work.stet`): given a dungeon's rooms, the list of those left out has every pin that
  isn't among them. That her screen shows the list for her dungeon is only tested.
- Proved (`rules/work.stet`): pinning or unpinning a room keeps every other room's pin, unless both
  rooms are open and they touch.
- Proved (`rules/room.stet`, `rules/dungeon.stet`): moving a room keeps its floor, shape, size and
  name. Once a place has been found for a pinned secret room, the dungeon has it there.
- Checked every time a dungeon is grown: every secret room has a passage that can be walked.
- Only tested: that the room itself gets pinned, that pinned open rooms stay, and that a moved room
  keeps its furniture and treasure. Finding a secret room's place is tested against a plain model.

**The party never passes a lock without its key unless she forces it, and can always go on.**
- Proved (`rules/party.stet`): the way in to a locked room is refused from either end until they have
  its key or it's forced. Whatever a save or a link says, they've been through no lock that they
  couldn't open, and have each key from a room that they've entered.
- Proved (`rules/party.stet`): whatever they've done, while there's an open room that they haven't
  entered, either they can walk into such a room by an open way, or there's a key that they can pick up.
  No deed undoes another, so they can enter every open room without forcing a lock or finding a secret.
- Proved (`rules/work.stet`): while she's exploring, Regrow and the dials change nothing, and pinning
  a room changes neither the recipe nor the progress. A link opens only if its progress can be played
  through again, deed for deed.
- Only tested: that the room key lists every way out, and that its buttons do what they say.

**Nothing that the party hasn't seen changes their map,** apart from the size of the sheet.
- Proved (`rules/party_chart.stet`): their chart has just the entered rooms, under their numbers, and
  no keys. Each corridor or passage on it has been taken. Each door or unfinished way is a way out of
  an entered room, and a found one if it's secret. Its stairs are in entered rooms, and say where they
  lead only once taken.
- Only tested: that the chart is the same, even in its order, in a dungeon whose unseen rooms,
  corridors, loops and secrets differ. The ink is given nothing but the chart.
- Only tested: that all they've seen is on it, with the right kind of door, how the sheet grows, and
  that the screen, the printout and the saved file use that map.

No proof covers a call that panics, as a failed check does. All the rest is only tested, including
that a dungeon is found at all, that it matches the dials, and what the room key says.

## Where a pinned secret room goes

- It stays where she pinned it, if there's solid rock there and a passage can reach it. Otherwise it
  moves to the nearest place on its floor where both are so, and goes back when its own is free.
- **Distance is squares across plus squares down, from where she pinned it. A tie goes to the
  northernmost place, and then to the westernmost.**
- Rooms that can stay are dug first, with their passages. The rest move in the order that she pinned
  them. If two were pinned in one place, the earlier stays.
- Its entry in the room key says that it has moved, on her screen but not on paper. Its furniture
  goes with it, though as in any room, a piece isn't drawn in the doorway.
- If she unpins a moved room and pins it again, it's pinned where it is now.
- A floor is 68 squares by 52, so the room may lie beyond the players' sheet. Hers is then larger,
  but only the squares that both copies have are lettered and numbered, so a grid reference means the
  same on each.
- If its floor has no place for it, it's left out until it fits. The count of pins says so, and that
  floor's room key names it.

## Where the brief is silent

- Size counts the open rooms. Pins outrank the Size and Secrets dials.
- A loop never gets round a lock, so a small dungeon with many locks may have fewer loops than you
  asked for. The line under each dial says what you got.
- A secret passage may get round a lock, and the room key says when it does.
- The players' copy shows which doors are locked, but not where the keys are.
- Pinning changes nothing until you regrow or turn a dial. If the pinned open rooms are hard to join
  up, the dungeon gains a few rooms, and the Size dial says so. If they can't be, the page says so,
  and another Regrow usually works.
- Whether a way's first square has a door is something that the party can see, though the generator
  decides it partly by the corridor's length.
- A press that would change nothing, such as taking the same way into the latest room again, isn't a
  step of Undo. A save that was edited by hand counts for as much of it as a party could have done.
- Her own window turns to the latest room's floor too, unless it's on All three. Her printout and her
  saved floors have the party's rooms ringed. Their legend has a secret door only once one is found.
- On both maps, the latest room's number is pale, on a solid orange disc.
- A stair's sign keeps off the walls, even if it has to go outside a cramped room. A key lies inside
  its room, clear of the number and of any other key, and keeps away from a secret door's S if it can.
  In the order of discoveries, no key or lock touches another, or has a line under it.
- On paper, notes are at least 9 point and grid references at least 7, and every map gives its scale.
  That's for A4 or Letter at full size. On the very largest sheets, the references take turns between
  opposite edges.
- A link or a saved dungeon holds a recipe, not a map. Changing the generator changes what it grows.

## The code

All of it is in site/src. `rules/` grows a dungeon, starting from `dungeon.stet`, and explores it, in
`party.stet`. `ink/` turns a chart of one floor into strokes. Neither has any vars or views.
`desk.stet` has the page's state, and the other files are its views.

The page uses Stet's look, icons, tabs, toasts, tooltips, shortcuts and extra/zoomable. It leaves out
extra/undo, since its history can't be saved; extra/data_table, since the room key is prose in a fixed
order; extra/tree_view, since the order of discoveries needs lines from keys to locks; extra/panes,
since the columns have to stack on a phone; and menus and dialogs, since every action has its own
button and changes can be undone.
