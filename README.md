# Three Floors Down

A dungeon for tonight's game. The page plans the order of discoveries, fits rooms and corridors onto
three stacked floors, hides the keys, and inks a hatched map with a room key.

It's written in Stet, whose pages are experimental. It has only been tried in Chromium.

    stet run --watch    # serves it, and prints the address. It needs Node 22.15 or later
    stet test           # runs the tests, some of them in Chromium
    stet prove          # proves the claims
    stet release        # writes the site to site/dist

## Using it

- **Turn the dials** for size, branching, loops, locked doors and secrets. **Regrow** (or R) rolls a
  new dungeon, just once however long R is held. Undo goes back through the last 100 changes, even after
  a reload or from another tab. An evening's moves count toward those 100.
- The map follows a dial as it's dragged, and only the value that it's let go at counts. If that's the
  value that it had, everything is as it was: the dungeon, her key moves, Undo and Redo. Any other drag
  is one step of Undo, which comes after any change that was made meanwhile.
- On a touch screen, a swipe up or down that starts on a dial only scrolls. A tap or a sideways drag
  turns it, unless the touch is cut short, as by a call.
- **Pin** a room, on the map or in the room key, and it keeps its place, shape and name while the
  rest regrows. Its number, doors and stairs may change, and a secret room may move to make way.
- **Choose a room** to trace the way to it, or to **bring a key** there. **All three** stacks the
  floors, with a plumb line for each flight of stairs.
- **Print** your map and room key, or the players' copy. For a screen that faces the table, choose
  Players' copy and then **Show only the map**.
- **Save floor** downloads an SVG of the copy that's showing. **Copy link** shares the whole
  dungeon, secrets included. Your work is also kept in the browser. Opening a link replaces it in
  every tab, as one change that you can undo.
- **Start exploring** to run the evening from the page. Each room that the party has entered lists its
  ways out in the room key, and the players' copy becomes a map of just what they've seen.

## Take care

- **A new window opens on your own map,** secrets and all, even while you're exploring. Put it on Show
  only the map before the table can see it.
- **A dial other than Secrets that's left at a new value hides the keys afresh,** and turning it back
  later doesn't restore your moves. Undo does.
- **Pins keep rooms, but not the ways between them or where the prize is,** even if every room is pinned.

## Moving a key

- The chosen room's entry offers each key that's elsewhere. One press brings it, from any floor, and
  it takes that room's hiding place. Her map, the room key, the order of discoveries and her printout
  follow, and the party finds it there. The players' copy doesn't change.
- **A move that would leave a key out of reach is refused,** as the brief requires. So a key can't go
  behind its own door, behind a door whose key can't be had without it, or in a secret room. A secret
  passage round the lock doesn't count, since the party may never find it.
- A room that has two keys refuses another, and no key moves while she's exploring. A refused key's
  button is off, and the entry says why. Any other move is allowed, even to a room that's numbered after
  the lock. That key's line then runs leftward in the order of discoveries, and no room is renumbered.
- No key can be brought while a drag has changed the map, in any window.
- The end of a branch has treasure unless the key that was first hidden there is in it. So a room keeps
  its treasure when it gains a key, and is as it was once its own key comes back.
- A move is one step of Undo, is saved, and goes in a link. Pinning and the Secrets dial keep her moves.
  Regrow hides the keys afresh, and so does any other dial that's left at a new value.
- A link with keys where she couldn't have put them is damaged. In a save that was edited by hand, such
  keys are all back where they were first hidden.

## Exploring

- The party starts in room 1. One press takes it along a way out of any room that it has entered.
  In such a room she can mark a key or a secret door as found, or a lock as forced.
- A locked way is refused from either end until they hold its key or she forces it. A secret way is
  refused until the door at that end is found, and taking it finds the other. It's still listed as
  secret afterward.
- Regrow, R and the dials are off meanwhile. Starting, stopping, and each move or mark is one step of
  Undo. Progress is saved, and goes in a link. A link with progress that no party could have made is
  damaged.
- **The party's map** replaces the players' copy everywhere. It has the entrance, the entered rooms,
  numbered in the order entered, and the ways taken. Any other way shows just its first square, and
  stairs have no sign until they're taken. Nothing that they haven't seen changes a stroke of it.
- A floor that they haven't reached says so, and isn't printed. Their sheet grows only to take in a
  secret that they've found.
- A window on **Show only the map** follows each move, and turns to the latest room's floor.
- When exploring ends, by whatever means, such a window that had the party's map shows and prints no
  map, and says that exploring has stopped. That lasts through a reload and her later changes, until
  she's exploring again or presses **Show the whole players' copy** in that window. **Bring back the
  dials** ends it too, and shows that copy. A window that never had the party's map keeps the whole copy.

## The rules that it keeps

An *open* room is one that isn't secret. A *chart* is the list of what one floor's map has to show.

The proofs are about the dungeon, her saved work and the charts, and don't cover a step that panics, as
a failed check does. **What she sees is only tested:** that a map is inked as it's charted, that the
screen, the printout and the saved file use the right map, and what the buttons, the room key and the
order of discoveries do and say. So is anything else that isn't called proved or checked below, such as
that a dungeon is found at all, that it matches the dials, and that a reload or a good link brings back
all her work.

**Every key can be reached without passing its own door.**
- Proved (`rules/keys.stet`): wherever she or a link has put the keys, there's a way from room 1 to each
  key's room that never steps on its door's square. A party that starts with no keys, and finds no
  secrets, can reach every open room.
- Proved (`rules/chart.stet`): her chart and the players' both have the entrance, each open room and
  corridor, and just the doors that are locked marked as locked. Hers also has each lock's letter on its
  door, its key inside the right room, and a secret door where each secret passage starts.
- Proved (`rules/loops.stet`): each lock is on the corridor to the room that it guards, and no loop gets
  round it.
- Checked every time a dungeon is grown: the entrance leads from outside to room 1, every other room is
  joined to an earlier open one, and every corridor and secret passage is an unbroken line of squares
  between its rooms. The proofs rely on this.
- Only tested: that rooms can be crossed, and that no tunnel breaks into another on its way.

**Moving a key moves that key, and changes no room, way or door.**
- Proved (`rules/key_move.stet`): a room can take a key just when that leaves every key in an open room,
  no room with more than two, and every open room within the party's reach.
- Proved (`rules/work.stet`): a move that's allowed puts that key in that room, and leaves the others
  where they were. A refused move changes nothing, and no key moves while she's exploring.
- Proved (`ink/drawing.stet`): no move changes a stroke or label of the players' copy.
- Proved (`rules/work.stet`): pinning and the Secrets dial keep her moves, and Regrow or a new value
  on another dial drops them. A link opens only if its keys can go where it says.
- Only tested: that the page refuses a move for no other reason, and that a move leaves the secret rooms
  and passages as they were.

**The way in from outside is clear on every map.**
- Checked every time a dungeon is grown: the entrance runs through no open room, and no secret room or
  passage is straight out from its mouth, or in the line of squares on either side.

**Stairs occupy the same square on both floors.**
- Proved (`rules/stairs.stet`): her chart and the players' both have every flight, and a square has
  stairs down just when that square of the next floor has stairs up.
- Checked every time a dungeon is grown: both ends are inside rooms.

**The players' copy gives no hint of a secret door, even in its hatching.** Secrets are dug last,
into the rock that's left over, and the players' copy is drawn from what was there before.
- Proved (`ink/drawing.stet`, `rules/work.stet`): neither the Secrets dial nor any pinned secret room
  changes one stroke or label of the players' copy, or whether there is one.
- Proved (`rules/chart.stet`): their chart has only the open rooms, and no secret door, secret
  passage or key.
- Checked every time a dungeon is grown: no secret room is counted among the open ones.
- Only tested: that their printout, their saved file and **Show only the map** have no word of a secret,
  a pin or a move, and that their room numbers have no gaps.

**A pinned room is never lost without her being told.** A pinned open room never moves, and a pinned
secret room gives way, as the next section says.
- Proved (`rules/work.stet`): Regrow and the dials drop no pin, and hand the pins to the generator. The
  Secrets dial hands over just the secret ones, since it regrows no open room.
- Proved (`rules/work.stet`): any pinned room that the dungeon lacks is on the list of those left out.
  Pinning or unpinning a room keeps every other pin, unless both rooms are open and they touch.
- Proved (`rules/room.stet`, `rules/dungeon.stet`): a secret room that moves keeps its floor, shape, size
  and name. Once a place has been found for it, the dungeon has it there.
- Only tested: that the room she presses gets pinned, that pinned open rooms stay, that a pin is never
  taken for another room's, where a secret room moves to, and that it keeps its furniture and treasure.

**The party never passes a lock without its key unless she forces it, and can always go on.**
- Proved (`rules/party.stet`): a locked way is refused from either end until they have its key or it's
  forced. Whatever a save or a link says, they have the key to each lock that they've passed, or it was
  forced, and each of their keys is from a room that they've entered.
- Proved (`rules/party.stet`): until they've entered every open room, there's always a new one that they
  can walk into, or a key that they can pick up. Nothing that they do undoes their progress, so they
  need never force a lock or find a secret.
- Proved (`rules/work.stet`): while she's exploring, Regrow and the dials change nothing, and pinning
  changes neither the dungeon nor their progress. A link opens only if its moves can all be played again.

**Nothing that the party hasn't seen changes their map,** apart from the size of the sheet. That's only
tested as a whole, by comparing their charts of dungeons that differ in all that they haven't seen.
- Proved (`rules/party_chart.stet`): their charts have just the rooms that they've entered, under their
  numbers, and no keys. Each corridor or passage there has been taken. Each door, unfinished way or
  flight of stairs is a way out of an entered room. A secret door shows only if it counts as found, and
  stairs say where they lead only once taken.
- Only tested: which secret doors count as found, that nothing is charted on the wrong floor, that every
  way they've seen is there with the right kind of door, and how the sheet grows.

**Once a window on Show only the map has had the party's map, only a press in that window makes it show
the whole players' copy.** That's only tested, by watching it through each way that exploring can end.

**One drag or one press of R is at most one step of Undo, and two drags never share one.**
- Proved (`rules/work.stet`): a drag to the value that the dial already has leaves her work just as it
  was. Any other sets the dial to that value, unless she's exploring, and none drops a pin.
- Only tested: where a drag begins and ends, that a swipe isn't one, that a held R regrows once, and the
  steps of Undo and Redo that they leave.

## Where a pinned secret room goes

- **The way in is taken ground:** all that's straight out from the entrance's mouth, and the line of
  squares on either side, to the floor's edge. No secret room or passage lies there.
- It stays where she pinned it, if there's solid rock there and a passage can reach it. Otherwise it
  moves to the nearest place on its floor where both are so, and goes back when its own is free.
- **Distance is squares across plus squares down, from where she pinned it. A tie goes to the
  northernmost place, and then to the westernmost.**
- Rooms that can stay are dug first, with their passages. The rest move in the order that she pinned
  them. If two were pinned in one place, the earlier stays.
- Its entry in the room key says that it has moved, on her screen but not on paper. Its furniture
  goes with it, though as in any room, a piece isn't drawn in the doorway.
- If she unpins a moved room and pins it again, it's pinned where it is now.
- A floor is 68 squares by 52, so the room may lie beyond the players' sheet. Hers is then larger,
  but only the squares that both copies have are lettered and numbered, so a grid reference means the
  same on each.
- If its floor has no place for it, it's left out until it fits. The count of pins says so, and that
  floor's room key names it. It has no pin button meanwhile, so only Unpin all releases it.

## Where the brief is silent

- Size counts the open rooms. Pins outrank the Size and Secrets dials.
- A loop never gets round a lock, so a small dungeon with many locks may have fewer loops than you
  asked for. The line under each dial says what you got.
- A secret passage may get round a lock, and the room key says when it does.
- The players' copy shows which doors are locked, but not where the keys are.
- Pinning changes nothing until you regrow or turn a dial. If the pinned open rooms are hard to join
  up, the dungeon gains a few rooms, and the Size dial says so. If they can't be, the page says so,
  and another Regrow usually works.
- Whether a way's first square has a door is something that the party can see, though the generator
  decides it partly by the corridor's length.
- A press that would change nothing, such as taking the same way into the latest room again, isn't a
  step of Undo. A save that was edited by hand counts for as much of it as a party could have done.
- Her own window turns to the latest room's floor too, unless it's on All three. Her printout and her
  saved floors have the party's rooms ringed. Their legend has a secret door only once one is found.
- On both maps, the latest room's number is pale, on a solid orange disc.
- A stair's sign keeps off the walls, even if it has to go outside a cramped room. A key lies inside
  its room, clear of the number and of any other key, and keeps away from a secret door's S if it can.
  In the order of discoveries, no key or lock touches another, or has a line under it.
- On paper, notes are at least 9 point and grid references at least 7, and every map gives its scale.
  That's for A4 or Letter at full size. On the very largest sheets, the references take turns between
  opposite edges.
- A link or a saved dungeon holds a recipe, not a map. Changing the generator changes what it grows.
  A link is then damaged if its party found a way that's no longer there, and a save keeps what it can.

## The code

All of it is in site/src. `rules/` grows a dungeon, starting from `dungeon.stet`, and explores it, in
`party.stet`. `ink/` turns a chart of one floor into strokes. Neither has any vars or views.
`desk.stet` has the page's state, and the other files are its views.

The page uses Stet's look, icons, tabs, toasts, tooltips, shortcuts and extra/zoomable. It leaves out
extra/undo, since its history can't be saved; extra/data_table, since the room key is prose in a fixed
order; extra/tree_view, since the order of discoveries needs lines from keys to locks; extra/panes,
since the columns have to stack on a phone; and menus and dialogs, since every action has its own
button and changes can be undone.
