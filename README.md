# Three Floors Down

This web page makes a dungeon for tonight's game. You, the game master, set five dials. It plans the
order of discoveries, fits rooms and corridors onto three stacked floors, and hides the keys. Then it
prints a hatched map and room key for you, and a copy without the secrets for your players. You can
also run the evening from it, with a second screen that shows just what the party has seen.

It's written in Stet, whose pages are experimental, and it has only been tried in Chromium.

## Get tonight's dungeon onto paper

You need Stet, and Node 22.15 or later. Run this in the project's folder:

    stet run

1. Open the address that it prints, which is normally http://127.0.0.1:8080. On your first visit,
   you'll see The Crooked Catacombs of Baron Hob, with the dials, the map and the room key.
2. Set **Size** to 12 and **Locked doors** to 2. The lines under them say "12 rooms on three floors"
   and "2 keys to find". The Cellars now have rooms 1 to 4, with key A in 4, the Record Room. A
   secret passage leads to 13, the Forgotten Treasury.
3. Press **Print map and room key**. You get four pages: a cover with the order of discoveries, and
   then each floor with its room key.
4. Press **Print players' copy**. You get three pages, one for each floor, and their Cellars have no
   key A and no room 13. Press **Game master** to see your own map again.

For a different dungeon, press **Regrow** before you print.

## Take care

- **A new window opens on your own map,** secrets and all, even while you're exploring. Put it on Show
  only the map before the table can see it.
- **Leaving any dial but Secrets at a new value hides the keys afresh,** as Regrow does. Turning it
  back later doesn't restore the keys that you moved, but Undo does.
- **Pins keep rooms, but not the ways between them or where the prize is,** even if every room is pinned.

## How far you can rely on it

Each rule in the next section is kept in one of three ways.

- **Proved** means that `stet prove` shows it for every dungeon, in the file that's named. Above all,
  it's proved that every key can be reached, that the stairs line up, and that no secret changes the
  players' copy. A proof says nothing about a step that stops with an error.
- **Checked** means that it's checked every time a dungeon is grown. A dungeon that fails stops with an
  error, and is never shown. The checks are mainly that its rooms, tunnels and stairs really join up.
- **Everything else is only tested,** on examples and generated cases. That includes all that you see:
  that a map is inked as it's charted, that the screen, the printout and a saved file use the right
  map, and what the buttons, the room key and the order of discoveries do and say. It also includes
  that a dungeon is found at all, and that it matches the dials.

An *open* room is one that isn't secret. A *chart* is the list of what one floor's map has to show.
Your *work* is the dials, the roll of the dice, your pins, the keys that you've moved and the party's
progress.

## The rules

### The dungeon

**Regrow**, or the R key, rolls a new dungeon with the same dials. Size counts the open rooms. A small
dungeon with many locks may have fewer loops than you asked for, so the line under each dial says what
you got. A secret passage may get round a lock, and the room key says when it does.

*The way in* is all that's straight out from the entrance's mouth, with the line of squares on either
side, as far as the floor's edge.

- Checked: the entrance leads from outside to room 1, through no other open room, and no secret room or
  passage lies on the way in.
- Checked: every other room is joined to an earlier open one, and every corridor and secret passage is
  an unbroken line of squares between its rooms. The proofs rely on this.
- Checked: both ends of each flight of stairs are inside rooms.
- Proved (`rules/stairs.stet`): your chart and the players' both have every flight, and a square has
  stairs down just when that square of the next floor has stairs up.
- Proved (`rules/loops.stet`): each lock is on the corridor to the room that it guards, and no loop gets
  round it.
- Proved (`rules/chart.stet`): both charts have the entrance, each open room and corridor, and just the
  doors that are locked marked as locked. Yours also has each lock's letter on its door, its key in the
  right room, and a secret door where each secret passage starts.
- It's only tested that rooms can be crossed, and that no tunnel breaks into another on its way.

### Turning a dial

The map follows a dial as you drag it, in every window, but only the value that you let go at counts.
On a touch screen, a swipe up or down that starts on a dial only scrolls. A tap or a sideways drag
turns it, unless the touch is cut short, as by a call. A drag is also dropped if exploring starts.

- Proved (`rules/work.stet`): letting go at the value that the dial had leaves your work just as it was.
  Any other value sets that dial, unless you're exploring, and leaves the other dials alone.
- Where a drag begins and ends, and that a swipe isn't one, are only tested.

### Undo

Undo goes back through your last 100 steps, even after a reload or from another window. Each of these
is one step:

- A Regrow is one, and R regrows just once however long it's held.
- A drag is one, and two drags never share a step. It comes after any change that was made meanwhile.
- Pinning or unpinning, moving a key and opening a link are one each.
- Starting or stopping exploring, and each of the party's moves or marks, are one each. So an evening's
  moves count toward the 100, and a long evening can push earlier dungeons out.

Whatever changes nothing isn't a step, and leaves Undo and Redo as they were. That goes for a drag
away and back, or for taking the same way into the latest room again.

### Pins

Pin a room, on the map or in the room key, and it keeps its place, shape and name while the rest
regrows. Its number, doors and stairs may change. Pinning changes nothing until you regrow or turn a
dial, and pins outrank the Size and Secrets dials.

A pinned open room never moves. If those rooms are hard to join up, the dungeon gains a few rooms, and
the Size dial says so. If they can't be joined up, the page says so, and another Regrow usually works.

- Proved (`rules/work.stet`): Regrow and the dials drop no pin, and hand the pins to the generator. The
  Secrets dial hands over just the secret ones, since it regrows no open room.
- Proved (`rules/work.stet`): pinning or unpinning a room keeps every other pin, unless both rooms are
  open and they touch. Any pinned room that the dungeon lacks is on the list of those left out, so none
  is lost unnoticed.
- It's only tested that the room you press gets pinned, that pinned open rooms stay, and that a pin is
  never taken for another room's.

### Where a pinned secret room goes

A pinned secret room stays where you pinned it, if there's solid rock there, off the way in, and a
passage can reach it. Otherwise it moves to the nearest such place on its floor, and goes back when its
own is free. Distance is squares across plus squares down, from where you pinned it. A tie goes to the
northernmost place, and then to the westernmost.

Rooms that can stay are dug first, with their passages. The rest move in the order that you pinned
them. If two were pinned in one place, the earlier stays.

A moved room's entry in the room key says so, on screen but not on paper. Its furniture and treasure go
with it. If you unpin it and pin it again, it's pinned where it is now.

If its floor has no place for it, it's left out until it fits. The count of pins says so, and that
floor's room key names it. A left-out room has no pin button, so only **Unpin all** releases it.

- Proved (`rules/room.stet`, `rules/dungeon.stet`): a room that moves keeps its floor, shape, size and
  name. Once a place has been found for it, the dungeon has it there.
- Which place is found is only tested, against a slow model.

### Keys

Choose a room, and its entry offers each key that's elsewhere. One press brings the key from any floor,
and it takes that room's hiding place. Your map, the room key, the order of discoveries and your
printout follow, and the party finds it there.

A move that would leave a key out of reach is refused. So a key can't go behind its own door, behind a
door whose key can't be had without it, or in a secret room. A secret passage round the lock doesn't
count, since the party may never find it. A room that has two keys refuses another. A refused key's
button is off, and the entry says why.

No key can be brought while a drag has changed the map, that is, while a dial is held at a new value in
any window. The button then does nothing.

Any other move is allowed, even to a room that's numbered after the lock. That key's line then runs
leftward in the order of discoveries, and no room is renumbered.

The end of a branch has treasure unless the key that was first hidden there is in it. So a room keeps
its treasure when it gains a key, and is as it was once its own key comes back.

- Proved (`rules/keys.stet`): wherever you or a link have put the keys, there's a way from room 1 to each
  key's room that never steps on its door's square. A party that starts with no keys, and finds no
  secrets, can reach every open room.
- Proved (`rules/key_move.stet`): a room can take a key just when that leaves every key in an open room,
  no room with more than two, and every open room within the party's reach.
- Proved (`rules/work.stet`): a move that's allowed puts that key in that room, and leaves the others
  where they were. A refused move changes nothing.
- Proved (`rules/work.stet`): pinning and the Secrets dial keep your moves, and Regrow or a new value
  on another dial drops them, as [Take care](#take-care) warns.
- It's only tested that the page refuses a move for no other reason, and that a move leaves the secret
  rooms and passages as they were.

### The players' copy

The players' copy gives no hint of a secret door, even in its hatching. Secrets are dug last, into the
rock that's left over, and their copy is drawn from what was there before. It shows which doors are
locked, but not where the keys are.

- Proved (`ink/drawing.stet`, `rules/work.stet`): the Secrets dial, pinned secret rooms and moved keys
  change no stroke or label of the players' copy, nor whether there is one.
- Proved (`rules/chart.stet`): their chart has only the open rooms, and no secret door, secret passage
  or key.
- Checked: no secret room is counted among the open ones.
- It's only tested that their printout, their saved file and the table's window have no word of a secret,
  a pin or a move, and that their room numbers have no gaps.

### Exploring

Press **Start exploring** to run the evening from the page. The party starts in room 1. Each room that
they've entered lists its ways out in the room key, and one press takes them along any of those. In such
a room you can also mark a key or a secret door as found, or a lock as forced.

A secret way is refused until the door at that end is found, and taking it finds the other. It's still
listed as secret afterward. Your window turns to the latest room's floor, though on All three just its
room key does. Your maps have the party's rooms ringed, on paper and in saved floors too.

- Proved (`rules/work.stet`): while you're exploring, Regrow and the dials change nothing, no key moves,
  and pinning changes neither the dungeon nor the party's progress. The page turns off Regrow, R and
  the dials meanwhile, which is only tested.
- Proved (`rules/party.stet`): a locked way is refused from either end until they have its key or it's
  forced. Whatever a save or a link says, they have the key to each lock that they've passed, or it was
  forced, and each of their keys is from a room that they've entered.
- Proved (`rules/party.stet`): until they've entered every open room, there's always a new one that they
  can walk into, or a key that they can pick up. Nothing that they do undoes their progress, so they
  need never force a lock or find a secret.

### The party's map

While you're exploring, the party's map replaces the players' copy everywhere. It has the entrance, the
entered rooms, numbered in the order entered, and the ways taken. Any other way shows just its first
square. Whether that has a door is something that they can see, though the generator decides it partly
by the corridor's length.

A floor that they haven't reached says so, and isn't printed. Their legend has a secret door only once
one is found, and their sheet grows only to take in a secret that they've found.

- Proved (`rules/party_chart.stet`): their charts have just the rooms that they've entered, under their
  numbers, and no keys. Each corridor or passage there has been taken. Each door, unfinished way or
  flight of stairs is a way out of an entered room. A secret door shows only if it counts as found, and
  stairs say where they lead only once taken.
- Nothing that they haven't seen changes a stroke of their map, apart from the size of the sheet. That's
  only tested, by comparing their charts of dungeons that differ in all that they haven't seen.
- It's also only tested which secret doors count as found, that nothing is charted on the wrong floor,
  that every way they've seen is there with the right kind of door, and how the sheet grows.

### The table's window

For a screen that faces the table, open the page in another window, choose **Players' copy**, and press
**Show only the map**. That window has no dials or notes, and ignores the keys for Regrow, Undo and
Redo. It follows each of the party's moves, and turns to the latest room's floor.

When exploring ends, by whatever means, such a window that had the party's map shows and prints no map,
and says that exploring has stopped. That lasts through a reload and your later changes, until you're
exploring again or you press **Show the whole players' copy** in that window. **Bring back the dials**
ends it too, and shows that copy. A window that never had the party's map keeps the whole copy.

- Proved (`rules/showing.stet`): the map that's chosen for the table is never yours. It's the party's
  while you're exploring, and there's none afterward if the window remembers having had the party's.
- That it remembers until a press in that window is only tested, by watching it through each way that
  exploring can end.

### Saves and links

Your work is kept in the browser, and is the same in every window. **Copy link** shares all of it,
secrets included, and opening a link replaces your work in every window. Older links, which have
`?dungeon=` in place of `#dungeon=`, still open.

A link or a save holds a recipe and not a map, so changing the generator changes what it grows. A link
is refused as damaged if you couldn't have put its keys there, or if no party could have made its
progress, as when a way that they found is no longer there. A save like that, perhaps edited by hand,
still opens. Such keys are all back where they were first hidden, and it keeps as much of the progress
as a party could have made.

- Proved (`rules/work.stet`): a link opens only if its keys can go where it says, and the party's moves
  can all be played again.
- It's only tested that a reload or a good link brings back all your work.

### How the maps are drawn and printed

Choosing a room traces the way to it. **All three** stacks the floors, with a plumb line for each flight
of stairs. **Save floor** downloads an SVG of the copy that's showing.

A floor is 68 squares by 52, so a secret room may lie beyond the players' sheet. Yours is then larger,
but only the squares that both copies have are lettered and numbered, so a grid reference means the same
on each.

On your map and the party's, the latest room's number is pale, on a solid orange disc. No furniture is
drawn in a doorway. A stair's sign keeps off the walls, even if it has to go outside a cramped room. A
key lies inside its room, clear of the number and of any other key, and keeps away from a secret door's
S if it can. In the order of discoveries, no key or lock touches another, or has a line under it.

On A4 or Letter paper at full size, notes are at least 9 point and grid references at least 7, and every
map gives its scale. On the very largest sheets, the references take turns between opposite edges.

- Proved (`ink/key_place.stet`): each of a floor's keys is given a square inside the right room. How it
  lies there is only tested.

## The code

    stet run --watch    # serves the page, and takes each edit while it's open
    stet test           # runs the tests, some of them in Chromium
    stet prove          # proves the claims
    stet release        # writes the site to site/dist

All of the code is in site/src, in four layers. The first two have no vars or views.

- `rules/` grows a dungeon, starting from `dungeon.stet`, and explores it, in `party.stet`. `work.stet`
  has the changes that you can make, `chart.stet` and `party_chart.stet` say what's on each map, and
  `showing.stet` says which map a window shows.
- `ink/` turns a chart into strokes, starting from `drawing.stet`.
- `state/` has the page's state. `saved.stet` has the saved work and Undo, and `dragging.stet` has the
  drag. `desk.stet` has the dungeon that's on screen, and makes the changes to it. `this_window.stet`
  knows who the window faces, `maps.stet` has its maps, and `choice.stet` has its chosen floor and room.
- The other files are the views, starting from `app.stet`. They read `desk.work`, which follows a drag,
  while every change starts from `saved.work`, which doesn't.

A module's tests are beside it. The page tests are filed by subject, such as `undo.tests` or
`table_window.tests`, and what they share is in `helpers.tests`. Each spec function, check and slow
model is kept apart from the code that it checks, so that one slip can't change both.

The page uses Stet's look, icons, tabs, toasts, tooltips, shortcuts and extra/zoomable. It leaves out
extra/undo, since its history can't be saved; extra/data_table, since the room key is prose in a fixed
order; extra/tree_view, since the order of discoveries needs lines from keys to locks; extra/panes,
since the columns have to stack on a phone; and menus and dialogs, since every action has its own
button and changes can be undone.
