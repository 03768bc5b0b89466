# Reviews

## 2027-01-08, at ae359c3

One small bug, in Undo. I found no way to break the rules on keys, stairs or secrets.

**Tried in Chromium,** with real mouse and key presses on the built site: moving keys, pinning, dragging
dials, double presses, Undo and Redo; good, repeated and damaged links, and Back; two windows, a frozen
one and full storage; a whole evening at Size 42 with a window facing the table; saved floors; and both
printouts as A4 and Letter PDFs.

**Tried on the rules alone,** built natively: 10,000 random sessions of 12 changes, with pins, key moves
and a random party. None panicked, lost a pin, failed to grow, broke one tunnel into another or made a
link that wouldn't open. In 10,000 six-lock dungeons with their keys moved, no key lay across a wall, the
stairs or another key.

### Bugs

**1. After a dial is dragged away and back, Undo skips a dungeon.**
- Input: on the opening dungeon, pin room 5. With the mouse, drag Size to 26 and back to 24, and let go.
  The rooms regrow round the pin: room 2 is now the Armory, and 25 the Miser's Hoard. Then drag Size to
  30, let go, and press Undo.
- Right answer: the dungeon with the Armory as room 2. It's what she had before her last change, and
  README.md says that Undo goes back through her changes. That's what happens if she lets go at 26 too.
- What it did: it went back two drags, to the opening dungeon, with the Hall of Banners as 2 and the
  Priest Hole as 25. Redo went to Size 30, so neither button reaches the dungeon in between, even if she
  has printed it. Turning Size to 24 does grow it again.

### For the owner to decide

Each of these agrees with README.md or a ticket, but could hurt her.

1. **Stop exploring shows the table the whole dungeon.** With a second window on Show only the map, one
   press puts every open room there at once, with no warning. The button is just above Print, and Undo
   can't take back what the players have seen. Should that window keep their map, or go blank?
2. **Holding R down can lose her dungeon for good.** Each repeat of the key is a Regrow, and Undo keeps
   100. I brought key A to 2 and held R for 101 repeats, about ten seconds, and that dungeon was gone from
   the history. Exploring uses the same 100 steps, and one evening at Size 42 took 77 with no going back.
   So playing a friend's link could push out her own dungeon too.
3. **Trying another dial drops her key moves without a word.** Bring key A to 2, and drag Loops to 5 and
   back to 4. The map is the same, but key A is in 4 again, and no longer where her printout has it. Undo
   brings it back, if she notices.
4. **Pinning every room doesn't keep the dungeon.** Open `#dungeon=eyJyZWNpcGUiOnsib3BlbiI6eyJzZWVkIjoyfX19`,
   pin all 27 rooms, and turn Loops to 5. The rooms are joined up afresh, and the prize moves from the
   Blind Mere to the Lost Expedition. It moved in 77% of 10,000 such dungeons, and 2% gained rooms.
5. **A pinned room that's left out can't be unpinned by itself.** Open
   `#dungeon=eyJyZWNpcGUiOnsib3BlbiI6eyJzZWVkIjoyMTE5LCJyb29tcyI6OX0sInNlY3JldHMiOjl9fQ`, pin all 17 rooms,
   and turn Loops to 5. The page says that The True Tomb is left out, but only Unpin all releases it.

## 2027-01-08, at ea01077

A second look, where the review above didn't go. One small bug, in the map's entrance. I found no lost
work, and no way to break the rules on keys, stairs or secrets. The code is the same, so the Undo bug
above is still open.

**Tried in Chromium,** on the built site: a phone with emulated touch, short windows, zooming, the keyboard
and its focus, dark and high-contrast modes, and Arabic and German locales; blocked storage, saves cut
short, and coming Back to a page after another tab changed the work; reloading the table's window, which
never flashes a secret; and Size 42 with 47 pins and a full history, where a change takes under 0.4 s.
Over 1,200 random steps, the printout in her window and in the table's was compared 150 times with a fresh
load of the same link. It always matched, and its notes on keys and stairs agreed with each other.

**Tried on the rules and the ink,** built natively:
- 24,000 dungeons with pins carried between sizes, read by a separate checker. None failed to grow or
  lost a pin, and no tunnel touched another. In 41,000 moves of a secret room, it could never have stayed
  or gone anywhere nearer.
- 16,000 dungeons with every secret room pinned and only Secrets turned. No room moved.
- 2,000 dungeons explored to the last secret room, inking the party's map on the way. None panicked.
- The stairs' signs in 3,000 dungeons. None is as near to another flight that goes the same way.

### Bugs

**1. A pinned secret room, or its passage, can block the entrance on her map.**
- Input: open `#dungeon=eyJyZWNpcGUiOnsib3BlbiI6eyJzZWVkIjoxMjN9fX0`, pin 25, the Priest Hole, and turn
  Size to 12. Look at the top of her Cellars.
- Right answer: a way in from outside. README.md says that "the entrance leads from outside to room 1",
  and that this is checked in every dungeon.
- What it did: the Priest Hole, now 13, moved to stand right across the entrance. The tunnel stops one
  square short of its south wall, well inside her sheet, so the party comes in from the rock behind a
  secret room. With `#dungeon=eyJyZWNpcGUiOnsib3BlbiI6eyJzZWVkIjo5MX19fQ` and the same steps, the secret
  passage runs across the entrance instead.
- How often: with the Cellars' secret room pinned, in 43 of 2,999 dungeons after Size went from 24 to 12,
  and in 18 after a Regrow.

### For the owner to decide

1. **On a phone, scrolling past the dials can regrow the dungeon.** At 390 by 800, bring key A to 2. Then
   swipe up to scroll, with a finger that lands near the right of Size's track. Size jumps to 38 and her
   move is dropped, with no message, as the map scrolls out of sight. Undo mends it, if she notices. A bare
   slider does this in Chromium too, but here all five lie between the map and the room key, so she passes
   them for every key move. I saw it with emulated touch, not on a real phone.
2. **Opening her own link during the evening shows the table the whole dungeon.** Bring key A to 2, and
   keep the link, say as a bookmark. Start exploring and go to 2, with a second window on Show only the map.
   Open the link in a third. Exploring stops everywhere, and the table's Cellars go from 2 rooms to all 8.
   Undo brings back the progress, but they've seen it. This is the first question of the review above,
   reached without Stop exploring, so a warning on that button wouldn't cover it.
3. **The table's window opens on her own map.** A new window starts on Game master, with the secret doors,
   keys and notes, even while she's exploring. It takes two presses to hide them, so opening it on the
   table's screen, or opening it afresh after it was closed, shows the players everything. Should there be
   an address or a button that opens straight on Show only the map?
