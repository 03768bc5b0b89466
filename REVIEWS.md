# Reviews

## 2027-01-08, at ae359c3

One small bug, in Undo. I found no way to break the rules on keys, stairs or secrets.

**Tried in Chromium,** with real mouse and key presses on the built site: moving keys, pinning, dragging
dials, double presses, Undo and Redo; good, repeated and damaged links, and Back; two windows, a frozen
one and full storage; a whole evening at Size 42 with a window facing the table; saved floors; and both
printouts as A4 and Letter PDFs.

**Tried on the rules alone,** built natively: 10,000 random sessions of 12 changes, with pins, key moves
and a random party. None panicked, lost a pin, failed to grow, broke one tunnel into another or made a
link that wouldn't open. In 10,000 six-lock dungeons with their keys moved, no key lay across a wall, the
stairs or another key.

### Bugs

**1. After a dial is dragged away and back, Undo skips a dungeon.**
- Input: on the opening dungeon, pin room 5. With the mouse, drag Size to 26 and back to 24, and let go.
  The rooms regrow round the pin: room 2 is now the Armory, and 25 the Miser's Hoard. Then drag Size to
  30, let go, and press Undo.
- Right answer: the dungeon with the Armory as room 2. It's what she had before her last change, and
  README.md says that Undo goes back through her changes. That's what happens if she lets go at 26 too.
- What it did: it went back two drags, to the opening dungeon, with the Hall of Banners as 2 and the
  Priest Hole as 25. Redo went to Size 30, so neither button reaches the dungeon in between, even if she
  has printed it. Turning Size to 24 does grow it again.

### For the owner to decide

Each of these agrees with README.md or a ticket, but could hurt her.

1. **Stop exploring shows the table the whole dungeon.** With a second window on Show only the map, one
   press puts every open room there at once, with no warning. The button is just above Print, and Undo
   can't take back what the players have seen. Should that window keep their map, or go blank?
2. **Holding R down can lose her dungeon for good.** Each repeat of the key is a Regrow, and Undo keeps
   100. I brought key A to 2 and held R for 101 repeats, about ten seconds, and that dungeon was gone from
   the history. Exploring uses the same 100 steps, and one evening at Size 42 took 77 with no going back.
   So playing a friend's link could push out her own dungeon too.
3. **Trying another dial drops her key moves without a word.** Bring key A to 2, and drag Loops to 5 and
   back to 4. The map is the same, but key A is in 4 again, and no longer where her printout has it. Undo
   brings it back, if she notices.
4. **Pinning every room doesn't keep the dungeon.** Open `#dungeon=eyJyZWNpcGUiOnsib3BlbiI6eyJzZWVkIjoyfX19`,
   pin all 27 rooms, and turn Loops to 5. The rooms are joined up afresh, and the prize moves from the
   Blind Mere to the Lost Expedition. It moved in 77% of 10,000 such dungeons, and 2% gained rooms.
5. **A pinned room that's left out can't be unpinned by itself.** Open
   `#dungeon=eyJyZWNpcGUiOnsib3BlbiI6eyJzZWVkIjoyMTE5LCJyb29tcyI6OX0sInNlY3JldHMiOjl9fQ`, pin all 17 rooms,
   and turn Loops to 5. The page says that The True Tomb is left out, but only Unpin all releases it.
