# Reviews

## 2027-01-09, at 64fc8d1

One small bug, and nothing against the brief's rules for calls, echoes and totals. Places are in CSS
pixels, in the first country.

### What I tried

- Everyone asking for each picture, in 200 countries at each of eight window sizes. The source always
  heard once, and all 970 wired ranches were answered.
- 500 sessions of 120 random strokes with every tool, and with resets, under the project's auditor.
  No rule broke, and nothing panicked.
- A country scribbled full, with 828 relays, and then slashed from top to bottom with five
  storehouses standing. The whole run took seconds, without drawing.
- On the page, with a software GPU: letting go of the mouse or of X behind the help, letting go over
  the toolbar, Enter twice on New country, resetting twice while paused, hiding the tab, reloading,
  and 80 random steps. I looked at a desktop, and at a phone, upright and turned, and at its help.

### Bugs

1. **On a phone, a tap on a storehouse can build a second one, and leave the first standing.**
   - *Input:* in a window of 390 by 780, choose Storehouse and tap the relay at (239, 588). With Draw
     lines, drag from there to (256, 588). Choose Storehouse again, and tap the building's right-hand
     bay, at (249, 591).
   - *Right answer:* it's taken down, and the hint says "5 left". README.md says "press a storehouse
     to take it down".
   - *What it did:* it built another at the new relay, overlapping the first, and said "3 left".
   - With no line drawn, a tap on the building's lower corner, at (251, 596), doesn't take it down
     either. The hint says "There's no relay there."

### For the owner to decide

I saw each of these happen, and each may be what you want.

1. **Should a reload ask first?** Build a storehouse and reload: it's gone, with no warning, though
   New country would have asked. README.md says that nothing is saved. Reset totals is now on R, one
   key away from the browser's Ctrl+R.
2. **Should a reset read all zeros in a busy country?** The ticket says that the counts go back to
   zero. R on the opening scene leaves 831 asked, since those requests are still waiting. They also
   bring their earlier waiting with them: three frames later, the mean wait is 4.9 s. So the first
   figures after a shortcut is drawn partly measure the old layout. README.md says so, and the totals
   do match.
3. **Should a gray cross show through a storm?** The brief wants each request "visibly expired". At
   1440 by 860, raise a storm at (1385, 200) as the page opens. Two seconds later the frontier's 30
   requests expire under the cloud, where some crosses are very faint and the rest can't be made out.
   The totals count them. Crosses do show in front of a storehouse.
4. **Should a ranch use another relay in reach, if its own can't get the picture?** Both cases are at
   1440 by 860, and both follow README.md's rule for wiring.
   - Cut all five lines around the Sun's source, and have everyone ask for the Moon. Twelve wired
     ranches give up, and eleven of them have a relay in reach that leads to the Moon.
   - Build a storehouse at (55, 711) as the page opens, and let it get the Fish. Cut all its lines,
     wait 30 seconds, and have everyone ask for the Fish: all 970 get it. But first draw a line that
     joins nothing, from (20, 741) to (70, 756), and eight ranches move to it and give up, with the
     copy still in reach.
