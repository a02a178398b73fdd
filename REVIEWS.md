# Reviews

## 2027-01-09, at 64fc8d1

One small bug, and nothing against the brief's rules for calls, echoes and totals. Places are in CSS
pixels, in the first country.

### What I tried

- Everyone asking for each picture, in 200 countries at each of eight window sizes. The source always
  heard once, and all 970 wired ranches were answered.
- 500 sessions of 120 random strokes with every tool, and with resets, under the project's auditor.
  No rule broke, and nothing panicked.
- A country scribbled full, with 828 relays, and then slashed from top to bottom with five
  storehouses standing. The whole run took seconds, without drawing.
- On the page, with a software GPU: letting go of the mouse or of X behind the help, letting go over
  the toolbar, Enter twice on New country, resetting twice while paused, hiding the tab, reloading,
  and 80 random steps. I looked at a desktop, and at a phone, upright and turned, and at its help.

### Bugs

1. **On a phone, a tap on a storehouse can build a second one, and leave the first standing.**
   - *Input:* in a window of 390 by 780, choose Storehouse and tap the relay at (239, 588). With Draw
     lines, drag from there to (256, 588). Choose Storehouse again, and tap the building's right-hand
     bay, at (249, 591).
   - *Right answer:* it's taken down, and the hint says "5 left". README.md says "press a storehouse
     to take it down".
   - *What it did:* it built another at the new relay, overlapping the first, and said "3 left".
   - With no line drawn, a tap on the building's lower corner, at (251, 596), doesn't take it down
     either. The hint says "There's no relay there."

### For the owner to decide

I saw each of these happen, and each may be what you want.

1. **Should a reload ask first?** Build a storehouse and reload: it's gone, with no warning, though
   New country would have asked. README.md says that nothing is saved. Reset totals is now on R, one
   key away from the browser's Ctrl+R.
2. **Should a reset read all zeros in a busy country?** The ticket says that the counts go back to
   zero. R on the opening scene leaves 831 asked, since those requests are still waiting. They also
   bring their earlier waiting with them: three frames later, the mean wait is 4.9 s. So the first
   figures after a shortcut is drawn partly measure the old layout. README.md says so, and the totals
   do match.
3. **Should a gray cross show through a storm?** The brief wants each request "visibly expired". At
   1440 by 860, raise a storm at (1385, 200) as the page opens. Two seconds later the frontier's 30
   requests expire under the cloud, where some crosses are very faint and the rest can't be made out.
   The totals count them. Crosses do show in front of a storehouse.
4. **Should a ranch use another relay in reach, if its own can't get the picture?** Both cases are at
   1440 by 860, and both follow README.md's rule for wiring.
   - Cut all five lines around the Sun's source, and have everyone ask for the Moon. Twelve wired
     ranches give up, and eleven of them have a relay in reach that leads to the Moon.
   - Build a storehouse at (55, 711) as the page opens, and let it get the Fish. Cut all its lines,
     wait 30 seconds, and have everyone ask for the Fish: all 970 get it. But first draw a line that
     joins nothing, from (20, 741) to (70, 756), and eight ranches move to it and give up, with the
     copy still in reach.

## 2027-01-09, a second look, at 5945b98

Three bugs, all in the tools and the page, and again nothing against the brief's rules for calls,
echoes and totals. Places are in CSS pixels, in the first country.

### What I tried

- The built page in Chromium, with a software GPU, and with input that the page's tests don't give
  it: two mouse buttons at once, three fingers, a pinch on the help, and other keyboard layouts. The
  phone was Chromium's emulation, and not a real one.
- Cutting and redrawing each line of two countries.
- One break at a random moment, in 1,500 countries with storehouses and drawn shortcuts. No ranch
  needed more than three tries to get around it.
- Everyone asking, in 1,000 countries that were drawn on and slashed, once the cuts had been cleared
  away. The source heard once, each ranch with a way was answered, and the rest tried three times.
- Eight countries left alone for half an hour each, where no ranch was left with a wish that it never
  asked for. The page's heap stayed level for eight minutes, and Chromium's memory while zooming.
- Windows from 1 by 1 to 2,560 by 720, the tools while paused, and the help and New country at once.

### Bugs

1. **On a phone, pinching the help can put every button out of reach.**
   - *Input:* in a window of 390 by 780, tap Help. Spread two fingers near its left edge, at about
     (30, 400), so that the words grow by half. Tap outside the help, which closes it.
   - *Right answer:* the viewer can get back to the toolbar and the totals, as by pinching out again.
   - *What it did:* the whole page stayed enlarged, with the toolbar and most of the totals off the
     screen. Pinching, dragging, tapping twice and turning the phone all left it so, and a drag used
     the tool instead. I found no way back, and a reload would lose the viewer's work.
   - A viewer who pans to Close and taps that can escape, but only by pinching on the toolbar itself.
2. **Redrawing a long line that was cut doesn't mend it, and calls still die at the old break.**
   - *Input:* at 1440 by 860, pause as the page opens. With Cut lines, drag from (804, 655) to
     (804, 705). With Draw lines, drag straight from the relay at (894, 671) to the one at (714, 678).
     Play, and 12 seconds later press R, 4 and E, so that everyone asks for the Moon. Meanwhile, keep
     other crazes from starting by brushing the window's empty corner every few seconds.
   - *Right answer:* only the frontier's 90 requests expire, as they do with no cut. README.md says
     that a cut line "is gone until it's redrawn", and the same steps do mend a short line.
   - *What it did:* it strung a new line by way of a new relay, and left the cut one hanging just
     under it. The calls took the cut one, and 575 requests expired, against 581 with no redrawing at
     all. The ranches got the Moon on a later try.
   - Tracing leaves the break in 18 of this country's 79 lines, and 20 of the next one's 81.
3. **The shears go on cutting after the main button is let go, if the right one is down.**
   - *Input:* at 1440 by 860, choose Cut lines and point at (690, 460). Press the main button, press
     the right one, let go of the main one, and move to (700, 300).
   - *Right answer:* nothing is cut. The help says "Drag with the right button … to look around".
   - *What it did:* it cut the line that the pointer crossed.
   - X can stick too. Hold X, press Option, and let go of both, which I sent as a Mac would, with X
     coming up as "≈". The mouse then cuts with no key or button down.

### For the owner to decide

I saw each of these happen, and each may be what you want.

1. **Should "Everyone asks" mean everyone?** A ranch ignores a craze for the picture that it got in
   the last 3.3 seconds, and neither README.md nor the help says so. Let the opening scene fall quiet,
   and at once press 3, R and E: 575 asked, and not 1,000. That skews the figures of a viewer who
   resets and asks again to measure a change.
2. **Should a finger be able to read a note without using the tool?** The help says to point at a
   relay, which on a phone means holding a finger on it, and lifting that finger uses the tool. So
   holding a storehouse that I'd just built, to read "Keeps the Fish for 50 s", took it down.
3. **Should a storm show while paused?** Tapping with Storm leaves no mark until play resumes, and a
   stroke of the brush leaves only faint specks.
4. **Should the keys work on a Russian or Greek keyboard?** With those layouts, the keys for C and D
   choose no tool. The page doesn't say to switch.
5. **Does a small phone on its side matter?** At 568 by 320 the toolbar takes two rows. With the hint,
   it covers the Moon's source and most of the frontier.
