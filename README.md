# One Call, Many Echoes

This is a small world that runs in a browser. It shows how a network can serve a crowd cheaply: when
a thousand people ask for the same thing, their requests merge on the way, and one answer does for
them all. You can watch that happen, and redraw or break the network to see how it copes.

- A **ranch** is a house that asks for one of five pictures. A **country** has a thousand ranches.
- A **relay** is a tower that passes messages on, along the **lines** that join it to other relays.
- A **source** is the one relay where a picture is made.
- A **craze** is a wish for a picture, which spreads over the ground and sets the ranches asking.
  Crazes start by themselves or by your hand. So do **storms**, whose lightning breaks lines.
- A **request** is one try by one ranch. It ends as answered, or it **expires** under a gray cross.
- A **call** carries a request toward the source, and leaves a thin trail. An **echo** is the broad
  answer that comes back. A **regret** says that a relay has given up, and is drawn as ash.
- A **storehouse** is a building at a relay, which keeps **copies** of the pictures that pass.
- The **frontier** is a corner with thirty ranches, which no line reaches until you draw one.

## Running it

Run `stet run`, and open http://127.0.0.1:8080 in a browser that has WebGPU. Then try this:

1. Press `P` to pause, and `N` for a new country. The totals along the top go to zero.
2. Press `4` to choose the Moon, `E` to have everyone ask for it, and `P` to play.
3. Watch the Moon's source. After three seconds it says "1 call for 970 ranches", and after five it
   says "1 answer for 970 ranches".
4. The echo fans out and "answered" climbs, while "heard at sources" stays at 1. The frontier's
   requests expire. After ten seconds, other crazes start by themselves.

The toolbar has a brush for each picture's craze, and tools that draw lines, cut them, raise storms
and build storehouses. Point at a relay to read a **note** of who it remembers. `?` lists the keys.

## The rules

Each subject gives its rules, and then says what's proved. **Whatever isn't called proved is only
tested.** The proofs hold however lines are drawn, cut or struck, storehouses are built or taken
down, or the totals are reset. They have three gaps in common:

- They would let a request expire, since they don't cover finding a route, or setting a deadline
  that leaves time for the answer.
- They don't cover the page: what's drawn or written, the buttons and keys, or what a press means.
- They cover each tick of the network, but not the world that runs it. They don't say that it keeps
  ticking, that it's never started afresh unless you ask, or that it can't panic.

### Calls and echoes

A relay never forwards a second request for something it's still awaiting. It remembers who asked,
and its answer goes only down the lines that asked, once each. An ordinary relay keeps no copy, so a
call that comes after the echo has passed is forwarded again.

It's proved that once a relay has sent a call, it sends no other for that picture until its wait is
over. A wait ends only with the picture's echo, a regret from the relay that was called, or a
deadline that never moves. Every echo or regret replies to a call that came up that line and has had
no reply. A relay remembers each caller until it replies, which it does by its deadline, and it
copies an echo to exactly those it remembers. Only a picture's own source or a storehouse can start
an echo. No signal is duplicated, and each arrives when it's due, unless it's lost at a broken line.
It's also proved that a tick sends only what a relay has just decided to send, though that proof
takes Stet's own runtime for pages on trust.

It's only tested that the source hears once when everyone asks in a quiet country, and that each
awaited call has one trail, which goes where the call went and no farther.

### Routes and breaks

- A call takes the quickest known way to the source, and meets only the storehouses on that way. A
  relay that knows of no such way calls toward the quickest storehouse that has a copy.
- A break becomes known when a relay has waited on the line in vain. That relay sends its regret,
  and from then on every route avoids the line.
- A line that lightning strikes is mended in 30 seconds. A cut line is cleared away in 30 seconds,
  and routes then drop it even if nobody has waited on it.
- A call can't be taken back, so routes follow the calls that are out. A new shortcut isn't used
  where it would turn a call back, until that wait is over.
- A relay that knows of no way sends its regret at once. So does one whose only way is back through
  those who are waiting on it, if the very next relay is one of them. If they're farther off, it
  passes the call on, and the regret comes later. One to whom it has sent its regret no longer
  counts as waiting, except in the very tick when that one's call arrived.
- A call to a storehouse can cost its ranches a try if the copy goes before it arrives. So can a line
  to the source that's drawn or mended behind it, since the next relay then prefers that way, which
  is waiting on it.

It's proved that a first call that finds no copy, and has a route, is always passed on, unless that
route goes to a relay that's waiting on this one. Which lines count as broken is only tested. So is
that routes are the quickest, that a retry avoids the break, that relays never wait on each other,
and that none refuses a call while it knows of a way around those who are waiting on it.

### Ranches

- A ranch is wired to the nearest relay in reach that leads to any source, or else to the nearest.
  It uses only that one, and moves if that is found to be cut off. So it may give up while another
  relay in reach has a way or a copy, and in a district that's cut off, a line that joins nothing
  can draw it away from a storehouse.
- It waits for one picture at a time. When a try expires, it tries again if it has had fewer than
  three, or if its relay knows of a way to the source or to a copy. Otherwise it gives up.
- A craze for the picture that it already wants gives it three more tries, besides one that's out,
  and doesn't bring the next one forward. A craze for another picture replaces its wish.
- It ignores a craze for the picture that it got in the last 3.3 seconds. That includes Everyone
  asks, so asking again at once counts fewer than a thousand. The help doesn't say so.

It's proved that when a try ends, the ranch goes on wanting the picture unless it has come, or its
relay finds no copy and no route to the source or to one. It's also proved that a craze for that
picture starts its count of tries afresh, and doesn't move the next.

It's only tested that a ranch does ask again, at the right time, until it has its picture or gives
up, and that one break never costs three tries to a ranch that has a way around. It's also only
tested that an expiry has a cause. A ranch with a way to the source is always answered unless, since
that picture was last quiet, a break has lost a signal or changed the routes, or a line was drawn or
mended after a call had set out toward a storehouse. One that's cut off and has a way to a copy is
answered too, unless a copy has gone or the lines have changed.

### Storehouses

- A press with the Storehouse tool builds one at the nearest relay, or takes one down with its
  copies. A country may have five, and none at a source.
- A press anywhere on the building means that storehouse, at any zoom, even if another relay is
  nearer. Where buildings overlap, it means the one whose relay is nearest. The tool's ring and the
  note go to the same one. It's drawn larger in a small view, and stands over the ranches beside it.
- It keeps a copy of each echo that it was awaiting, until 60 seconds after the source sent it. Of
  four copies, the one that would fade first goes, and in a tie the one that's first on the toolbar.
- With a copy, it answers a call at once, down that line alone, and forwards nothing. Without one,
  it's an ordinary relay.

It's proved that there are never more than five, and that none is built at a source. Each is built
empty, and gains a copy only from an echo that it was awaiting. It never answers from a copy once 60
seconds have passed since the source really sent it, wherever it has been since. It keeps three
copies at most, and throws one out only for three that would outlast it. A call that finds a copy is
answered as above, but that it always finds a copy that's there is only tested. So is that a country
with no storehouse goes just as it did before there were any, over three recorded minutes.

### The totals

- Every request ends up answered or visibly expired, so asked = answered + expired + waiting.
- "Heard at sources" counts the calls that set a source to work, and not those that join one. "From
  copies" counts the answers that a storehouse started. "Mean wait" covers the latest 1,000 answers,
  each from the start of the try that was answered.
- Reset totals (`R`) sets the counts to zero and the mean wait to a dash. It doesn't ask, and works
  while paused. It leaves the world, the tool, any drag, the view and the pause as they are.
- Nothing that was over counts after a reset, nor does a call that a source had already heard. A
  request that's still waiting stays under "asked" and "waiting", and its whole wait counts when it
  ends. So in a busy country a reset doesn't read all zeros, and the first figures after a change
  partly measure the old layout.

It's proved that the totals match, and count as described. A request waits until its echo, a regret
or its deadline comes. It then ends, and counts as answered only if the echo arrived. It's also
proved that a reset changes only the figures, and just as described. Taking the mean is only tested.
So are the gray cross, leaving the pause alone, and that after a reset the world goes on just as a
twin does that was never reset.

### Tools

- A tool works only while it's held down, by the main button, a finger or `X`. Without a mouse, the
  arrows move it. Letting go ends the drag whatever else is held, and a button that's still down
  then moves the view. Pressing ⌘ or the Windows key counts as letting go of `X`, since a Mac reports
  no release under it. A second finger, another tool or leaving the tab interrupts a drag.
- A finger uses the tool only once it drags or lifts, since it may be starting a pinch. So it can't
  read a note without using the tool, and reading a storehouse's can take that storehouse down.
- Everyone asks (`E`) is for the picture that was last on the brush, and keeps the tool as it is.
- There are four storms at most, and a fifth replaces the oldest.
- Draw lines puts up relays along its way. A drag that *traces* a line from one relay to the other
  puts up nothing, and mends the line if it's broken and hasn't been cleared away. One drag may trace
  several lines, and string new ones before, between and after them.
- To trace, keep within 36 of the country's units of the wire or of the straight way. That's as near
  as a drag snaps to a relay: about 32 pixels on a desktop and 14 on a phone, and more when zoomed
  in. Other relays on the way are left alone. A drag that strays or stops short is an ordinary one,
  and its relays go up at that moment, unless it's interrupted first.

It's proved that a lift always ends the press, and that a hand which isn't pressed changes nothing
in the world as it moves. Noticing that a button or a key has been let go is only tested.

### New country

New country (`N`) asks first if you have strung, mended or cut a line in this country, or built a
storehouse, even one that has since gone. Lightning, a reset, a stroke that changed no line and a
refused press don't count. The question ends any drag, and the world runs on behind it, but you can
do nothing to the world, not even reset the totals. The countries come in the same order on each
visit, shaped to the window. Nothing is saved, so a reload loses your work without asking. Take care
with `R`, which is one key from the browser's Ctrl+R.

It's proved that once you have changed a line or a storehouse, New country asks, and leaves only on
a yes. Otherwise it leaves at once. It's also proved that while it's asking, nothing else that you do
changes the world. Showing the question, and passing on your answer, are only tested.

### The page

- The world moves in ticks, 60 to a second, as day turns to night. While it's paused, a new storm
  doesn't show, and a stroke of the brush leaves only faint specks.
- The wheel or a pinch zooms the country. A pinch never enlarges the page, and does nothing on the
  toolbar, the help or the question. The browser's own keys still enlarge the words.
- The gray crosses are drawn over all else, but the page's own words and buttons can hide them.
- A note stands above its relay, or below if the totals are in the way, and keeps inside the window.
- The buttons, the help and the notes fit windows from 320 to 1,440 pixels wide. At 568 by 320,
  though, the toolbar takes two rows, and with the hint it covers a source and most of the frontier.
- The letter keys choose no tool on a Russian or Greek keyboard, and the page doesn't say so.

None of this is proved. The page has been tried only on a software GPU, and with an emulated phone,
trackpad and Mac keyboard. A test's browser can't drag with the right button, so moving the view that
way is tested on events that are made by hand, and only the click on the real page.

## The code, and how to check it

The program is in site/src. A .tests file tests the file of the same name, or the subject it names.

| Folder | What's there |
|-|-|
| rules/ | This is the network, with most of the claims. Start with network.stet. relays/routing.stet explains how a route is chosen. |
| world/ | This is the country and what happens in it, with nothing on the GPU. hand.stet has the tools, and households.stet has the claims about tries. |
| paint/ | These are the shaders, and painter.stet draws a frame with them. There are no image files. |
| page/ | This has the frame loop, the controls and the words. session.stet has the claims about New country and Reset totals. |
| visits/ | These tests open the page, and look at its picture and its words. example.tests follows the example above. |

The tests share helpers in world/trials.tests, rules/row.tests and visits/looking.tests. The auditor
in rules/audit.tests holds small networks and the real world to the rules, while lines and
storehouses come and go at random. It sees the lines and the totals, but never inside a relay.

The page uses Stet's look, icons, dialog, shortcuts and extra/gestures. It leaves out tooltips, since
the buttons are labeled wherever there's room for a mouse, and a note is pinned to a place in the
canvas. It leaves out floating, which wouldn't keep a note clear of the bars, and extra/zoomable,
since the land is painted afresh for each view, and one finger has to use the tool.

    stet prove --thorough
    stet test --thorough --scripts    # This takes a quarter of an hour or more.

The scripts in test/ try pinching and letting go in the built page, and need Python 3 and Chromium.
They start Chromium with its sandbox off, so point them only at code that you trust.
