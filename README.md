# One Call, Many Echoes

A thousand ranches in canyon country ask for five pictures. Their thin calls merge at each relay, so
a source may hear just one, and its single answer retraces their trail as a broad echo that divides
wherever they joined. Crazes come and go by themselves, storms bring lines down, and day turns to
night. A trail that gets no answer turns to ash, and its ranches try again along another line.

    stet run    # serves it at http://127.0.0.1:8080, for a browser that has WebGPU

- **Brush** a craze for a picture over the ranches, or have **everyone ask** at once.
- **Draw lines,** for a shortcut or out to the thirty ranches that no line reaches. Trace a broken
  line to mend it.
- **Cut lines,** or raise a **storm,** and watch the calls find another way.
- **Build storehouses,** which keep the pictures that pass, and answer calls for them.
- **Reset the totals,** to read off what a shortcut or a storehouse has gained.
- **Point at a relay** to see who it remembers. Scroll or pinch to zoom.
- **Without a mouse,** move the tool with the arrows, and hold `X` to use it. `?` lists the keys.

## Tracing a line

With Draw lines (`D`), a drag that follows a line from one of its relays to the other mends it, if
it's cut or struck, and puts up nothing new. Along a sound line it changes nothing.

- **How far it may stray.** All the way, it has to keep within 36 of the country's units of the wire,
  or of the straight way between the relays. That's as near as a drag snaps to a relay: about 32
  pixels on a desktop and 14 on a phone, and more when zoomed in. Any other relay that it passes
  meanwhile is left alone.
- **One that strays farther, or stops short,** is an ordinary drag. Its relays go up then, just where
  they would have. If it's interrupted first, as by a second finger or another tool, they don't.
- **One drag may trace several lines,** and string new ones before, between and after them.
- **A cut line is cleared away after 30 seconds.** There's then nothing to trace, and a drag strings
  a new one.

## Storehouses

With the Storehouse tool (`H`), press a relay to build one there, and press a storehouse to take it
down, with its copies. A country may have five, and none at a source.

- **Pressing.** Anywhere on the building as it's drawn means that storehouse, at any zoom, even if
  another relay is nearer. Where buildings overlap, it means the one whose relay is nearest. The
  tool's ring and the note go to the same one.
- **Keeping.** It keeps a copy of each echo that it was awaiting, until 60 seconds after the source
  sent it, however many storehouses it has been through. There's room for three. Of four, the one
  that would fade first goes, and in a tie the one that's first on the toolbar.
- **Answering.** With a copy, it answers a call at once, down that line alone, and forwards nothing.
  Without one, it's an ordinary relay.
- **Routes.** A relay that knows of a way to the source takes it, and meets only the storehouses on
  that way. One that knows of none calls toward the quickest storehouse that has a copy, and that
  counts as a way when its ranches decide whether to try again.
- **Totals.** "From copies" counts the answered requests whose echo a storehouse started, and "heard
  at sources" counts sources only. "Mean wait" covers the latest 1,000 answered requests, each from
  the start of the try that was answered.

## Resetting the totals

Reset totals (`R`) sets the counts back to zero and the mean wait to a dash, at once, even while
paused. From then on they count as usual.

- **Only the figures change.** Every call, echo and expiry happens just as it would have. The lines,
  the known breaks, the storehouses and their copies stay as they are, and so do the tool, any drag,
  the view and the pause.
- **Nothing that was over counts afterward.** That includes a call that a source has already heard,
  even if it hasn't yet sent the picture.
- **A request that's still waiting isn't over,** and the totals have to match. So it stays under
  "asked" and "waiting", which start from zero only in a quiet country. It counts as answered or
  expired when it ends, and its wait runs from the start of its try.
- **It doesn't ask first,** and it isn't work that New country asks about. While New country is
  asking, it does nothing.

## The rules, and what's proved

The world moves in ticks, 60 to a second, and stops while it's paused. A relay that gives up on a
picture sends its askers a *regret*, which is drawn as ash.

The proofs hold however lines are drawn, cut or struck, storehouses are built or taken down, or the
totals are reset. These gaps apply to all the rules:

- **That a request gets its picture is only tested.** The proofs would let it expire, since they
  don't cover finding a route, or setting a deadline that leaves time for the answer.
- **The page is only tested.** That includes all that's drawn or written on it, the buttons and
  keys, and which relay a press means.
- **The proofs cover each tick of the network, and not the world that runs it.** They don't say that
  it keeps ticking, or that the network and its totals are never started afresh unless the viewer
  asks. Nor do they rule out a panic.

**A relay never forwards a second request for something it's still awaiting.** It's proved that once
a relay has sent a call, it sends no other for that picture until its wait is over. A wait ends only
with the picture's echo, a regret from the relay that was called, or a deadline that never moves. A
first call that finds no copy, and has a route, is always passed on, unless that route goes to a
relay that's itself waiting on this one. Taking another route in that case is only tested.

**Answers go only down lines that asked, once each.** It's proved that every echo or regret replies
to a call that came up that line, and has had no reply yet. A relay remembers each caller until it
has replied, which it does by its deadline, and it copies an echo to exactly those it remembers.
Only a picture's own source or a storehouse can start an echo. "Heard at sources" goes up by one
when a call sets a source to work, and not for calls that join it. No signal is duplicated on the
way, and each arrives when it's due, unless it's lost at a broken line. Which lines count as broken
is only tested.

**A storehouse answers only with a picture that an echo brought it, and never once 60 seconds have
passed since the source sent it.** It's proved that a storehouse is built empty, and gains a copy
only from an echo that it was awaiting. The 60 seconds run from when the source really sent it,
wherever it has been since. A storehouse keeps three copies at most, and throws one out only for
three that would outlast it. A call that finds a copy is answered at once, down that line alone.
That a call always finds a copy that's there is only tested. It's also proved that there are never
more than five storehouses, and that none is built at a source.

**Every request ends up answered or visibly expired, and the totals match.** It's proved that
asked = answered + expired + waiting. A ranch's request waits until its echo or a regret arrives or
its deadline comes, and then ends as answered or expired. It counts as answered only if the echo
arrived, and under "from copies" exactly when a storehouse started that echo. The times that go into
the mean wait are those of the latest 1,000 answers since any reset. Taking their mean is only
tested, and so is the gray cross that shows an expiry.

**Resetting changes only the figures, and nothing that was over counts afterward.** It's proved that
a reset clears the mean wait and sets every count to zero, except that requests which are still
waiting stay under "asked" and "waiting". It leaves all else in the world as it was, along with the
tool, any drag, the view, and whether New country has to ask. While New country is asking, it
changes nothing in the world. That the world then goes on just as it would have is only tested,
against a twin that's never reset. So is leaving the pause alone.

**A ranch never gives up while its relay has a way to the source or to a copy.** It's proved that
when a try ends, the ranch goes on wanting the picture unless it has come, or its relay finds no
copy and no route to the source or to one. Only its own relay counts, even if another in reach has a
way. It's also proved that when a craze catches a ranch that already wants that picture, its count
of tries starts afresh, and its next try doesn't move. That the ranch does ask again is only tested.

**The viewer's work is never lost to New country without their saying yes.** It's proved that once
the viewer has changed a line, or built or taken down a storehouse, New country asks, and leaves
only on a yes. Otherwise it leaves at once. While it's asking, the viewer can do nothing else to the
world. Showing the question, and passing on the answer that was chosen, are only tested. A reload
doesn't ask.

**A tool works only while it's held down.** It's proved that a lift always ends the press, and that
a hand which isn't pressed changes nothing in the world as it moves. Noticing that a button or a key
has been let go is only tested.

It's also proved that the network's tick sends only what a relay has just decided to send. That
proof takes Stet's own runtime for pages on trust.

## What's only tested

- That an expiry has a cause. A ranch that has a way to the source is always answered, even while
  shortcuts are being drawn, unless, since that picture was last quiet, a break has lost a signal or
  changed the routes, or a line was drawn or mended after a call had set out toward a storehouse. So
  is one that's cut off and has a way to a copy, unless a copy has gone or the lines have changed.
  An auditor checks this, along with the rules for relays and storehouses. It sees the chart, the
  lines and the ledger, but never inside a relay or a storehouse. It watches small networks under
  generated asks, breaks and building, and the real world, both left alone and while a viewer
  brushes, draws, cuts, raises storms and builds storehouses at random.
- That with no storehouse, every call, echo and expiry happens just as it did before there were any.
  Three busy minutes are compared with what that program did.
- That relays never wait on each other, and that none refuses a call while it knows of a way that
  avoids those who are waiting on it.
- That a ranch tries again just when it should, and that once things are quiet every ranch has its
  picture or gives up. One break never costs three tries to a ranch that has a way around.
- That routes are the quickest, to the source or else to a copy, that a retry avoids the break, and
  that when all the ranches ask in a quiet country the source hears once.
- The country, the crazes, the storms and the tools, by mouse, fingers and keys. A test's browser
  can't drag with the right button, so panning is tested on events that are made by hand, and only
  the click on the real page.
- That tracing a line mends it and puts up nothing new, for every line of three countries and of ones
  that have been scribbled on, and that other drags string what they always have.
- That a press anywhere on a storehouse means that one, at several zooms.
- That a tool stops when it's let go, under any other button or key. test/letting_go.py tries that
  in Chromium, with the keys sent as a Mac would send them.
- That no pinch enlarges the page. test/pinching.py tries that in Chromium, on an emulated phone
  and trackpad. It hasn't been tried on real ones.
- That the buttons, the help and every relay's note fit, in windows from 320 to 1,440 pixels wide.
- That each expiry's cross stands out, by day and by night, among clouds, lightning and storehouses.
- That each call that's awaited has one trail, which goes where the call went and no farther.
- All that's drawn. The page's tests open it on a software GPU, look for each kind of thing in the
  picture, and read the totals and the captions. It hasn't been tried on a real GPU.

## Where the brief was silent

- Only storehouses keep copies, so a call that meets none after the echo has passed goes to the
  source again.
- A ranch is wired to the nearest relay in reach that leads to a source. If that relay is found to be
  cut off, the ranch moves to the next.
- A ranch waits for one picture at a time, and each try counts as a request. When a try expires, it
  tries again if it has had fewer than three, or if its relay then has a way to the source or to a
  copy, counting only the breaks that are known. Otherwise it gives up.
- A craze for the picture that a ranch already wants gives it three more tries, not counting one
  that's out, and doesn't bring the next one forward. A craze for another picture replaces its wish.
- A ranch ignores a craze, even Everyone asks, for the picture that it got in the last 3.3 seconds.
- A break becomes known when a relay has waited on the line in vain. That relay tells its askers
  that it has given up, and from then on every route avoids the line. Routes also drop a cut line
  when it's cleared away, after 30 seconds, even if no relay has waited on it.
- A relay that knows of no way to the source or to a copy tells its askers so at once. So does one
  whose only way is back through those who are waiting on it, if its route's very next relay is one
  of them. If they're more than one line away, it passes the call on, and the regret comes later. One
  to whom it has sent its regret no longer counts, except in the very tick when that one's call
  arrived.
- A call can't be taken back, so routes follow the calls that are already out. A new shortcut isn't
  used where it would turn a call back, until that wait is over.
- A call that's heading for a storehouse can cost its ranches a try, if the copy goes before it
  arrives. So can a line to the source that's drawn or mended behind it: the next relay then knows of
  a way to the source, so it no longer calls on a storehouse, but that way is waiting on it.
- A storehouse is drawn larger when the view is small, and stands over the ranches next to it.
- The gray crosses are drawn over all else in the country, including clouds and lightning. Only the
  page's own words and buttons stand in front of them.
- A relay's note stands above it, or below if the totals are in the way, and keeps inside the window.
- A line that's struck by lightning is mended in 30 seconds. One that's cut is gone until it's redrawn.
- The countries come in the same order on each visit, and are shaped to fit the window. Nothing is
  saved, so a reload loses all that was drawn, built or cut.
- New country asks first if the viewer has strung or cut any line in this country, or built any
  storehouse, even one that has since been cleared away, redrawn or taken down. A stroke that changed
  no line doesn't count, and nor does a press that was refused. The question ends any drag, and the
  world runs on behind it.
- A finger uses the tool only once it drags or lifts, since it may be the start of a pinch.
- A tool works only while it's held down. Letting go of the main button or of `X` ends the drag,
  whatever else is held, and a button that's still down then moves the view. Pressing ⌘ or the
  Windows key counts as letting go of `X`, since a Mac reports no release under it.
- A pinch zooms the country, and never enlarges the page, whether it's by fingers or on a trackpad. On
  the toolbar, the help or the question it does nothing. The browser's own keys still enlarge the words.

## The code

It's all in site/src, apart from the scripts in test/, which need Python 3 and Chromium.

| | |
|-|-|
| rules/ | The network, with most of the claims. Start with network.stet, which joins relays.stet, traffic.stet and ledger.stet. storehouse.stet has what a storehouse keeps. |
| world/ | The country and what happens in it. Nothing here touches the GPU. households.stet has the claims about tries. |
| paint/ | The shaders. painter.stet draws a frame from the ground up. There are no image files. |
| page/ | The frame loop, the controls and the words on the screen. session.stet has the claims about New country and Reset totals. |

The page uses Stet's look, icons, dialog, shortcuts and extra/gestures. It leaves out tooltips, since
the buttons are labeled wherever there's room for a mouse, and a relay's note is pinned to a place in
the canvas and not to an element. It leaves out floating, which would keep that note inside the
window, but not clear of the bars. It leaves out extra/zoomable, since the land is painted afresh for
each view, and one finger has to use the tool and not drag the picture.

    stet prove --thorough
    stet test --thorough --scripts    # The page's tests take a few minutes.
