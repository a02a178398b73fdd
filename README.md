# One Call, Many Echoes

A thousand ranches in canyon country ask for five pictures. Their thin calls merge at each relay, so
a source may hear just one, and its single answer retraces their trail as a broad echo that divides
wherever they joined. Crazes come and go by themselves, storms bring lines down, and day turns to
night. A trail that gets no answer turns to ash, and its ranches try again along another line.

    stet run    # serves it at http://127.0.0.1:8080, for a browser that has WebGPU

- **Brush** a craze for a picture over the ranches, or have **everyone ask** at once.
- **Draw lines,** for a shortcut or out to the thirty ranches that no line reaches.
- **Cut lines,** or raise a **storm,** and watch the calls find another way.
- **Point at a relay** to see who it remembers. Scroll or pinch to zoom, and press `?` for the keys.

## The rules, and what's proved

**A relay never forwards a second request for something it's still awaiting.** It's proved that a
relay passes a call on only if it wasn't awaiting that picture, and that it's awaiting it from then
on. A first call that has a line to take is always passed on. Finding that line is only tested.

**Answers go only down lines that asked, once each.** It's proved that a call's sender is remembered,
that delivering a message makes a relay remember nobody else, and that nobody is remembered twice.
An answer is copied to exactly those who are remembered, and then they're forgotten.

**Every request ends up answered or visibly expired, and the totals match.** It's proved that
asked = answered + expired + waiting, and that no ranch's request is still open at its deadline,
which is never put off. Each one that ends is in that tick's news, and a message counts as an answer
only if it's an echo. Turning the news into a picture or a gray cross is only tested.

Those proofs are about one step at a time. It's also proved that a tick sends only what a relay has
just decided to send, and that carrying signals along their lines never copies one, or drops one
without reporting it lost. The prover makes the first of those conditional on the code that the
page's runtime hands over.

## What's only tested

- That the three rules hold over a whole run. An auditor, who sees the lines and the ledger but never
  inside a relay, watches small networks under generated asks, breaks and building, and two minutes
  of the real world.
- That routes are the quickest, that a retry avoids the break, that every relay's wait ends, and that
  when all the ranches ask in a quiet country the source hears once.
- The country, the crazes, the storms and the tools.
- All that's drawn. The page's tests open it on a software GPU, look for each kind of thing in the
  picture, and read the totals and the captions. It hasn't been tried on a real GPU.

## Where the brief was silent

- Relays keep no copies, so a call that comes after the echo has passed goes to the source again.
- A ranch waits for one picture at a time, and tries three times. Each try counts as a request.
- Nobody knows that a line is broken until a relay has waited on it in vain. That relay tells its
  askers that it has given up, and from then on every route avoids the line.
- A line that's struck by lightning is mended in 30 seconds. One that's cut is gone until it's redrawn.
- The countries come in the same order on each visit, and are shaped to fit the window.

## The code

It's all in site/src.

| | |
|-|-|
| rules/ | The network, with every claim. Start with relay.stet, ledger.stet and network.stet. |
| world/ | The country and what happens in it. Nothing here touches the GPU. |
| paint/ | The shaders. painter.stet draws a frame from the ground up. There are no image files. |
| page/ | The frame loop, the controls and the words on the screen. |

The page uses Stet's look, icons, dialog, shortcuts and extra/gestures. It leaves out tooltips, since
the buttons are labeled wherever there's room for a mouse, and a relay's note is pinned to a place in
the canvas and not to an element. It leaves out extra/zoomable, since the land is painted afresh for
each view, and one finger has to use the tool and not drag the picture.

    stet prove --thorough
    stet test --thorough --scripts    # The page's tests take a few minutes.
