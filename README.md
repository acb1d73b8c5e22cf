# A Night on the Wall

A cartoon rigging puzzle. Hang a sleeping platform and its luggage from doubtful anchors, and then watch two restless sleepers, the wind, a goat and one failing bolt test it until dawn. The morning report gives each strap's worst load, and the angle at which the teapot departed. There are seven walls.

It's HTML and SVG, written in Stet. **Stet's pages are experimental,** and this one has been tried only in Chromium.

    stet run --watch    # serves it at http://127.0.0.1:8080, with Node 22.15 or later
    stet prove --thorough
    stet test --thorough --scripts

## How to play
- **Tie** a strap by dragging between two white dots, or by pressing one and then the other. Tab and Enter work too.
- **Select** a strap to change its length, or to thread a sliding ring onto it. Other straps can hang from the ring. Move a ring or a bag by its grip, or with the arrow keys on its dot.
- **Read the loads.** While you rig, they're those of the camp hanging still at dusk. A dashed outline shows where it will hang, if that's far from where it's drawn.
- **Sleep on it.** You can pause the night, wind it back, or skip to dawn. The same rig always has the same night.

Keeping the sleepers and their luggage up earns a star. Then there's one for overloading no anchor, and one for the teapot. Rigs and stars are kept in the browser, and a rig can be shared as a link.

## The rules, and what's proved
| Rule | Proved | Only tested |
|-|-|-|
| Straps can pull but never push, and a slack one carries nothing. | A strap's tension is never negative, and is zero unless it's stretched (`webbing.stet`). The direction that's worked out for a pull never points away from the far end of its leg (`line.stet`). | Measuring how far a strap reaches, and applying its pull to what it's tied to. |
| Apart from the weak bolt, an anchor fails only when its load exceeds its rating. | An anchor that's holding rips out exactly when it's given a load above its rating, and only one that's marked weak can go otherwise (`hold.stet`). | Adding up that load, marking the right bolt, letting it go on time, and keeping an anchor still while it holds. |
| Every strap end belongs to exactly one attachment point. | In every rig, each end names one point that exists, and a strap's two points differ. Tying leaves the other straps alone, and untying changes another strap only if a point that it was on has gone (`rig.stet`). | That the points which count as existing are the ones that are drawn and simulated. |

It's also proved that noting a load never lowers the worst so far, or leaves it below that load, and that awarding stars never takes one away. Noting every step's load, and counting a night's stars, are only tested.

The rest is only tested too. The physics is compared with sums done by hand, for a lever, a wide V, a sliding ring, a pendulum and a sliding teapot, and is run on generated tangles. Each wall has a rig that earns three stars, and a likely mistake that doesn't. Page tests cover the gestures, undo, playback, the report's figures, saving and links.

## Where the brief was silent
- The teapot's angle is the platform's tilt when the teapot last touched it. It slides from about 10°, so it can survive a steeper tilt that's brief.
- The sleepers bail out past 30°, or when nothing joins the platform to the cliff.
- The weak bolt has a rating too, and can be ripped out early. An anchor that comes out stays tied to its straps.
- Straps never break, and stretch by 5% under a kilonewton. One can be up to 30 cm shorter than the gap that it crosses, or 60 cm longer, and is at least 20 cm.
- Loads are rounded up, so one reads as more than a rating only if it is.
- The camp is lowered gently at dusk. The world is flat, rings have no friction, and bags and straps pass through each other and the platform.
- If two tabs rig the same wall, the later change is the one that's kept.

## The code
In site/src, `rules/` has the rig, the physics and the walls, with no vars or views. `state/` has the vars, `picture/` draws the cliff, and `panel/` draws what's around it.

The page uses Stet's look, icons, tabs, dialog, toasts, tooltips, shortcuts, `extra/undo` and `extra/data_table`. It leaves out `extra/zoomable`, which takes drags and the arrow keys to pan, where here they tie and move things.
