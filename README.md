# A Night on the Wall

A cartoon rigging puzzle. Hang a sleeping platform and its luggage from doubtful anchors, and then watch two restless sleepers, the wind, a goat and one failing bolt test it until dawn. The morning report gives each strap's worst load, and the angle at which the teapot departed. There are seven walls, and you can set one of your own and dare a friend to win it.

It's HTML and SVG, written in Stet. **Stet's pages are experimental,** and this one has been tried only in Chromium.

    stet run --watch    # serves it at http://127.0.0.1:8080, with Node 22.15 or later
    stet prove --thorough
    stet test --thorough --scripts

## How to play
- **Tie** a strap by dragging between two white dots, or by pressing one and then the other. Tab and Enter work too.
- **Select** a strap to change its length, or to thread a sliding ring onto it. Other straps can hang from the ring. Move a ring or a bag by its grip, or with the arrow keys on its dot. A ring's grip is rimmed in its strap's color, and a dotted line joins the two.
- **Move an end** of the selected strap by dragging the handle near it to another white dot, or by pressing the handle and then the dot. Tab and Enter work too.
- **Escape drops a drag** of a bag, a ring or the Slack slider, with nothing to undo, and deselects the strap. However else a drag ends, any change that it leaves is saved, and is one step to undo.
- **On a touch screen,** a touch that begins on the picture acts on the picture alone, even if it brings up controls under the finger. A swipe that starts on bare rock or on the sky only scrolls the page, so a half-tied strap stays in hand. Dragging a dot, a handle, a grip, a bag, or a wall's anchor or platform never scrolls.
- **Read the loads.** While you rig, they're those of the camp hanging still at dusk. A dashed outline shows where it will hang, if that's far from where it's drawn.
- **Sleep on it.** You can pause the night, wind it back, or skip to dawn. The same rig always has the same night, however it was tied, saved or sent.

Keeping the sleepers and their luggage up earns a star. Then there's one for overloading no anchor, and one for the teapot. Rigs and stars are kept in the browser, and a rig can be shared as a link.

## Moving a strap's end
An end can go to an anchor's dot, the platform's, a bag's or a ring's. It needs no spare strap. Dragging from a dot itself still ties a new one.
- The strap stays selected. It keeps its number, its other end, its slack, its ring in the same place, and whatever hangs from that ring. Its length follows the new gap, and in its name the new point takes the old one's place.
- A move changes only that end, and unties nothing. No other change moves an end to another point.
- It's one step to undo, and is saved like any other change of rig, on all nine tabs.
- Escape, or letting go on bare rock or on the dot that the end came from, changes nothing.
- A move is refused, saying why, if both ends would be on one point, or if the strap would hang from its own ring, even by way of other straps.

## Borrowed rigs
A rig from the hint or from a link is borrowed, unless it's the same as the player's own. That means the same straps, with the same numbers and lengths, each tied from the same end, and the bags and rings in the same places.
- The panel's heading says whose it is. "Back to my rig" brings back the player's own, and Undo reverses that.
- It's never saved, even if it's reached by Undo or Redo. A reload or another wall brings back the player's own, and other tabs go on showing that.
- Any change makes the result the player's own, which is saved. One small change is enough. Undoing it shows the borrowed rig again, and their earlier rig is once more the saved one.
- Its morning report shows its stars, but they aren't added to the player's. A rig that the player tied or changed earns stars, even if it matches the guidebook's.

## Setting a wall
The eighth tab, "My wall", begins as Night 1's wall with nothing tied. "Start from" replaces it with a copy of any of the seven, and of your own rig there. "Change the wall" sets the rest.

| What | Limits |
|-|-|
| Title and hint | 1 to 30 characters, and up to 140. |
| Places | Drag the platform and the anchors, or use the arrow keys on them, with Shift for 1 cm. Anchors stay on the rock, at least 50 cm from each other and from the platform's dots. |
| Anchors | Two to seven, rated 0.20 to 5.00 kN in steps of 0.05. Exactly one is the weak bolt. |
| Bags | Up to three, of 5 to 120 kg, with names of 1 to 8 characters. |
| Gear | Two to eight straps and up to three rings, but never fewer than are in use. |
| Forecast | Up to ten events, on ten-minute marks from 22:10 to 05:00. The weak bolt goes exactly once. The goat arrives at most once, and leaves only later. Gusts are up to 500 N either way, and places up to 100 cm from the middle. A sleeper does one thing at a time: a roll takes 20 minutes, and tea 70. |

- A drag stops at a limit. Any other change past one is refused, saying why.
- The rig stays tied, and its straps keep their points and their slack. Removing an anchor or a bag unties its straps, and whatever hung from their rings. Later anchors' letters close up.
- Changes are saved, share Undo and Redo with the rig's, and reach other tabs as those do. A damaged saved wall is set aside, at no cost to the others.
- Stars belong to the wall as it stood that night. Any change clears them, except to the title, the hint or the bags' names. Undo and Redo bring each version back with its stars.

## Daring a friend
"Share" on My wall works only while it has three stars. The link carries the wall, and the rig that last earned those stars as its guidebook's rig.
- It opens in a ninth tab, "Friend's wall", with nothing tied. That wall can't be changed, and plays like the seven.
- The tab keeps the wall last opened. Reopening an earlier wall's link brings back your rig and stars there.
- "Share" there sends the same wall, along with the rig on show, which arrives borrowed.
- A link is refused, and changes nothing, if its wall breaks a limit, or if its guidebook's rig isn't allowed there or doesn't earn three stars.

Neither new tab counts toward the summit's 21 stars, or offers "Climb on".

## The rules, and what's proved
The proofs cover the rules, and not the page that uses them. What's drawn, what each gesture or button does, Undo and Redo, and when the page saves are at most tested. Nor do the proofs cover a call that panics. The known bugs are numbers 3, 7 and 8 in REVIEWS.md.

| Rule | Proved | Only tested |
|-|-|-|
| Straps can pull but never push, and a slack one carries nothing. | A strap's tension is never negative, and is zero from when it's measured as slack until it's next measured as taut (`webbing.stet`). The direction that's worked out for a pull never points away from the next end or ring along the strap (`line.stet`). | Measuring how far a strap reaches, and applying its pull to what it's tied to. |
| Apart from the weak bolt, an anchor fails only when its load exceeds its rating. | At each step, an anchor that's holding rips out exactly when the force on it is more than the rating that its wall gives. Otherwise only the wall's weak bolt can go, and it lets go at its forecast minute and no sooner (`hold.stet`, `camp.stet`, `night.stet`). | Adding up the straps' pulls into that force, keeping an anchor still while it holds, and letting it fall once it doesn't. |
| Every strap end belongs to exactly one attachment point. | In every rig, each end names one point that exists, and a strap's two points differ. The list of points to draw and simulate has each point that exists just once, and no others. No edit but a move takes an end to another point, and a strap goes only if it's untied or a point that it was on has gone (`rig.stet`, `layout.stet`). | That the simulation and the picture put each end on the point that it names. |
| A move changes only the end that was moved, and unties nothing. | After a move, that end is on the new point, and the strap has its other end, its slack and its ring as before. Every other strap, the bags, and the straps' numbers and order are unchanged. A move is refused exactly when the strap or the point isn't there, the two ends would meet, or a strap would hang from its own ring, and then nothing changes (`rig.stet`). | That a handle and a dot ask for the right move, the reason given for a refusal, the strap's new length and name, and that it stays selected, is saved and is one step to undo. |
| The same rig always has the same night. | On a wall that allows them, two rigs that are the same, whatever order they were tied in, begin exactly the same night, with the same loads at dusk. Putting a rig's straps in order changes nothing else about it (`night.stet`, `rig.stet`). | That they're still the same at dawn, though a step reads nothing but its night. That the page plays and reports the rig on show, and that a save or a link reads back the same. |
| The report gives each strap's worst load. | No load that a strap bears, at dusk or at any step, is more than its worst, and nor is any in the night's recording. A strap's worst starts as its load at dusk, and a step raises it only to that step's load. An anchor is ripped out exactly when its own worst load is more than its rating (`night.stet`, `film.stet`). | Putting each figure in the right row, and rounding it. |
| The report gives the teapot's angle. | Once the teapot has gone, its angle is the platform's tilt at the last step in which they touched, and it's never revised (`night.stet`). | How the teapot slides, when it's touching or gone, and measuring the tilt. |
| Stars are earned as described above. | The sleepers bail out at the first step past 30° either way, and don't come back. There are no stars if they or a bag fell. Otherwise there are three, less one if any anchor's worst load passed its rating, and less one if the teapot went (`night.stet`). | Finding the bags, and the platform, that no longer hang from the cliff. |
| A wall keeps the most stars that a night there on the player's own rig earned. | After a night on the player's own rig, the wall has its old stars or the night's, whichever are more. A night on a borrowed rig adds none. On the seven walls, a night changes no rig and no other wall's stars, and a wall has from none to three, whatever was saved (`progress.stet`, `visits.stet`). | That the stars are given at dawn, for the wall and the night that were watched. |
| Looking at a borrowed rig never alters the player's own. | Borrowing a rig and giving it back leave the player's own as it was. A rig from elsewhere is marked as borrowed exactly when it differs from their own, and any change to it makes the result theirs. On the seven walls, saving writes their own rig, whichever is shown, and touches no other wall and no stars (`draft.stet`, `progress.stet`). | That the page notices each change, and names the right owner. |
| A link or a save can't bring in a rig that the wall doesn't allow. | A rig from a link, or saved on the seven or My wall, is checked as it's read, and is used only if its wall allows it. An allowed rig has no more straps or rings than the wall, is tied only to that wall's points, and hangs no strap from its own ring, even by way of others. No rig that was allowed before ends could be moved breaks that last rule. A wall's empty rig is allowed, and no edit turns an allowed rig into one that isn't (`postcard.stet`, `dare.stet`, `progress.stet`, `my_wall.stet`, `wall.stet`, `rig.stet`). | That a sound link or save reads back the same, and that the page pairs each rig with its own wall. |
| A set wall stays within its limits. | Every change, link and save of My wall is checked against the limits in the table above, and none gets through that breaks one. The check refuses no wall that meets them all. Straps and rings can't be cut to fewer than the rig uses (`limits.stet`, `rigged_wall.stet`, `rig.stet`, `my_wall.stet`, `dare.stet`). | That each control makes the change that it names, that it's accepted if it's within the limits and given the right reason if not, where a drag stops, and checking a saved friend's wall. |
| No change to a wall leaves a strap end loose, or moves it to another point. | After a removal, each strap that stays has its slack, and is on the same anchors, bags, dots and rings as before. One goes only if a point that it was on has gone. Cutting the number of straps or rings keeps every tied strap, on the same points and with the same slack. Other changes leave the straps as they were. An allowed rig stays allowed (`rig.stet`, `rigged_wall.stet`). | "Start from", Undo and Redo, which replace the wall and the rig together. |
| Stars belong to the wall as it stood that night. | My wall keeps its stars through a change of rig, title, hint or bags' names. A night adds stars only if the wall is otherwise the same as when it began. A three-star night's rig is the one that's kept for sharing (`wall.stet`, `my_wall.stet`). | That any other change clears the stars, and that Undo and Redo bring back each version's own. |
| Every wall that's shared or opened can be won. | This is checked each time, by playing the night. A link can be written or read only with a wall that's within the limits, and a guidebook's rig that's allowed there and earned three stars on exactly that wall (`dare.stet`). | That a link reads back the same, that this night is the one that a player would watch, and the same check on a friend's wall that comes from a save. |
| Opening a link never costs a wall, a saved rig or a star. | Taking in a friend's wall keeps every earlier one, with its rig and its stars. Opening the same wall again replaces only its title, hint, bags' names and guidebook's rig. A new wall has nothing tied and no stars (`visits.stet`). | Writing that to the browser, and leaving the seven and My wall alone. |

On Friend's wall, two things aren't proved and have no test of their own: that a borrowed rig is never the one saved, and that a saved rig is checked before it's used.

The rest is only tested. The physics is compared with sums done by hand, for a lever, a wide V, a sliding ring, an anchor that's pulled two ways, a pendulum and a sliding teapot. On generated tangles, every step is checked against Newton's laws by sums of the test's own (`mechanics.tests`). Those tests also check that the camp is at rest by dusk, and that a change of riders doesn't jolt it. Each wall has a rig that earns three stars, and a likely mistake that doesn't. Random moves of ends are compared with a plain model, refusals included (`move_end_model.tests`). Page tests cover the gestures, undo, playback, the report's figures, saving, two tabs at once and links. Chromium measures that what hangs at dawn is in the picture, that no tag is cut on Bo's own night, and that the timeline's icons stand apart. It also compares taps with clicks in short windows (`taps.tests`), swipes and drags in each state of the hand (`swipes.tests`), drags grips with the rings in awkward places (`ring_grips.tests`), and ends drags in many ways (`interrupted_drags.tests`). After every event of every page test, the rig on show has to be saved or borrowed, unless something is still held. A phone is Chromium's touch emulation. Sessions of borrowing, changing and undoing are compared with a plain model (`borrowing.tests`). So are a rig's straps through random changes of wall (`rigged_wall.tests`), and My wall's stars through changes, nights and Undo in two tabs (`versions.tests`). A few figures that depend on a swing were read from the simulation, so their tests show only that those haven't changed.

## Where the brief was silent
- The teapot's angle is the platform's tilt when the teapot last touched it. It slides from about 10°, so it can survive a steeper tilt that's brief, but a swaying platform can lose it at less.
- The sleepers bail out past 30°, or when nothing joins the platform to the cliff.
- The weak bolt has a rating too, and can be ripped out early. An anchor that comes out stays tied to its straps.
- Straps never break, and stretch by 5% under a kilonewton. One can be up to 30 cm shorter than the gap that it crosses, or 60 cm longer, and is at least 20 cm.
- Loads are rounded up, so one reads as more than a rating only if it is. If a strap's worst load reads the same as its load at dusk, its time is given as 22:00.
- A strap can't hang from its own ring, even by way of other straps. A link that breaks this is refused, and a saved rig that does is set aside, at no cost to the stars or the other walls.
- An end may be moved to the ring of a strap that was tied later. A move doesn't count as tying, so the order of tying stays.
- Every night is played as if the straps had been tied in the order of their numbers. That includes the night that checks a shared wall, whenever its link was made.
- While an end is held, Escape or a press on bare rock only lets go of it, and the strap stays selected, unless its slider is being dragged. A handle sits on its strap, or beside it where a dot, a grip or a tag is in the way.
- A swipe that starts on a strap selects it, and doesn't scroll. While you rig, the labels, the tags and the platform between its dots count as bare rock. A finger on bare rock acts as it's lifted, and a mouse as it's pressed.
- The camp is lowered gently at dusk, and given two minutes of simulated time to come to rest. Lowering it doesn't count: the loads on the way are neither reported nor held against an anchor, and none rips out until the night's first step. The world is flat, rings have no friction, and bags and straps pass through each other and the platform.
- If the platform or a bag still hangs at dawn, but outside the picture, the view pulls back to show it, starting just before it would first leave. A night that ends inside the picture keeps its view throughout.
- A load tag that the picture's bottom edge would cut isn't shown.
- The timeline's icons stand side by side, in order, when their events are too close for each to be over its own time.
- Undo ends at a reload, or at a move to another wall.
- "Untie everything" is a change like any other. It's saved at once, and on a borrowed rig it makes the empty one the player's own.
- A save that can't be read, as when a strap has a loose end, starts the seven walls afresh, with no stars and no message. Its text is copied to `progress.unread` at the next save. My wall is saved apart, and likewise goes to `my-wall.unread`. So is each friend's wall, and a damaged one is passed over until its link is opened again.
- A link may put a bag or a ring at the picture's very edge, where a player can't. The arrow keys bring it back, and a drag moves it from there without a jump.
- A ring's grip is just to its left, or else as near as it can be while it's in the picture and clear of every dot and other grip. It keeps off tags, labels, bags and the sleepers if it can do so without going further.
- Two tabs on the same wall share the player's own rig. A change in one is shown in the other, in place of any borrowed rig, and clears its Undo. That waits if a night is being watched there.
- A copy of a wall has its title and hint, but not its story or its stars. Starting from a wall that differs from My wall only in its words keeps My wall's stars. Changing something and then changing it back by hand doesn't.
- "On the rock" is from 20 to 550 cm across the picture, and from 20 to 580 cm down. The platform's middle stays from 130 to 470 across, and from 70 to 580 down. An arrow key's step past a limit is refused. Bags and rings stay where they are when the platform moves.
- Characters are Unicode code points. Spaces round what's typed are dropped, so a title or a name can't be blank.
- A wall may have no bags, and the goat may stay until dawn. Events may share a minute.
- If straps are cut to fewer than one's number, they're all numbered afresh, in the order that they were tied.
- My wall has no "Show me a rig that holds". The ninth tab appears once a wall's link has been opened.
- Two links have the same wall if they differ only in its title, hint, bags' names or rigs. The later one's words and guidebook's rig are shown, with the player's rig and stars. A link is refused if the rig that's sent along with it isn't allowed there.
- A tab that's on Friend's wall follows another that opens a later one. A night that's being watched plays on, and its stars go to its own wall.

## The code
In site/src, `rules/` has the rig, the physics and the walls, with no vars or views. `state/` has the vars, `picture/` draws the cliff, and `panel/` draws what's around it.

The page uses Stet's look, icons, tabs, menus, dialog, toasts, tooltips, shortcuts, `extra/undo` and `extra/data_table`. It leaves out `extra/zoomable`, which takes drags and the arrow keys to pan, where here they tie and move things, and `extra/sortable`, since the forecast's order comes from its times. The form for a wall is lists of plain fields, and not a table.
