# A Night on the Wall

This is a cartoon rigging puzzle for people who like to see forces. You hang a sleeping platform and its luggage from doubtful anchors, and then watch two restless sleepers, the wind, a goat and one failing bolt test it until dawn. There are seven walls, and you can set one of your own and dare a friend to win it.

## Start it
You need Stet, and Node 22.15 or later. Run this, and open http://127.0.0.1:8080.

    stet run --watch

The page is HTML and SVG. Stet's pages are experimental, and this one has been tried only in Chromium.

## Lose Night 1, and then win it
Night 1 is already rigged, but the platform's right end hangs from the weak bolt alone.

1. Press "Sleep on it", and then watch, or press "Skip to dawn". The bolt lets go at 02:30, and the sleepers take to their parachutes.
2. Read the report. It's "An early descent", with no stars. The teapot departed at 36°, and the straps' worst loads are 2.18, 0.96 and 1.41 kN.
3. Press "Change the rig". Drag from nut C's white dot to the one at the platform's right end, which ties a fourth strap.
4. Sleep on it again. Now it's "Slept like logs", with three stars. The teapot never departed, and the worst loads are 1.12, 0.62, 0.33 and 1.03 kN.

This command plays the same two nights without a browser. Night 1's solution in the guidebook is the rig with that fourth strap.

```sh
stet eval site/src/rules/night.stet <<'END'
fn sleep_on(rig: Rig) -> Text {
  morning = samples.whole_night(Level.slab.wall(), rig)
  teapot = morning.teapot_left.map(left => words.degrees(left.tilt)) else "never"
  loads = morning.strap_peaks.map(peak => words.kilonewtons(peak.load)).join(", ")
  "{diary.headline(morning)}: {morning.stars()} stars, teapot {teapot}, {loads} kN"
}
sleep_on(guidebook.first_rig(:slab))
sleep_on(guidebook.solution(:slab))
END
```

It prints these two lines.

```
sleep_on(guidebook.first_rig(:slab)) => "An early descent: 0 stars, teapot 36°, 2.18, 0.96, 1.41 kN"
sleep_on(guidebook.solution(:slab)) => "Slept like logs: 3 stars, teapot never, 1.12, 0.62, 0.33, 1.03 kN"
```

## What's proved, and what's only tested
    stet prove --thorough
    stet test --thorough --scripts

The proofs cover the rules in site/src/rules, for every input, but they say nothing of a call that panics. The page that uses those rules is only tested. That includes what's drawn, what each gesture and button does, Undo and Redo, and when the page saves.

### The brief's three rules
**1. Straps can pull but never push, and a slack one carries nothing.** It's proved that a strap's tension is never negative, that it's zero while the strap is measured as slack, and that a pull never points away from the next end or ring along the strap. Measuring a strap, and applying its pull, are only tested.

**2. Apart from the weak bolt, an anchor fails only when its load exceeds its rating.** It's proved that an anchor rips out exactly when the force on it is more than its rating. Otherwise only the weak bolt can go, and it goes at its forecast minute and no sooner. Adding up the pulls into that force, and holding the anchor still or letting it fall, are only tested.

**3. Every strap end belongs to exactly one attachment point.** It's proved that each end names one point that exists, that a strap's two points differ, and that each point is listed just once for drawing and simulating. No edit but a move takes an end to another point, and a strap goes only if it's untied or one of its points has gone. That the simulation and the picture put each end on its point is only tested.

### What else is proved
- **Moving an end** changes only that end. It's refused exactly when the strap or the point isn't there, the ends would meet, or the straps would make a loop. The reason that's given is only tested.
- **Equal rigs begin identical nights** on a wall that allows them, whatever order they were tied in. That they stay the same until dawn is only tested.
- **A strap's worst load** is the most that it bore, at dusk or at any step. Putting it in the right row, and rounding it, are only tested.
- **The teapot's angle** is the platform's tilt at the last step in which they touched. How the teapot slides, when it's touching, and measuring the tilt are only tested.
- **The sleepers' 30° limit and a night's stars** follow the rules below. Finding what no longer hangs from the cliff is only tested.
- **A wall keeps the most stars** that a night on your own rig earned, and has from none to three whatever was saved. Giving them to the wall that was watched is only tested.
- **Borrowing never alters your own rig,** and it's your own that's saved, on all nine tabs. That the page notices each change, and names the right owner, is only tested.
- **A rig from a link or a save is used only if its wall allows it,** on all nine tabs, and no edit makes an allowed rig into one that isn't. That a sound link or save reads back the same, and is paired with its own wall, is only tested.
- **My wall stays within its limits** through every change and save, and the check refuses no wall that meets them. What each control does, and where a drag stops, are only tested.
- **A change of wall** leaves each remaining strap on the same points with the same slack, and unties one only if a point of its own has gone. "Start from" is only tested.
- **My wall keeps its stars** through a change of rig or words, and a night adds stars only if the wall is otherwise as it was. A three-star night's rig is the one that's kept for sharing. That other changes clear them is only tested.
- **A shared wall can be won.** This is checked on every call, by playing the night, and it's proved that no link is written or read without that check and the check of its limits. Checking a saved friend's wall is only tested.
- **Opening a friend's wall** keeps every earlier one, with its rig and stars. Writing that to the browser is only tested.

### How the rest is tested
The physics is compared with sums done by hand, and with Newton's laws on generated tangles. A few figures that depend on a swing were read from the simulation, so their tests show only that they haven't changed. Each wall has a rig that wins it, and a likely mistake that doesn't.

Random moves of ends, changes of wall, and sessions of borrowing and undoing are compared with plain models. Page tests cover the gestures, the report, saves, links and two tabs at once. After every event in them, the rig on show has to be allowed, and to be saved or borrowed unless something is held. Touch has been tried only in Chromium's emulation.

## The rules
### Straps and rings
- Tie a strap by dragging between two white dots, or by pressing one and then the other. Tab and Enter work too.
- Select a strap to change its length, or to thread a sliding ring onto it. A strap can be up to 30 cm shorter than its gap, or 60 cm longer, and is at least 20 cm.
- Other straps can hang from a ring, but a strap can't hang from its own, even by way of others. A wall allows a rig that keeps this rule, and uses only the wall's own points, straps and rings.
- Move a ring or a bag by its grip, or with the arrow keys on its dot. A link may put one at the picture's very edge, where you can't. The arrow keys bring it back, and a drag moves it from there without a jump.
- Move an end of the selected strap by dragging its handle to any dot, or by pressing the handle and then the dot. This needs no spare strap, and dragging from the dot itself still ties a new one.
- A moved strap stays selected, and keeps its number, its other end, its slack, its ring and whatever hangs from that. Its length follows the new gap, and the new point takes the old one's place in its name. A move that would join its two ends, or make a loop of rings, is refused, saying why.
- Straps keep their numbers, unless a wall's straps are cut to fewer than one's number. They're then all numbered afresh in the order of tying, which a move doesn't alter. That order has no bearing on the night, or on whose ring an end may be moved to.

### Letting go, and touch
- Escape, or a press on bare rock, drops whatever is held, with nothing to undo. That may be a half-tied strap, an end, or a drag of something in the picture or of the Slack slider. It also deselects the strap, unless one of its ends was held and its slider wasn't.
- Letting go of an end on bare rock, or on the dot that it came from, changes nothing. However else a drag ends, any change that it leaves is saved as one step.
- A touch that begins on the picture acts on the picture alone, even if it brings up controls under the finger. It never scrolls from a strap, which it selects, or from a dot, a handle, a grip, a bag, or an anchor or platform that's being set.
- A swipe on bare rock or the sky only scrolls, and keeps what's in hand. So a finger there acts as it's lifted, and a mouse as it's pressed. While you rig, the labels, the tags and the platform between its dots count as bare rock.

### The night
- The same rig always has the same night, however it was tied, saved or sent, since its straps are always taken in the order of their numbers. You can pause the night, wind it back, or skip to dawn.
- The camp is lowered at dusk, and has two simulated minutes to come to rest. Loads on the way aren't reported, and no anchor rips out until the night's first step.
- Straps never break, and stretch by 5% under a kilonewton. The world is flat, rings have no friction, and bags and straps pass through each other and the platform.
- The weak bolt has a rating too, and can be ripped out early. An anchor that comes out stays tied to its straps.
- The sleepers bail out for good past 30° either way, or when nothing joins the platform to the cliff.
- The teapot slides from about 10°. It can survive a steeper tilt that's brief, but a swaying platform can lose it at less. Its reported angle is the platform's tilt when they last touched.
- Loads are rounded up, so one reads as more than a rating only if it is. A worst load that reads the same as at dusk is dated 22:00.
- Keeping the sleepers and their luggage up earns a star. Then there's one for overloading no anchor, and one for the teapot. Only the seven walls offer "Climb on", and count toward the summit's 21 stars.

### The picture
- While you rig, the loads are those of the camp hanging still at dusk. A dashed outline shows where it will hang, if that's far from where it's drawn.
- An end's handle sits on its strap, or beside it where a dot, a grip or a tag is in the way.
- A ring's grip is rimmed in its strap's color, and a dotted line joins it to the ring. It's just to the left, or else as near as it can be while in the picture and clear of every dot and other grip. It keeps off tags, labels, bags and the sleepers if it can without going further.
- If the platform or a bag still hangs at dawn, but outside the picture, the view pulls back just before it would first leave. Otherwise the view stays still. A load tag that the bottom edge would cut isn't shown.
- The timeline's icons stand side by side, in order, when their events are too close together.

### Borrowed rigs
- A rig from the hint or a link is borrowed, unless it's the same as your own. That means the same straps, with the same numbers and lengths, each tied from the same end, and the bags and rings in the same places.
- The panel's heading says whose it is. "Back to my rig" brings back your own, and Undo reverses that.
- It's never saved, even if it's reached by Undo or Redo. A reload or another wall brings back your own, which other tabs go on showing.
- Any change, even "Untie everything", makes the result yours, and saves it. Undoing that shows the borrowed rig again, and saves your earlier one.
- Its report shows its stars, but they aren't added to yours. A rig that you tied or changed earns stars, even if it matches the guidebook's.

### Saving, Undo and links
- Rigs, stars and walls are kept in the browser. Each change of rig or wall is saved at once, and is one step to undo. Undo ends at a reload, or at a move to another wall.
- Two browser tabs on one wall share it and your rig. A change in one is shown in the other, in place of any borrowed rig, and clears its Undo. That waits while a night is being watched there.
- On the seven walls, "Share" copies a link to the rig. A link is refused, and changes nothing, if its wall doesn't allow a rig that it carries.
- A saved rig that its wall doesn't allow is set aside, at no cost to the stars or the other walls.
- The seven walls have one save, My wall has another, and each friend's wall has its own. One that can't be read costs the others nothing. The first two start afresh with no message, and their text is copied to `progress.unread` or `my-wall.unread` at the next save. A friend's wall is passed over until its link is opened again.

### Setting a wall
The eighth tab, "My wall", begins as Night 1's wall with nothing tied, and has no "Show me a rig that holds". "Start from" copies any of the seven, with its title, its hint and your rig there, but not its story or its stars. "Change the wall" sets the rest.

| What | Limits |
|-|-|
| Title and hint | A title has 1 to 30 characters, and a hint up to 140. |
| Anchors | There are two to seven, rated 0.20 to 5.00 kN in steps of 0.05. Exactly one is the weak bolt. |
| Anchors' places | They stay from 20 to 550 cm across and 20 to 580 down, and at least 50 cm from each other and the platform's dots. |
| Platform | Its middle stays from 130 to 470 cm across and 70 to 580 down. |
| Bags | There are none to three, of 5 to 120 kg, with names of 1 to 8 characters. |
| Gear | There are two to eight straps and up to three rings, but never fewer than are in use. |
| Forecast | There are up to ten events, on ten-minute marks from 22:10 to 05:00, which they may share. The weak bolt goes exactly once. The goat arrives at most once, and leaves later or stays. |
| Events | Gusts are up to 500 N either way, and places up to 100 cm from the middle. A sleeper does one thing at a time, and a roll takes 20 minutes and tea 70. |

- Characters are Unicode code points. Spaces round what's typed are dropped, so a title or a name can't be blank.
- Drag the platform and the anchors, or use the arrow keys on them, with Shift for 1 cm. A drag stops at a limit, and any other change past one is refused, saying why.
- The rig stays tied. Its straps keep their points and their slack, and its bags and rings stay where they are. Removing an anchor or a bag unties its straps and whatever hung from their rings, and later anchors' letters close up.
- Stars belong to the wall as it stood that night. Any change clears them, even one that you then reverse by hand, unless it alters only the title, the hint or the bags' names. The same goes for "Start from". Undo and Redo bring each version back with its stars.

### Daring a friend
- "Share" on My wall works only while it has three stars. The link carries the wall, and the rig that last earned those stars as its guidebook's rig.
- The link is refused, and changes nothing, if its wall breaks a limit or its guidebook's rig doesn't earn three stars there.
- It opens with nothing tied in a ninth tab, "Friend's wall", which appears then. That wall can't be changed, and plays like the seven. "Share" there sends it on with the rig on show, which arrives borrowed.
- That tab keeps the wall last opened, even by another browser tab. A night that's being watched plays on, and its stars go to its own wall.
- Reopening a wall brings back your rig and stars there. Two links have the same wall if they differ only in its title, hint, bags' names or rigs, and the later one's words and guidebook's rig are shown.

## Known limits
- With two rings in one place, a pointer can pick only one of them, so letting go of an end on its own ring can move it to the other.
- Saving an event that another tab has just changed adds a second event, with no message.
- "Shorten" lets out a strap that's at its least length of 20 cm, which shows once its gap widens.
- A swipe that starts on the Slack slider also sets it.
- A ring that's removed by a key, while the mouse holds it, is threaded again by the next move.
- "Start from" replaces My wall without asking, so the wall and its stars are gone for good once Undo ends.
- One loose end in a saved rig clears the rigs and stars of all seven walls, with no message.
- The form can't make another anchor the weak bolt, so the two have to be dragged into each other's places.
- "Share" on My wall sends the saved wall, which isn't the one on the screen if another tab has changed it during a night or its report.
- A load tag can be cut by the picture's left edge.
- An older wall's link is refused if its guidebook's rig no longer earns three stars.

## The code
In site/src, `rules/` has the rig, the physics and the walls, with no vars or views. `state/` has the vars, `picture/` draws the cliff, and `panel/` draws what's around it. The page tests share the helpers in `player.tests` and `pointers.tests`.

The page uses Stet's look, icons, tabs, menus, dialog, toasts, tooltips, shortcuts, `extra/undo` and `extra/data_table`. It leaves out `extra/zoomable`, which takes drags and the arrow keys to pan, where here they tie and move things, and `extra/sortable`, since the forecast's order comes from its times. The form for a wall is lists of plain fields, and not a table.
