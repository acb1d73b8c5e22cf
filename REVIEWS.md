# Reviews

## 2027-01-08, of 115e8e2
Three bugs, each seen in the built page in Chromium. Each case starts in a fresh browser.

### 1. Escape during a drag of the Slack slider leaves a change that's shown but not saved
- **Input:** On Night 1, select strap 2 (228 cm). Drag its slider to the right, press Escape, and let go.
- **Right answer:** Either the drag is dropped, or it's a change that's saved and can be undone. README says that any change makes a borrowed rig the player's own, which is saved, and that "Back to my rig" brings back their own.
- **What it did:** The strap read 269 cm, but Undo was disabled, and a reload put it back to 228 cm.
- **On a borrowed rig it costs the player's own.** Tie bolt A to the middle, press "Show me a rig that holds", and do the same. The heading still read "The guidebook's rig", with strap 2 at 269 cm. "Back to my rig" then kept those straps, as "Your rig", and saved them over the player's. An Undo straight away recovers it, but a reload doesn't.

### 2. The same rig can have two different nights
- **Input:** On Night 7, press "Show me a rig that holds", move strap 3's end from shrub D to nut C, and sleep. Then untie strap 4, tie ring 3 to the right end again, and sleep.
- **Right answer:** The same report twice. README and the ticket say that the same rig has the same night, and these two are the same by README's definition. The page agrees: a link to the first, opened over the second, shows "Your rig".
- **What it did:** Strap 2's worst load was 1.26 kN and then 0.99 kN. Strap 1's was 0.87 and then 0.80, strap 3's 0.94 and then 0.86, and strap 4's 1.43 and then 1.35.
- It's rare. I retied one strap in about 15,000 rigs that differ from the guidebook's in slack. The figures changed in 23, all on Night 7, and the stars never did.

### 3. With two rings in one place, letting go on an end's own dot moves it
- **Input:** On Night 7, tie piton A to nut C and thread a ring, twice, which puts ring 2 on top of ring 1. Tie ring 2 to the left end, by Tab and Enter. Drag strap 3's upper handle back to the dot that it came from.
- **Right answer:** Nothing changes, as README and the ticket say of letting go on that dot.
- **What it did:** "Ring 2 to left end" became "Ring 1 to left end". A mouse can't pick ring 2 until one ring is moved: pressing it says "Tying from ring 1".

### For the owner to decide
README allows each of these, and I tried each.
- "Start from" replaces My wall without asking, and Undo ends at a reload or another tab. I won My wall, started from Flying Pig, looked at Night 1 and came back. My wall and its three stars were gone for good.
- One loose end in Night 2's saved rig also clears Night 1's rig and stars, with no message. It takes a damaged save, and I found no way to make one by playing.
- The weak bolt can't be swapped for another anchor in the form. Making a second is refused, and so is changing the only one. The two have to be dragged into each other's places.

### Tried, and found sound
- Moving ends by mouse and finger: Escape, letting go outside the picture, Undo and Redo, loops of rings, and a second tab that unties the strap. 200 random moves on Night 7 matched a plain model.
- Links with a loop, a loose end, a repeated number, a huge slack or extra gear, a friend's saved rig with extra gear, and full storage.
- Odd numbers and names in the wall's form, and leaving a field by a drag, a tab or "Sleep on it".
- Ten close events on the timeline, from 320 to 1280 px wide, and the cliff at dawn when the view pulls far back.
- 6,000 random rigs on the seven walls, for loads that drift before the first event or blow up.

### What's called proved
README said that saving writes the player's own rig, and that a saved rig is used only if its wall allows it. Neither is proved on Friend's wall. In a copy, I made that tab save the rig on show, and read its rig unchecked. `stet prove` still passed, and so did the tests of friends, dares, borrowing and moved rigs. The program as committed does both rightly.
