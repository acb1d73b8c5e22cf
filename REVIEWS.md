# Reviews

## 2027-01-08, of 115e8e2
Three bugs, each seen in the built page in Chromium. Each case starts in a fresh browser.

### 1. Escape during a drag of the Slack slider leaves a change that's shown but not saved
- **Input:** On Night 1, select strap 2 (228 cm). Drag its slider to the right, press Escape, and let go.
- **Right answer:** Either the drag is dropped, or it's a change that's saved and can be undone. README says that any change makes a borrowed rig the player's own, which is saved, and that "Back to my rig" brings back their own.
- **What it did:** The strap read 269 cm, but Undo was disabled, and a reload put it back to 228 cm.
- **On a borrowed rig it costs the player's own.** Tie bolt A to the middle, press "Show me a rig that holds", and do the same. The heading still read "The guidebook's rig", with strap 2 at 269 cm. "Back to my rig" then kept those straps, as "Your rig", and saved them over the player's. An Undo straight away recovers it, but a reload doesn't.

### 2. The same rig can have two different nights
- **Input:** On Night 7, press "Show me a rig that holds", move strap 3's end from shrub D to nut C, and sleep. Then untie strap 4, tie ring 3 to the right end again, and sleep.
- **Right answer:** The same report twice. README and the ticket say that the same rig has the same night, and these two are the same by README's definition. The page agrees: a link to the first, opened over the second, shows "Your rig".
- **What it did:** Strap 2's worst load was 1.26 kN and then 0.99 kN. Strap 1's was 0.87 and then 0.80, strap 3's 0.94 and then 0.86, and strap 4's 1.43 and then 1.35.
- It's rare. I retied one strap in about 15,000 rigs that differ from the guidebook's in slack. The figures changed in 23, all on Night 7, and the stars never did.

### 3. With two rings in one place, letting go on an end's own dot moves it
- **Input:** On Night 7, tie piton A to nut C and thread a ring, twice, which puts ring 2 on top of ring 1. Tie ring 2 to the left end, by Tab and Enter. Drag strap 3's upper handle back to the dot that it came from.
- **Right answer:** Nothing changes, as README and the ticket say of letting go on that dot.
- **What it did:** "Ring 2 to left end" became "Ring 1 to left end". A mouse can't pick ring 2 until one ring is moved: pressing it says "Tying from ring 1".

### For the owner to decide
README allows each of these, and I tried each.
- "Start from" replaces My wall without asking, and Undo ends at a reload or another tab. I won My wall, started from Flying Pig, looked at Night 1 and came back. My wall and its three stars were gone for good.
- One loose end in Night 2's saved rig also clears Night 1's rig and stars, with no message. It takes a damaged save, and I found no way to make one by playing.
- The weak bolt can't be swapped for another anchor in the form. Making a second is refused, and so is changing the only one. The two have to be dragged into each other's places.

### Tried, and found sound
- Moving ends by mouse and finger: Escape, letting go outside the picture, Undo and Redo, loops of rings, and a second tab that unties the strap. 200 random moves on Night 7 matched a plain model.
- Links with a loop, a loose end, a repeated number, a huge slack or extra gear, a friend's saved rig with extra gear, and full storage.
- Odd numbers and names in the wall's form, and leaving a field by a drag, a tab or "Sleep on it".
- Ten close events on the timeline, from 320 to 1280 px wide, and the cliff at dawn when the view pulls far back.
- 6,000 random rigs on the seven walls, for loads that drift before the first event or blow up.

### What's called proved
README said that saving writes the player's own rig, and that a saved rig is used only if its wall allows it. Neither is proved on Friend's wall. In a copy, I made that tab save the rig on show, and read its rig unchecked. `stet prove` still passed, and so did the tests of friends, dares, borrowing and moved rigs. The program as committed does both rightly.

## 2027-01-08, a second review, of a5e07ef
Five more bugs, each seen in the built page in Chromium. Each case starts in a fresh browser. A phone is Chromium's touch emulation, with the window's size in pixels. The three bugs above weren't tried again.

### 4. On a short screen, a tap that selects or ties a strap also presses the controls that then appear
- **Input:** On a phone held sideways, at 844 × 390, open Night 1 and tap strap 2 once, at (413, 299).
- **Right answer:** Strap 2 is selected, and is still 228 cm. The player only tapped the picture.
- **What it did:** The Slack slider appeared under the finger and took the same tap. Strap 2 became 242 cm, which was saved. At (413, 314) it read 242 cm too, but Undo was disabled, and a reload put it back to 228 cm.
- **On a borrowed rig it costs the player's own.** Untie everything, tie bolt A to the middle, press "Show me a rig that holds", scroll to the top, and tap strap 1 at (211, 299). The heading became "Your rig", with strap 1 at 219 cm and not 231. After a reload the player's own rig was gone.
- **Small upright phones have it too,** when a strap is tied by tapping two dots. At 360 × 520, Night 4's shrub B to Books came out "3 cm taken in", though a drag ties it at its full 405 cm. At 320 × 480, Night 2's middle to Water also pressed "Thread a ring". At 375 × 553, that tap deselected the new strap.

### 5. A ring's grip can be out of reach, so that a mouse or a finger can hardly move the ring
- **Input:** On Night 5, tie nut C to the middle, and press "Thread a ring". Drag the ring's grip up to nut C.
- **Right answer:** The ring moves. README and Help say to move a ring by its grip.
- **What it did:** The ring stayed, and a second strap was tied, "Middle to nut C". The grip is drawn in plain view, but a press anywhere on it goes to the middle's dot. It's the same for a new ring on Night 6's piton D to left end, Night 7's piton E to left end, and Night 3's left end to Anvil.
- **The grip can also leave the picture.** On Night 2, thread a ring onto piton A to piton B, and drag it as far left as it goes. Its grip is no longer shown. On a phone, which has no arrow keys, only a drag from the picture's very edge brought it back.

### 6. A phone held sideways can be left with almost nowhere to scroll from
- **Input:** At 667 × 375, open Night 1, and scroll down 120 px, so that the anchors and the platform are both in view. Swipe up to reach "Sleep on it".
- **Right answer:** There's a plain way to reach the button and the tabs, since the game is meant to work on a phone.
- **What it did:** The picture filled the screen, and no swipe on it scrolled either way, on bare rock or on the sky. With no strap selected, only the 10 px margin at each side scrolls.

### 7. Changing an event that another tab has just changed adds a second one
- **Input:** Open My wall's form in two tabs, and press the 23:30 gust in each. Save it as 100 N in one, and then as 150 N in the other.
- **Right answer:** One gust at 23:30, or a refusal that says why. Both dialogs were headed "Change the event".
- **What it did:** The forecast had two gusts at 23:30, with no message.

### 8. "Shorten" lets out a strap that's at its 20 cm least
- **Input:** On Night 1, move the Snacks up by seven presses of the arrow key. Select strap 3, which is 20 cm, and press "Shorten". Move the Snacks back down by seven presses.
- **Right answer:** Strap 3 is 80 cm again, or shorter.
- **What it did:** It was 89 cm, "9 cm let out". The press had moved the slider to the right, from 0 to 9.

### For the owner to decide
- "Share" on My wall can send a wall that isn't the one on the screen. I left one tab on its morning report, with 30 kg of Snacks, and in another made them 20 kg and won again. The first tab's link had 20 kg.
- A load tag can be cut by the picture's left edge, as it is in bug 5's Night 2 case. README promises only the bottom edge.

### Tried, and found sound
- Random walls within the limits, with random rigs. About 950 level camps stayed as they were at dusk until the first event. In about 2,400 nights with the goat and stacked gusts, nothing blew up, and a teapot that hadn't departed was always with the platform. Retying strap 1 never changed the stars.
- The one rig in 6,000 that was still moving at dusk opens and starts its night in under a second.
- 700 random drags, presses and keys on Night 7, My wall and Friend's wall. Nothing panicked, and at 33 checks a new tab showed the same straps, anchors and stars.
- The browser's Back button after a link, on the seven and on Friend's wall. Storage that's blocked, and opening a wall's link on a site without HTTPS.
- Delete and Ctrl+Z behind a dialog or in a field, 120 steps of Undo back to a wall's stars, odd numbers in the event dialog, and sorting the report's tables.
- Tapping the Slack slider, and scrolling away from it, on an upright phone.
