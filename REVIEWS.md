# Reviews

## 2027-01-08, at f6d8875

### Bugs, worst first

Both were seen in Chromium, at 1280 by 800, with the group that the page starts with.

**1. Where two people overlap, a press on the one in front can pick the one behind.**

- **Input:** Start paused. Slide Hugo, the child at one end of the back row, onto Greta at the other end, and let go with his middle 6 cm from hers. He's drawn on top, with his whole face showing. Tap him. Close the card, and drag from his middle to clear floor.
- **Right answer:** Hugo's card opens, and then Hugo slides while Greta stays put. README.md says that a tap is on whatever was under it, that a drag picks as a tap does, and that nobody else moves during a slide. The ticket invites dropping one person on another.
- **What it did:** Greta's card opened, for taps on his middle and 15 cm to each side of it. The drag pulled Greta out from under him, and he stayed where he was. So he can't be picked up again until she's moved away. The same happened with Hugo on Bao, where the drag moved Bao and added a lost grip. It isn't only children: with Greta on Inez, a tap on Greta opened Inez's card.

**2. Opening Help doesn't end a press that hasn't moved yet.** This one is small.

- **Input:** Start paused. Press on Greta and keep still, press ? to open Help, and then move the mouse with its button still down.
- **Right answer:** She stays where she is. README.md says that opening Help lets go, and that the rest of that drag does nothing. That's what happens if she has already been moved, and a resize ends a still press too.
- **What it did:** She slid over 4 m behind Help, and went on following the pointer once it was closed. During play, the same steps started a tug behind Help.

### For the owner to decide

- **Someone who's slid into the door can't be slid out again once they're let go.** Pause, drop Greta in compartment C, and drag her back toward the street. That counts as a drag on the door, so the pause ends, and everyone who was set up for the shot starts walking. README.md says so, and the ticket leaves drags on the door as they were, but one slip costs the whole arrangement.
- **Should Help let go of the door too?** With a press on the door, opening Help and moving the mouse spun it to 20 rpm behind Help, on a page that had been paused. README.md only promises to let go of people.

### What else was tried, with nothing found

- **On the page:** 80 random drags, flings and pauses, checking the proved rules about the counts, the floor's edge and who moves in a slide. Slides into corners, nooks and the hub. The keys after Help and with the menu open. The card and the page's fit at about 160 sizes of window.
- **Large tallies,** of three and four figures, at the 34 tested sizes. These were set by hand in a scratch copy.
- **Getting back to the guide:** 120 groups left alone for four crossings each, and 360 after random tugs, tosses, slides and flings. None got stuck.
- **Slides:** about 6,500 from beside the drum to clear floor, at random door angles, all ended within 2 cm of the pointer. Piles of up to 21 came apart within 2 seconds.
- **Tugs:** 500 pulls at 0.5 m/s, through the crowd too, broke no grip. A tug got someone into a compartment that already held eight.
- **A still hand after a drag,** which the proofs leave out, kept a cruise's door to 1 rpm from 2 seconds on, in 80 tries.

Other browsers, and letting go when the window loses focus, weren't tried.
