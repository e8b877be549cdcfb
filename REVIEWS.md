# Reviews

## 2027-01-08, at f6d8875

### Bugs, worst first

Both were seen in Chromium, at 1280 by 800, with the group that the page starts with.

**1. Where two people overlap, a press on the one in front can pick the one behind.**

- **Input:** Start paused. Slide Hugo, the child at one end of the back row, onto Greta at the other end, and let go with his middle 6 cm from hers. He's drawn on top, with his whole face showing. Tap him. Close the card, and drag from his middle to clear floor.
- **Right answer:** Hugo's card opens, and then Hugo slides while Greta stays put. README.md says that a tap is on whatever was under it, that a drag picks as a tap does, and that nobody else moves during a slide. The ticket invites dropping one person on another.
- **What it did:** Greta's card opened, for taps on his middle and 15 cm to each side of it. The drag pulled Greta out from under him, and he stayed where he was. So he can't be picked up again until she's moved away. The same happened with Hugo on Bao, where the drag moved Bao and added a lost grip. It isn't only children: with Greta on Inez, a tap on Greta opened Inez's card.

**2. Opening Help doesn't end a press that hasn't moved yet.** This one is small.

- **Input:** Start paused. Press on Greta and keep still, press ? to open Help, and then move the mouse with its button still down.
- **Right answer:** She stays where she is. README.md says that opening Help lets go, and that the rest of that drag does nothing. That's what happens if she has already been moved, and a resize ends a still press too.
- **What it did:** She slid over 4 m behind Help, and went on following the pointer once it was closed. During play, the same steps started a tug behind Help.

### For the owner to decide

- **Someone who's slid into the door can't be slid out again once they're let go.** Pause, drop Greta in compartment C, and drag her back toward the street. That counts as a drag on the door, so the pause ends, and everyone who was set up for the shot starts walking. README.md says so, and the ticket leaves drags on the door as they were, but one slip costs the whole arrangement.
- **Should Help let go of the door too?** With a press on the door, opening Help and moving the mouse spun it to 20 rpm behind Help, on a page that had been paused. README.md only promises to let go of people.

### What else was tried, with nothing found

- **On the page:** 80 random drags, flings and pauses, checking the proved rules about the counts, the floor's edge and who moves in a slide. Slides into corners, nooks and the hub. The keys after Help and with the menu open. The card and the page's fit at about 160 sizes of window.
- **Large tallies,** of three and four figures, at the 34 tested sizes. These were set by hand in a scratch copy.
- **Getting back to the guide:** 120 groups left alone for four crossings each, and 360 after random tugs, tosses, slides and flings. None got stuck.
- **Slides:** about 6,500 from beside the drum to clear floor, at random door angles, all ended within 2 cm of the pointer. Piles of up to 21 came apart within 2 seconds.
- **Tugs:** 500 pulls at 0.5 m/s, through the crowd too, broke no grip. A tug got someone into a compartment that already held eight.
- **A still hand after a drag,** which the proofs leave out, kept a cruise's door to 1 rpm from 2 seconds on, in 80 tries.

Other browsers, and letting go when the window loses focus, weren't tried.

## 2027-01-08, second review, at f66a880

This one looked where the first didn't: touch screens, lost focus, the ends of a toss, and drags that pass through the door. The code hasn't changed, so the two bugs above still stand. Places are in centimeters from the axle, with the street at negative x, and y running down a wide window.

### Bugs, worst first

Both were seen in Chromium, with the group that the page starts with.

**1. On a tablet held sideways, a tap on someone opens no card if they stand where its close button appears.**

- **Input:** Use a touch screen of 1024 by 768, which was emulated, and start paused. Tap Greta, note where her card's × is, and close it. Slide her to that spot, which is (-244, 233), beside the street's mouth. Tap her.
- **Right answer:** Her card opens and stays open, so that T can toss her. README.md says that a tap on a person opens their card. With a mouse it does, in the same steps at 1280 by 800.
- **What it did:** The one tap opened the card and closed it again, so nothing seemed to happen. All five taps failed, on her middle and up to 20 cm from it. Four of five failed at 1180 by 820, with her at (-278, 230), and at 1280 by 800, with her at (-305, 202).

**2. Someone who's released just as they reach the floor's edge stops dead, and doesn't bounce.** This one is very small, since the release has to fall in one tick.

- **Input:** At 1280 by 800, with frames stepped by hand at 120 a second, start paused and slide Greta to (-250, 240). Press P, press on her, and move the pointer straight to (-610, 240). Release after 43 frames, when she's at x = -542 and going at 5.4 m/s.
- **Right answer:** She bounces and tumbles back. README.md says that someone who's released at 3 m/s or more is tossed, and bounces off walls. Released one frame sooner, she comes back 110 cm in a third of a second.
- **What it did:** She came back only 56 cm in that time, as she does if she's released there at a standstill. In the simulation alone, 2 of 1,303 random tosses ended like this in their first tick, from over 8 m/s.

### For the owner to decide

- **On a desktop, the card hides the shot that it's opened to take.** Follow the ticket's case 4 at 1280 by 800. Greta's card covers all of her and all of Hugo, she hits him behind it, and she can't be slid until it's closed. It covers all of her at five other sizes too, from 1024 by 768 to 1920 by 1080. T needs the card open, and README.md only has it keep away from its person in an upright or a short window.
- **A slide across the street that cuts through the door leaves the person behind in it.** Start paused, and in one drag take Greta to (-140, 260), straight up to (-140, -260), and on to (-300, -260). The pointer ends on clear street, and she's 2 m from it in compartment C. At x = -170 she gets through. README.md allows this, but letting go then makes her a rider who can't be slid out, as the first review found.
- **Should T bowl over someone who's right under the thrower?** Drop Greta on Ada's middle, or 3 cm behind it, and toss her. Ada isn't knocked aside, and "bowled over" stays at 0. From 6 cm behind, she's bowled over.
- **Should the browser's menu let go of the door, as it does of a collar?** Hold the door and press the right button. If the release then never reaches the page, moving the mouse with no button down spins the door, to 35 rpm in this try. The lost release was simulated, since a headless browser has no menu, so this needs a try by hand.

### What else was tried, with nothing found

- **The proved rules, read from the page at every tick,** for 40,000 ticks of a cruise under random flings, braking, tugs and tosses, by mouse and by touch: the counts, wings, walls, mouths, the floor's edge, the brake and bold riders.
- **Letting go:** a change of tab, a simulated loss of focus, and a release over the buttons or behind Help. Also a drag with the page's text selected, the keys after closing a card and with Caps Lock, and a smaller group while a late member's card is open.
- **The picture** at 3440 by 1000 and in forced colors. A cruise ran at 60 frames a second, and its memory stayed at about 5 MB over a minute of flings and tosses.
- **Getting back to the guide,** in the simulation alone: 3,000 groups after random braking, recalls and slides into the door, 120 split between the nooks beside the drum, 25 piles, and 48 cruises sent to the furthest and nearest meeting points. None got stuck.
- **Handling,** also in the simulation: 300 pulls at 0.5 m/s into a braked door, out again and round the drum broke no grip. All of 1,453 slides into a compartment came out the way they went in. In 120 long spins, no timid rider stayed aboard for over 8 seconds.

No other browser, and no real touch screen, was at hand.
