# Reviews

## 2027-01-08, at 3c00265

I drove the built page in Chromium by mouse, keys and fingers, on screens from 320 to 1280 pixels
wide. That took in pokes in a bow and a heap, and a 15-second take that was poked at and then played
from its link in a fresh browser. I also tried double clicks and a held Enter on the shelf, closing
or reloading a tab during a take, damaged links, full storage, a killed browser, and Undo through a
linked dog. Apart from the page, I ran 600 generated dogs and presses through the physics, with up
to 12 pokes each. None panicked, sank into the base or failed to spring upright, and no trick was
lost.

### Bugs

1. **One poke can throw a heap over.**
   - Input: with the original dog, turn on "Stay down", tap Space on the map and wait 7 seconds.
     Click "Turn the toy" six times. Click the belly (`data-part` 26) once, 3 mm right of its middle
     and 9 mm above it, which is clear of the base.
   - Right: the ticket says "It's a nudge and not a blow", and that "a heap shifts a little".
     README.md says "by some millimeters". Left to run with no poke, this heap creeps 3 mm in 30
     seconds.
   - Seen: the dog rolls over, and its head crosses the lid and stays 79 mm left of where it was.
     The whole base is 112 mm wide. After three turns, a click as far to the left of the belly's
     middle moves the head 30 mm. Of 48 pokes on the body in the physics, from the button's eight
     views, 12 left some part 45 to 110 mm from where it had been.
   - It needs no turning if "How hard" is 65%. One such click on the right half of the rump (part
     27) tips "Total heap!" into "Keel over!", with the head 72 mm away, hanging down the base.
2. **"How hard" can hardly be set on a narrow phone.**
   - Input: on a touch screen of 320 by 568, tap along the slider a pixel at a time.
   - Right: it can be set from 5% to 100% by fives. The hints for "Polite nod" and "Weak knees" ask
     for 20% and about a third.
   - Seen: the slider is 18 pixels wide, about the size of its knob, and gave only 5%, 65% and 100%.
     It's 42 pixels wide on a screen of 344, and 58 on one of 360.

### For the owner to decide

- **Should the lid take clicks on the dog that lies on it?** README.md gives the base everything
  inside its outline, and that's a third of a heap as it's drawn, the rump included. In the ticket's
  case 5, a tap 2 pixels below the middle of the rump presses the plate, and the gauges go from
  20.0 mm to between 12.1 and 22.0. With "Stay down", a click 3 mm below it moves the press for
  good, to between 8.8 and 22.8 mm. The ticket gives the base a dog that "hangs in front of it", but
  also says that any part can be poked, and that a poke never presses the plate.
- **Should a dog be held still while it's falling?** README.md says that a few poses are "still
  swaying" after five seconds. Open `/?dog=000021211111212111111222384613501`, turn on "Stay down"
  and tap Space. The dog stops dead while its nose is moving at about 20 mm a second, with some
  25 mm of its fall to go. Three of the 600 generated falls stopped like that, none of them the
  original dog's.
- **Should your dog outlast a crash, as tricks do?** I recorded a trick, swapped the tail's beads and
  killed the browser a second or two later. The tricks came back, but the swap and its Undo didn't.
