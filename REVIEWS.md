# Reviews

## 2027-01-08, at 3c00265

I drove the built page in Chromium by mouse, keys and fingers, on screens from 320 to 1280 pixels
wide. That took in pokes in a bow and a heap, and a 15-second take that was poked at and then played
from its link in a fresh browser. I also tried double clicks and a held Enter on the shelf, closing
or reloading a tab during a take, damaged links, full storage, a killed browser, and Undo through a
linked dog. Apart from the page, I ran 600 generated dogs and presses through the physics, with up
to 12 pokes each. None panicked, sank into the base or failed to spring upright, and no trick was
lost.

### Bugs

1. **One poke can throw a heap over.**
   - Input: with the original dog, turn on "Stay down", tap Space on the map and wait 7 seconds.
     Click "Turn the toy" six times. Click the belly (`data-part` 26) once, 3 mm right of its middle
     and 9 mm above it, which is clear of the base.
   - Right: the ticket says "It's a nudge and not a blow", and that "a heap shifts a little".
     README.md says "by some millimeters". Left to run with no poke, this heap creeps 3 mm in 30
     seconds.
   - Seen: the dog rolls over, and its head crosses the lid and stays 79 mm left of where it was.
     The whole base is 112 mm wide. After three turns, a click as far to the left of the belly's
     middle moves the head 30 mm. Of 48 pokes on the body in the physics, from the button's eight
     views, 12 left some part 45 to 110 mm from where it had been.
   - It needs no turning if "How hard" is 65%. One such click on the right half of the rump (part
     27) tips "Total heap!" into "Keel over!", with the head 72 mm away, hanging down the base.
2. **"How hard" can hardly be set on a narrow phone.**
   - Input: on a touch screen of 320 by 568, tap along the slider a pixel at a time.
   - Right: it can be set from 5% to 100% by fives. The hints for "Polite nod" and "Weak knees" ask
     for 20% and about a third.
   - Seen: the slider is 18 pixels wide, about the size of its knob, and gave only 5%, 65% and 100%.
     It's 42 pixels wide on a screen of 344, and 58 on one of 360.

### For the owner to decide

- **Should the lid take clicks on the dog that lies on it?** README.md gives the base everything
  inside its outline, and that's a third of a heap as it's drawn, the rump included. In the ticket's
  case 5, a tap 2 pixels below the middle of the rump presses the plate, and the gauges go from
  20.0 mm to between 12.1 and 22.0. With "Stay down", a click 3 mm below it moves the press for
  good, to between 8.8 and 22.8 mm. The ticket gives the base a dog that "hangs in front of it", but
  also says that any part can be poked, and that a poke never presses the plate.
- **Should a dog be held still while it's falling?** README.md says that a few poses are "still
  swaying" after five seconds. Open `/?dog=000021211111212111111222384613501`, turn on "Stay down"
  and tap Space. The dog stops dead while its nose is moving at about 20 mm a second, with some
  25 mm of its fall to go. Three of the 600 generated falls stopped like that, none of them the
  original dog's.
- **Should your dog outlast a crash, as tricks do?** I recorded a trick, swapped the tail's beads and
  killed the browser a second or two later. The tricks came back, but the swap and its Undo didn't.

## 2027-01-08, a second look, at 1105448

The code is the same as for the review above, so I looked where that one didn't. In Chromium I tried
20 sizes of screen, phones on their sides among them, odd and invisible names, blocked storage, a
crash just after a deletion and a renaming, leaving or closing a frozen tab during a take, double
taps on "Cancel" and "Delete", and cutting demonstrations short to steal their faints. I also filled
the shelf with 24 handmade 15-second tricks, and made some 650 random moves in two tabs. Nothing
panicked, no trick was lost, and no faint was stolen. Apart from the page, I held the original dog
under some 1,400 different presses, and watched whether it came to rest.

### Bugs

1. **Under some steady presses, the dog shakes by itself.**
   - Input: with the original dog, turn on "Stay down" and click the map once, just inside the red
     knot, 60% of the way to the ring of pegs both forward and to the dog's right. The gauges give
     11.1, 22.0, 0.2, 11.1, 18.9 and 3.3 mm. Touch nothing more.
   - Right: the dog falls and lies still, as it does within two seconds for a click on the knot
     itself. Nothing is moving the plate, so nothing should drive the beads. README.md allows for a
     pose that's "still swaying", but this doesn't die away.
   - Seen: the dog trembles by 2 to 3 mm until the five-second rule stops it dead. In the physics,
     with that rule left out, it's shaking as hard 15 seconds later. The same spot in each of the
     other three corners shakes too.
   - It's worse with "How hard" at 50%. At 75% forward and 50% right (gauges 6.1, 10.7, taut, 3.8,
     9.9, 0.1), the nose keeps jerking through 5 to 7 mm. At 60% forward and 60% left (11.0, 5.5,
     5.5, 0.1, 9.4, 1.6), the dog lies still for three seconds, and then its tail jumps 14 mm.
   - It's uncommon: at least 4 of 349 spots on the map at full force, and 4 at half. I found no
     press by the keys that does it.
2. **"How hard" has no slider at all on a small phone that's on its side.** This widens the second
   bug above, whose cure should be tried both ways round.
   - Input: on a touch screen of 568 by 320, tap across the place where the slider should be.
   - Right: it can be set from 5% to 100% by fives.
   - Seen: the slider is 0 pixels wide, and every tap left it at 100%. The six gauges' bars are 0
     pixels wide too. At 640 by 360 the slider has 34 pixels, and the bars have 8.

### For the owner to decide

- **The original dog can be frozen in mid-fall too.** The review above only found that in rethreaded
  dogs. It happened at 4 of the 349 spots at full force, with up to 54 mm still to go. A poke then
  lets the fall go on, so it can seem to push the wrong way. With "Stay down", click the map 30%
  forward and 40% left, wait 8 seconds and push P: the head ends up 31 mm to the *left*.
- **Should the base give "Tipsy" from every side view?** Its hint says to hold the edge on the dog's
  left or right, and README.md warns that the thumb has to be close. After one click on "Turn the
  toy", both ends of the base give it. After two, when the dog faces you about as squarely, they give
  "Polite nod!" and "Hangdog!" instead. The map's up and down arrows do give it.
