# Reviews

## 2027-01-09, of 0492133

I played the released page in Chromium, in real time, by mouse, finger and keys. I found three bugs,
and no way to break the two rules of SPEC.md.

"The gift" is `#flower=16123.0000000.012345.V2UgZ290IGEgcHVwcHk`.

### Bugs, worst first

**1. A double click on Lift out destroys a second flower, with its message unread.**

- Input: choose Card. Write "first" and press Float it. Write "second" and press Float it. Then
  double-click Lift out, with a tenth of a second between the presses.
- Right: "second" goes, and "first" stays afloat. It wasn't in the close-up when the double click
  began, and there's no other copy of it. A double click on Throw away does no such harm.
- Seen: both went, still shut, with no question or notice. Neither was on the pond, the shelf or the
  table. A double tap at 390x800 does the same. A double click on the close-up's Keep moves both to
  the shelf.

**2. A flower that was folded shut on the table shows its message to whoever opens the page next,
even beside its own gift.**

- Input: choose one layer, write "We got a puppy", and press Fold the rest. Press Send it, and open
  the link in a new tab of the same browser, as a child on the family's computer would. Or just reload.
- Right: "puppy" is nowhere to be seen. README.md says that the table's flower outlasts a reload, and
  that a secret is in neither the picture nor the text while it's shut in, on the table or in a gift.
  Nobody has unfolded it or gone back to Cut, and Fold still says "6 of 6 folded".
- Seen: the table's flower lies wide open. At 1280x800, "We got a puppy" is in large letters right
  beside the offer that says "There’s something hidden inside, and only water can open it."

**3. On a small upright phone, a gift opens with its news and hint off the screen.**

- Input: open the gift's link at 340x640, and press Set it on the water.
- Right: the pond, the news and the flicking hint are in view together. README.md promises that on
  eleven screens, and 340x640 is one of them. They do fit, as Float it shows at that size.
- Seen: the page stays at its top. The news begins 646 px down and the hint 671 px down, so the child
  sees neither which petal is lifting nor that it can be flicked. It's the same at 360x640. At 375x667
  and 390x664, only the top 5 or 6 px of the news shows. 390x800 is fine.

### For the owner to decide

I saw each of these. They may be deliberate, but could hurt someone.

- **A flick helps only a petal that's lifting,** though the ticket says that a press frees its petal.
  Any other press is refused with a reason, and forgotten. That keeps the rules of SPEC.md.
- **A message that was put aside is wiped without a question.** Write one, choose Sun, and press Keep
  it. The message is then neither on the table nor in the kept flower. Refold asks before the same loss.
- **One press of Lift out discards an unopened message** that was floated from the table, with no
  question or undo. On a phone it's a bare icon, next to Send.
- **A damaged link of version 1 opens with the wrong message.** Without its last three characters, the
  gift says "We got a pup". The page no longer makes such links, and damaged new ones were refused.
- **Petals are small for a finger.** With three layers of eight, one is about 14 by 27 px at 844x390.
- **A right-to-left message with a Latin word in it is shown out of order.** In "קנינו לך Lego ליום
  ההולדת!", shown large on the shelf, the words before and after "Lego" change sides.

### Tried, and found right

- Thirty random flowers of every size, paper and folding order, with random flicks, splashes and dunks.
  I worked out the overlaps separately, from the drawn outlines. No petal came free out of order, no
  crease pushed before the stain reached it, and each flicked petal was free within 400 ms.
- A press near the crease, middle and tip of each of 24 petals, by mouse and on two phone screens.
  Three quick presses on one petal gave one chime.
- Double clicks on a shelf place and on Throw away, Enter held on Lift out, Escape pressed repeatedly
  on a refused gift, and a dunk that's let go outside the pond.
- Messages of emoji, markup, spaces and invisible characters through a reload, and one that's too long.
- Typing with two tabs open, going Back to a page after another tab's changes, reloading in the middle
  of Keep it and just after Throw away, and storage that's blocked.
- Killing the browser just after two flowers were kept. The shelf and the table both came back.
- Six of the largest flowers, a full shelf and forty splashes: 27 frames a second, with no GPU.

I didn't try another browser, a real phone or a screen reader, or listen to the sounds.

## 2027-01-09, of a0844d9: a second look

The code is as it was, so bugs 1 to 3 still stand. I played the released page in Chromium, where the
first review didn't, and found one more bug, which needs the browser to be killed.

### Bugs

**4. After the browser is killed, a message that was floated is back on the table in plain view, and
recent writing is lost.**

- Input: in a new browser profile, write "We got a puppy" and wait ten seconds. Press Float it, and wait
  twenty more. Kill the browser (`kill -9` of all its processes), start it again and open the page.
- Right: the table has no message, as it had none before the kill. README.md says that floating a
  message clears it from the table, "so that it's still a surprise". The shelf outlasts the same kill.
- Seen: "We got a puppy" is written across the open flower on the first screen. It's the same five
  seconds after Keep it, while the kept flower lies shut on the shelf. And if " called Max" is added to
  the message instead, twenty seconds before the kill, those words are gone, with no notice. After
  Float it and an ordinary quit, the table was clear.

### For the owner to decide

I saw each of these. They may be deliberate, but could hurt someone.

- **While one finger is on the water, the other person's taps on buttons do nothing.** At 1024x768,
  with a flower held, I tapped Splash, Sound, Keep, Float it, Fold the rest and a petal on the table.
  None acted. README.md says that two people can touch at once, but that holds only for the water and
  for flicks.
- **A child's own flower makes way before the examples do.** Float a message, dunk it until it's limp,
  let it open, and float three more. It's gone with no notice, and has no place on the shelf. All three
  examples are still afloat.
- **Work on the table is lost without a question in two ways.** Refold replaces a flower that has been
  cut and colored petal by petal, if it has no fold or message yet. And going from 6 petals to 7 and
  back forgets the folding order.
- **A gift that was kept for later stays shut on the shelf if it's opened from its link.** Only a copy
  opens. Keep then takes a second place, so the same gift is there twice, once shut and once open.
- **On a sideways phone, Throw it away appears under the finger that pressed Throw away.** At 844x390,
  with an open sun flower, a second tap within 0.4 s is ignored. One at 0.5 s erases the flower.
- **The table is hard to use with two accessibility settings.** With forced colors, the five colors that
  aren't chosen are identical empty rings. With the browser's font at 24 px, at 1280x800, more than half
  of Card and of Send it is cut off, with no sideways scroll bar. At 20 px they fit.

### Tried, and found right

- What lies under the second press of a double click on Throw away, Refold, the shelf's Float and a
  gift's two buttons, on thirteen screens. Enter held on Throw away.
- A second gift's link while the first is on offer, Back and Forward between them, and a gift that
  arrives during Refold's question. A gift at a full shelf.
- Links with a query or an escaped `=` open. Those with a stray last character, or in capitals, are torn.
- Plain http, where the browser has no secure context: gifts, keeping, Copy the link and a reload.
- Storage that's full: the page says so, and the flower stays. A flower that's thrown away in another
  tab during the question. One that's thrown away just before a kill stays gone.
- A dunk that's ended by a finger over the table, or with both mouse buttons down.
- A 48-letter caption while its flower is dragged to the corners, on four phone screens. Refold and
  Float from the shelf's last row on six screens, and turning the phone with a flower afloat.
- That the petal under a pointer on the table is the one that's drawn there, outlines apart, and double
  clicks while folding.
- Flicking the gift open by finger, with reduced motion and the processor slowed six times: each petal
  was free in 0.35 s or less. Limp card flowers of 24 petals, in three shapes, opened within 45 s.
- About 2,600 random presses, keys, gifts, reloads and resizes in two tabs, on windows from 200x150 up.
  There was no error, seventh flower or thirteenth place.

I didn't try another browser, a real phone or a screen reader, or listen to the sounds.
