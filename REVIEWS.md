# Reviews

## 2027-01-08, at aa018de

Two small bugs, both in the Seed field, and both seen in Chromium at 1100 by 760. None was found in
the pictures, the reveal or the proved rules.

### Bugs

**1. A click on a button is lost just after typing a seed that changes the field's width.**

- *Input:* Open `/?seed=4294967286`. Replace the seed with 36, don't press Enter, and click *Break
  through* in its left third, such as 30 pixels from its left edge.
- *Right:* Seed 36 stops at 85000, with 36 on the shirt. README.md says that *Break through* stops
  there, and the ticket's fourth case takes these steps from seed 31.
- *Seen:* The buttons jump 42 pixels sideways between the press and the release, and the click does
  nothing. Seed 36 plays from the start on a bare canvas, and is at 2100 two seconds later.
- *The other way too:* On `/?seed=30`, type 4294967286 and click the very middle of *Pause*, *Hurry*
  or *Next tunnel*. Each is ignored, and so is *Break through* three quarters of the way along.
  Going from 30 to 36, the same click on *Pause* works.

**2. A tunnel that ends while a seed is being typed replaces the digits typed so far.**

- *Input:* Open `/?seed=30`, scrub to 96000 and choose *Play*. Select the seed and type `12`. Once
  the tunnel has ended, two seconds later, type `30` and press Enter.
- *Right:* Seed 1230, since that's what was typed. The story plays by itself, so this can happen to
  anyone who's copying a number from a shirt as a tunnel ends.
- *Seen:* The field changes from 12 to 31 while it has the focus. The page then opens seed 3130, and
  puts that in the address, with no warning.

### For the owner to decide

- **The frame rate on a real GPU is still unknown,** as README.md says. There's none here either.
- **The keys can point at paint that's out of sight.** In seed 30 at 97000 he has left the picture
  behind, but Shift + Up changes the caption to "Someone is singing. A fishing village! The village
  is soap on shelves."
- **A change of seed respells the rest of the address.** After N, `#a/b=c&d` is `#a%2Fb%3Dc%26d`,
  and `&flag` is `&flag=`. The page reads neither.

### What was tried

- **By eye:** about ten seeds, across the three dreams, before, during or after the ink. Also a
  phone, a window with no room for the canvas and back, and a change of seed while the GPU was lost.
- **The controls:** 15 odd addresses, 10 odd seeds in the field, a drag off the canvas, N during a
  drag, a right click, a double click on *Break through*, and 60 random steps.
- **The proved rules:** on the page, the caption on both sides of 72000, 74000, 84000 and 88000.
  Without a browser, the counts of strokes at every millisecond, the strokes' places, the number of
  lines and the ink's first and last times, in 192 pictures from across the range.
- **The gaps that README.md names,** with the project's own checks on more seeds: the number on
  6,000 long seeds, the socks in 1,000 harbors, and the hidden quarter, the cord and the carts in
  1,000 pictures. All held. Another 2,400 pictures and 600,000 layouts were composed, with no panic
  and no hang.
