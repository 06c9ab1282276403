# Reviews

## 2027-01-08, at aa018de

Two small bugs, both in the Seed field, and both seen in Chromium at 1100 by 760. None was found in
the pictures, the reveal or the proved rules.

### Bugs

**1. A click on a button is lost just after typing a seed that changes the field's width.**

- *Input:* Open `/?seed=4294967286`. Replace the seed with 36, don't press Enter, and click *Break
  through* in its left third, such as 30 pixels from its left edge.
- *Right:* Seed 36 stops at 85000, with 36 on the shirt. README.md says that *Break through* stops
  there, and the ticket's fourth case takes these steps from seed 31.
- *Seen:* The buttons jump 42 pixels sideways between the press and the release, and the click does
  nothing. Seed 36 plays from the start on a bare canvas, and is at 2100 two seconds later.
- *The other way too:* On `/?seed=30`, type 4294967286 and click the very middle of *Pause*, *Hurry*
  or *Next tunnel*. Each is ignored, and so is *Break through* three quarters of the way along.
  Going from 30 to 36, the same click on *Pause* works.

**2. A tunnel that ends while a seed is being typed replaces the digits typed so far.**

- *Input:* Open `/?seed=30`, scrub to 96000 and choose *Play*. Select the seed and type `12`. Once
  the tunnel has ended, two seconds later, type `30` and press Enter.
- *Right:* Seed 1230, since that's what was typed. The story plays by itself, so this can happen to
  anyone who's copying a number from a shirt as a tunnel ends.
- *Seen:* The field changes from 12 to 31 while it has the focus. The page then opens seed 3130, and
  puts that in the address, with no warning.

### For the owner to decide

- **The frame rate on a real GPU is still unknown,** as README.md says. There's none here either.
- **The keys can point at paint that's out of sight.** In seed 30 at 97000 he has left the picture
  behind, but Shift + Up changes the caption to "Someone is singing. A fishing village! The village
  is soap on shelves."
- **A change of seed respells the rest of the address.** After N, `#a/b=c&d` is `#a%2Fb%3Dc%26d`,
  and `&flag` is `&flag=`. The page reads neither.

### What was tried

- **By eye:** about ten seeds, across the three dreams, before, during or after the ink. Also a
  phone, a window with no room for the canvas and back, and a change of seed while the GPU was lost.
- **The controls:** 15 odd addresses, 10 odd seeds in the field, a drag off the canvas, N during a
  drag, a right click, a double click on *Break through*, and 60 random steps.
- **The proved rules:** on the page, the caption on both sides of 72000, 74000, 84000 and 88000.
  Without a browser, the counts of strokes at every millisecond, the strokes' places, the number of
  lines and the ink's first and last times, in 192 pictures from across the range.
- **The gaps that README.md names,** with the project's own checks on more seeds: the number on
  6,000 long seeds, the socks in 1,000 harbors, and the hidden quarter, the cord and the carts in
  1,000 pictures. All held. Another 2,400 pictures and 600,000 layouts were composed, with no panic
  and no hang.

## 2027-01-08, a second look, at cd79e23

One small bug, in pointing, which shows only at certain sizes of window. This review looked where
the first didn't, so that one's two bugs weren't tried again. The code hasn't changed since.

### Bugs

**1. When the canvas is square, pointing finds a spot far below the pointer.**

- *Input:* Open `/?seed=30` in a window 900 by 1004, at one device pixel to the CSS pixel. Choose
  *Break through*, and point at the sun, 500 pixels from the left and 350 from the top.
- *Right:* "Warmth! That must be the sun. The sun is a dryer door.", and the ink lifts around the
  pointer. README.md says that the uppermost stroke decides what's pointed at. A window 900 by 1003
  shows the same picture, and gives that caption.
- *Seen:* "Sloshing! That must be the sea. The surf is suds." The trail ends 173 pixels below the
  pointer, and the ink lifts there. The sign (180, 210) is called the sails, the soap (380, 380) is
  called the palm, and the guard (800, 450) gives nothing.
- *Where else:* At 800 by 914 the guard gives nothing too, and at 800 by 913 he's found. It seems to
  take one exact height for a given width, so few will meet it. It also shows in a test's tab, after
  `tab.resize(900, 1004)`.

### For the owner to decide

- **On a small phone held sideways, the picture is a thumbnail.** At 667 by 320 the controls take
  two thirds of the height, and the picture is about 170 by 86. At 844 by 340 it's over twice as
  wide.
- **Holding N keeps the page busy long after it's let go.** A second of key repeats, 30 presses,
  took ten seconds to work through here, in each of three tries.
- **The notice for a refused seed covers controls, and stays.** Enter `x` as the seed. At 390 by 700
  "Seed: This isn't valid." hides *Hurry*, *Next tunnel* and *Break through*, and at 1100 by 760 it's
  over the timeline. It was still there half a minute after the field had gone back to a valid seed.
  *Dismiss* is offered, and entering a good seed clears it.
- **The story plays by itself for someone who has asked for reduced motion.**

### What was tried

All on the built site in Chromium, with its software GPU, apart from the last.

- **Windows:** from 320 to 3,440 pixels wide, at 1, 1.25, 2 and 3 device pixels to the CSS pixel,
  on both sides of square, and with forced colors. The controls stay put between playing and pausing.
- **By eye:** seeds 7200 to 7223, which are every mix of every dream, at 72000 and 85000. Also seed
  30 at 18 times, from the first clue to his leaving.
- **Input:** the keys with the focus on the timeline, held keys, Caps Lock, a pen, two mouse buttons
  at once, the timeline's thumb held or dragged away and back, and entering the same seed again.
- **A long visit:** 100 tunnels in a row, across the last seed. The heap stayed under 20 MB, and the
  history didn't grow. In 60 more, old textures were freed. Leaving the page and coming back gave
  the same picture. With no GPU, the page says that it needs one.
- **Seeds 0 to 1499, without a browser:** no ink leaves the room, no later turn's ink crosses the
  shirt's chest, and pointing finds paint at each of 741 spots in the finished picture.
