# Reviews

## 2027-01-09, a second look (ec2173c)

Three bugs, all in the page and none in the rules. The two in the review below aren't repeated here, and the code hasn't changed since.

### Bugs

**1. The room jumps during a drag, which spoils the aim or moves a piece.**

- **Input:** in a window of 1280 by 720, open the Apple Loft, press Hint once, and pin the wool. Shove at 90° and 1, so that "Not on the mat." shows. Now make the drag of the ticket's first case, from (150, 430) to (93, 466) as the room lies at the press.
- **Right answer:** 58° and 28, and "Delivered!", as the ticket says, and as the same drag gives with no miss on show.
- **What it did:** the room had risen 10 pixels with the verdict, and dropped back under the pointer once the pull began. The slipper was shoved at 67° and 26, and missed. With the wool unpinned, a level drag of 4 pixels after a miss took it from (200, 390) to (205, 378), and saved that.
- **In the playroom too:** on a touch screen of 1024 by 768, mark the first playroom's balloon for the basket, and tap bare floor. Touch the balloon, and move 1 pixel to the right. It should stay within 2 of (470, 340). The room rose 11 pixels, and the balloon went to (472, 358) and was saved there, with no undo.
- **How far it goes:** it depends on the window and the font. All six cottage rooms jump at 1280 by 720 and 1366 by 700 where the system's font is DejaVu Sans, and none does there with Liberation Sans. The Loft doesn't at 1280 by 800 or 1400 by 900. The playroom's balloon jumps with either font.

**2. After the browser's graphics restart, most of the room is invisible.**

- **Input:** in Chromium with an accelerated canvas, open the Laundry, and restart the GPU process. The DevTools command `Browser.crashGpuProcess` does that, as a driver's reset would for a player. With no GPU, start Chromium with `--use-gl=angle --use-angle=swiftshader --enable-unsafe-swiftshader --ignore-gpu-blocklist --enable-gpu-rasterization`.
- **Right answer:** the whole room is painted again, since the browser gives both canvases back, with `contextrestored`. It can't be played unseen.
- **What it did:** the slipper, the cat, the sock and the sleeper's head came back. The floor, walls, rug, bucket, furniture, bed and mat didn't, and the slipper charged and sparked on things that weren't shown. Hints, a shove and choosing the Laundry again left it so. Going to another room mended it, and nothing saved was lost.

**3. "Dismiss" can hardly be read on the notice that a save failed.**

- **Input:** fill the browser's storage, open the Porch, and press Hint.
- **Right answer:** a button whose word can be read, like the game's others.
- **What it did:** the word is near black on dark purple, #151412 on #352e50, and runs to the button's edges.

### A correction

The review below says that a full storage gives no warning. With the storage really filled, its steps showed "Your changes couldn't be saved on this device.", which was still there 12 seconds after the delivery. So that question needs no decision.

### For the owner to decide

- **Has a slipper stopped if it only trembles?** Open `?room=90.40_110.300_896.300_wool.290.300_cat.250.60_minus.790.290_minus.790.310`, and shove at 90° and 40. After 5 seconds it lies on the mat against the two balloons, and never again strays 0.2 from where it ends. The page says "Sliding…" for 15 more, and then "It never stopped." That keeps to README.md's rule, but it looks like a delivery. In random playrooms, 788 of the 789 slides that never stopped spent their last 10 seconds within 3 of one spot. None was found in the cottage.
- **Should a second finger move things in the playroom?** While one finger pulls back, another that lands on the cat drags it, and that's saved. A basket's pieces ignore that finger.
- **Should the verdict be in view with Shove on a sideways phone?** In the Landing, on a touch screen of 844 by 390 or 667 by 375, scrolling down to Hint and Shove takes their answers and "Next room" off the top.

### What was tried

In Chromium, on the released page:

- The same drag twice, and whether the room holds still as the words beside it change, in over a dozen sizes of window.
- Letting go outside the room, Escape and a right click in a pull, double clicks, Caps Lock, and keys after Replay or Put back is disabled.
- Links in a folder, with a tracking parameter or an odd path. Fast drags in a playroom that's open in two tabs, which lost nothing.
- Trails with up to 416 numbers, which took under a tenth of a second for each move of a drag.

On the rules, in tests that weren't kept:

- 3.6 million shoves in the cottage, with the pieces on random spots. Every slide stopped, and none sank more than 4 into anything.
- 1.8 million shoves in random playrooms with marks. Each of the 66,350 that could be shared gave the friend a hint.

## 2027-01-09, after pins (0190cd5)

Two bugs, both small. No way was found to move a pinned piece, or to get a hint that the page then calls a miss.

### Bugs

**1. A slipper that bounces off the cat can be "Delivered!"**

- **Input:** open `?room=281.93_442.288_896.300_cat.300.300_chest.281.223`, and shove at 281° and 93. The toy chest stands 3 clear of the cat, and the room can be built in the playroom.
- **Right answer:** "You bumped the cat!", since SPEC.md always wants the cat spared, and README.md says that it mustn't be touched. The slipper is empty, yet the cat turns it: with no cat there, it stops at about (384, 334). Strengths 91 and 95 say "You bumped the cat!", and so does 93 if the link lists the chest before the cat.
- **What it did:** the slipper came back off the cat and the chest, and stopped at about (737, 288). The page said "Delivered!", ticked "Spare the cat", and left the cat asleep. Hint offers this shove, and the playroom shares the room as solved. Strength 94 is delivered too.
- **How far it goes:** it's rare, and needs something solid close to the cat. With a bucket or a balloon there, some bounces off the cat went unnoticed too, as in `?room=148.74_198.219_896.300_cat.300.300_bucket.248.333` at 148° and 74, which is judged only to be off the mat. A search of the cottage, with a piece beside the cat, found none.

**2. After a slider is clicked, Shift and an arrow changes the aim, and doesn't move the piece.**

- **Input:** in the Apple Loft, press Hint, click the middle of the Strength slider (51), select the wool with N, and press Shift with the right arrow.
- **Right answer:** the wool goes from (200, 390) to (210, 390), and the aim stays. README.md and How to play give those keys for moving the selected piece, and N, L and Space all work from the slider. If the wool is pinned, the ticket says that the keys do nothing.
- **What it did:** the wool stayed, and the strength became 52. With the wool pinned, after a slide, the keys changed the strength and cleared the verdict. The playroom does the same, and saves the changed aim.

### For the owner to decide

- **Should Hint refuse because of a pin?** The ticket has it lay the other pieces whatever is pinned, and README.md has it refuse unless its usual shove still delivers. In the Porch, pin the balloon at (530, 350). Hint says to unpin it, though 65° and 43 delivers from there. Unpinning and taking the hint then loses that spot, with no undo. On a grid of 919 allowed spots in that room, Hint works at 28, and refuses at least 107 from which the room can be won.
- **Should the page say when it can't save?** With the browser's storage full, pin the Porch's balloon and deliver. It shows the pin and 1/54, with no warning. After a reload it's back in the Landing with 0/54, and nothing was saved.
- **Should a save that can't be read be replaced without a word?** README.md says that a playroom is. With one unknown thing in it, just opening the playroom overwrites it, and no copy is kept. Stars that name one unknown room all show as 0/54, though their text is kept under "progress.unread". Only an edit by hand or a rollback should lead to either.
- **Do these matter on a phone?** With a touch screen, whose buttons are larger than in the tests of layout, Pin drops to a row of its own in the Dairy at 844 by 390 and 667 by 375, away from Turn and Put back. At 320 wide the page is 9 too wide. On an upright phone, the notice that says to unpin a piece can cover the basket and Pin while it shows.

### What was tried

In Chromium, on the released page:

- All 18 rooms by their hints, with both endings.
- 700 random drags, keys, hints and reloads across two tabs, with pins made in one during a drag in the other. No pinned piece moved, and the tabs agreed on what was out and pinned.
- Back to a page whose pins or playroom had since changed, keys in a dialog, and keys after a button or a slider was clicked.
- Twenty odd links, with huge numbers, bad marks, and 24 and 25 things. Saves that were old, edited or cut short.
- A crowded room's basket, heaps of up to 20 balloons in the playroom, and eight sizes of touch screen. Nothing was slow.

On the rules, in tests that weren't kept:

- Every shove in all 18 rooms, with the pieces as the hints lay them. No numbers overlap, no bounce off a cat is missed, and the longest slide is about 13 seconds, as README.md says.
- 150 shoves each in a few thousand random playrooms. The slipper's middle never got inside anything, and no tick moved it more than 7.
