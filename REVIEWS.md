# Reviews

## 2027-01-09, after pins (0190cd5)

Two bugs, both small. No way was found to move a pinned piece, or to get a hint that the page then calls a miss.

### Bugs

**1. A slipper that bounces off the cat can be "Delivered!"**

- **Input:** open `?room=281.93_442.288_896.300_cat.300.300_chest.281.223`, and shove at 281° and 93. The toy chest stands 3 clear of the cat, and the room can be built in the playroom.
- **Right answer:** "You bumped the cat!", since SPEC.md always wants the cat spared, and README.md says that it mustn't be touched. The slipper is empty, yet the cat turns it: with no cat there, it stops at about (384, 334). Strengths 91 and 95 say "You bumped the cat!", and so does 93 if the link lists the chest before the cat.
- **What it did:** the slipper came back off the cat and the chest, and stopped at about (737, 288). The page said "Delivered!", ticked "Spare the cat", and left the cat asleep. Hint offers this shove, and the playroom shares the room as solved. Strength 94 is delivered too.
- **How far it goes:** it's rare, and needs something solid close to the cat. With a bucket or a balloon there, some bounces off the cat went unnoticed too, as in `?room=148.74_198.219_896.300_cat.300.300_bucket.248.333` at 148° and 74, which is judged only to be off the mat. A search of the cottage, with a piece beside the cat, found none.

**2. After a slider is clicked, Shift and an arrow changes the aim, and doesn't move the piece.**

- **Input:** in the Apple Loft, press Hint, click the middle of the Strength slider (51), select the wool with N, and press Shift with the right arrow.
- **Right answer:** the wool goes from (200, 390) to (210, 390), and the aim stays. README.md and How to play give those keys for moving the selected piece, and N, L and Space all work from the slider. If the wool is pinned, the ticket says that the keys do nothing.
- **What it did:** the wool stayed, and the strength became 52. With the wool pinned, after a slide, the keys changed the strength and cleared the verdict. The playroom does the same, and saves the changed aim.

### For the owner to decide

- **Should Hint refuse because of a pin?** The ticket has it lay the other pieces whatever is pinned, and README.md has it refuse unless its usual shove still delivers. In the Porch, pin the balloon at (530, 350). Hint says to unpin it, though 65° and 43 delivers from there. Unpinning and taking the hint then loses that spot, with no undo. On a grid of 919 allowed spots in that room, Hint works at 28, and refuses at least 107 from which the room can be won.
- **Should the page say when it can't save?** With the browser's storage full, pin the Porch's balloon and deliver. It shows the pin and 1/54, with no warning. After a reload it's back in the Landing with 0/54, and nothing was saved.
- **Should a save that can't be read be replaced without a word?** README.md says that a playroom is. With one unknown thing in it, just opening the playroom overwrites it, and no copy is kept. Stars that name one unknown room all show as 0/54, though their text is kept under "progress.unread". Only an edit by hand or a rollback should lead to either.
- **Do these matter on a phone?** With a touch screen, whose buttons are larger than in the tests of layout, Pin drops to a row of its own in the Dairy at 844 by 390 and 667 by 375, away from Turn and Put back. At 320 wide the page is 9 too wide. On an upright phone, the notice that says to unpin a piece can cover the basket and Pin while it shows.

### What was tried

In Chromium, on the released page:

- All 18 rooms by their hints, with both endings.
- 700 random drags, keys, hints and reloads across two tabs, with pins made in one during a drag in the other. No pinned piece moved, and the tabs agreed on what was out and pinned.
- Back to a page whose pins or playroom had since changed, keys in a dialog, and keys after a button or a slider was clicked.
- Twenty odd links, with huge numbers, bad marks, and 24 and 25 things. Saves that were old, edited or cut short.
- A crowded room's basket, heaps of up to 20 balloons in the playroom, and eight sizes of touch screen. Nothing was slow.

On the rules, in tests that weren't kept:

- Every shove in all 18 rooms, with the pieces as the hints lay them. No numbers overlap, no bounce off a cat is missed, and the longest slide is about 13 seconds, as README.md says.
- 150 shoves each in a few thousand random playrooms. The slipper's middle never got inside anything, and no tick moved it more than 7.
