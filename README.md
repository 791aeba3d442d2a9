# Mind the Doorknob

Mind the Doorknob is a puzzle game about static. You give a slipper one shove across a toy house. It gathers plus from wool and minus from nylon, curves toward and away from balloons, and loses the lot in a spark when it passes metal. Make it stop on the bedside mat, zap the doorknob if the room asks, and spare the cat.

The house has twelve rooms. The cottage has six more, where you lay out a basket of pieces before you shove. In the playroom you can furnish a room of your own, and send it to a friend as a link.

## Starting it

The game is a web page, written in Stet, that draws on a 2D canvas. Stet's pages are experimental, and this one has been tried only in Chromium. You need Stet, and Node 22.15 or later. Run this in the project's folder, and open http://127.0.0.1:8080.

    stet run --watch

## How to play

A new player starts in the Landing. Set Direction to 76° and Strength to 50, and press Shove. The slipper crosses the wool, its trail counts up to +8, and it stops on the mat. The page says "Delivered!"

Then open this link, which is a room that a friend has sent:

    http://127.0.0.1:8080/?room=102_86.56_110.470_896.190_wool.290.450_minus.470.340_nylon.600.190_cat.250.170_bucket.780.480_basket.0.1.4

It comes with a rug, a balloon and a bucket in a basket. Press Hint three times, and then Shove. The balloon swings the slipper round to the mat, and it's delivered with +6.

- **To aim and shove,** press anywhere in the room, pull back and let go. The dots show how the slide will begin, and Escape drops the pull.
- **For fine changes,** use the sliders or the arrow keys, and shove with Space.
- **To see a slide again,** wind it back and forth with Replay.
- **To move something** in the playroom or from a basket, drag it. You can also select it with N or P, move it with Shift and the arrows, and turn it with T.
- **In a room with a basket,** press a piece to lay it out. Delete puts it back, and L pins or unpins it.
- **In the playroom,** the whole trail bends as you drag things. Delete removes a thing, the tag button marks it for a friend's basket, and Share makes the link.

## The rules

### The slide

A room is 960 by 600, and the slipper counts as a disc of radius 20. A slide is worked out in ticks, 120 to a second, and its trail has a point for the end of each.

- Charge is a whole number from −9 to +9. Each 32 of sliding gives +1 on wool or −1 on nylon. Only the topmost rug counts, and none that's under the mat. Part of a unit is kept until a spark, so the other carpet has to undo that first.
- Balloons are tied down and keep their charge. Like kinds repel and opposite kinds attract, in proportion to the slipper's charge.
- A spark crosses a gap of up to 10 for each unit, measured edge to edge, and passes over furniture. It goes only to the nearest conductor, and empties the slipper. Metal conducts, and so does the cat.
- The slipper has stopped once it has been slower than 6 a second for a tenth of a second, even if a balloon is still pushing it.
- A slide is cut off after 20 seconds. Unless the slipper has stopped by the last tick, that's a miss wherever it is: "It never stopped."
- Aiming, or changing a piece, skips a slide to its end. It's judged as the pieces lay at the shove. Selecting a piece, or a move that's refused, skips nothing.

### Winning

- A delivery stops with the slipper's middle on the mat, zaps a doorknob if the room asks, and neither zaps nor bumps a cat.
- Any bounce off a cat bumps it, whatever else is hit in that tick, and so does ending a tick less than 1 from it. But a cat isn't bumped if something else pushes the slipper clear first.
- A miss is put down first to a zapped or bumped cat, then to never stopping, then to the mat, and last to the doorknob.
- Each of the eighteen rooms has three stars. One is for a delivery, one for a delivery that stops within 20 of the mat's middle, on its moon, and one for a delivery that brings the sock. The sock clings to a charged slipper that comes within 34, and stays on after a spark.
- "Good night!" needs only the house's twelve rooms. The cottage's own ending comes with the delivery that completes its six, in any order, and after that in its last room.

### The trail

- The trail shows the charge at each point by its color and width, with a number wherever it changed. A spark leaves a bolt, numbered with the charge that it carried.
- Numbers are painted over the lines and bolts, and under the slipper. None moves once it's painted.
- A number that would overlap an earlier one stands aside, on a free spot inside the walls and within 60 of its usual place, with a thin line back to that place. Where it can, it keeps clear of later numbers, of cats and balloons, of where the slipper starts and stops, and of the trail. If there's no free spot, it stays over the earlier one.
- While you aim outside the playroom, your last trail stays as it was, even if pieces move. Its lines and bolts are faded, and its numbers aren't. The arrow, the dots, a pull's band and a selection's outline pass under them, and the arrow's head is then wider than a number, so that it still shows.

### The basket

- A basket has one to three pieces, which may be wool or nylon rugs, plus or minus balloons, or buckets. One that's in the basket does nothing, and may stay there. On the floor it wears a tag, and acts like any thing of its kind.
- No shove delivers in a cottage room with every piece left in the basket.
- Pressing a piece in the basket lays it on an empty part of the floor, or else on any allowed spot. If there's none, it stays in the basket and the page says so. Pressing its empty place selects it.
- A press in the room takes what's on top, and aims unless that's a piece with no pin. So the slipper, the mat, the cat or a pinned piece aims even when a piece's rug is under it.
- Pieces stay wholly inside the walls, on whole numbers. A rug lies over the room's own rugs, and over any that's earlier in the basket.
- A balloon or a bucket may touch something solid, but not overlap it. It's more than 1 clear of the slipper, and its middle is at least 140 from the mat's. That ring shows while one is held, and for a moment after a key moves it.
- A piece that's moved to a forbidden spot stays at its last allowed one, and the page says why.

### Pins

- Any piece that's out can be pinned, and then it doesn't move, turn or go back until it's unpinned. Turn and Put back are disabled for it, and their keys and the moving keys only say that it's pinned. One that's pinned in the middle of a drag stays where it has got to.
- It wears a pin in place of its tag. If that corner of a rug is under something, the pin goes in another that shows. Its place in the basket shows a pin too, and still selects it, as N and P do.
- A pin makes no difference to a slide. Pinning or unpinning doesn't skip one, clear its verdict or change the aim, in this tab or another.

### Hints

- Hint gives a direction that works, and at the next press a strength. Where there's a basket, the first press only lays the pieces, and every press lays them again, apart from any that's pinned.
- Each of the eighteen rooms' hints still works with one step's change of aim. In the cottage it needs all its pieces, and still works with one of them 10 off across or down.
- Every hint that's offered delivers. So Hint refuses if a pinned piece is in the way of another's spot, or if its usual shove wouldn't deliver with the pinned pieces as they lie. It then names those that aren't as it would lay them, changes nothing, and doesn't count the press. It doesn't look for another answer.

### The playroom and links

- A playroom always has a cat, at most 24 things, and a slipper that's inside the walls and clear of everything solid. It has no pins.
- A playroom's doorknob keeps to the nearest wall, so it can jump further than the pointer that drags it.
- Up to three things of a basket's kinds can be marked, and the order of marking is the basket's order. Marked rugs lie as a basket's do, and one that's unmarked goes back to the layer that it had. Marked things count toward the 24.
- The friend starts with them in the basket, and the builder's spots and shove are the hint. Share refuses, and says why, while a marked thing is on a forbidden spot or the shove doesn't deliver.
- A link that's edited to put a marked thing on a forbidden spot opens with no hint, even if that's on the slipper or past a wall. One with four marks, a marked cat, or a thing that's marked twice is damaged.

### What the browser keeps

- The browser keeps your stars, your room, each cottage room's pieces with their pins, and your playroom with its marks. Two tabs follow each other. A friend's room keeps nothing.
- A saved piece whose spot isn't allowed is back in the basket, with no pin. Saves from before there were pins open with nothing pinned. A saved playroom that can't be read is replaced by the first one.

### The page

- Space shoves even after you've clicked or tapped a button. It presses only a button that you reached with the keyboard, or one in an open dialog.
- A slider that has the focus keeps only the plain arrows. With Shift they move the selected piece, as from anywhere else.
- The room keeps its place and size as verdicts, hints and selections come and go. A drag is measured as the room lay at the press, so scrolling or resizing adds nothing to it.
- On a phone that's held sideways, the room and a hint's words or the verdict stay in view while the panel scrolls, and a new room opens at the top of the page.
- Only the latest notice shows, whether it's from Hint, Share or a damaged link. It goes after five seconds, or as soon as a hint is given, the room is shared or you leave the room. The notice that a save failed is apart from those.
- On a device that asks for less motion, the slipper still slides, but nothing idles and there's no confetti.
- After the browser's graphics restart, every picture is painted again by itself.

## Known limits

- A slipper that only trembles never stops, even if it looks still on the mat. Two balloons together in the playroom can keep one going until it's cut off.
- In the playroom, a second finger can drag things during a pull.
- On a touch screen that's 320 pixels wide, the page overflows by about 9.

## What's proved, and what's only tested

What's proved holds for every room and every shove, unless it says otherwise. All of the proofs share two gaps:

- They stop short of the page. It's only tested that the page hands the rules the room, the shove and the pieces on show, and then shows and keeps their answers. So is getting stars, pieces and pins back after a reload, after a change of room or in another tab.
- They measure with the game's own geometry. Distances, where the mat lies, a piece's outline on its spot, and which things conduct are only tested.

### Charge and sparks

It's proved that the slipper starts empty, and gathers charge and sparks exactly as the rules say, going by where each tick ends. So since the start or the last spark, and until it first reaches nine, it has one unit for each 32 more that it slid on one carpet than on the other, give or take a unit. That count needs no tick to move it more than 32, which is only tested.

### The path

It's proved that a tick has a bump exactly when it would end inside a wall or something solid, and that no bump leaves the slipper past a wall. In every other tick, it's moved by the sum of the balloons' pushes on the trail's charge, and slowed by the floor. After a spark, the path is straight between bumps until the next unit. A slide ends as soon as the slipper has stopped, or else after 2,400 ticks.

It's also proved that one balloon's push has the right direction and grows with each unit, for any two points of a room that are at least 1 apart across or down. The path curves that way, or with several balloons to the side of their total push. That leaves out a tick with a bump, a slipper that has all but stopped, a push with next to no sideways part, and speeds or pushes far beyond any in the game.

A shove's speed and direction, how a push fades with distance, and what else a bump does are only tested. So is that the slipper's middle never gets inside anything solid, and that 2,400 ticks play in 20 seconds.

### Winning

It's proved that a delivery, its stars and the sock go exactly by the rules, and that recording stars adds just those and takes none away. All the goals end ticked exactly for a delivery, and the mat's exactly when the slipper is at rest there. "It never stopped" is given exactly when the slipper isn't at rest and the cats are spared. In a delivery, every tick ends just as it would if the slipper could pass through cats.

Which other reason is given for a miss is only tested, and so is that a bounce is put down to a cat only if there was one, and to the right cat. Tests win all 54 stars, and reach both endings.

### The trail

The proofs here are about what the game asks the canvas to paint. The whole trail has the color and width for its charge. Every change of charge and every spark has its signed number, even if the charge is gone in the same tick, and no other number is written. Each is at its usual place or has a line back to it, and any colored disc under it has its charge's color. On the trail, that place is where the charge changed. A number stands aside only when and where the rules allow, and no line, bolt, arrow or aiming dot is painted after one.

It's also proved that each aiming dot is on the path and has the color for the charge there, and that the slipper wears the number and the ring of the point that it's on. A cat is shown as zapped or bumped exactly when that cat has been.

The pixels are only tested, by reading them back. So are which color goes with which kind, that any colored dots or discs are drawn, and that the right trail and cat are the ones painted. A number's place on a bolt is only tested, as is that it stays put, and that it does stand aside whenever there's a free spot.

### The basket and its pins

It's proved that no drag, key, save or link can make a basket with more than three pieces, another kind of piece, a piece on a forbidden spot, or a pin on one that isn't out. Its room has just the room's own things, unmoved, and then each piece that's out, in the basket's order and clear of the slipper's start. No move or save changes those things, or which pieces there are.

It's also proved that laying a piece, putting it back or pinning it changes only that piece, and that a pin leaves the slipper's room as it was. A move is refused exactly when the piece is pinned or the spot is forbidden, and a pressed piece stays in the basket only if the whole room has no allowed spot. Rearranging never changes a pinned piece, and a press never finds one.

It's only tested that drags, keys, buttons and Hint change pieces in no other way, and that a pin leaves the slide and the aim alone. So are which piece a press takes, and the pictures of tags, pins and the ring. Tests try all 36,000 shoves in each cottage room with its pieces in the basket.

### Hints

The game checks a hint by playing its shove with every piece laid out, when a room is opened and again at each press. What's proved is that no hint is made without that check. It's also proved that a hint leaves pinned pieces as they are, has the usual spots for the rest and the usual shove, and is never refused while nothing is pinned.

It's only tested that a good hint is offered, with its leeway, and that pins make it refuse only when its spots or its shove wouldn't work. So are what each press gives away, and what a refusal says.

### The playroom and links

The game checks a playroom's cat, its 24 things and its slipper on every change, and a link's too. What's proved is that the check is enough, and that no room is made without it. It's also proved that marks are on at most three different things, all of a basket's kinds, and that where solid things overlap, a press takes the one on top. That leaves out the bed, and a press on or right beside the slipper.

It's only tested that a fair change is accepted, that things are painted in the order that a press goes by, and that a friend's hint makes the builder's very room. So is that a link reads back as the room that made it, and is refused if it's cut short or describes no playable room. Other damage may open a different room. The earliest links don't start with their size, so a cut in one of those may go unnoticed too.

### The page

The rules of the page are only tested. Tests play it by mouse, touch and keys, and check after every event that the slide on show is the one that's judged. They lay it out in windows of sixty shapes and in four fonts, measure its buttons' contrast, and crash Chromium's graphics process.

Most of the artwork was checked only by eye. Which sounds a slide asks for is tested, but nobody has listened to them. A sweep of every shove, which the tests don't repeat, found that no numbers overlap in the house's twelve rooms, and that the longest slide there takes about 13 seconds.

## The code

    stet prove          # proves the claims, which are in rules/, paint/, game.stet and app.stet
    stet test           # runs the tests, some of them in Chromium
    stet test --scripts # also runs those in test/, which drive Chromium from Node
    stet release        # writes the site to site/dist

| In site/src | What's there |
|-|-|
| rules/ | These have no vars or views. slide.stet works out a whole slide at once, and the slipper, the trail, the meter and the sounds are all read from that. verdict.stet judges it. basket.stet says where a basket's pieces may lie, and layout.stet does that for the playroom. puzzle.stet checks a hint, and hinting.stet gives it away. charging.stet and steering.stet have only proofs. |
| paint/ | backdrop.stet draws what stands still, and scene.stet what moves. numbers.stet lists and paints a trail's numbers, and spacing.stet says where they stand. |
| game, playroom, arranging, pulling, hand, notice, sound | These hold the page's state. |
| keys, pointers, moving | These take the player's input. moving.stet sends a move to the playroom or the basket, and lists how they differ. |
| stage, frame | stage.stet keeps the two canvases painted, and frame.stet puts each frame's scene together. |
| The other .stet files | These are the views, starting from app.stet. Most have a style sheet beside them. site/layout.css places them in each shape of window, and site/style.css has the colors. |
| testing/ | This has the rooms and helpers that tests share. No other file of tests is imported. |

To add a room, write its blueprint in rules/house.stet or rules/cottage.stet, list it in rules/level.stet, and run `stet accept`. Then give the tests a shove for each of its stars, and the new counts of rooms and stars.

Spec functions such as `glide` and `suits`, and the tests' own models such as `may_balloon_lie`, repeat the code on purpose. Keep them apart from it, with their own numbers, so that one slip can't change both.

The page uses Stet's look, icons, dialog, shortcuts, toasts and tooltips. It has no table, tabs, menu or list to reorder, so it needs none of the other parts. It leaves extra/gestures, which pans and zooms, since the room is always seen whole and a drag here aims or moves one thing. A basket's order is fixed and its pieces are dragged on the canvas, so it's no list for extra/sortable.
