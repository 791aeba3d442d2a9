# Mind the Doorknob

A puzzle game about static. You give a slipper one shove across a toy house. It gathers plus from wool and minus from nylon, curves toward and away from balloons, and loses the lot in a spark when it passes metal. Make it stop on the bedside mat, zap the doorknob if the room asks, and spare the cat.

The house has twelve rooms, and the cottage has six more, where you lay out a basket of pieces before you shove. Each room has three stars. In the playroom you can furnish your own, watch the whole trail bend as you drag things, and send it to a friend as a link.

It's a web page in Stet that draws on a 2D canvas. Stet's pages are experimental, and this one has been tried only in Chromium.

    stet run --watch    # serves it at http://127.0.0.1:8080, and needs Node 22.15 or later
    stet prove          # proves the claims
    stet test           # runs the tests, some of them in Chromium
    stet test --scripts # also runs those in test/, which drive Chromium from Node
    stet release        # writes the site to site/dist

## Playing

- **Press anywhere in the room, pull back and let go.** The dots show how the slide will begin. Escape drops a pull.
- **For fine changes,** use the sliders or the arrow keys, and shove with Space. Your last trail stays on the floor.
- **Space shoves even after you've clicked or tapped a button.** It presses only a button that you reached with the keyboard, or one in an open dialog.
- **Replay** winds a finished slide back and forth. **Hint** gives a direction that works, and then a strength. Where there's a basket, it lays the pieces first.
- **In the playroom,** drag a piece, or select one with N or P, move it with Shift and the arrows, and turn it with T. The tag button marks it for a friend's basket.
- **In a room with a basket,** press a piece to lay it out. It then moves as in the playroom, Delete puts it back, and L pins or unpins it.
- **A slider that has the focus keeps only the plain arrows.** With Shift they move the selected piece, as from anywhere else.

The room keeps its place and size as verdicts, hints and selections come and go, since each box of words is as tall as the longest that it may show. A drag is measured as the room lay at the press, so scrolling or resizing in the middle of one adds nothing to it.

On a phone that's held sideways, the room and the box with a hint's words or the verdict stay in view while the panel scrolls. A new room opens at the top of the page.

After the browser's graphics restart, the room and the pictures in the tray, the basket and Rooms are painted again by themselves.

Only the latest notice shows, whether it's from Hint, Share or a damaged link. It goes after five seconds, or as soon as a hint is given, the room is shared or you leave the room. The notice that a save failed is apart from those.

The browser keeps your stars, your room, your cottage's pieces with their pins, and your playroom with its marks. A saved playroom that it can't read is replaced by the first one.

## The rules

A room is 960 by 600, and the slipper counts as a disc of radius 20.

- **Charge** is a whole number from −9 to +9. Each 32 of sliding gives +1 on wool or −1 on nylon. Part of a unit is kept until a spark, so the other carpet has to undo that first.
- **Balloons** are tied down and keep their charge. Like kinds repel and opposite kinds attract, in proportion to the slipper's charge.
- **A spark** crosses a gap of up to 10 for each unit, measured edge to edge, and passes over furniture. It goes only to the nearest conductor, and empties the slipper. Metal conducts, and so does the cat.
- **The trail** shows the charge at each point by its color and width, with a number wherever it changed. A spark leaves a bolt, numbered with the charge that it carried.
- **Numbers** are painted over the trail's lines and bolts, and under the slipper. One whose disc would overlap an earlier one's stands aside, inside the walls and within 60 of its usual place, with a thin line back to that place. Where it can, it keeps clear of later numbers, of cats and balloons, of where the slipper starts and stops, and of the trail. None moves once it's painted.
- **While you aim, the last trail's lines and bolts are faded, and its numbers aren't.** The arrow, the dots, a pull's band and a selection's outline pass under them. The arrow's head is then wider than a number, so that it still shows.
- **If there's no free spot within 60, a number stays at its usual place,** over the earlier one. A slipper that goes round and round in the playroom can do that, but no shove in the twelve rooms does, by a sweep that the tests don't repeat.
- **The slipper has stopped** once it has been slower than 6 a second for a tenth of a second, even if a balloon is still pushing it.
- **A delivery** stops with the slipper's middle on the mat. The cat must be neither zapped nor touched. Any bounce off a cat touches it, whatever else is hit in that tick, and so does ending a tick less than 1 from it. A cat isn't bumped if something else pushes the slipper clear first.
- **The other two stars** are for a delivery that stops on the mat's moon, and one that brings the sock. Only a charged slipper picks that up, and it stays on after a spark.
- **A slide is cut off after 20 seconds.** Unless the slipper has stopped by the last tick, that's a miss wherever it is: "It never stopped." A zapped or bumped cat is the reason given before that one, and the mat and the doorknob come after it. Two balloons together in the playroom can keep one going that long. In the twelve rooms the longest is about 13 seconds, by a sweep of every shove that the tests don't repeat.

### The basket

- **A basket has one to three pieces:** wool or nylon rugs, plus or minus balloons, or buckets. One that's in the basket does nothing, and may stay there. On the floor it wears a tag, and acts like any thing of its kind.
- **Pressing a piece in the basket** lays it on an empty part of the floor, or else on any allowed spot. If there's none, it stays in the basket and the page says so. Pressing its empty place selects it.
- **A press in the room takes what's on top,** as in the playroom, and aims unless that's a piece with no pin. So the slipper, the mat or the cat aims even when a piece's rug is under it.
- **Pieces stay wholly inside the walls, on whole numbers.** A rug lies over the room's own rugs, and over any that's earlier in the basket.
- **A balloon or a bucket** may touch something solid, but not overlap it. It's more than 1 clear of the slipper, and its middle is at least 140 from the mat's. That ring shows while one is held, and for a moment after a key moves it.
- **A piece that's moved to a forbidden spot** stays at its last allowed one, and the page says why.
- **Changing a piece skips a slide to its end,** as aiming does. The slide is judged as the pieces lay at the shove, and its faded trail stays as it was. Selecting a piece, or a move that's refused, changes nothing.
- **The first Hint** lays every piece where it works, the second adds the direction, and the third the strength. Each press lays the pieces again, except for any that's pinned.
- **No shove delivers in a cottage room** with every piece left in the basket. Each hint there needs all its pieces, and still works with one step's change of aim, or with one piece 10 off across or down.
- **The browser keeps where each cottage room's pieces lie,** and two tabs follow each other. A saved piece whose spot isn't allowed is back in the basket. A friend's room keeps nothing.
- **"Good night!" needs only the twelve.** The cottage's own ending comes with the delivery that completes its six, in any order, and after that in its last room.

### Pins

- **A pinned piece doesn't move, turn or go back to the basket until it's unpinned.** Only a piece that's out can be pinned, and any number may be. Turn and Put back are disabled for it, and their keys and the moving keys only say that it's pinned. One that's pinned in the middle of a drag stays where it has got to.
- **It wears a pin in place of its tag,** and its place in the basket shows one too. If that corner of a rug is under something, the pin goes in another that shows. In a slide it acts as before.
- **A press on it aims,** even with another piece's rug under it. Its place in the basket still selects it, and so do N and P.
- **Pinning or unpinning** doesn't skip a slide, clear its verdict or change the aim, in this tab or another.
- **Hint leaves it as it lies,** lays the other pieces where it always does, and gives the same shove.
- **Every hint that's offered still delivers.** So Hint refuses if a pinned piece is in the way of another's spot, or if its shove wouldn't deliver with the pinned pieces as they lie. It names those that aren't as it would lay them, changes nothing, and doesn't count the press. It doesn't look for another answer.
- **The browser keeps a cottage room's pins with its pieces.** Older saves open with nothing pinned, and a saved piece that's back in the basket has no pin. A friend's room has pins but keeps none, and the playroom has none.

### Baskets for friends

- **A playroom's doorknob keeps to the nearest wall,** so it can jump further than the pointer that drags it.
- **In the playroom, up to three things of those kinds can be marked** for the basket, whose order is the order of marking. Marked rugs lie as a basket's do, and one that's unmarked goes back to the layer that it had. Marked things count toward the 24.
- **The friend starts with them in the basket,** and the builder's spots and shove are the hint. Share refuses, and says why, while a marked thing is on a forbidden spot.
- **A link that's edited to put a marked thing on a forbidden spot** opens with no hint, even if that's on the slipper or past a wall. One with four marks, a marked cat, or a thing that's marked twice is damaged.

## Known limits

- A slipper that only trembles never stops, even if it looks still on the mat.
- In the playroom, a second finger can drag things during a pull.
- On a touch screen that's 320 pixels wide, the page overflows by about 9.

## What's proved

A slide is worked out in ticks, 120 to a second, and its trail has a point for the end of each. These rules hold for every room and every shove, unless they say otherwise. The claims are in site/src/rules, site/src/paint and site/src/game.stet.

They share two gaps:

- **The page.** That it hands these rules the room, the shove and the pieces on show, and then shows and keeps their answers, is only tested. So is getting stars, pieces and pins back after a reload or a change of room, or in another tab.
- **Shapes.** The claims measure with the game's own geometry. Distances, where the mat lies, a piece's outline on its spot, and which things conduct are only tested.

**Charge**

- The slipper starts empty. Sliding on wool counts up and sliding on nylon counts down, going by the topmost rug where each tick ends. The mat counts for nothing, even over a rug. Each 32 makes a unit, up to nine, and the rest is kept.
- So since the start or the last spark, it has one unit for each 32 more that it slid on one carpet than on the other, give or take a unit. That holds until it first reaches nine. It also needs no tick to move it more than 32, which is only tested.
- There's a spark exactly when a tick ends with a conductor within the charge's range. It goes to the nearest, and leaves no charge, and no part of a unit.

**The path**

- A tick has a bump exactly when it would end inside a wall or something solid. In every other tick, the slipper is moved by the sum of the balloons' pushes on the charge that the trail records, and slowed by the floor. What a bump does is only tested, except that it never leaves the slipper past a wall.
- One balloon's push points away from it for like kinds and toward it for opposite kinds, and grows with each unit of charge. That's for any two points of a room that are at least 1 apart across or down. How it fades with distance is only tested.
- In a room with one balloon, the path curves toward it for opposite kinds and away for like kinds. With several, it curves to the side of their total push. That leaves out a tick with a bump, a slipper that has all but stopped, a push with next to no sideways part, and speeds or pushes far beyond any in the game.
- After a spark, the path is straight between bumps until the slipper gathers another unit, whatever balloons there are.
- A slide ends as soon as the slipper has been slower than 6 a second for a tenth of a second, even if a balloon is still pushing it, or else after 2,400 ticks. That the page plays those in 20 seconds is only tested.

**The trail**

- It's painted in stretches that cover all of it, each in the color and width for the charge that was recorded at every point in it.
- The charge is written, with its sign, for each point where it changed, and so is the charge that each spark carried. So every charge that the slipper comes to is written, even one that's gone in the same tick. No other number is. Each number is at its usual place or has a line back to it, and any colored disc under it has its charge's color. On the trail, that place is where the charge changed. Its place on a bolt is only tested.
- No line of a trail, and none of its bolts, is painted after one of its numbers. Nor are the arrow and the aiming dots.
- A number leaves its usual place only if it would overlap an earlier one there, and only for a spot that's inside the walls, within 60 and clear of every earlier number. That it does leave whenever there's such a spot is only tested.
- Each aiming dot is on the path and has the color for the charge there. The number and the ring on the slipper are those of the point that it's drawn at.
- A cat is shown as zapped or bumped exactly when that cat has been zapped or touched.

Those six are about what the game asks the canvas to paint. The pixels are only tested, and so are which color goes with which kind, that any colored dots or discs are drawn, and that the right trail and cat are the ones painted.

**Winning**

- A slide is a delivery exactly when the slipper has come to rest on the mat, no cat was zapped or touched, and a doorknob was zapped if the room asks. Only a delivery earns stars, and a slide ends with all its goals ticked exactly when it's a delivery. The mat's goal is ticked exactly when the slipper has come to rest there.
- No bounce off a cat goes unnoticed: in a delivery, every tick ends just as it would if the slipper could pass through cats. That a bounce is put down to a cat only if there was one, and to the right cat, is only tested.
- A slide is judged never to have stopped exactly when it ends with the slipper not at rest and the cats spared. Which other reason is given for a miss is only tested.
- A delivery earns the second star exactly when it stops within 20 of the mat's middle, and the third exactly when it has the sock. The sock clings exactly when a charged slipper comes within 34, and stays on.
- Recording a slide's stars adds just those, to that room, and takes none away.

**The basket**

- A basket has at most three pieces, of the five kinds, and every one that's out is on an allowed spot. No drag, key, save or link can make a basket that breaks this.
- A basket's room has just the room's own things, unmoved, and then each piece that's out, once and in the basket's order. However they're laid, the slipper starts clear of them.
- Laying a piece or putting it back changes only that piece. Either is refused if it's pinned, and laying is refused on a forbidden spot. Nothing else refuses them.
- A piece that's pressed in the basket stays there only if there's no allowed spot for it in the whole room.
- Moving a piece, or restoring a save, never changes the room's own things or which pieces it has.
- A hint has every piece of that room's basket laid out, and its shove then delivers. The game checks that by playing the shove, when a room is opened and again at each press, with the pinned pieces as they lie. What's proved is that no hint is made without that check. That a good hint is offered is only tested.

**Pins**

- Only a piece that's out is ever pinned. Pinning or unpinning changes just that piece's pin, and leaves the room that the slipper slides in as it was.
- Rearranging a room's pieces never moves a pinned one, turns it or puts it back, and the piece that's found under a press is never a pinned one. That drags, keys, buttons and Hint change pieces in no other way is only tested.
- A hint leaves pinned pieces as they are, lays each other piece on its usual spot, and has the usual shove. With nothing pinned, it's never refused. That pins make it refuse only when those spots or that shove wouldn't work is only tested.

**The playroom and links**

- A playroom, or a room from a link, always has a cat, at most 24 things with its basket's, and a slipper that's inside the walls and clear of everything solid. The game checks that on every change. What's proved is that the check is enough, and that no room is made without it. That a fair change is accepted is only tested.
- A playroom's marks are on at most three different things, all of a basket's kinds.
- Where the playroom's solid things overlap, a press takes the one on top. That leaves out the bed, and a press on or right beside the slipper. That things are painted in the same order is only tested, and so is which of a basket's pieces a press takes.

## What's only tested

- The speed and direction that a shove gives, bounces, and that the slipper's middle never gets inside anything solid.
- Every kind of thing's distance, against points all round its outline.
- That every room's hint works, with one step of leeway each way, and that all 54 stars can be won.
- That none of the 36,000 shoves delivers in a cottage room with its pieces in the basket, by trying them all. Also that each hint there needs every piece, and works with one 10 off.
- A balloon's allowed spots in one room, at every whole point, against a model in whole numbers.
- That marked rugs come to the top, that Share refuses a forbidden spot, and that a friend's hint makes the builder's very room.
- That a slide is judged as its pieces lay, and that its faded trail's pixels don't change when they're put back. Also the tags, the ring, the two endings, and that the basket is in view on phones of seven sizes.
- That a pin leaves a slide, its verdict and the aim alone, in one tab or two. Also the pins' pictures, what the page says of them, that a refused hint changes nothing and names the pieces to unpin, and that "Next room" fits its box on a phone that's held sideways.
- That a link reads back as the room that made it, and is refused if it's cut short anywhere or describes no playable room. Other damage may open a different room. The earliest links don't start with their size, so a cut in one of those may go unnoticed too.
- That the slide on show is the one that's judged, after every event in the page's tests.
- The page: pulls that are dropped or interrupted, a second finger, the keys, Space after a click or a tap on each button, two tabs, reloads, the playroom, windows of sixty shapes, and a game played from the first room to the last. Tests read pixels of the trail, the aiming dots, the spark's ring and bolt, the rugs, and the balloons' signs and dashes.
- That no hint, verdict, note or selection moves the room, in eleven windows, and for hints and a delivery in four fonts. Also that a drag goes only as far as the pointer when the page is scrolled or resized under it, and that the room and the answer stay in view on seven sideways phones.
- That Shift and an arrow moves a piece from any slider, that a notice replaces the last and goes when it should, and the contrast of the buttons' words.
- That every canvas comes back, by crashing Chromium's graphics process.
- That a number overlaps an earlier one only where there's no free spot, against a grid of points half a unit apart. The game's own search is about twenty times as fine. Also that a number stays put as a slide plays or is wound back.
- That the last trail's numbers look as they did on the finished slide, whatever is aimed, pulled or selected over them.
- That each number from −9 to +9 reads as itself on the trail, and each but 0 over the slipper. The tests read those from the pixels, since a claim can't name the canvas's own calls.

The rest of the artwork was checked by eye. Which sounds a slide asks for is tested, but nobody has listened to them.

## The code

| In site/src | What's there |
|-|-|
| rules/ | The physics, the verdict, the rooms and the links, with no vars or views. slide.stet works out a whole slide at once, and the slipper, the trail, the meter and the sounds are all read from that. basket.stet says where pieces may lie and keeps pinned ones still, and puzzle.stet checks a hint. charging.stet and steering.stet have only proofs, about whole slides. |
| paint/ | The drawing. backdrop.stet has what stands still, and scene.stet what moves. numbers.stet lists and paints a trail's numbers, and spacing.stet says where they stand. |
| game, pulling, arranging, playroom, notice, sound | The page's state. |
| The other files | Its views and keys. |

It uses Stet's look, icons, dialog, shortcuts, toasts and tooltips. The page has no table, tabs, menu or list to reorder, so it needs none of the other parts. It leaves extra/gestures, which pans and zooms, since the room is always seen whole and a drag here aims or moves one thing. A basket's order is fixed and its pieces are dragged on the canvas, so it's no list for extra/sortable.
