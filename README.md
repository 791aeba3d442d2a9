# Mind the Doorknob

A puzzle game about static. You give a slipper one shove across a toy house. It gathers plus from wool and minus from nylon, curves toward and away from balloons, and loses the lot in a spark when it passes metal. Make it stop on the bedside mat, zap the doorknob if the room asks, and spare the cat.

There are twelve rooms with three stars each. In the playroom you can furnish your own, watch the whole trail bend as you drag things, and send it to a friend as a link.

It's a web page in Stet that draws on a 2D canvas. Stet's pages are experimental, and this one has been tried only in Chromium.

    stet run --watch    # serves it at http://127.0.0.1:8080, and needs Node 22.15 or later
    stet prove          # proves the claims
    stet test           # runs the tests, some of them in Chromium
    stet release        # writes the site to site/dist

## Playing

- **Press anywhere in the room, pull back and let go.** The dots show how the slide will begin. Escape drops a pull.
- **For fine changes,** use the sliders or the arrow keys, and shove with Space. Your last trail stays on the floor.
- **Replay** winds a finished slide back and forth. **Hint** gives a direction that works, and then a strength.

The browser keeps your stars, your room and your playroom.

## The rules

A room is 960 by 600, and the slipper counts as a disc of radius 20.

- **Charge** is a whole number from −9 to +9. Each 32 of sliding gives +1 on wool or −1 on nylon. Part of a unit is kept until a spark, so the other carpet has to undo that first.
- **Balloons** are tied down and keep their charge. Like kinds repel and opposite kinds attract, in proportion to the slipper's charge.
- **A spark** crosses a gap of up to 10 for each unit, measured edge to edge, and passes over furniture. It goes only to the nearest conductor, and empties the slipper. Metal conducts, and so does the cat.
- **The trail** shows the charge at each point by its color and width, with a number wherever it changed.
- **A delivery** stops with the slipper's middle on the mat. The cat must be neither zapped nor touched.
- **The other two stars** are for a delivery that stops on the mat's moon, and one that brings the sock. Only a charged slipper picks that up, and it stays on after a spark.
- **A slide is cut off after 20 seconds,** and judged where it is. No shove in the twelve rooms has been seen to last that long.

## What's proved

These hold for every room and every shove. The claims are in site/src/rules.

- The slipper starts empty. In each tick its charge stays the same, or goes up one on wool, or down one on nylon, or is emptied by a spark. It changes by a unit just when enough rubbing has been counted, and never passes nine. Counting that rubbing, and finding which rug is underfoot, are only tested.
- The push of one balloon points away from it for like kinds, toward it for opposite kinds, and is nothing for an empty slipper. It grows with each unit of charge. That's for any two points of a room that are at least 1 apart across or down. Adding up the pushes and moving the slipper by them is only tested.
- In each tick there's a spark just if a conductor is within the charge's range, no conductor is nearer than the one that it takes, and the slipper is left with nothing. Measuring the gap to a thing is only tested.
- The stretches that the trail is painted in cover all of it, and each has the charge that was recorded at every point in it. Painting them is only tested.
- A slide is a delivery just if it ends on the mat, no cat was zapped or touched at any point of the trail, and a doorknob was zapped if the room asks. The ticked goals agree with that verdict, and only a delivery earns stars. Where the mat lies, and the other two stars, are only tested.
- Recording a slide's stars adds just those, to that room, and takes none away.

A playroom, or a room from a link, always has a cat, at most 24 things, and a slipper that's clear of them. That's checked on every change, and it's proved that no layout gets round the check.

## What's only tested

- Friction and bounces, that the slipper stays in the room, that the path is straight after a spark, and that the charge on the trail is the one that bent the path.
- That every room's hint works, with one step of leeway each way, and that all 36 stars can be won.
- That a link reads back as the room that made it, and that damaged ones are refused.
- The page: pulls that are dropped or interrupted, a second finger, the keys, two tabs, reloads, the playroom, and a game played from the first room to the last. Tests read pixels of the trail, the spark's ring and bolt, the rugs and the balloons' signs.

Of the numbers on the trail, a test reads back only the 0 at a spark. The others, and the rest of the artwork, were checked by eye. Which sounds a slide asks for is tested, but nobody has listened to them.

## The code

| In site/src | What's there |
|-|-|
| rules/ | The physics, the verdict, the rooms and the links, with no vars or views. slide.stet works out a whole slide at once, and the slipper, the trail, the meter and the sounds are all read from that. |
| paint/ | The drawing. backdrop.stet has what stands still, and scene.stet what moves. |
| game, pulling, playroom, sound | The page's state. |
| The other files | Its views and keys. |

It uses Stet's look, icons, dialog, shortcuts, toasts and tooltips. The page has no table, tabs, menu or list to reorder, so it needs none of the other parts. It leaves extra/gestures, which pans and zooms, since the room is always seen whole and a drag here aims or moves one thing.
