# carousel
This package lays out a picture carousel whose pictures change size as they scroll. You give it the number of pictures, their preferred widths and the width of the container. For any scroll position, it tells you where each picture goes and which part of it shows. It draws nothing and keeps no scroll position, so it suits any renderer.

    start    [     0     ] [     1     ] [  2  ] [3] [4]
    middle   [2] [     3     ] [     4     ] [  5  ] [6]
    end      [3] [4] [  5  ] [     6     ] [     7     ]

Given enough pictures, the container is filled exactly by a row of *slots*, which is called the *pattern*. A slot is large, medium, or a *sliver* that hints at more pictures beyond the edge. The pictures, or *items*, form a *strip* that moves through the slots, and the *offset* is how far it has scrolled. A *rest* is an offset at which each picture in view sits exactly in a slot, so it's where scrolling should stop.

## Drawing a carousel
Add the package to your project with `stet add PATH/TO/THIS/FOLDER me/carousel`. Then make a `Carousel`, keep an offset of your own, and draw the items that are visible at that offset.

```stet
import me/carousel { Carousel, Options }

fn main() {
  strip = Carousel(Options {
    item_count: 8,
    container_width: 400,
    item_height: 120,
    large_width: 200,
    small_width: 40,
    gap: 8,
  })

  offset = 260  // How far the user has dragged.
  for item in strip.visible_items(offset) {
    Console.print("picture {item.index}: {item.mask.width} px from {item.mask.x}, at {item.visible.x}")
  }

  Console.print("settles at {strip.nearest_rest(offset)}")
}
```
```text
picture 0: 28 px from 92, at 0
picture 1: 160 px from 20, at 36
picture 2: 122 px from 39, at 204
picture 3: 54 px from 73, at 334
picture 4: 4 px from 80, at 396
settles at 208
```

To draw an item, scale its picture to `strip.pattern.large_width`, which may differ from the width that you asked for. Then copy the picture's `mask` rectangle to the container's `visible` rectangle. You can also place the picture at `content_x` and clip it to `frame`, as the demo does.

When a drag ends, animate the offset to `nearest_rest(offset)`. For a flick or an arrow key, use `next_rest` or `previous_rest`. An offset beyond an end shows the same as that end, and a flick back from there leads to that end.

Lengths are whole numbers in any unit, so that they add up exactly. For motion finer than a pixel, use a finer unit, such as 64ths. `small_width` is a sliver's width. You may also give a `medium_width`, which is otherwise halfway between the other two. `Carousel(options)` fails unless `small_width < medium_width < large_width`, and every number is from 1 to 1,000,000,000. The count and the gap may also be 0.

| Call | What it returns |
|-|-|
| `visible_items(offset)` | The items in view, from left to right |
| `item(index, offset)` | One item, if it's in view |
| `item(index, offset, focus)` | The same, cropped around its subject instead of its middle |
| `frame(index, offset)` | An item's rectangle, even if it's out of view |
| `resting_offsets()` | Every rest. They're `step()` apart, from 0 to `max_offset()` |
| `nearest_rest(offset)` | Where to settle after a drag |
| `next_rest(offset)`, `previous_rest(offset)` | Where a flick or an arrow key leads |
| `rest_for(index, from: offset)` | The nearest rest with that item at full size |
| `current_index(offset)` | The first large picture at the nearest rest, or none if there are no items |
| `dot_count()` | How many page dots to draw |
| `rest_for_dot(dot, from: offset)` | Where a tap on a page dot leads |
| `lap()` | How far a looping strip scrolls before it repeats, or none if it doesn't loop |
| `rest_after_resize(previous, offset)` | The rest that keeps the user's place, when this carousel replaces `previous` |
| `pattern` | How many slots there are of each size, and their widths |

## Resizing
After a resize, make a new `Carousel`, and ask it for `rest_after_resize`. The picture at `current_index` stays the first large one. If too few pictures follow it for that, the strip takes its last rest, and that's the place from then on.

A hidden or collapsed panel reports a width of 0, which `Carousel` refuses. Draw nothing while that lasts, and keep the last carousel and the offset, so that the next resize starts from those.

```stet
import me/carousel { Carousel, Item, Options }

type Panel { strip: Carousel? = none, offset: Int = 0, is_hidden: Bool = true }

fn Panel.resize(edit self, width: Int) {
  @is_hidden = width == 0
  if @is_hidden { return }

  resized = Carousel(Options {
    item_count: 8,
    container_width: width,
    item_height: 120,
    large_width: 200,
    small_width: 40,
    gap: 8,
  })

  if @strip is some(previous) { @offset = resized.rest_after_resize(previous, @offset) }
  @strip = resized
}

fn Panel.items_to_draw(self) -> List<Item> {
  if not @is_hidden and @strip is some(strip) { strip.visible_items(@offset) } else { [] }
}

fn main() {
  var panel = Panel {}
  panel.resize(400)
  panel.offset = 624  // The user scrolls to picture 3.

  for width in [0, 360] {
    panel.resize(width)
    pictures = panel.items_to_draw().map(item => item.index)
    Console.print("width {width}: pictures {pictures} at offset {panel.offset}")
  }
}
```
```text
width 0: pictures [] at offset 624
width 360: pictures [2, 3, 4, 5] at offset 552
```

## Page dots
Draw `dot_count()` dots, numbered from 0, and light the one at `current_index(offset)`. When one is tapped, go to `rest_for_dot`, which is the nearest rest that lights it, or none if there's no such dot.

```stet
import me/carousel { Carousel, Options }

fn main() {
  strip = Carousel(Options {
    item_count: 8,
    container_width: 1000,
    item_height: 120,
    large_width: 200,
    small_width: 40,
    gap: 8,
  })

  var offset = 0
  for tapped in [3, 2, 5] {
    if strip.rest_for_dot(tapped, from: offset) is some(rest) { offset = rest }

    lit = strip.current_index(offset)
    dots = List.filled_by(strip.dot_count(), dot => if dot == lit { "*" } else { "." })
    Console.print("{dots.join(" ")}  at {offset}")
  }
}
```
```text
. . . * . .  at 624
. . * . . .  at 416
. . . . . *  at 1040
```

There's a dot for each rest, and none if there are no items. A strip that has ends and several large slots has fewer dots than pictures, since its last rest shows several at full size.

## Cropping around a subject
A picture is cropped around its middle, unless you give `item` its *focus*. That's a whole percentage of its width, from 0 at its left edge to 100 at its right. `Focus(percent)` fails with `InvalidFocus` for any other number.

```stet
import me/carousel { Carousel, Focus, Options }

fn main() {
  subjects = [50, 30, 25, 95, 75, 50, 10, 80]  // From your photo library.
  strip = Carousel(Options {
    item_count: subjects.size,
    container_width: 400,
    item_height: 120,
    large_width: 200,
    small_width: 40,
    gap: 8,
  })

  offset = 0
  for shown in strip.visible_items(offset) {
    if strip.item(shown.index, offset, Focus(subjects[shown.index])) is some(item) {
      Console.print("picture {item.index}: {item.mask.width} px from {item.mask.x}, at {item.visible.x}")
    }
  }
}
```
```text
picture 0: 200 px from 0, at 0
picture 1: 96 px from 12, at 208
picture 2: 40 px from 30, at 312
picture 3: 40 px from 160, at 360
```

A crop never reaches outside its picture, so picture 3's subject is off center, and a picture at full size shows whole. The container's edge may still cut off a frame and hide its focus.

## Looping
With `loops: true` in the options, the first picture follows the last, and the strip has no ends. Every offset counts, even a negative one, and every multiple of `step()` is a rest. The strip repeats after a *lap*, which is the item count times `step()`.

    offset -208   [6] [     7     ] [  0  ] [1]
    offset 0      [7] [     0     ] [  1  ] [2]
    offset 1456   [6] [     7     ] [  0  ] [1]

Pictures keep their own indexes. Each rest that you ask for is near the offset that you gave, in whatever lap, so you can animate to it, and `rest_for` and `rest_for_dot` take the shorter way around. `resting_offsets()`, `max_offset()` and the page dots cover the first lap, which starts at 0 and has a rest for each picture.

The strip only loops if it has more items than slots, counting slivers, since a picture would otherwise show twice. If it has too few, every answer is as with the option off, and `lap()` is none. So a resize may start or stop the looping, and change the offset.

## The demo
demo/main.stet draws the strip at a series of offsets. Its arguments are the container's width, the item count and, to draw a lap of a looping strip, the word `loop`.

    stet build demo/main.stet -o tmp/demo
    tmp/demo 600 7 > tmp/strip.svg
    tmp/demo 600 7 loop > tmp/loop.svg

## What's proved
These hold for all valid options, every offset and every focus, whether or not the strip loops. The claims are in carousel.stet, promises.stet, proved.stet and focus.stet, and use terms from terms.stet and pattern.stet.

- At every rest, the visible items and their gaps fill the container exactly, and none is cut off. That needs enough items to span it at the preferred large width. With fewer, they all keep that width, and the strip doesn't scroll.
- Every item, including the first and the last, has a rest where all of it shows.
- Items never overlap, and neighbors are always exactly one gap apart.
- At rest, a sliver sits at each edge that has items hidden beyond it, and at both edges of a loop. That needs room for two slivers, as the fine print defines it. With room for one, it's only promised on the right.
- Nothing jumps. An item's edges never move farther than the scroll, or against it, apart from one jump in a loop, which is out of view. Nor does its picture, while it's in view and keeps the same focus. A unit of scrolling shows or hides at most a unit of an item that comes or goes.
- `visible_items` has exactly the items in view, from left to right, and none of them twice.
- A picture is cropped and never stretched. Its mask stays inside it, and is the same size as its visible rectangle, which stays inside the container.
- A picture whose whole frame is in the container shows its focus, to within a unit. A focus changes only `mask.x` and `content_x`.
- `nearest_rest`, `rest_for` and `rest_for_dot` return the nearest rest that does their job, or the later of two. `next_rest` and `previous_rest` return the first rest in their direction, even from beyond an end, or that end of the strip if there's none.
- `current_index` is as the table says, and is always one of the page dots. There's a dot for each rest, or each of the first lap's, and tapping any dot lights it.
- A resize leads to a rest where the picture that you were at is at full size, unless a smaller item count has removed it. It's still the first large one, or else the strip takes its last rest.
- A strip loops just when it's asked to and has more items than slots, and then it always fills the container. Asking never changes the pattern, and changes nothing if the strip doesn't loop. Offsets a whole number of laps apart show exactly the same.
- Valid options and focuses are always accepted, and others are refused. No call panics or overflows, though a list can be too long for memory.

The rules that the fine print lists are proved too.

## What's only tested
- That the large width is the nearest possible where it can't be the preferred one, and the tie-breaks between patterns. Both are compared with a search of every pattern that this page and NOTES.md allow, in drawn containers up to 240 wide and at some real sizes up to 1920.
- That the row doesn't flicker during a resize. For five pairs of widths, in pixels and in 64ths, a test tries every container from 240 to 1920. Only an exact fit differs from both neighbors, in its number of large slots or in whether it loops.
- That an offset beyond an end shows just what that end does.
- That a loop is sized, moved, rounded and masked just as the middle of a long strip with ends is.
- That calls take constant time. Nothing times them, but a test makes them with a billion items.
- The wording of the errors, and the demo.
- The examples above. test/readme.sh runs each in a new project, and compares its output with what's shown here. It also takes the `Panel` through drawn series of widths, including 0.

## The fine print
Most callers won't need this. The lists below give the rules that are proved, and the text around them explains why.

### How many slivers there are
A container has *room* for one sliver, or for two, if they and their gaps leave at least the *least large width*. That's the smaller of the preferred medium width and `3 * (small_width + gap)`. The pattern aims for as many slivers as there's room for, up to two, and never more than one fewer than the items.

- Whenever items are hidden, the pattern has those slivers.
- If those slivers leave less than the preferred medium width, one large slot takes all that's left. Otherwise the large width is at least the preferred medium width, or the container's if that's less.

So with slivers of 40, a gap of 8 and a large width of 640, a container of 360 shows 40, 264, 40.

### How wide the slots are
The medium slots give way first, and the large ones, which all have one width, make up the rest.

- Slivers have the width that you asked for, and are narrower than large slots. A medium slot is strictly between the two.
- The large slots keep the preferred width whenever it can fill the container, with the slivers that there's room for and up to two medium slots that are no more than halfway from their preferred width to another size.
- There are at most two medium slots, and they go no more than halfway, with three exceptions:
  - Together they may pass halfway by what can't be divided among the large slots, which is under a unit for each of those.
  - If every item has a large or medium slot, they may go up to the preferred large width.
  - If the large width is an even share of the room beside the slivers, rounded up, they just make up for the rounding, and there may be more of them.

### Where the slots are
- At rest, the large slots are together, with the medium ones beside them and the slivers outermost.
- A pattern with two slivers has one at each edge, and half of its medium slots on the left, rounded down. Any other starts with the large slots. Slots only leave those places near an end, when the items on their side run out.
- Between two rests, an item's edges move at a steady rate, to within a unit.
- In a pattern with two slivers, an item is a sliver whenever any of it is outside the container.

### Short steps and flicker
Near an end, a medium slot crosses the large ones, and that step only moves the strip by the difference in their widths. So that a press of "next" never looks dead, each pattern has a *least step*. That's half the difference between the preferred large and medium widths, or a quarter of the difference between the pattern's large width and a sliver, whichever is less, rounded down. It's small, or even 0, if you ask for widths that are close.

A pattern is *exempt* if every item has a large or medium slot, so that there's nothing to miss. It's also exempt if it's *crowded*, with more slots, counting slivers, than the difference between its large width and a sliver. A press is measured by how far the picture that becomes the first large one moves.

- Rests are a large width and a gap apart. Away from the ends, and everywhere in a loop, a press moves the strip by just that much.
- Every press moves the strip by at least a unit, until the last rest.
- Unless the pattern is crowded, at most two presses move it by less than the difference between a large slot and a sliver, and at most one by just a unit.
- Unless the pattern is exempt, every press moves it by at least the least step.
- Unless the pattern is exempt, several large slots have a medium one with them, or else the preferred width. This is so that the row doesn't flicker as a window is dragged.

The last two rules can take the large width farther from yours. With widths of 120 and 56 and a gap of 8, a container of 367 shows 127, 104, 56, 56, and not 116, 115, 56, 56. One of 366 shows 126, 104, 56, 56, and not 115, 115, 56, 56.

In a crowded pattern, several presses in a row may each move the strip by 1. A finer unit is the way out, since it makes the difference a larger number. With 50 items, widths of 64 and 48 and a gap of 8, a container of 1183 has a press that moves the strip by 1. In 64ths, its shortest step is 259, or about 4 pixels.

An exact fit at the preferred width may still differ from both neighboring containers. With widths of 120 and 56, 376 shows 120, 120, 56, 56, though 375 and 377 have one large slot. An exempt pattern may differ too, and so may a long row in which a few units decide between one medium slot and two.

### Crops
- The focus is a percentage of `strip.pattern.large_width`, unrounded. A crop starts half the frame's width to the left of it, rounded down, but stops at the picture's edge, so the picture always covers its whole frame.
- A focus of 50 is the same as none. The picture is then centered on its frame, and an odd unit is cropped from the right.

### Loops
- At `k * step()`, the first large picture is k modulo the item count, and the slots never leave their usual places.
- At rest, hidden pictures wait in order, as slivers, beyond the right edge. The leftmost picture slides to a sliver's place beyond the left edge, and at the next rest it's at the back of that queue. That's the one jump, and scrolling back reverses it.
- So that nothing overflows, the calls that find a rest first move a very far offset by whole laps into the first lap. Very far means more than 4,000,000,000,000,000,000 from zero.

### The offset after a resize
- Between two loops with the same item count and `step()`, it's the old one's nearest rest, in whatever lap.
- Otherwise it's from 0 to `max_offset()`, so a loop goes to its first lap, and to that lap's last rest if the picture is gone.
- A resting offset stays the same if the item count, the gap, and the number and width of the large slots do. That's unless the looping starts or stops, or a loop's offset is very far.

### Time and memory
`visible_items` and `resting_offsets` take time in proportion to the length of their lists, and everything else takes constant time. The lists have no limit. There's about one rest for each item, at 8 bytes each, so a billion items would need 8 GB. With a huge count, work the rests out from `step()` and `max_offset()` instead.
