# carousel
Layout for a picture carousel whose items change size as they scroll. It chooses how many large, medium and sliver-sized slots fill a container exactly, and gives each item's rectangle and content mask at any scroll offset. It draws nothing and keeps no scroll position, so it suits any renderer.

    start    [     0     ] [     1     ] [  2  ] [3] [4]
    middle   [2] [     3     ] [     4     ] [  5  ] [6]
    end      [3] [4] [  5  ] [     6     ] [     7     ]

## Using it
Add it to your project with `stet add PATH/TO/THIS/FOLDER me/carousel`.

```stet
import me/carousel { Carousel, Options }

fn main() {
  strip = Carousel(Options {
    item_count: 8,
    container_width: 400,
    item_height: 120,
    large_width: 200,
    small_width: 40,
    gap: 8,
  })

  offset = 260  // How far the user has dragged.
  for item in strip.visible_items(offset) {
    Console.print("picture {item.index}: {item.mask.width} px from {item.mask.x}, at {item.visible.x}")
  }

  Console.print("settles at {strip.nearest_rest(offset)}")
}
```
```text
picture 0: 28 px from 92, at 0
picture 1: 160 px from 20, at 36
picture 2: 122 px from 39, at 204
picture 3: 54 px from 73, at 334
picture 4: 4 px from 80, at 396
settles at 208
```

Scale every picture to `strip.pattern.large_width`, which may differ from the width that you asked for. Then copy its `mask` to the container's `visible`. Or place it at `content_x` and clip it to `frame`, as the demo does.

Lengths are whole numbers in any unit, so that they add up exactly. For motion finer than a pixel, use a finer unit, such as 64ths. `Carousel(options)` fails unless `small_width < medium_width < large_width`, and every number is from 1 to 1,000,000,000. The count and the gap may be 0. `medium_width` is optional, and is halfway between the others by default.

| Call | What it returns |
|-|-|
| `visible_items(offset)` | The items in view, from left to right |
| `item(index, offset)` | One item, if it's in view |
| `item(index, offset, focus)` | The same, cropped around its subject instead of its middle |
| `frame(index, offset)` | An item's rectangle, even if it's out of view |
| `resting_offsets()` | Every offset where the strip can rest. They're `step()` apart, from 0 to `max_offset()` |
| `nearest_rest(offset)` | Where to settle after a drag |
| `next_rest(offset)`, `previous_rest(offset)` | Where a flick or an arrow key leads |
| `rest_for(index, from: offset)` | The nearest rest with that item at full size |
| `current_index(offset)` | The picture that the strip is at. That's the first large one at the nearest rest, or none if there are no items |
| `dot_count()` | How many page dots to draw |
| `rest_for_dot(dot, from: offset)` | Where a tap on a page dot leads |
| `lap()` | The length of a lap, or none if the strip doesn't loop |
| `rest_after_resize(previous, offset)` | The rest that keeps the user's place, when this carousel replaces `previous` |
| `pattern` | How many slots there are of each size, and their widths |

An offset beyond an end is taken as that end, unless the strip loops. But `next_rest` and `previous_rest` start from the offset itself, so after a pull past an end, a flick back leads to that end.

The two lists take time in proportion to their length, and everything else takes constant time.

The lists have no limit. `resting_offsets()` takes 8 bytes of memory for each rest, and there's about one rest for each item, so a billion items would need 8 GB. With a huge count, work the rests out from `step()` and `max_offset()` instead.

A container has *room* for one sliver, or for two, if they and their gaps leave at least the *least large width*. That's the smaller of the preferred medium width and `3 * (small_width + gap)`. When items are hidden, the pattern has as many slivers as there's room for, up to two, and never more than one fewer than the items. If they leave less than the preferred medium width, one large slot takes all that's left. So with slivers of 40, a gap of 8 and a large width of 640, a container of 360 shows 40, 264, 40.

Near an end, a medium slot crosses the large ones, and that step only moves the strip by the difference in their widths. So that a press of "next" never looks dead, a pattern isn't used if that would be under its *least step*. That's the smaller of these, each rounded down:
- half the difference between the preferred large and medium widths;
- a quarter of the difference between the pattern's own large width and a sliver.

The large width gives way instead. With widths of 120 and 56 and a gap of 8, a container of 367 shows 127, 104, 56, 56, and not 116, 115, 56, 56. Two kinds of pattern are exempt, and may have shorter steps:
- one in which every item has a large or medium slot, since the items only just overflow and there's nothing to miss;
- one with more slots, counting slivers, than the difference between its large width and a sliver.

A finer unit is the way out of the second, since it makes that difference a larger number. With 50 items, widths of 64 and 48 and a gap of 8, a container of 1183 has a press that moves the strip by 1. In 64ths, its shortest step is 259, or about 4 pixels.

So that the row doesn't flicker as a window is dragged, a pattern with several large slots and no medium one is only used if its large width is the preferred one. The same two kinds are exempt. This can take the large width farther from yours: with widths of 120 and 56 and a gap of 8, a container of 366 shows 126, 104, 56, 56, and not 115, 115, 56, 56.

An exact fit at the preferred width may still differ from both neighboring containers. So 376 shows 120, 120, 56, 56, though 375 and 377 have one large slot. An exempt pattern may differ too, and so may a long row in which a few units decide between one medium slot and two.

## Resizing
After a resize, make a new Carousel, and keep the user's place with `offset = resized.rest_after_resize(strip, offset)`. The place is the picture `strip.current_index(offset)`, and it's the first large one afterward too. If too few pictures follow it for that, the strip takes its last rest, and that's the place from then on.

A hidden or collapsed panel reports a width of 0, which `Carousel` refuses. Draw nothing while that lasts, and keep the last carousel and the offset, so that the next resize starts from those.

```stet
import me/carousel { Carousel, Item, Options }

type Panel { strip: Carousel? = none, offset: Int = 0, is_hidden: Bool = true }

fn Panel.resize(edit self, width: Int) {
  @is_hidden = width == 0
  if @is_hidden { return }

  resized = Carousel(Options {
    item_count: 8,
    container_width: width,
    item_height: 120,
    large_width: 200,
    small_width: 40,
    gap: 8,
  })

  if @strip is some(previous) { @offset = resized.rest_after_resize(previous, @offset) }
  @strip = resized
}

fn Panel.items_to_draw(self) -> List<Item> {
  if not @is_hidden and @strip is some(strip) { strip.visible_items(@offset) } else { [] }
}

fn main() {
  var panel = Panel {}
  panel.resize(400)
  panel.offset = 624  // The user scrolls to picture 3.

  for width in [0, 360] {
    panel.resize(width)
    pictures = panel.items_to_draw().map(item => item.index)
    Console.print("width {width}: pictures {pictures} at offset {panel.offset}")
  }
}
```
```text
width 0: pictures [] at offset 624
width 360: pictures [2, 3, 4, 5] at offset 552
```

## Page dots
Draw `dot_count()` dots, numbered from 0, and light the one at `current_index(offset)`. When one is tapped, go to `rest_for_dot(dot, from: offset)`, which is the nearest rest at which it's lit, or none if there's no such dot.

```stet
import me/carousel { Carousel, Options }

fn main() {
  strip = Carousel(Options {
    item_count: 8,
    container_width: 1000,
    item_height: 120,
    large_width: 200,
    small_width: 40,
    gap: 8,
  })

  var offset = 0
  for tapped in [3, 2, 5] {
    if strip.rest_for_dot(tapped, from: offset) is some(rest) { offset = rest }

    lit = strip.current_index(offset)
    dots = List.filled_by(strip.dot_count(), dot => if dot == lit { "*" } else { "." })
    Console.print("{dots.join(" ")}  at {offset}")
  }
}
```
```text
. . . * . .  at 624
. . * . . .  at 416
. . . . . *  at 1040
```

There's a dot for each rest, or for each of the first lap's in a loop, and none if there are no items. That's fewer than the pictures if a strip with ends has several large slots, since its last rest shows several at full size.

## Cropping around a subject
A picture is cropped around its middle, unless you give `item` its *focus* when you draw it. That's a whole percentage of its width, from 0 at its left edge to 100 at its right. `Focus(percent)` fails with `InvalidFocus` for any other number.

```stet
import me/carousel { Carousel, Focus, Options }

fn main() {
  subjects = [50, 30, 25, 95, 75, 50, 10, 80]  // From your photo library.
  strip = Carousel(Options {
    item_count: subjects.size,
    container_width: 400,
    item_height: 120,
    large_width: 200,
    small_width: 40,
    gap: 8,
  })

  offset = 0
  for shown in strip.visible_items(offset) {
    if strip.item(shown.index, offset, Focus(subjects[shown.index])) is some(item) {
      Console.print("picture {item.index}: {item.mask.width} px from {item.mask.x}, at {item.visible.x}")
    }
  }
}
```
```text
picture 0: 200 px from 0, at 0
picture 1: 96 px from 12, at 208
picture 2: 40 px from 30, at 312
picture 3: 40 px from 160, at 360
```

The focus is that percentage of `strip.pattern.large_width`, unrounded. The crop starts half the frame's width to the left of it, rounded down, but never reaches outside the picture. So picture 3's crop stops at its right edge, and a picture at full size shows whole. The container's edge then cuts off a frame that overhangs it, and may hide the focus.

Only `mask.x` and `content_x` depend on the focus, and both ways of drawing work as before, in a looping strip too. A focus of 50 is the same as none.

## Looping
With `loops: true` in the options, the first picture follows the last, in both directions. It's off by default, and never changes the pattern. The strip only loops if it has more items than slots, counting slivers. Otherwise a picture would have to show twice, so every answer is as with the option off, and `lap()` is none. A *lap* is the item count times `step()`.

    offset -208   [6] [     7     ] [  0  ] [1]
    offset 0      [7] [     0     ] [  1  ] [2]
    offset 1456   [6] [     7     ] [  0  ] [1]

What it shows:
- It has no ends. Every offset counts, including negative ones, and the first lap starts at 0.
- Every multiple of `step()` is a rest. At `k * step()`, the first large picture is k modulo the item count.
- The slots never leave their usual places. Everything is sized, moved, rounded and masked as in the middle of a long strip that has ends.
- Pictures keep their own indexes, and `visible_items` lists them from left to right.
- Hidden pictures wait in order, as slivers, beyond the right edge. One that leaves on the left joins the back of that queue when the strip reaches the rest at which it's gone, and scrolling back reverses that. That's the only jump.

Where it rests:
- Each answer is near the offset that you gave, in whatever lap, so you can animate to it. `nearest_rest`, `next_rest` and `previous_rest` go on past both ends, and `rest_for` and `rest_for_dot` take the shorter way around. Ties go to the greater offset.
- So that nothing overflows, an offset more than 4,000,000,000,000,000,000 from zero is first moved by whole laps into the first lap.
- `resting_offsets()` has the first lap's rests, one for each picture, and `max_offset()` is the last of those.

A resize keeps the picture that the old carousel was at, though it may start or stop the looping, and that may change the offset.
- If both loop, with the same item count and `step()`, the answer is the old one's nearest rest, in whatever lap.
- Otherwise, if the new one loops, it's the rest in the first lap where that picture is the first large one, or that lap's last rest if the picture is gone.
- If the new one doesn't loop, the picture is placed as in any strip with ends.

## The demo
demo/main.stet draws the strip at a series of offsets. Its arguments are the container's width, the item count and, to draw a lap of a looping strip, the word `loop`.

    stet build demo/main.stet -o tmp/demo
    tmp/demo 600 7 > tmp/strip.svg
    tmp/demo 600 7 loop > tmp/loop.svg

## What's proved
These hold for all valid options, every offset and every focus, whether or not the strip loops. The claims are in carousel.stet, promises.stet, focus.stet and proved.stet, and use some terms that terms.stet and pattern.stet define.

Filling the container:
- At every rest, the visible items and their gaps add up exactly to the container's width, and none is cut off. That needs enough items to span the container at the preferred large width. With fewer, they all keep that width, and the strip doesn't scroll.
- Every item, including the first and the last, has a rest where all of its content shows.
- Items never overlap, and neighbors are always exactly one gap apart. In a loop, the first item follows the last.
- At rest, a sliver sits at each edge that has items hidden beyond it, and at both edges of a loop. That needs room for two slivers, as defined above. With room for one, it's only promised on the right.
- At rest, the large slots are together, with the medium ones beside them and the slivers outermost.
- A pattern with two slivers has one at each edge, and half of its medium slots on the left, rounded down. Any other starts with the large slots. Slots only leave those places near an end, when the items on their side run out.

The slots' widths:
- Slivers have the width that you asked for, and are narrower than large slots. A medium slot is strictly between the two.
- The large slots keep the preferred width whenever it can fill the container. That's with the slivers that there's room for, and up to two medium slots that are no more than halfway from their preferred width to another size.
- Several large slots have a medium one with them, or else the preferred width. That's unless every item has a large slot, or there are more slots than the difference between the large width and a sliver.
- The large width is at least the preferred medium width, or the container's if that's less. The exception is where the slivers leave less than that. Then one large slot takes all that's left, which is never under the least large width.
- There are at most two medium slots, and they go no more than halfway to another size, with three exceptions:
  - Together they may pass halfway by what can't be divided among the large slots, which is under a unit for each of those.
  - If every item has a large or medium slot, they may go up to the preferred large width.
  - If the large width is an even share of the room beside the slivers, rounded up, they just make up for the rounding, and there may be more of them.

Scrolling:
- Nothing jumps. An item's edges never move farther than the scroll, or against it, apart from a loop's one jump to the back of the queue. Nor does its content, while it's in view and keeps the same focus.
- Items come and go gradually, in a loop too: a unit of scrolling shows or hides at most a unit of one.
- Between two rests, an item's edges move at a steady rate, to within a unit.
- In a pattern with two slivers, an item is a sliver whenever any of it is outside the container.

A press of "next", measured by how far the picture that becomes the first large one moves:
- Rests are a large width and a gap apart. Away from the ends, and everywhere in a loop, a press moves the strip by just that much.
- Every press moves the strip by at least a unit, until the last rest. If the pattern has more slots than the difference between its large width and a sliver, nothing more is promised near the ends, and several presses in a row may each move it by 1.
- In any other pattern, at most two presses move it by less than that difference, and at most one by just a unit. Every press also moves it by at least the least step, unless every item has a large or medium slot. The least step is small, or even 0, if you ask for widths that are close.

Cropping:
- `visible_items` has exactly the items in view, from left to right, and none of them twice.
- A mask stays inside its content, and is the same size as its visible rectangle, which stays inside the container.
- With no focus, or one of 50, content is centered on its frame, and an odd unit is cropped from the right.
- A crop starts half the frame's width to the left of the focus, rounded down. If that would reach outside the picture, it stops at that edge of the picture, so the content always covers its frame.
- A picture whose whole frame is in the container shows its focus, to within a unit.
- A focus changes only where that item's mask starts and where its content is, and one of 50 changes nothing.

Finding a rest:
- `nearest_rest` returns the nearest rest, and `rest_for` the nearest one that shows all of the item. Of two that are as near, they take the later.
- `next_rest` and `previous_rest` return the first rest in their direction, even from beyond an end, or the end of the strip if there's none.
- `rest_for_dot` returns the nearest rest at which that dot is lit, or the later of two. So tapping any dot lights it.
- In a loop, these calls first move a very far offset into the first lap. Very far means more than 4,000,000,000,000,000,000 from zero.
- `current_index` returns the first large picture at `nearest_rest`, and none only if there are no items. That's always one of the page dots.
- There's a page dot for each rest, or for each of the first lap's in a loop, and none if there are no items.

Looping:
- A strip loops just when it's asked to and has more items than slots, and then it always has enough to fill the container. Asking never changes the pattern, and changes nothing if the strip doesn't loop.
- A loop has no seam: at offsets a whole number of laps apart, every item has the same frame and mask.
- At a loop's rests, hidden items wait in order, as slivers, beyond the right edge. The leftmost item slides to a sliver's place beyond the left edge, and at the next rest it's hidden at the back of that queue.

Resizing, between any two carousels:
- `rest_after_resize` returns a rest where the picture that you were at is at full size, unless a smaller item count has removed it. That picture is still the first large one, or if too few follow it, the strip takes its last rest.
- Between two loops with the same item count and step, the answer is the old one's nearest rest. Otherwise it's from 0 to `max_offset()`.
- A resting offset stays the same if the item count, the gap, and the number and width of the large slots do. That's unless the looping starts or stops, or a loop's offset is very far.

Bad input:
- Valid options, and a focus from 0 to 100, are always accepted, and others are refused.
- No call panics or overflows. A list can still be too long for memory.

## What's only tested
- That the large width is the nearest possible, where it can't be the preferred one, and the tie-breaks between patterns. Both are compared with a search of every pattern that this page and NOTES.md allow, in drawn containers up to 240 wide and at some real sizes up to 1920.
- That the row doesn't flicker. For five pairs of widths, in pixels and in 64ths, a test tries every container from 240 to 1920. Only an exact fit differs from both neighbors, in its number of large slots or in whether it loops.
- That an offset beyond an end shows just what that end does.
- That a loop matches the middle of a long strip with ends. Both are proved to follow the rules above, but only a test compares them.
- That calls take constant time. Nothing times them, but a test makes them with a billion items.
- The wording of the errors, and the demo.
- The examples above. test/readme.sh runs each in a new project, and compares its output with what's shown here. It also takes the `Panel` through drawn series of widths, including 0.
