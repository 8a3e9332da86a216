# Reviews

## 2027-01-08, after the focus was added (38b284a)
**No bug found.**

### What I tried
All of it went through `stet add`, from a separate project.
- The pattern for 400,000 random options, with containers up to 4,000 wide and up to 1,000 items, against a new search written from NOTES.md. The winner always matched, ties included.
- 5.6 million calls against a new model in exact arithmetic: frames, masks, focuses from -2 to 102, rests, `rest_for`, page dots and resizes, looping or not. They included ties, no items, sizes and counts of a billion, missing indexes, and offsets at the ends of Int and on both sides of 4,000,000,000,000,000,000. None differed.
- The ticket's cases, bad options, both of README.md's examples, and the demo with good and bad arguments.
- Times. Calls take about as long with a billion items as with 8, and so does making a carousel in a container of a billion.

### Gaps, for the owner to decide
Each follows the written rules, but could hurt a user. Unless it says otherwise, there are 8 pictures in a container of 400, with a large width of 200, slivers of 40 and a gap of 8.

1. **"Next" can still look dead when the sizes are close.** With 50 items, a large width of 60, slivers of 48, no gap and a container of 657, the row is 57, nine of 56, 48, 48. Four presses in a row near the start, and five near the end, each move the strip by 1. With 64, 48, a gap of 8 and a container of 1183, one press moves it by 1 while the last picture is still a sliver. Both come under rule 9's exemption for many slots. Outside the exemptions, 20 items with a medium width of 199 in a container of 503 have such a press too, since the least step is 0.
2. **Pulling past an end makes the way back skip a picture.** `next_rest(-50)` is 208, though the first rest after -50 is 0. `previous_rest(1506)` is 1248, and not the last rest, 1456. An offset beyond an end is taken as that end, so a caller with a rubber-band effect, whose user flicks back, goes one picture too far.
3. **A strip that's asked to loop stops looping in a wide window.** In a container of 1280 there are eight slots, so `next_rest(624)` is 624, and banners on a timer stop there. The only sign is that `lap()` is none.
4. **Widening a window and narrowing it again can lose the place.** With 20 pictures, at the last one (3952), going to 840 and back ends at 3536, two pictures earlier.
5. **A narrow container doesn't hint at hidden pictures.** At offset 350, a container of 215 has no sliver for the two pictures hidden on the left. One of 167 has none on either side, and looks like a single photo.
6. **A focus near a picture's edge is off center, and can be cut off.** At offset 0, picture 3's mask starts at 160 with a focus of 95 or 100. That's the open question in NOTES.md. At offset 260, picture 0 with a focus of 0 shows 28 units from 12, so most of its frame is in view and its subject isn't.
7. **The lists have no limit.** With a billion items, `resting_offsets()` took 5 s and 8 GB, as README.md warns. `visible_items` took 1 GB for ten million items in view.

## 2027-01-08, a second look at the same code (f57bbf4)
**No bug found.**

### What I tried
I looked where the review above didn't, from separate projects.
- The pattern for 2.7 million options, against a new search. They had units as fine as 100ths of a pixel, containers from 4,000 to 100,000 that hold thousands of slots, or every mix of widths up to 16 in containers under 200. The winner always matched.
- Changing one option at a time: the container by a unit, the item count, and pixels for 64ths.
- Callers built as JavaScript and as WebAssembly, against a native one. All 150,000 cases matched, including refusals and offsets near 2^31, 2^53 and the ends of Int.
- Misuse. A caller can't forge a `Focus` or edit a `Carousel`, and can catch and read both kinds of error. `stet release` passes.
- A web page that keeps a `Carousel` in its state, and scrolls and resizes it in the simulated browser.
- 140 of the demo's drawings. Each is well-formed XML, and every picture covers its clip. I had no real browser, so I didn't look at the page or the drawings.

### Gaps, for the owner to decide
Each follows the written rules, but could hurt a user. The gap between pictures is 8.

1. **The row can flicker between two layouts as a window is resized.** Take 20 pictures, a large width of 120 and slivers of 56. From a container of 365 to one of 397, every unit switches between one large slot and two:

   | Container | Row at offset 0 |
   |-|-|
   | 382 | 123, 123, 56, 56 |
   | 383 | 143, 104, 56, 56 |
   | 384 | 124, 124, 56, 56 |
   | 385 | 97, 72, 72, 56, 56 |
   | 386 | 125, 125, 56, 56 |

   - Rule 9 asks for this, since it rules out a row such as 125, 124, 56, 56. The ticket that brought it in gives the rows for 366 and 367, but doesn't mention dragging through them.
   - With five pictures that are asked to loop, the strip loops at 384, 386 and so on to 396, and not at the odd widths between. So banners on a timer stop or go on by whether the window's width is odd.
   - A user at the last picture in 367 who widens the window by two units is left at picture 18, with the last one a sliver.
   - From 320 to 1920, 70 containers have a different number of large slots from both of their neighbors, which agree. In 64ths of a pixel, 49 still do. So do 35 with 120 and 40, and 49 with 160 and 56, but none with 200 and 40.
2. **Some page dots never light.** With 8 pictures, a large width of 200, slivers of 40 and a container of 1000, there are three large slots. `current_index` is 5 at the last rest, so the dots of pictures 6 and 7 never light. Tapping one by `rest_for` can also light another: from offset 0, picture 3's dot leads to 208, where `current_index` is 1, and picture 2's changes nothing. README.md offers `current_index` for page dots, but doesn't say to draw one for each rest, and go to it by `step()`.
3. **A container of no width is refused.** That's the width that a hidden or collapsed panel often reports. A caller that makes a new `Carousel` on each resize, as README.md says to, gets `InvalidOptions` there, and a program that passes it on, as the examples do, ends.
