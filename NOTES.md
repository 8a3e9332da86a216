# Notes

## Open questions
- Should a long row also be kept from differing from both neighboring containers? Rule 15 doesn't cover one that has medium slots. With 20 pictures, widths of 64 and 48 and a gap of 8, containers of 820, 821 and 822 have nine large slots, then eight, then nine, since only 821 takes two medium slots. For now the nearest pattern still wins there.

## Rules that must always hold
1. Wherever the carousel rests, the items and gaps fill my container exactly, if I have enough items. That's as many as would span the container at the preferred large width, with their gaps.
2. I can bring any item to rest at full size, including the first and the last.
3. Items never overlap.
4. Nothing jumps: no edge moves farther than I scrolled, or against the way that I scrolled. The one exception is in a looping strip, where a picture that leaves on the left joins the back of the queue on the right, at the rest where it's gone. Scrolling back reverses that.
5. A picture is cropped and never stretched, and its mask never reaches outside it.
6. When items are hidden beyond an edge, a sliver rests at that edge, if my container has room for two. With room for one, that holds on the right. It has room if the slivers and their gaps leave at least the least large width, which is the smaller of the preferred medium width and three times the sum of a sliver's width and a gap.
7. A resize leaves the picture that I was at resting at full size. One that changes neither the number of large slots nor their width leaves a resting strip at the same offset, unless it starts or stops the looping, or that offset is more than 4,000,000,000,000,000,000 from zero.
8. The strip doesn't stall. Of all the steps from one rest to the next, at most two move it by less than the difference between a large slot and a sliver, and at most one by just a unit. That needs the difference to be at least a unit for each slot.
9. A press of "next" never looks dead. Every step from one rest to the next moves the strip by at least the least step, which README.md defines. That's unless every item has a large or medium slot, or there are more slots than the difference between a large slot and a sliver.
10. A looping strip has no seam. Offsets a whole number of laps apart show exactly the same, and nothing in view jumps or overlaps as the last picture gives way to the first.
11. No picture is ever in view twice at once.
12. Every rest of a looping strip fills my container exactly, with a sliver at each edge if there's room for two, and every picture can rest at full size.
13. A picture whose whole frame is in my container shows its focus, to within a unit.
14. A focus only changes which part of that picture shows. Frames, visible rectangles and rests stay the same.
15. Outside rule 9's two exemptions, several large slots have a medium one with them, or else my preferred width.
16. Wherever there's a rest in the direction that I flick, I get the first one, even from beyond an end. A loop's offset that's more than 4,000,000,000,000,000,000 from zero is first moved into the first lap.
17. Tapping any page dot lights that dot.

## Other rules
- Too few items to fill the container keep the preferred large width, start at the left edge and don't scroll.
- Sizes are whole numbers, so the spec's "continuously" means that one unit of scrolling moves nothing by more than one unit.
- Outside rule 9's two exemptions, a pattern isn't allowed if a medium slot is narrower than the large ones by less than the least step. It's judged as it would be shown, after one slot has given way for several that are a unit short.
- Of the allowed patterns that have the slivers that rule 6 asks for, the one whose large width is nearest to the preferred one wins. Ties go to one that has a medium slot, and then to the nearest medium width. Of two medium slots that are a unit apart, the narrower counts.
- Slivers keep their width. One or two medium slots give way first, by about half the distance to the next size, and the large slots make up the rest. Those all have one width, so the medium slots may go past halfway by what can't be divided, which is under one unit for each large slot. They never reach another size.
- If the items only just overflow the container, so that each has a large or medium slot, a medium slot may be as little as one unit narrower than the large ones.
- If it gives a nearer large width and rules 9 and 15 allow it, all the slots but the slivers share the room evenly. Those that come out a unit short count as medium.
- If the pattern that wins has several slots that are a unit short, one medium slot gives way for them all, and the others are large. They're only left as they are if that one would be no wider than a sliver, and then there can be more than two medium slots.
- Slivers may be left out when every item has a slot.
- A hidden item rests at a sliver's width, and slides in or out at that width. At an edge that has no sliver, it grows from that width as it slides in, and shrinks to it as it slides out.
- Rests are evenly spaced, so near the ends, where the pattern shifts, items move more slowly than the scroll.
- A resize that also changes the gap or the item count keeps the place by the picture's index, and the strip takes its last rest, or its first lap's, if that picture is gone. Rests are a large width and a gap apart, so a new gap moves the offset even if the large slots are the same. Rule 7 is for a picture that's still there, and its second sentence for the same item count and gap.
- A crop stops at its picture's edge, so a focus near that edge is off center. That's judged by the whole frame, even if the container's edge hides the part that would be outside the picture.
- A carousel with no items shows nothing, and has one rest, at 0. It's at no picture, so a resize from it leads to 0, even if the new one loops.
