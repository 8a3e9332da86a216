# Notes

## Rules that must always hold
1. Wherever the carousel rests, the items and gaps fill my container exactly, if I have enough items. That's as many as would span the container at the preferred large width, with their gaps. A looping strip always has enough.
2. I can bring any item to rest at full size, including the first and the last.
3. Items never overlap.
4. Nothing jumps: no edge moves farther than I scrolled, or against the way that I scrolled. The one exception is out of view in a looping strip, where a picture that leaves on the left joins the back of the queue on the right, at the rest where it's gone. Scrolling back reverses that.
5. A picture is cropped and never stretched, and its mask never reaches outside it.
6. When items are hidden beyond an edge, as they are beyond both edges of a loop, a sliver rests at that edge, if my container has room for two. With room for one, that holds on the right. README.md defines that room.
7. A resize leaves the picture that I was at resting at full size, if it's still there. One that keeps the item count, the gap, and the number and width of the large slots leaves a resting strip at the same offset, unless it starts or stops the looping, or that offset is more than 4,000,000,000,000,000,000 from zero.
8. The strip doesn't stall. Of all the steps from one rest to the next, at most two move it by less than the difference between a large slot and a sliver, and at most one by just a unit. That needs the difference to be at least a unit for each slot.
9. A press of "next" never looks dead. Every step from one rest to the next moves the strip by at least the least step, which README.md defines. That's unless every item has a large or medium slot, or there are more slots than the difference between a large slot and a sliver.
10. A looping strip has no seam: offsets a whole number of laps apart show exactly the same.
11. No picture is ever in view twice at once.
12. A picture whose whole frame is in my container shows its focus, to within a unit.
13. A focus only changes which part of that picture shows, and never a frame, a visible rectangle or a rest.
14. Outside rule 9's two exemptions, several large slots have a medium one with them, or else my preferred width.
15. Wherever there's a rest in the direction that I flick, I get the first one, even from beyond an end. A loop's offset that's more than 4,000,000,000,000,000,000 from zero is first moved into the first lap.
16. Tapping any page dot lights that dot.

## Other rules
- Of the allowed patterns that have the slivers that rule 6 asks for, the one whose large width is nearest to the preferred one wins. Ties go to one that has a medium slot, and then to the nearest medium width. Of two medium slots that are a unit apart, the narrower counts.
- Slivers may be left out when every item has a slot.
- If it gives a nearer large width and rules 9 and 14 allow it, all the slots but the slivers share the room evenly. Those that come out a unit short count as medium.
- If the pattern that wins has several slots that are a unit short, one medium slot gives way for them all, and the others are large. They're only left as they are if that one would be no wider than a sliver. Rule 9 judges a pattern as it would be shown, after that.
- Too few items to fill the container start at its left edge.
- A hidden item rests at a sliver's width, and slides in or out at that width. At an edge that has no sliver, it grows from that width as it slides in, and shrinks to it as it slides out.
- A resize that also changes the gap or the item count keeps the place by the picture's index, and the strip takes its last rest if that picture is gone. A new gap moves the offset even if the large slots are the same.
- A carousel with no items shows nothing, and has one rest, at 0. It's at no picture, so a resize from it leads to 0, even if the new one loops.
