# Notes

## Open questions about the spec
None.

## Rules that must always hold
1. No write or discard takes longer in simulated time than the delay that I was promised.
2. I read back what I last wrote, unless I've discarded it since. Overwriting or discarding a page midway through cleaning never revives its old value, and cleaning never loses a page.
3. Once my capacity is accepted, no write or discard runs out of room, in any mix or order.
4. A plan or a new layer is refused for spare room only if its capacity leaves too little, and then I'm told the largest one that works. If my deadline is too short for any capacity, I'm told the shortest one that can be met.
5. Choosing a block for a write or discard to clean takes the same time however large my chip is.
6. The chip's own rules are kept: a block's pages are programmed in order, and only once between erases. Nothing in a spoiled block is read or programmed until it's erased in full. No program or erase is free.
7. A read does no cleaning. It takes one chip read, or no time if the page holds nothing.
8. The time that a write or discard returns is all the work that it did, so a write's is at least one program. That holds even once the chip's clock has stopped (README.md).
9. A refused read, write or discard changes nothing, and says what was wrong with it. A bad page or size is named before a lack of power.
10. A deadline never changes the plan. It only decides whether the capacity is accepted.
11. After any cuts and reopenings, each page reads as its last successful write or discard, or as a later one that was cut short. No page is lost or made up, and no older value comes back. Once a reopening has succeeded, later cuts don't change which.
12. A reopened layer has the plan that a new one would have, and keeps all of these rules from its first write, even at the largest capacity.
13. No reopening takes longer in simulated time than its stated bound, which is one read for each page of the chip, plus the guaranteed delay.
14. No chip operation begins at or after a cut. A call that finishes all its work succeeds. One that's cut short fails, as does every later read, write or discard on that layer.
15. Only the chip survives a cut, with its clock. Reopening learns about it only by reading, at one chip read for each look at a page.
16. A reopening whose capacity leaves less than one block spare is refused as a new layer would be. Otherwise, if my deadline is shorter than that capacity's delay, it's refused for the deadline, and I'm told that delay. Those refusals take no time, change nothing and come before any cut. Only then is it refused if the chip was written under another capacity. A refusal programs and erases nothing. After a refusal or a cut, I can try again with the same chip.
17. Once I've discarded a page, it reads as never written until I write it again, even after a cut. Discarding it changes no other page.
18. While the power is on, discarding a page that holds nothing succeeds, takes no time and changes nothing.
19. A program that adds the package as README.md says, and uses its calls as shown there, can be released, with no other step and no proof of its own.
20. With no cut, if I answer each refused reopening by trying again with the capacity or deadline that it names, and keep the other as it was, the chip reopens with all its pages after four refusals at most.

## Other rules
- "Too little spare room" means too little for cleaning to keep up at all, which is less than one block, or, for a plan or a new layer, to keep up within the caller's deadline. There's no default deadline.
- Wear isn't spread, so a block whose pages all stay live is never cleaned.
- The chip does one thing at a time, and an erase can't be suspended. So no delay is shorter than one program and one erase.
- A copy costs one read and one program.
- A cut after a negative time is a cut now. Asking for a cut once the power is off doesn't bring it back.
- Another capacity is found out by reading. So that refusal takes time on the chip's clock, and a cut that comes before it's found is reported as lost power.
- If a reopening finishes before its cut, the new layer has that cut waiting. A refused reopening drops it.
- A chip that has been written keeps its capacity, even once every page is discarded.
