# Notes

## Open questions about the spec
None.

## Rules that must always hold
1. No write or discard takes longer in simulated time than the delay that I was promised. The time that it returns is all the work that it did, even once the chip's clock has stopped.
2. Each page reads as my last successful write or discard of it, or as a later one that was cut short, and a discarded page reads as never written. No cleaning, cut, reopening or call on another page loses a page, makes one up or brings an older value back. Once a reopening has succeeded, later cuts don't change what it found.
3. Once my capacity is accepted, no write or discard runs out of room, in any mix or order.
4. A plan or a new layer is refused for spare room only if its capacity leaves too little, and then I'm told the largest one that works. If my deadline is too short for any capacity, I'm told the shortest one that can be met. A deadline only decides whether a plan is accepted, and never changes it.
5. Choosing a block for a write or discard to clean takes the same time however large my chip is.
6. The chip's own rules are kept: a block's pages are programmed in order, and only once between erases. Nothing in a spoiled block is read or programmed until it's erased in full. No program or erase is free.
7. A read takes one chip read, and does no cleaning. While the power is on, reading or discarding a page that holds nothing succeeds, takes no time and changes nothing.
8. A refused read, write or discard changes nothing, and says what was wrong with it. A bad page is named first, then a bad size, and then a lack of power.
9. No chip operation begins at or after a cut. A call that finishes all its work succeeds. One that's cut short fails, as does every later read, write or discard on that layer.
10. Only the chip survives a cut, with its clock. A reopening learns about it only by reading, at one chip read for each look at a page. It never takes longer in simulated time than one read for each page of the chip, plus the guaranteed delay.
11. A reopened layer has the plan that a new one would have, and keeps all of these rules from its first write, even at the largest capacity.
12. A reopening is refused only for the reasons that README.md gives, and in that order. A refusal programs and erases nothing, and after a refusal or a cut I can try again with the same chip. With no cut, if I try again with the capacity or deadline that each refusal names, and keep the other as it was, the chip reopens with all its pages after four refusals at most.
13. A program that adds the package as README.md says, and uses its calls as shown there, can be released, with no other step and no proof of its own.

## Other rules
- The chip does one thing at a time, and an erase can't be suspended.
- A copy costs one read and one program.
- Wear isn't spread, so a block whose pages all stay live is never cleaned.
- A cut after a negative time is a cut now. Asking for a cut once the power is off doesn't bring it back.
- A reopening finds out by reading that the chip has another capacity. So that refusal takes time on the chip's clock, and a cut that comes before it's found is reported as lost power.
- A refused reopening drops the cut that it was given.
