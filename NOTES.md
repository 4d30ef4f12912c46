# Notes

## Open questions about the spec
- **Should pages be found again after a power cut?** The spec doesn't mention one, so the page map lives in memory, and a layer always starts on a blank chip. The alternative is to store a page's number and age beside it, and scan the chip at the start.
- **How much spare room is "too little"?** Taken as: too little for cleaning to keep up at all, which is less than one block. On such a full chip one write may clean a whole block, so a caller may also name a deadline, and then it's too little for cleaning to keep up within that deadline. The alternative is a default deadline of one program and one erase, which would limit README.md's chip to 89% full.
- **Should wear be spread?** The spec doesn't mention wear or bad blocks, so neither is simulated, and a block whose pages all stay live is never cleaned. At the demo chip's largest capacity with no deadline, 100,000 writes to one page erase two blocks 50,000 times each, and no others. Spreading them would take extra copies, and so more spare room or a longer delay.
- **Should finding the pages to copy take constant time too?** The spec asks that only of choosing a block, so a write may look through one block's entries in memory. That takes no simulated time. The alternative is a linked list of each block's live pages, at 8 more bytes a page.

## Rules that must always hold
1. No write takes longer in simulated time than the delay that I was promised.
2. I read back what I last wrote. Overwriting a page midway through cleaning never revives its old value, and cleaning never loses a page.
3. Once my capacity is accepted, no write runs out of room, whatever order I write in.
4. A capacity is refused only if it leaves too little spare room, and then I'm told the largest one that works. If my deadline is too short for any capacity, I'm told the shortest one that can be met.
5. Choosing a block to clean takes the same time however large my chip is.
6. The chip's own rules are kept: a block's pages are programmed in order, and only once between erases. No program or erase is free.
7. A read does no cleaning. It takes one chip read, or no time if the page was never written.
8. The time that a write returns is all the work that it did, so it's at least one program. That holds even once the chip's clock has stopped (README.md).
9. A refused read or write changes nothing, and says what was wrong with it.
10. A deadline never changes the plan. It only decides whether the capacity is accepted.

## Other rules
- The chip does one thing at a time, and an erase can't be suspended. So no delay is shorter than one program and one erase.
- A copy costs one read and one program.
