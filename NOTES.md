# Notes

## Open questions about the spec
- **Is a page real memory, or only a number?** Here it's real: a block of bytes that the broker
  lends and takes back. A job's other memory isn't counted.
- **What does a size between two rows of a cost table cost?** The broker doesn't guess. It only
  aims for sizes that the table lists.
- **What does a job wait for when it "waits for more memory"?** Here, a larger minimum. Spare pages
  are never waited for: they arrive at safe points.
- **What if recalls can't end a wait,** because every running job wants a larger minimum and none
  fits beside the others' minimums? The one that joined last is refused, and keeps its old minimum.

## Rules that must always hold
1. The pages that jobs hold never add up to more than the budget.
2. A page that's recalled stays mine until I return it. Nobody else gets it before then.
3. Once my job is running, it never has less than its minimum, and is never asked to.
4. Growing jobs can't deadlock each other. While I wait for more memory I still get recalls, and
   there's always some job that can go on.
5. Spare pages go where they save the most disk work per page. I'm only asked to shrink to make room
   for someone's minimum, or because that lowers the total that's expected to spill.
6. However my job ends, its pages go back to the others.
