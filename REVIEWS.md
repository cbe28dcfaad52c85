# Reviews

## 2027-01-07, at 34b6e3e
No wrong answer, lost value or panic was found. There's one bug, which is about cost.

### Bug
1. **A refusal costs far more than `max_items` allows, if defaults name the rest parameter.**
   - *Input.* With `max_items: 1000`, the host declares `h(...items, p0 = items, …, p99 = items)`.
     `main(x)` gives `h(...x)`, and is run on a list of a million ints.
   - *The right answer.* A quick `too_many_items` fault. README.md says that a refusal takes no more
     time or memory than a copy of `max_items` items would, and that such a call costs the same as
     with a constant default. With `= nil` as each default, the whole program takes 0.05 s and 87 MB.
     It takes the same if `main` passes `x` for all 100 itself.
   - *What it did.* It gave the right fault, but took 1.3 s and 1,516 MB. That grows with the list's
     size times the number of such defaults, so it takes many to hurt: with 3 it's 126 MB.

### For the owner to decide
- **Should `max_items` count the bytes of names?** README.md says that it doesn't, but also that a
  refusal takes "some hundreds of MB". Give a script a record of one field, and have it do
  `x = [x, x]` and return that. With a 1,000-byte name and 30 passes, the refusal took 3.7 GB. With a
  10,000-byte name and 18 passes, it's far under the limit, and the host's copy took 2.5 GB. This
  matters if the names come from outside, as JSON keys do.
- **Should a machine ever forget names?** It keeps them all, as README.md says. A million runs that
  each spread a record with one new name, such as `user123`, left a million plans and 527 MB. With
  the same name each time it took 13 MB. A host can only get that back by making a new machine.
- **Should a wrapper be able to pass on its own parameters' names?** With README.md's
  `traced(f, ...args, **names)`, `traced(apply, f: 1)` fails with `argument 'f' is given more than
  once`, though `apply(f: 1)` works. That follows the rules, but README.md said that it passes on any
  call. No parameter can be declared as positional only.

### What was tried
- 200,000 random programs from a new generator, each run five times on one machine and compared with
  tests/model.tests, on results, faults and all that the host saw. They mixed up to 260 parameters,
  every kind of default, rests, spreads, wrappers, up to 5 results, frames on both sides of 240
  registers, collections in mid-call, a small `max_stack`, and the host's own calls. A repeated run
  made no new plan.
- 2 million random sums and conditions, each on 20 inputs, around 2^30, 2^31, 2^62 and 2^63.
- A host function that fails or gives bad results, and then another run. Empty and non-ASCII names.
- A default nested a million deep in a program that's then copied, a chain of 5 million records, one
  site with 100,000 targets, a list spread at 20,000 sizes, and 4,990 nested branches.
- 40,000 named arguments, which took the 4 s that README.md gives.
