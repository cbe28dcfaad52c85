# Reviews

## 2027-01-07, at 34b6e3e
No wrong answer, lost value or panic was found. There's one bug, which is about cost.

### Bug
1. **A refusal costs far more than `max_items` allows, if defaults name the rest parameter.**
   - *Input.* With `max_items: 1000`, the host declares `h(...items, p0 = items, …, p99 = items)`.
     `main(x)` gives `h(...x)`, and is run on a list of a million ints.
   - *The right answer.* A quick `too_many_items` fault. README.md says that a refusal takes no more
     time or memory than a copy of `max_items` items would, and that such a call costs the same as
     with a constant default. With `= nil` as each default, the whole program takes 0.05 s and 87 MB.
     It takes the same if `main` passes `x` for all 100 itself.
   - *What it did.* It gave the right fault, but took 1.3 s and 1,516 MB. That grows with the list's
     size times the number of such defaults, so it takes many to hurt: with 3 it's 126 MB.

### For the owner to decide
- **Should `max_items` count the bytes of names?** README.md says that it doesn't, but also that a
  refusal takes "some hundreds of MB". Give a script a record of one field, and have it do
  `x = [x, x]` and return that. With a 1,000-byte name and 30 passes, the refusal took 3.7 GB. With a
  10,000-byte name and 18 passes, it's far under the limit, and the host's copy took 2.5 GB. This
  matters if the names come from outside, as JSON keys do.
- **Should a machine ever forget names?** It keeps them all, as README.md says. A million runs that
  each spread a record with one new name, such as `user123`, left a million plans and 527 MB. With
  the same name each time it took 13 MB. A host can only get that back by making a new machine.
- **Should a wrapper be able to pass on its own parameters' names?** With README.md's
  `traced(f, ...args, **names)`, `traced(apply, f: 1)` fails with `argument 'f' is given more than
  once`, though `apply(f: 1)` works. That follows the rules, but README.md said that it passes on any
  call. No parameter can be declared as positional only.

### What was tried
- 200,000 random programs from a new generator, each run five times on one machine and compared with
  tests/model.tests, on results, faults and all that the host saw. They mixed up to 260 parameters,
  every kind of default, rests, spreads, wrappers, up to 5 results, frames on both sides of 240
  registers, collections in mid-call, a small `max_stack`, and the host's own calls. A repeated run
  made no new plan.
- 2 million random sums and conditions, each on 20 inputs, around 2^30, 2^31, 2^62 and 2^63.
- A host function that fails or gives bad results, and then another run. Empty and non-ASCII names.
- A default nested a million deep in a program that's then copied, a chain of 5 million records, one
  site with 100,000 targets, a list spread at 20,000 sizes, and 4,990 nested branches.
- 40,000 named arguments, which took the 4 s that README.md gives.

## 2027-01-07, at a0d7e68
A second look at the same code, so the findings above still stand. No wrong result, lost value or
panic was found. There's a bug about memory, and a small one about which flaw is reported.

### Bugs
1. **A recursive script keeps every list that it has finished with, until its calls return.**
   - *Input.* The host's `fetch()` gives a list of 100,000 ints. With the default options, run
     `total(4000)`, where `total(n)` gives 0 if `n` is 0, and otherwise
     `size(fetch()) + total(n - 1)`.
   - *The right answer.* 400,000,000, in the memory of a few lists. No variable ever holds one, and
     NOTES.md's rule 9 says that a machine's memory doesn't grow with the number of lists that it
     has been given and no longer holds. The same sum takes 13 MB as a loop, and also as a recursion
     if `size(fetch())` is moved into a function of its own.
   - *What it did.* It gave the right sum, but took 3,135 MB, and 791 MB for `total(1000)`. That's
     one list for each level. It's the same with `count = size(fetch())` as a statement before the
     call, and with `page = fetch()`, `count = size(page)` and then `page = nil`. With 1,000 records
     of two fields in each list, `total(10000)` took 632 MB.
2. **A constant record that has a name twice can be refused for a flaw in a field instead.**
   - *Input.* `main` gives `literal(:record([("a", :function("nope")), ("a", :int(1))]))`, and there
     is no function `nope`.
   - *The right answer.* `in main: 'a' is declared twice`. NOTES.md says that this comes before any
     flaw in the record's fields, and it does if the same record is written with `record(…)`.
   - *What it did.* `in main: there's no function named 'nope'`. The program is refused either way.

### For the owner to decide
- **Should a machine give memory back?** After one run on a list of 20 million ints, and then 2
  million runs on a list of 100, the program still had 155 MB. Rule 9 allows that, since it doesn't
  grow, but a long-lived machine stays as large as its largest run. README.md doesn't say so.

### What was tried
- 1.5 million random programs with flaws mixed in, and with a few names shared by variables,
  parameters, fields and results. A separate checker agreed on which ones build (three in four), and
  on the function at fault in the rest. Each machine was run 12 times, mostly into faults, while
  being copied and swapped with its copies. It agreed with tests/model.tests on results, faults and
  all that the host saw, leaving out 69 runs that overflowed the stack.
- 100,000 and then 400,000 functions, host functions, variables, blocks, constants, shapes, results,
  spreads in one call, rows from the host, and levels of a recursion that allocates. Time grew about
  in proportion, and none took 2 s. Nor did many small runs after a stack overflow.
- Ten kinds of expression nested 9,997 deep with a stack of 8 MiB, in plain and `--dev` builds. Five
  of those kinds, 9,990 deep, in a task and in an HTTP server's handler.
- `stet add` into a new project with README.md's first example, the demo, and both benchmarks, whose
  times match README.md's.
