# Notes

## Rules that must always hold
1. Every parameter gets exactly one value: the argument that I gave for it, or else its default.
   Every argument, written or spread, ends up in exactly one parameter, one item of a rest parameter
   or one field of a named rest, or else the function doesn't start.
2. If I leave out an argument whose default is an earlier parameter, the function gets the same
   parameters as if I'd passed the earlier parameter's value for it myself.
3. If an argument is missing, repeated or unknown, I'm told its name, and the function doesn't start.
4. My arguments are evaluated once each, in the order that I wrote them.
5. A saved plan is reused only when the target and the argument layout both match, so never for a
   record with other names, or the same names in another order. A binding is worked out only once
   for each target and layout at a call site.
6. Shuffling never overwrites a value that's still needed, whether it's an argument, a result or one
   of the caller's variables.
7. If a wrapper takes only a rest and a named rest, and spreads both into a call, that function gets
   the same parameters as if I'd called it directly. Both calls fit, or neither does.
8. No record holds a name twice.
9. A call that has a plan doesn't allocate, unless the stack has to grow or it calls the host. Nor
   does a function that only spreads its named rest, reads or asks for its fields, or takes its size.
10. With the 8 MiB of stack that README.md asks for, however deeply my program nests, I get a machine
    or a `BuildError`, and never a crash.
11. I'm never handed more than `max_items` items at once, counted as README.md says, nor a value
    that's been cut short. That bounds the memory of a copy, and of a refusal, however long the
    names are and whatever the defaults.
12. However deep my script's calls go, a machine's memory doesn't grow with the number of lists and
    records that are no longer held, as README.md defines that, and nothing that's held is ever lost.

## Other rules
- Positional arguments and spread items fill parameters from the left, wherever the named ones are
  written. One spread can fill both the remaining parameters and a rest parameter.
- A layout is the site's names, its count of positional arguments after spreading, and each spread
  record's names in order. So spreading a list of a new size saves another plan, and
  `f(**{a: 1}, **{b: 2})` and `f(**{a: 1, b: 2}, **{})` are two layouts.
- A result that the caller picks and the function doesn't have is a fault, unless its receiver has a
  default. A receiver's default is always a constant.
- Parameters after a rest parameter can only be given by name, and the rest parameter itself can't be.
  An argument with its name, or the named rest's, is collected if the function has a named rest.
- Flaws in the parameters are reported in declared order, except that a parameter that's declared
  twice comes after the others.
- Nesting too deeply is reported in place of any other flaw in that function's statements. A flaw in
  its parameters or result names, or in an earlier function, still comes first.
- A record that has a name twice is refused before any flaw in its fields is reported, whether a
  script makes it, it's a constant or a default, or it comes from the host.
- The callee is evaluated first. A call is checked when it's made, after all of its arguments have
  been evaluated, so a bad call that's never reached isn't an error.
- Only a call's first problem is reported. The order is: a callee that isn't a function, a spread of
  the wrong kind in written order, too many positional arguments, an unknown or repeated name in
  written order, a missing argument in declared order, and then a missing result.
- A script's call with more positional arguments than `max_stack` is a stack overflow, and isn't
  bound. The host's own call is always bound first.
- A call whose arguments or results don't fit saves no plan, but one that only lacks room on the
  stack does. A saved plan is never dropped.
- The size of something that's neither a list nor a record is `expected list, but found …`.
- Overflow and division by zero are faults, even in a part of an expression whose whole would fit.
- An int below -2^62, or from 2^62 up, is kept in the heap like a list, so computing one may allocate.
