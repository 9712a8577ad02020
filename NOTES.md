# Notes

## Open questions
- Should a check that calls itself be answered by that run's calls? I took "whether in that run or in another" to say no, so a
  power-cycling check that retries is blamed. Without `--paths` that can't be told from a correct soak that powers off in its base
  case, measures and calls itself. That's now blamed too, as the same loop already is, though rule 4 would rather it weren't.

## Rules that must always hold
1. A rule's supporting and breaking counts match the places listed for it, and no place is listed
   twice.
2. A call made through a helper on the same object counts as present, at the point where it really
   runs.
3. No exception is reported for a rule below my support and confidence thresholds.
4. I'm never told that a call is missing when it is there, where the rule wants it.
5. Dropping a rule that a stronger one implies never hides an exception.
6. If some of my code couldn't be understood, I'm told, and the run doesn't pass as clean.
7. One caller's work never counts as present for another caller.
8. A check that really leaves the fixture on is still reported, whether it's written with a cleanup, a
   returned function or a wrapper, and however many layers of helpers lie between, within the limits below
   on recursion and on eight fields.
9. Using a helper's result at once gives the same verdicts and counts as using it through a variable.
10. A call on one object never counts as present for another.
11. Running a blamed helper never takes away a check's support for a habit, unless the check then breaks
    it too, apart from the blamed helpers.
12. No function is shown as following a habit, with no word of warning, while a helper that it runs is
    blamed for it on that object.
13. With `--paths`, a place is never listed as following a habit that one of its paths breaks unforgiven.
14. Code that runs straight through gets the same findings with `--paths` as without.
15. No finding or habit that's shown names an ignored method in its rule.
16. Ignoring a method never changes the places or the counts of a habit that's still shown.
17. Reaching my fixture through an interface or a type parameter never hides a leak, within README.md's limits.
18. A faulty check is never excused by its own calls, however often or from however far up it's run.
19. One slip is counted once, however many functions run it, unless a caller supplies the missing call.

## Other rules
Objects and calls:
- Only method calls are mined, so a bare `time.Sleep` isn't a call on an object.
- Without `--paths`, a call that only some branches make counts as present.
- Habits belong to a type. `T`, `*T` and the instances of a generic `T` share them. An interface has
  its own.
- An object is judged, with all its calls, by the habits of each type that it's declared as, asserted to or called as.
  If it's known only as an interface, it also has the types that a helper asserts it to or made it as, where those fit.
  It suggests rules and closers only for a type that one of its calls sees it as, so `any` gets no habits.
- An interface that's given a value with no name, as in `var r Rig = &Fixture{}`, has that value's type too, wherever a struct's
  fields would be followed. Such an argument gives a helper its type, but its caller isn't judged for it.
- A variable, a result or a list of an interface type that may be given values of several types is judged as each, as a helper is
  that's passed them, but suggests no rules. If one of those values has another name, only its helpers are judged that way.
- Where an interface is known to hold a struct, a call of a method that the struct has from an embedded field is made on that
  field's object. If one such object provides all of the interface's methods, it's judged by the interface's habits in its
  place. Otherwise the interface keeps all its calls as well.
- In a generic helper's list or struct, each object keeps the type that the caller has for it.
- An object is a variable or a helper's result, or a field or an element of one. A variable that's
  assigned just once, from another object, is a second name for it, and so is a field of a struct
  literal. Appending to a list doesn't join two objects.
- A pointer or an interface is a new variable from where the block that declares it gives it a new object,
  unless that's made from the old one. That isn't so for a named result, after a closure has captured the
  variable or its address has been taken, or in a function with a `goto`.
- A named result that's assigned once is a second name. Converting an object to an interface gives the same object.
- In a helper's type switch on a parameter, the clause that the argument's type takes gets the caller's object.
- Giving a field `nil`, or putting its object back, doesn't count as assigning it. A helper's assignment doesn't count
  for its caller, so each `b.attach(f)` is joined. A closure's counts for the function around it, unless it's called
  where it's written. An assignment to the whole struct isn't joined.
- A field may be put back by an assignment, a setter, a deferred call, a function that a helper returned, or a saved
  copy of its struct. One that's put back in a branch stays so past it, unless the branch returns.
- A field that has no known object takes one that a branch gives it, unless the branch returns. If two branches give
  it different ones, it takes neither. Fixtures that their setup methods open are taken for one.
- After `if c { b.fx = g }`, a field that was known to have `f` keeps it, so `g` is joined only inside the branch. Nor is a
  default, as in `if b.fx == nil { b.fx = std }`, joined past its branch.
- An early return doesn't stop a helper's assignment from being joined, unless it follows a look at the struct or at a
  package's variable, and gives no error. Such an assignment is made only if needed, and so is one inside an `if` that
  takes that look, or in a closure that's handed over. It never replaces a known object, and a default that it takes
  from a field or a package's variable isn't joined.
- Where a function makes a struct by a literal, `new`, `var` or a named result, an empty field is joined from the start.
- A deferred call, a cleanup or a wrapper's work sees the fields as they are when it runs. What a helper leaves
  to run later sees the caller's later assignments, but only in fields that had no known object.
- What a getter gives counts as a named object in an assignment to a field, if the source settles that it's
  always the same one.
- A field loses its object from an assignment of another, or of its whole struct, to the end of that branch. So it does
  after a call of a helper that always assigns that field. A list is lost that way only to one that's named elsewhere.
- A pointer or an interface that's surely put in a caller's field is a new object, even if it isn't joined, unless it's
  made from the old one. All that one function puts there in that way are taken for one.
- A copy of a struct is a second name for it, unless its function goes on to assign a field in a struct of that type.
  It's then another object, whose fields start with the same objects.
- A struct literal's fields are followed through constructors, getters and helpers that hand the struct
  back, and inside other structs, to eight fields down. A constructor's returns have to agree on the field, apart
  from those that give `nil`, or an empty literal that isn't for an interface. An object that it makes and puts in several
  fields is shown by the nearest.
- A variable or a field that's assigned a helper's new result keeps it and gives it its name, even if it
  comes through other helpers or is a field of the result, as in `s.fx = settled(cold(t))`.
- A getter whose every path gives one object, or makes it and stores it there, gives that object under the
  caller's name for it. What another getter gives is shown by the variable that keeps it, or else as `fx()`.
- Calls of a getter are alike if they have the same receiver, or else the same last object, and their other
  arguments are the same constants or are written the same. Tests and contexts among those are left aside.
- The source doesn't settle a getter's result if it also assigns to something else, as an iterator does, or
  chooses among more than 32 objects.
- A result that's never used, as when its call is a whole statement or is assigned to `_`, isn't an object.
- A closure's result is shown by the name of its variable, or else as `func()`. So is that of a parameter,
  or of another function value that may be any of several helpers.
- Such a function value's result needs no variable if any helper that may reach it makes its own object.
- Each constant index is its own object. All other indexes of a list, and loops over it, share one, so `all[i]` and
  `all[j]` count for each other, while `all[0]` of a list from elsewhere doesn't get a loop's calls.
- A literal of a list or a map that's given only objects, under constant keys, is joined with them: a loop or an
  index that varies reaches them all. That isn't so if its function returns it or assigns one of its elements,
  or if those are structs and not pointers. `all[:]` is the same list, and any other slice of it isn't.
- A deferred call runs when its own function returns. A `t.Cleanup` runs when its test or subtest ends,
  after the deferred calls, whichever helper registered it. The last one registered runs first.
- A closure or a method value runs where it's called. One that's handed to a helper runs where that
  helper calls, defers or registers it, and counts for the caller that handed it over and for no other.
- The third clause of a `for` runs after its body. The body of a loop over a helper's iterator is a closure
  that's handed to the iterator. It's shown as `Check.loop`, and counts as a function in the totals.
- A function that a helper returns runs where the caller calls, defers or registers it. If the helper
  has several `return`s, each one's function runs, in source order.
- A loop that calls a variable and gives it the result, as in `s = s(f)`, is a state machine, even if a caller hands it the first
  state. Each state that it can reach runs once there, as a helper with the loop's arguments, and that meets no limit. A state
  runs before those that it leads to, unless they lead back to it. Otherwise they run in the order first reached, following
  each return, in source order, as far as it goes. Whatever else the loop gives the variable is reached after those.
- A method value or a closure is one state for each set of objects and functions that it's bound to. One that leads back to
  itself with others, as along a linked list, is read once.
- A state that's handed to code that isn't followed, or returned where nothing runs it, is read there with all that it leads to,
  once each and with no arguments.
- A local variable holds the function that it was last given. One that's given in a branch or a loop is
  added to what it held, and a closure that captures the variable sees all that it's ever given.
- If a function goes to a dependency's method, that method's call counts both before and after it.
- A wrapper that calls itself with the same objects and the same work is read once, like a loop. The
  numbers and strings that it passes may differ.
- Work that layers of wrappers would run more than 32 times from one call in the source is kept for its
  first 31 runs and its last. At most 10,000 function values and cleanups are followed from one call.
  A function that hands itself to code that isn't followed is read at most 32 deep. Cleanups in a row
  that are for different tests, or run a caller's work, are taken for one from the 32nd on.
- At most 10,000 paths are followed from one struct to the objects inside it, the nearest first, and a helper leaves
  at most that many in its caller's fields. Structs that share or hold each other would multiply them.
- I'm told when a function meets one of those limits, and the run exits with 2 (rule 6). The one exception is
  a function that does nothing but run the same helper on the same objects, which is read like a loop.
- A helper is any function or method of the codebase, at any depth. Calls aren't followed into a
  dependency, into the implementations of an interface, or through a function kept in a field or a list.
- A helper's object is followed up to eight fields below what the helper is passed. Deeper than that, or out
  of a recursive helper, it's followed only if some line spells out that path. I'm not told of this limit.
- Test files and generated files are mined. vendor, testdata, and names that start with `.` or `_`
  aren't.

Who is counted:
- A call is counted in its own function, and not again in that function's callers.
- A helper that takes an interface or a type parameter is also judged as each type that's passed to it, at any depth, and
  suggests rules and closers for that type. Its callers are judged instead for a rule that names a method that the interface
  lacks, counting any that the helper asserts it to, or one that the helper calls and that goes to another object.
- Under a type's habits, only a caller whose object has that type excuses a helper. Under an interface's own, any caller does.
- If some caller supplies what a helper lacks, the helper is excused and its callers are judged
  instead. Another helper that follows the rule by itself excuses nobody, unless the two are under
  way at once, as a wrapper and its work are, and as a helper is until its cleanups have run. Nor does it from
  inside a suite that breaks the rule.
- A call that a helper makes, itself or through its own helpers, supplies nothing to it in any run. Nor does it to a
  function whose lacking calls all come through that helper. A caller may still supply the call by a helper that they both use.
- If all that a function lacks under a "before" or "after" rule comes from running itself again, that run's calls don't answer
  its own, since a check that retries would never be blamed (rule 18). With `--paths` they do, unless a path lacks the call even so.
- A different helper that breaks the rule may supply the call. But one that breaks it only through a third, which isn't
  excused, supplies nothing to that third.
- The broken helpers of an excused helper are excused with it, apart from one whose own calls are all that was supplied.
  A suite that follows the rule as a whole lacks nothing, so its callers excuse none of its checks.
- A caller that throws away a returned function is blamed for what that would have supplied, and the
  helper is excused. A function value that every caller throws away isn't counted for their objects.
- An object that a helper makes, and hands to its work or keeps in a function that it returns, belongs
  to the helper's caller too, under the helper's name for it.
- Work that a function hands to a blamed helper is its own, and isn't set aside with that helper's calls.
  A helper that's excused stays so when calls are set aside. If one follows a habit only by a blamed helper's call,
  a check that then lacks a call before or after that helper's own is left out, though it isn't blamed.
- Of several blamed helpers, the first to run is the first to make a call on that object. If one runs
  another, it's the outer one.
- A function is counted for an object however many helpers down that's named. If that's over two levels, a call
  that comes through recursion is present, but makes no rule apply. The function's other calls still do.

Which rules are tried and shown:
- A combination has to be frequent without objects that are named over two levels down, without the calls
  that come through recursion, and without those that an object makes on itself of methods outside its API.
  Those still count as present. The API is the methods that other code calls, and of those only the exported
  ones, if there are any.
- No rule names a method of `testing.TB` on a type that has it from the testing package: a `T`, `B`, `F` or `TB`, or a
  struct or an interface that embeds one. A type's own method of the same name is mined, and so is an interface that
  spells it out.
- A rule isn't tried if one of its triggers makes the expected call itself.
- A rule is dropped if another that expects the same call implies it, directly or by a chain of other
  rules, and has all its exceptions.
- A place gets one finding for each method that it misses, however many rules expect that method.
- With `--ignore`, a place whose finding came from an ignored habit still gets one if it breaks another habit for want of
  the same call. A dropped habit comes back only to give a finding that none of the remaining ones can (rule 5). It takes no
  finding from them, and `--rules` lists it after those with the same support.

Paths, with `--paths`:
- A path is one way through a function's own `if`, `switch`, `select`, `break` and `continue`. Conditions aren't evaluated,
  so all the calls in one are made. A `switch` reads its cases until one is taken, and a `select` reads them all first.
- A loop's body runs once. A `for` with no condition is left only by a jump. A path that stays in it, or in an empty
  `select`, ends at its closing brace and runs no deferred call, and "after" rules don't judge it.
- A function with a `goto` has one path, with all its calls.
- A path ends at a `return`, the closing brace, `panic`, `os.Exit`, a `Fatal…` of the log package or its `Logger`, or a
  test's `Fatal…`, `FailNow`, `Skip`, `Skipf` or `SkipNow`. The deferred calls and cleanups that it registered then count,
  and so does a function that it returns, if nothing calls the one that it's in.
- A path may also leave from the body of a loop over a helper's iterator. All that loop's calls count on it.
- Where an `if` tests an error for `!= nil`, alone or with `&&`, the call that gave it has failed on that branch. Where its
  whole condition tests one for `== nil`, the call has failed on the other branch, even if there's no `else`. That call
  is in the header or the statement before, which for an `else if` includes those of the `if`s above it. It's present
  there, with all that it calls, but makes no rule apply and opens nothing.
- A helper or closure is judged on its own paths. For its caller all its calls count, in source order, but what it's
  forgiven isn't held against the caller. The exception is a closer that those calls lack, for an object that the caller
  has opened (rules 8 and 13).
- If a helper lacks a call only on some paths, that has to be supplied on a path that runs it, and it excuses no other helper.
- A type's closer is a method that at least `--min-support` places defer or leave to a cleanup, themselves or through
  helpers. Its opener is the method most often called last on the object before it's so registered, on a path that
  leads there. A place that has called nothing by then counts for `any call`, which wins a tie, while other ties go by name.
  Neither is a method of `testing.TB`, or one outside the API that the object calls on itself. Where a helper registers it
  before making any call, its caller counts for its own last call, unless that's the closer itself or one that an earlier
  helper deferred.
- "Along with" rules are judged without paths. A place breaks any other rule if one of its paths does, and otherwise
  supports it if one follows it.
- If another of its paths follows the rule, a path is forgiven under an "after" rule, unless it lacks a closer whose
  opener it has called. So it is under a "before" or "between" rule that ends at a closer.
- A rule that falls below my thresholds is tried again, forgiving every path of a place where some path follows it.
- A finding points at the first call to run that lacks something on an unforgiven path. A place that follows a rule is
  shown by the first of its paths that does.
