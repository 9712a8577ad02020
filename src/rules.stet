// What a rule asks of the calls that one function makes on one object.

// A method's number in the codebase's list of method names.
pub type Method = Size

// A place's position in the list of all places.
pub type PlaceId = Size

pub data Call {
  method: Method,
  line: Size,

  // Which of the function's steps led to this. The calls in one part of a helper share a step.
  step: Size,
  helper: PlaceId? = none,

  // Set if the object made this call on itself, to the method that it was running.
  within: Method? = none,
  is_via_recursion: Bool = false,
}

// The calls that make a rule apply, and where they want the expected call.
pub type Trigger = together(List<Method>) | before(Method) | after(Method) | between(Method, Method)

pub data Rule { expected: Method, trigger: Trigger }

pub fn Trigger.methods(self) -> List<Method> {
  match self {
    :together(methods) => methods
    :before(method) | :after(method) => [method]
    :between(first, second) => [first, second]
  }
}

pub fn Rule.methods(self) -> List<Method> { @trigger.methods() + [@expected] }

// The rule applies to the call at `at`, and `answer` is the position of the call that satisfies it.
pub data Occasion { at: Size, answer: Size? }

spec fn applies(trigger: Trigger, calls: [Call], at: Int) -> Bool {
  0 <= at < calls.size and match trigger {
    :together(methods) => methods.has(calls[at].method) and every method in methods {
      any call in calls { call.method == method }
    }
    :before(method) | :after(method) => calls[at].method == method
    :between(first, second) => calls[at].method == second and any opened in 0..at {
      is_latest(calls, first, at, opened) and calls[opened].step != calls[at].step
    }
  }
}

// Whether `found` is the last call of `method` before `at`.
spec fn is_latest(calls: [Call], method: Method, at: Int, found: Int) -> Bool {
  0 <= found < at <= calls.size
    and calls[found].method == method
    and every i in found + 1..at { calls[i].method != method }
}

spec fn is_satisfied(rule: Rule, calls: [Call], at: Int) -> Bool {
  any answer in 0..calls.size {
    calls[answer].method == rule.expected and is_in_place(rule.trigger, calls, at, answer)
  }
}

spec fn is_in_place(trigger: Trigger, calls: [Call], at: Int, answer: Int) -> Bool {
  match trigger {
    :together(_) => true
    :before(_) => answer < at
    :after(_) => answer > at
    :between(first, _) => answer < at and every i in 0..calls.size {
      if answer <= i < at { calls[i].method != first }
    }
  }
}

pub fn Rule.occasions(self, calls: [Call]) -> List<Occasion> {
  // A call is missing just when it isn't where the rule wants it, whoever would have made it.
  claim every occasion in result {
    (occasion.answer is not none) == is_satisfied(self, calls, occasion.at)
  }

  // Every call that the rule applies to is judged, and no other.
  claim every occasion in result { applies(@trigger, calls, occasion.at) }
  claim every at in 0..calls.size {
    if applies(@trigger, calls, at) {
      any occasion in result { occasion.at == at }
    }
  }

  // The call that's shown as the answer is the expected one, where the rule wants it.
  claim every occasion in result {
    if occasion.answer is some(answer) {
      calls.get(answer)?.method == @expected and is_in_place(@trigger, calls, occasion.at, answer)
    }
  }

  next = next_calls(calls, @expected)
  @trigger.windows(calls).map(window => {
    answer = next[window.start]
    Occasion { at: window.at, answer: if answer < window.end { answer } else { none } }
  })
}

// The call at `at` wants the expected call somewhere in `start..end`.
data Window { at: Size, start: Size, end: Size }

spec fn is_exact(window: Window, trigger: Trigger, calls: [Call]) -> Bool {
  window.start <= window.end <= calls.size and every i in 0..calls.size {
    (window.start <= i < window.end) == is_in_place(trigger, calls, window.at, i)
  }
}

fn Trigger.windows(self, calls: [Call]) -> List<Window> {
  claim every window in result { is_exact(window, self, calls) }
  claim every window in result { applies(self, calls, window.at) }
  claim every at in 0..calls.size {
    if applies(self, calls, at) {
      any window in result { window.at == at }
    }
  }

  if self is :together(methods) and not methods.all(method => makes(calls, method)) { return [] }

  var windows = List<Window>(), opened_at: Size? = none
  for at, call in calls {
    invariant if self is :between(first, _) {
      match opened_at {
        some(opened) => is_latest(calls, first, at, opened)
        none => every i in 0..at { calls[i].method != first }
      }
    }

    match self {
      :together(methods) => if methods.has(call.method) {
        windows.push(Window { at, start: 0, end: calls.size })
      }
      :before(method) => if call.method == method { windows.push(Window { at, start: 0, end: at }) }
      :after(method) => if call.method == method {
        windows.push(Window { at, start: at + 1, end: calls.size })
      }
      :between(first, second) => {
        // A gap inside one part of a helper is that helper's business, since no caller can fill it.
        if call.method == second and opened_at is some(opened) and calls[opened].step != call.step {
          windows.push(Window { at, start: opened + 1, end: at })
        }

        if call.method == first { opened_at = at }
      }
    }
  }

  windows
}

fn makes(calls: [Call], method: Method) -> Bool { calls.any(call => call.method == method) }

spec fn is_next(calls: [Call], method: Method, from: Int, found: Int) -> Bool {
  from <= found <= calls.size
    and (found == calls.size or calls.get(found)?.method == method)
    and every i in 0..calls.size {
      if from <= i < found { calls[i].method != method }
    }
}

// For each position, gives the first call of `method` from there on, or `calls.size` if there's
// none.
fn next_calls(calls: [Call], method: Method) -> List<Size> {
  claim result.size == calls.size + 1
  claim every from, found in result { is_next(calls, method, from, found) }

  var next = List<Size>.filled(calls.size + 1, calls.size)
  for at in reverse 0..calls.size {
    next[at] = if calls[at].method == method { at } else { next[at + 1] }
  }

  next
}
