// Decides which habits name a method that the user doesn't want to hear about.
import ./go_source { Codebase }
import ./habits { Habit }
import ./rules { Method, Rule }

// "Log" is that method on every type, and "acme.io/line/rig.Fixture.Log" is it on one.
pub type Name = Text
  where not (it.is_empty() or it.starts_with(".") or it.ends_with(".")),
    "can't be empty, or begin or end with a dot"

spec fn is_in_wording(method: Method, rule: Rule) -> Bool {
  method == rule.expected or match rule.trigger {
    :together(all) => all.has(method)
    :before(other) | :after(other) => method == other
    :between(first, second) => method == first or method == second
  }
}

pub spec fn is_named_in(habit: Habit, ignored: [Name], codebase: Codebase) -> Bool {
  any method, spelling in codebase.methods {
    is_in_wording(method, habit.rule) and any name in ignored {
      name == spelling or name.bytes == habit.type_name.bytes + ['.'] + spelling.bytes
    }
  }
}

pub fn hides(habit: Habit, ignored: [Name], codebase: Codebase) -> Bool {
  claim result == is_named_in(habit, ignored, codebase)

  habit.rule.methods().any(method => {
    spelling = codebase.methods[method]
    ignored.any(name => name == spelling or name == "{habit.type_name}.{spelling}")
  })
}
