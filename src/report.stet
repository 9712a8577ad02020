// Words the findings and the habits.
import printf
import ./closers { Closers }
import ./evidence { Site }
import ./findings { Finding }
import ./go_source { Codebase }
import ./habits { Habit }
import ./places { Place }
import ./rules { PlaceId, Rule }

pub data Report { codebase: read Codebase, places: [Place], habits: [Habit] }

pub fn Report.findings(self, found: [Finding], max_examples: Size) -> Text {
  var text = "", customs = Map<Size, Text>()
  for finding in found.sorted_by(finding => @position(finding.site)) {
    habit = @habits[finding.habit]
    text.add(
      "{@heading(finding.site)}: missing {@object_name(finding.site.place)}.{@wording(habit.rule)}{@route(finding.site)}\n"
    )
    text.add(@endings(finding.site))
    text.add(customs.get_or_insert_by(finding.habit, () => @custom(habit, max_examples)))
  }

  text
}

fn Report.endings(self, site: Site) -> Text {
  if site.endings.is_empty() { return "" }
  file = printf.replace_control_chars(@function_of(site.place).file)
  "  on some paths, ending at {site.endings.map(line => "{file}:{line}").join(", ")}\n"
}

pub fn Report.closers(self, all: Closers) -> Text {
  if all.is_empty() { return "" }

  names = @codebase.methods
  var text = ""
  for closer in all.keys().sorted_by(closer => (closer.0[..], names[closer.1][..])) {
    opener: Str = if all[closer] is some(method) { names[method] } else { "any call" }
    text.add("{closer.0}: {names[closer.1]} closes {opener}\n")
  }

  text + "\n"
}

// Lists every habit with all of its places.
pub fn Report.rules(self) -> Text {
  var text = ""
  for habit in @habits.sorted_by(habit => (habit.type_name[..], -habit.evidence.support())) {
    text.add("{habit.type_name}: {@wording(habit.rule)}: {tally(habit)}\n")
    text.add(@site_lines("breaks", @in_source_order(habit.evidence.breaking())))
    text.add(@site_lines("follows", @in_source_order(habit.evidence.supporting())))
    text.add("\n")
  }

  text
}

fn Report.custom(self, habit: Habit, max_examples: Size) -> Text {
  supporting = @in_source_order(habit.evidence.supporting())
  var text = "  habit of {habit.type_name}: {tally(habit)}\n"
  text.add(@site_lines("follows", supporting.first_items(max_examples)))
  if supporting.size > max_examples { text.add("  and {supporting.size - max_examples} more\n") }
  text + "\n"
}

pub fn Report.totals(self, found: [Finding]) -> Text {
  exceptions = found.size.with_noun("exception", "exceptions")
  functions = @codebase.functions.size.with_noun("function", "functions")
  "{exceptions} to {@habits.size.with_noun("habit", "habits")} in {functions}\n"
}

// The percentage is rounded down, so that a habit with an exception never shows as 100%.
fn tally(habit: Habit) -> Text {
  (support, breaks) = (habit.evidence.support(), habit.evidence.breaks())
  proviso = if habit.is_on_some_path { ", on some path" } else { "" }
  "{support} supporting, {breaks} breaking ({support * 100 / (support + breaks)}%){proviso}"
}

fn Report.wording(self, rule: Rule) -> Text {
  names = @codebase.methods
  when = match rule.trigger {
    :together(methods) => "along with {methods.map(method => names[method][..]).join(" and ")}"
    :before(method) => "before {names[method]}"
    :after(method) => "after {names[method]}"
    :between(first, second) => "between {names[first]} and {names[second]}"
  }

  "{names[rule.expected]} {when}"
}

fn Report.site_lines(self, label: Str, sites: [Site]) -> Text {
  sites
    .map(
      site => "  {label.pad_end(7)} {@heading(site)}: {@object_name(site.place)}{@route(site)}{@warning(site)}\n"
    )
    .join("")
}

fn Report.in_source_order(self, sites: [Site]) -> List<Site> {
  sites.sorted_by(site => (@position(site), site.place))
}

fn Report.position(self, site: Site) -> (Str, Int) {
  (@function_of(site.place).file, site.call.line)
}

fn Report.function_of(self, place: PlaceId) -> read go_source.Function {
  @codebase.functions[@places[place].function]
}

fn Report.heading(self, site: Site) -> Text {
  function = @function_of(site.place)
  "{printf.replace_control_chars(function.file)}:{site.call.line}: {function.name}"
}

fn Report.object_name(self, place: PlaceId) -> Text {
  object = @places[place].object
  nickname = @function_of(place).nicknames.first_where(
    known => known.object.variable == object.variable
      and places.leads_through(object.path, known.object.path)
  )
  name = match nickname {
    some(known) => known.name + object.path[known.object.path.size..]
    none => @codebase.variables[object.variable].name + object.path
  }

  // What a getter chose is shown by the getter's name alone.
  name.cut_last('\t').1 else name
}

fn Report.route(self, site: Site) -> Text {
  helper = site.call.helper else return ""
  " (through {@function_of(helper).name})"
}

fn Report.warning(self, site: Site) -> Text {
  helper = site.apart_from else return ""
  " (apart from {@function_of(helper).name})"
}
