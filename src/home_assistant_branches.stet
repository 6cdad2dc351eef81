// Follows an automation's steps through their branches and scripts.
part of home_assistant_rules

fn read_steps(edit draft: Draft, steps: Node, snapshot: Snapshot) {
  var fork = draft.flow.fork()
  for step in enabled(steps) {
    if not draft.flow.reaches_next() { break }
    if may_be_disabled(step) { draft.skip(:definition, "enabled") }

    if step.at("condition").has_value() or joins.any(join => step.at(join).has_value()) {
      fork.leave_early(test(edit draft, [step], snapshot))
    } else if not read_step(edit draft, step, snapshot) {
      // After a wait, there's no knowing when or whether the rest is carried out.
      draft.skip(:action, "{action_name(step)}, and all that follows it")
      draft.flow.lose_track()
    }
  }

  draft.flow.join(fork)
}

// A branch's conditions, and the steps that it takes if they all hold.
data Choice { conditions: Node, steps: Node }

// Returns false for a step that can't be followed.
fn read_step(edit draft: Draft, step: Node, snapshot: Snapshot) -> Bool {
  if step.at("if").has_value() {
    choice = Choice { conditions: step.at("if"), steps: step.at("then") }
    return read_branch(edit draft, [choice], step.at("else"), snapshot)
  }

  if step.at("choose").has_value() {
    choices = enabled(step.at("choose")).map(option => {
      if may_be_disabled(option) { draft.skip(:definition, "enabled") }
      Choice { conditions: option.at("conditions"), steps: option.at("sequence") }
    })

    return read_branch(edit draft, choices, step.at("default"), snapshot)
  }

  if step.at("sequence").has_value() {
    read_steps(edit draft, step.at("sequence"), snapshot)
  } else if step.get("stop") is not none {
    draft.flow.stop()
  } else {
    return read_action(edit draft, step, snapshot)
  }

  true
}

fn read_branch(edit draft: Draft, choices: [Choice], otherwise: Node, snapshot: Snapshot) -> Bool {
  if not choices.all(each => each.conditions.has_value() and each.steps.has_value()) {
    return false
  }

  var fork = draft.flow.fork()
  for choice in choices {
    if draft.flow.ways.is_empty() { break }
    others = test(edit draft, enabled(choice.conditions), snapshot)
    read_steps(edit draft, choice.steps, snapshot)
    draft.flow.turn_to(others, edit fork)
  }

  read_steps(edit draft, otherwise, snapshot)
  draft.flow.join(fork)
  true
}

// ## Scripts

// Whether a service's or an entity's name is that of one script.
fn is_script(id: Str) -> Bool {
  id.strip_prefix("script.") is some(name)
    and name is not "" | "reload"
    and name.bytes.all(byte => byte is 'a'..='z' | '0'..='9' | '_')
}

// Returns false if the script can't be read.
fn read_script(edit draft: Draft, id: Str, snapshot: Snapshot, is_waited_for: Bool) -> Bool {
  if draft.skip_if_recursive(id) { return false }

  script = snapshot.scripts.get(id)
  name = script?.name[..] else id
  caller = draft.enter(id, name, is_waited_for)
  config = script?.config?.root()
  is_read = config is some(root) and read_sequence(edit draft, root, snapshot)
  draft.leave(caller)
  if not is_read { draft.skip(:script, name) }
  is_read
}

fn read_sequence(edit draft: Draft, script: Node, snapshot: Snapshot) -> Bool {
  if script.at("use_blueprint").has_value() or not script.at("sequence").has_value() {
    return false
  }

  read_steps(edit draft, script.at("sequence"), snapshot)
  read_mode(edit draft, script)
  true
}

// ## A branch's conditions

// Only the runs that meet all the conditions go on, and this returns the rest.
fn test(edit draft: Draft, conditions: [Node], snapshot: Snapshot) -> List<Way> {
  if conditions.any(each => may_be_disabled(each)) { draft.skip(:definition, "enabled") }
  parts = conjuncts(conditions).map(condition => {
    if asks_which_trigger(draft, condition) { draft.asks_which_trigger = true }
    for gap in read_alone(draft, condition, snapshot).gaps { draft.skip_in_branch(gap) }
    hours: Hours = if not hides_a_time(draft, condition, snapshot) {
      :exact
    } else if joins.has(kind_of(condition)) {
      :unread
    } else {
      :partly_read
    }

    logic_of(draft, condition, hours, snapshot)
  })

  draft.test(:all(parts))
}

// Takes each `and` apart.
fn conjuncts(conditions: [Node]) -> List<Node> {
  var found = List<Node>(), pending = conditions.reversed()
  while pending.pop() is some(next) {
    if kind_of(next) == "and" { pending += parts_of(next).reversed() } else { found.push(next) }
  }

  found
}

// Returns a rule that has just this condition.
fn read_alone(draft: Draft, condition: Node, snapshot: Snapshot) -> Rule {
  var alone = draft.blank()
  read_condition(edit alone, condition, snapshot)
  alone.finish()
}

// How much can be known of the times in a condition.
type Hours = exact | partly_read | unread

fn logic_of(draft: Draft, condition: Node, hours: Hours, snapshot: Snapshot) -> Condition {
  if trigger_ids(draft, condition) is some(ids) { return draft.fired(ids) }
  kind = kind_of(condition)
  if joins.has(kind) {
    parts = parts_of(condition).map(part => logic_of(draft, part, hours, snapshot))
    return match kind {
      "and" => :all(parts)
      "not" => :none_of(parts)
      else => :none_of([:none_of(parts)])
    }
  }

  alone = read_alone(draft, condition, snapshot)
  var tests = alone.needs.map(need => Test { question: :state(need, 0) })
  if not alone.gaps.is_empty() or (kind == "time" and hours is :unread) {
    words = words_for(condition)
    if not draft.granted.has(words) {
      tests.push(Test { question: :unread(words, true), sun: sun_in(condition) })
    }
  }

  for edit each in tests { each.has_unread_times = hours is not :exact }
  if kind == "time" and hours is not :unread { tests.push(Test { question: :hours(alone.window) }) }
  :all(tests.map(each => Condition.test(each)))
}

// Only a `sun` condition, and whether `sun.sun` is below the horizon, are compared between rules.
fn sun_in(condition: Node) -> Sun? {
  kind = kind_of(condition)
  if kind == "sun" {
    return Sun { question: words_for(condition), if_passed: true, if_failed: false }
  }

  ids = entity_ids(condition.at("entity_id"))
  if kind != "state" or not ids.has("sun.sun") or condition.at("attribute").has_value() {
    return none
  }

  is_below = match texts(condition.at("state")) {
    ["below_horizon"] => true
    ["above_horizon"] => false
    else => return none
  }

  // Another entity may decide it, and so may how long the state has lasted.
  takes_any = condition.at("match").as_text() == "any"
  is_needed = ids.size == 1 or not takes_any
  is_enough = (ids.size == 1 or takes_any) and not condition.at("for").has_value()
  Sun {
    question: "sun.sun is below_horizon",
    if_passed: if is_needed { is_below } else { none },
    if_failed: if is_enough { not is_below } else { none },
  }
}

// Says what a condition asks, in the same words wherever it's repeated.
fn words_for(condition: Node) -> Text {
  kind = kind_of(condition)
  if kind.has('{') { return kind }
  if kind == "template"
      and (condition.at("value_template").as_text() else condition.as_text()) is some(template) {
    return template
  }

  settings = (condition.as_object()?.list() else [])
    .filter(member => member.name is not "condition" | "alias" | "enabled")
    .map(member => "{member.name} {texts(member.value).join(" ")}")
  ([copy kind] + settings.sorted()).join(", ")
}
