// Spoils a rule's JSON one value at a time, to try the readers on what they can't understand.
import json { Node }
import ./home
import ./rules { DeviceId, Rule }

// A template, and a shape that neither service has.
pub const junk: [Str] = [`"{{ x }}"`, `{"new": "{{ x }}"}`]

// Returns the JSON once for each value in it, with `stand_in` in that value's place.
pub fn spoiled(value: Node, stand_in: Str) -> List<Text> {
  members = value.as_object()?.list() else []
  parts = value.as_list()?.list() else members.map(member => member.value)
  var versions: List<Text> = [stand_in]
  for spoiled_at, part in parts {
    for version in spoiled(part, stand_in) {
      var texts = parts.map(each => each.json())
      texts[spoiled_at] = version
      for at, member in members { texts[at] = "\"{member.name}\": {texts[at]}" }
      versions.push(
        if members.is_empty() { "[{texts.join(", ")}]" } else { "\{{texts.join(", ")}\}" }
      )
    }
  }

  versions
}

// Whether `read` has lost something that `whole` can do, and has no gap to say so.
pub fn hides_something(read: Rule, whole: Rule) -> Bool {
  does_as_much = whole.triggers.all(trigger => read.triggers.has(trigger))
    and whole.orders.all(order => read.orders.has(order))
    and read.needs.all(need => whole.needs.has(need))
    and whole.window.overlap(read.window.complement()).is_empty()
  read.gaps.is_empty() and not does_as_much
}

// Whether `whole` watches or switches a device that `read` is taken to have nothing to do with.
pub fn hides_a_device(read: Rule, whole: Rule) -> Bool {
  gaps = read.gaps.filter(gap => gap.part is not :condition)
  handled_by(whole).any(id => {
    not handled_by(read).has(id) and gaps.all(gap => gap.devices?.has(id) == false)
  })
}

fn handled_by(rule: Rule) -> List<DeviceId> { home.watched_by(rule) + home.switched_by(rule) }
