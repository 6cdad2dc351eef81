// Works out which devices may flicker when some others do.
import ./rules { DeviceId, DeviceState, Rule }

// For each device, the orders that its changes may set off, whatever the rules' conditions, hours
// and delays. A toggle counts as both orders.
pub type Followers { orders: Map<DeviceId, List<DeviceState>> }

pub fn Followers.new(home_rules: [Rule]) -> Followers {
  var orders = Map<DeviceId, Set<DeviceState>>()
  for rule in home_rules {
    for trigger in rule.triggers {
      :change(change) = trigger.cause else continue
      orders.get_or_insert(change.device, Set()).extend(orders_for(rule, trigger.id))
    }
  }

  Followers { orders: Map.of_pairs(orders.map((id, given) => (id, given.keys()))) }
}

fn orders_for(rule: Rule, trigger_id: Size) -> List<DeviceState> {
  reached = rule.orders.filter(order => order.ways.any(way => way.trigger_id == trigger_id))
  reached.flat_map(order => {
    order.command.outcomes().map(state => DeviceState { device: order.device, state })
  })
}

fn Followers.orders_after(self, id: DeviceId) -> [DeviceState] { @orders.get(id) else [] }

// Returns the `switched` devices, and all that are ordered both on and off as those and the others
// change. That's the smallest set that passes its flicker on to no other device.
pub fn Followers.flickering_with(self, switched: Set<DeviceId>) -> Set<DeviceId> {
  claim result.has_all(switched) and is_closed(self, result)
  claim every other: Set<DeviceId> {
    if other.has_all(switched) and is_closed(self, other) { other.has_all(result) }
  }

  var flickering = copy switched, pending = switched.keys(), given = Set<DeviceState>()
  while pending.pop() is some(id) {
    invariant is_under_way(self, switched, flickering, pending, given)
    invariant every done in flickering {
      pending.has(done) or every each in @orders_after(done) { given.has(each) }
    }

    for at, order in @orders_after(id) {
      invariant is_under_way(self, switched, flickering, pending, given) and flickering.has(id)
      invariant every each in @orders_after(id)[..at] { given.has(each) }
      invariant every done in flickering {
        done == id or pending.has(done) or every each in @orders_after(done) { given.has(each) }
      }

      given.add(order)
      if given.has(order.opposite()) and flickering.add(order.device) { pending.push(order.device) }
    }
  }

  flickering
}

// No device outside `changing` is ordered both on and off as they change.
pub spec fn is_closed(followers: Followers, changing: Set<DeviceId>) -> Bool {
  every order: DeviceState {
    if is_ordered(followers, changing, order)
        and is_ordered(followers, changing, order.opposite()) {
      changing.has(order.device)
    }
  }
}

spec fn is_ordered(followers: Followers, changing: Set<DeviceId>, order: DeviceState) -> Bool {
  any id in changing { followers.orders_after(id).has(order) }
}

// The orders so far all come from devices that have to flicker, and those that they switch both
// ways have been added.
spec fn is_under_way(
  followers: Followers,
  switched: Set<DeviceId>,
  flickering: Set<DeviceId>,
  pending: [DeviceId],
  given: Set<DeviceState>,
) -> Bool {
  flickering.has_all(switched)
    and (every id in pending { flickering.has(id) })
    and (every order in given { is_ordered(followers, flickering, order) })
    and (every order in given {
      if given.has(order.opposite()) { flickering.has(order.device) }
    })
    and every other: Set<DeviceId> {
      if other.has_all(switched) and is_closed(followers, other) { other.has_all(flickering) }
    }
}
