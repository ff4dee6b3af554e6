// Lemmas about which order governs a day.
part of orders

// Which order governs when a history is cut at the date of `bridge`, and continued with another.
pub proof fn spliced(before: [Order], after: [Order], bridge: Order, day: Date) {
  require governing(after, bridge.from) is some(first)
    and identical(bridge, Order { ..first, from: bridge.from })

  spec kept = before.filter(order => order.from < bridge.from)
  spec later = after.filter(order => order.from > bridge.from)
  spec found = governing(kept + [bridge] + later, day)
  spec wanted = governing(if day < bridge.from { before } else { after }, day)
  claim identical(found?.monthly, wanted?.monthly) and found?.covers == wanted?.covers

  joined(kept + [bridge], later, day)
  joined(kept, [bridge], day)
  only_earlier(before, bridge.from, day)
  only_later(after, bridge.from, day)
}

// The later order governs, and a tie goes to the one that's listed last.
proof fn joined(front: [Order], back: [Order], day: Date) {
  claim identical(
    governing(front + back, day),
    if governing(back, day) is some(b) and (governing(front, day)?.from else b.from) <= b.from {
      governing(back, day)
    } else {
      governing(front, day)
    },
  )
}

proof fn only_earlier(orders: [Order], cut: Date, day: Date) {
  claim if day < cut {
    identical(governing(orders.filter(order => order.from < cut), day), governing(orders, day))
  }
}

proof fn only_later(orders: [Order], cut: Date, day: Date) {
  spec later = governing(orders.filter(order => order.from > cut), day)
  claim if day >= cut {
    identical(governing(orders, day), later else governing(orders, cut))
  }
}
