// The terms that claims use about a subscriber. None of this runs.
part of subscriber

pub spec fn Subscriber.area(self, name: Name) -> Area? { (try @watches.get(name)).area }

pub spec fn Subscriber.has_area(self, name: Name) -> Bool { @watches.has(name) }

pub spec fn Subscriber.has_inside(self, name: Name, vehicle: Name) -> Bool {
  is_inside(@watches, name, vehicle)
}

spec fn is_inside(watches: Watches, name: Name, vehicle: Name) -> Bool {
  watches.get(name) is some(watch) and watch.inside.has(vehicle)
}

// Whether the subscriber has a vehicle on the right side of each area, given its latest position.
pub spec fn Subscriber.knows(self, vehicle: Name, latest: Position?) -> Bool {
  opaque
  every name: Name {
    is_right_side(@area(name), latest, @has_inside(name, vehicle))
  }
}

spec fn is_right_side(area: Area?, latest: Position?, counts_inside: Bool) -> Bool {
  if area is some(it) and latest is some(position) {
    it.allows(position.point, counts_inside)
  } else {
    not counts_inside
  }
}

pub spec fn Subscriber.knows_all(self, vehicles: Table<Name, Position>) -> Bool {
  every vehicle: Name { @knows(vehicle, vehicles.get(vehicle)) }
}

pub spec fn Subscriber.knows_the_same(self, earlier: Subscriber) -> Bool {
  every vehicle: Name {
    every latest: Position? { @knows(vehicle, latest) == earlier.knows(vehicle, latest) }
  }
}

// Whether the notices are about just this vehicle, and put it on the right side of each area.
pub spec fn Subscriber.would_know(
  self,
  notices: [Notice],
  vehicle: Name,
  latest: Position?,
) -> Bool {
  (every notice in notices { notice.vehicle == vehicle }) and every name: Name {
    is_right_side(
      @area(name),
      latest,
      @has_inside(name, vehicle) != changes_side(notices, name, vehicle),
    )
  }
}

// Whether the notices are all about the subscriber's own areas, and alternate with what it has
// heard.
pub spec fn Subscriber.may_hear(self, notices: [Notice]) -> Bool {
  every index, notice in notices {
    @has_area(notice.area)
      and (notice.direction is :leave)
        == (@has_inside(notice.area, notice.vehicle) != follows_odd(notices, index))
  }
}

pub spec fn Subscriber.keeps_areas(self, earlier: Subscriber) -> Bool {
  @is_cut_off() or every name: Name { identical(@area(name), earlier.area(name)) }
}

pub spec fn Subscriber.keeps_other_areas(self, earlier: Subscriber, name: Name) -> Bool {
  @is_cut_off() or every other: Name {
    other == name or identical(@area(other), earlier.area(other))
  }
}

pub spec fn Subscriber.told_since(self, earlier: Subscriber) -> [Notice] {
  @outbox.history[min(earlier.outbox.history.size, @outbox.history.size)..]
}

// Whether the notice is true of an area's new shape. An ENTER is for a vehicle that's in it, and a
// LEAVE for one that's beyond its margin.
pub spec fn is_redrawn(
  notice: Notice,
  name: Name,
  area: Area,
  vehicles: Table<Name, Position>,
) -> Bool {
  notice.area == name
    and notice.cause is :redrawn
    and vehicles.get(notice.vehicle) == notice.at
    and match notice.direction {
      :enter => area.has(place_of(notice.at.point))
      :leave => not area.has_within_margin(place_of(notice.at.point))
    }
}

// Whether it was told just these notices, or else was cut off for going over its quota.
pub spec fn Subscriber.has_heard(self, earlier: Subscriber, notices: [Notice]) -> Bool {
  earlier.outbox.history.is_prefix_of(@outbox.history)
    and if @is_cut_off() {
      earlier.is_overwhelmed_by(notices)
    } else {
      not earlier.is_cut_off()
        and @credentials == earlier.credentials
        and @keeps_areas(earlier)
        and @outbox.history == earlier.outbox.history + notices
    }
}

// Whether there are grounds to cut it off, if it's given these notices.
pub spec fn Subscriber.is_overwhelmed_by(self, notices: [Notice]) -> Bool {
  @is_cut_off()
    or (not notices.is_empty() and @outbox.behind() > @quota.backlog)
    or @visits + visits_added(notices) > @quota.visits
}

spec fn visits_added(notices: [Notice]) -> Int {
  notices.count(notice => notice.direction is :enter)
    - notices.count(notice => notice.direction is :leave)
}

// Whether the output is just what was taken from the outbox, followed by a BYE if it's the last.
pub spec fn Subscriber.has_sent(self, earlier: Subscriber, output: Output) -> Bool {
  sent = earlier.outbox.taken + output.text
  if output.is_last {
    sent == @outbox.taken + "BYE full\n"
      or (sent == @outbox.taken + "BYE slow\n" and @outbox.taken == @outbox.text())
      or (sent == @outbox.taken + "BYE closed\n" and @outbox.taken == @outbox.text())
      or (sent == @outbox.taken + "BYE replaced\n" and @outbox.taken == @outbox.text())
  } else {
    sent == @outbox.taken
  }
}

pub spec fn Subscriber.has_gone_away(self, earlier: Subscriber, now: MonotonicTime) -> Bool {
  identical(self, Subscriber { ..earlier, away_since: now })
}

// Whether it's the same subscription, and will next be sent the notice after the one with this
// number.
pub spec fn Subscriber.has_resumed(self, earlier: Subscriber, number: Int) -> Bool {
  identical(self, Subscriber { ..earlier, outbox: @outbox, away_since: none })
    and @outbox.history == earlier.outbox.history
    and @outbox.made == earlier.outbox.made
    and @outbox.acknowledged == number
    and @outbox.taken == earlier.outbox.text_up_to(number)
    and @outbox.due == 0
}
