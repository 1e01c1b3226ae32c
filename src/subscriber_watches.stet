// A subscriber's areas, and the vehicles that are in each.
part of subscriber

type Watch { area: Frozen<Area>, inside: Shrinking<Name, ()> = Shrinking() }

type Watches {
  by_name: Shrinking<Name, Watch> = Shrinking(),
  // The capacity of all the `inside` tables. An area is emptied before it's removed, which leaves
  // it none to take off.
  visit_capacity: Size = 0,
}

inline fn Watches.has(self, name: Name) -> Bool { @by_name.has(name) }
inline fn Watches.get(self, name: Name) -> read Watch? { @by_name.get(name) }
inline fn Watches.at(self, name: Name) -> read Watch { @by_name.at(name) }

fn Watches.visit_tables(edit self, edit visitor: Visitor) {
  claim has_recorded(self, old self, [])

  @by_name.visit_with_rows(edit visitor, Watch.visit_tables)
}

fn Watch.visit_tables(edit self, edit visitor: Visitor) {
  claim identical(@area, old @area)
  claim every vehicle: Name { @inside.has(vehicle) == (old @inside).has(vehicle) }

  @inside.visit(edit visitor)
}

fn Watches.record_visits(edit self, notices: [Notice]) {
  proved require every index, notice in notices {
    (notice.direction is :leave)
      == (is_inside(self, notice.area, notice.vehicle) != follows_odd(notices, index))
  }

  claim has_recorded(self, old self, notices)

  for index, notice in notices {
    invariant has_recorded(self, old self, notices[..index])

    @record_visit(notice)
  }
}

fn Watches.record_visit(edit self, notice: Notice) {
  claim every name: Name { identical(@get(name)?.area, (old self).get(name)?.area) }
  claim every name: Name {
    every vehicle: Name {
      is_inside(self, name, vehicle)
        == if name == notice.area and vehicle == notice.vehicle {
          notice.direction is :enter
        } else {
          is_inside(old self, name, vehicle)
        }
    }
  }

  edit inside = @by_name.at_to_edit(notice.area).inside
  capacity = inside.capacity
  match notice.direction {
    :enter => inside.put(notice.vehicle, ())
    :leave => inside.remove(notice.vehicle)
  }

  @visit_capacity += inside.capacity - capacity
}

fn Watches.shrink_visits(edit self, name: Name) {
  edit inside = @by_name.at_to_edit(name).inside
  @visit_capacity -= inside.capacity - inside.size()
  inside.shrink()
}
