// What a run of notices tells a subscriber. None of this runs.
import ./protocol { Name, Notice }

// Whether the notices take a vehicle to the other side of an area.
pub spec fn changes_side(notices: [Notice], area: Name, vehicle: Name) -> Bool {
  notices.count(notice => notice.area == area and notice.vehicle == vehicle) % 2 == 1
}

// Whether an odd number of earlier notices are about the same area and vehicle as this one.
pub spec fn follows_odd(notices: [Notice], index: Int) -> Bool {
  require 0 <= index < notices.size

  changes_side(notices[..index], notices[index].area, notices[index].vehicle)
}

// For each area and vehicle, the first notice is an ENTER, the second a LEAVE, and so on.
pub spec fn is_alternating(history: [Notice]) -> Bool {
  every index, notice in history { (notice.direction is :leave) == follows_odd(history, index) }
}

pub proof fn history_goes_on(history: [Notice], notices: [Notice]) {
  require is_alternating(history)
  require every index, notice in notices {
    (notice.direction is :leave)
      == (changes_side(history, notice.area, notice.vehicle) != follows_odd(notices, index))
  }

  claim is_alternating(history + notices)
}

pub spec fn has_no_repeat(notices: [Notice]) -> Bool {
  every j, later in notices {
    every i in 0..j {
      notices[i].area != later.area or notices[i].vehicle != later.vehicle
    }
  }
}

pub proof fn one_notice_each(notices: [Notice]) {
  require has_no_repeat(notices)
  claim every index in 0..notices.size { not follows_odd(notices, index) }
  claim every area: Name {
    every vehicle: Name {
      changes_side(notices, area, vehicle)
        == any notice in notices { notice.area == area and notice.vehicle == vehicle }
    }
  }

  if notices.size > 0 { one_notice_each(notices[..notices.size - 1]) }
}

// Finds one of a vehicle's notices among those for its own area.
pub proof fn place_in_area(notices: [Notice], index: Int) {
  spec name = notices[index].area
  spec earlier = notices[..index].count(notice => notice.area == name)

  require 0 <= index < notices.size
  require every notice in notices { notice.vehicle == notices[index].vehicle }

  claim notices.filter(notice => notice.area == name).get(earlier) == notices[index]
  claim follows_odd(notices, index) == (earlier % 2 == 1)

  prove notices == notices[..index] + [notices[index]] + notices[index + 1..]
}
