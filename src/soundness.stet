// What makes a programme sound, and what each Problem means. Only claims use this. It searches the
// lists as they were given, and has to stay apart from the checks that it judges.
import ./programme { Exhibition, Mistake, Object, Problem, Programme }

pub spec fn is_sound(programme: Programme) -> Bool {
  has_unique_ids(programme)
    and (every object in programme.objects { is_sound_object(programme, object) })
    and premium_total(programme.objects) <= Int.max_value()
}

spec fn has_unique_ids(programme: Programme) -> Bool {
  programme.exhibitions.all_distinct(exhibition => exhibition.id)
    and programme.shipments.all_distinct(shipment => shipment.id)
    and programme.objects.all_distinct(object => object.id)
}

// In hundredths.
pub spec fn premium_total(objects: [Object]) -> Int {
  objects.sum(object => if object.premium is some(premium) { premium.units } else { 0 })
}

pub spec fn is_sound_object(programme: Programme, object: Object) -> Bool {
  every mistake: Mistake { not has_mistake(programme, object, mistake) }
}

spec fn has_mistake(programme: Programme, object: Object, mistake: Mistake) -> Bool {
  exhibition = programme.exhibitions.first_where(listed => listed.id == object.exhibition)
  inbound = programme.shipments.first_where(listed => listed.id == object.inbound)
  outbound = programme.shipments.first_where(listed => listed.id == object.outbound)
  match mistake {
    :unknown_exhibition => exhibition is none
    :unknown_inbound => inbound is none
    :unknown_outbound => outbound is none
    :same_shipment => object.inbound == object.outbound
    :no_premium => object.premium is none and object.terms is :either | :commercial_only
    :shown_while_closed => exhibition is some(show)
      and object.display is some(display)
      and not (show.opens <= display.from and display.to <= show.closes)
    :arrives_late => exhibition is some(show)
      and inbound is some(trip)
      and (object.display?.from else show.opens) < trip.arrives
    :leaves_early => exhibition is some(show)
      and outbound is some(trip)
      and trip.departs < (object.display?.to else show.closes)
  }
}

// Whether what the problem says of the programme is true.
pub spec fn has_problem(programme: Programme, problem: Problem) -> Bool {
  match problem {
    :repeated_id(id) => programme.exhibitions.count(exhibition => exhibition.id == id) > 1
      or programme.shipments.count(shipment => shipment.id == id) > 1
      or programme.objects.count(object => object.id == id) > 1
    :bad_object(id, mistake) => any object in programme.objects {
      object.id == id and has_mistake(programme, object, mistake)
    }
    :premiums_too_large => premium_total(programme.objects) > Int.max_value()
  }
}

// No id is repeated, the objects before this one are sound, and it has no earlier kind of mistake.
pub spec fn is_first_mistake(programme: Programme, id: Str, mistake: Mistake) -> Bool {
  has_unique_ids(programme) and any at, object in programme.objects {
    object.id == id
      and (every i in 0..at { is_sound_object(programme, programme.objects[i]) })
      and every other: Mistake {
        Int(other) >= Int(mistake) or not has_mistake(programme, object, other)
      }
  }
}
