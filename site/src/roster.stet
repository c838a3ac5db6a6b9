// The stop lists as a spreadsheet, with a row for every child.
import csv
import ./rules/assigning { Assignment }
import ./rules/choices { is_in_force }
import ./rules/impact
import ./rules/service { Service }
import ./town/streets { corner_name }
import ./words

pub fn to_csv(service: Service) -> Text {
  var sheet = csv.Writer.for_people(',')
  sheet.write_row([
    "Bus", "Pickup", "Stop", "Walk", "Child", "Grade", "Address", "Warning", "Arranged",
  ])
  boarding = service.calls.keys().flat_map(corner => service.boarding_at(corner))
  for it in boarding + service.unserved() {
    // The flag is on each of the bus's rows, so that it outlasts sorting and filtering them.
    flag = warning_cell(it, service)
    arranged = if is_in_force(it.arrangement) { "Yes" } else { "" }
    for child in it.family.children {
      sheet.write_row(
        trip_cells(it) + [
          "{child.name} {it.family.name}",
          words.grade(child.grade),
          it.family.address,
          flag,
          arranged,
        ]
      )
    }
  }

  sheet.take_text()
}

fn trip_cells(assignment: Assignment) -> List<Text> {
  trip = assignment.trip else return ["Unserved", "", "", ""]
  call = trip.call
  [
    words.bus_name(call.bus),
    words.clock(call.pickup),
    corner_name(call.corner),
    words.miles(trip.walk.lots()),
  ]
}

fn warning_cell(assignment: Assignment, service: Service) -> Text {
  trip = assignment.trip else return ""
  words.warning(impact.overload(service, trip.call.bus) else return "")
}
