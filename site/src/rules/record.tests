import json
import ./plan { Stop, stop }
import ./village { serve, stops_today }

fn change_to(stops: [Stop]) -> Comparison { Comparison(serve(stops_today), serve(stops)) }

fn notified(record: Record, outcome: Comparison) -> List<Text> {
  record.due(outcome).map(it => it.family.name)
}

const moved = change_to([stop(0, 0, :one), stop(2, 0, :two)])
const shifted = change_to([stop(0, 0, :one), stop(10, 0, :two)])

test "sent notices are no longer due, until their change is taken back" {
  expect notified(Record(), moved) == ["Middle", "East"]
  record = Record().with_sent(moved.notices())
  expect notified(record, moved) == []
  corrections = record.due(change_to(stops_today))
  expect corrections.map(
    it => (it.family.name, it.before?.call.corner.avenue, it.after?.call.corner.avenue)
  ) == [("Middle", 2, 3), ("East", 2, 3)]
}

test "being told of no bus is remembered, and isn't taken for having been told nothing" {
  record = json.decode<Record>(json.encode(Record().with_sent(shifted.notices())))
  expect notified(record, shifted) == []
  expect record.due(change_to(stops_today)).map(it => (it.family.name, it.effect()))
    == [("Middle", :nearer), ("East", :gained), ("Far", :stranded)]
}

test "marking some notices keeps what other families were told" {
  record = Record().with_sent(shifted.notices()).with_sent(moved.notices())
  expect notified(record, moved) == ["Far"]
}
