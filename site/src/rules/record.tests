import json
import ./grid { spot }
import ./plan { Stop, stop }
import ./village { serve, stops_today }

fn change_to(stops: [Stop]) -> Comparison { Comparison(serve(stops_today), serve(stops)) }

fn notified(record: Record, outcome: Comparison) -> List<Text> {
  record.due(outcome).map(it => it.family.name)
}

fn first_notices(outcome: Comparison) -> Map<Text, Told> { told_by(outcome.changed_calls()) }

const moved = change_to([stop(0, 0, :one), stop(2, 0, :two)])
const shifted = change_to([stop(0, 0, :one), stop(10, 0, :two)])

test "sent notices are no longer due, until their change is taken back" {
  expect notified(Record(), moved) == ["Middle", "East"]
  record = Record().with_sent(first_notices(moved))
  expect notified(record, moved) == []
  corrections = record.due(change_to(stops_today))
  expect corrections.map(
    it => (it.family.name, it.before?.call.corner.avenue, it.after?.call.corner.avenue)
  ) == [("Middle", 2, 3), ("East", 2, 3)]
}

test "being told of no bus is remembered, and isn't taken for having been told nothing" {
  record = json.decode<Record>(json.encode(Record().with_sent(first_notices(shifted))))
  expect notified(record, shifted) == []
  expect record.due(change_to(stops_today)).map(it => (it.family.name, it.effect()))
    == [("Middle", :nearer), ("East", :gained), ("Far", :stranded)]
}

test "marking some notices keeps what other families were told" {
  record = Record().with_sent(first_notices(shifted)).with_sent(first_notices(moved))
  expect notified(record, moved) == ["Far"]
}

// West walks to this stop by way of (0, 2), or else round by (4, 2).
fn one_stop(forbidden: [Spot]) -> Comparison {
  Comparison(serve(stops_today), serve([stop(0, 1, :one)], forbidden))
}

const told_of_one_stop = Record().with_sent(first_notices(one_stop([])))

test "a family is called when its walk closes, unless that brings a notice" {
  expect told_of_one_stop.phone_calls(one_stop([])) == []
  closed = one_stop([spot(0, 2)])
  [phone_call] = told_of_one_stop.phone_calls(closed) else panic("there's one family to call")
  expect phone_call.family.name == "West" and phone_call.closed == [spot(0, 2)]
  expect phone_call.trip.walk.lots() == 11 and notified(told_of_one_stop, closed) == []
  expect told_of_one_stop.with_phoned(phone_call).phone_calls(closed) == []

  cut_off = one_stop([spot(0, 2), spot(4, 2)])
  expect told_of_one_stop.phone_calls(cut_off) == []
    and notified(told_of_one_stop, cut_off) == ["West"]
}

test "a call doesn't overwrite a newer notice, or bring back a forgotten one" {
  phone_call = told_of_one_stop.phone_calls(one_stop([spot(0, 2)]))[0]
  newer = told_of_one_stop.with_sent(told_by(told_of_one_stop.due(moved)))
  expect newer.with_phoned(phone_call) == newer and Record().with_phoned(phone_call) == Record()
}
